import system { FakeDisk }

with Fs, Disk, FileInfo, FileControl = FakeDisk.new()

fn parsed(text: Str) -> Text { Expectation.read(text).map(each => "{each}") else "refused" }

test parsed {
  "col"                      => "1:col"
  "12:col --site=*"          => "12:col --site=*"
  "007:col"                  => "7:col"
  "1:8080:proxy"             => "1:8080:proxy"
  "8080"                     => "1:8080"
  "nginx: worker"            => "1:nginx: worker"
  ":col"                     => "1::col"
  "-2:col"                   => "1:-2:col"
  "+2:col"                   => "1:+2:col"
  ""                         => "refused"
  "2:"                       => "refused"
  "0:col"                    => "refused"
  "00:col"                   => "refused"
  "99999999999999999999:col" => "refused"
}

fn read_bytes(contents: [u8]) -> Text {
  Fs.files["roof"] = contents
  expected = read("roof", "roof") catch BadRoster(e) { return "{e}" }
  expected.map(each => "{each}").join(", ")
}

test "a roster's lines are trimmed, and blank ones and comments are skipped" {
  expect read_bytes("\u{feff}# The roof\nup #1\n \t\n  2:web (fork)  \r\n  # 0:spare\nup")
    == "1:up #1, 2:web (fork), 1:up"
  expect read_bytes(concat(["# caf", [0xe9], "\ncol"])) == "1:col"
}

test "a bad roster is named, with the line at fault" {
  expect read_bytes("col\n# spare\n0:broker\n")
    == "line 3 of the roster roof must be [N:]PATTERN, with a count of at least 1 "
      + "and a pattern that isn't empty"
  expect read_bytes(concat(["\ncaf", [0xe9]])) == "line 2 of the roster roof isn't UTF-8"
  expect read_bytes(each("", "\n# col\n")) == "the roster roof expects nothing"
}
