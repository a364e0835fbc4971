import ./helpers { command_of }

fn texts_of(pieces: [Str], longest: Int) -> List<Text> {
  var all: List<Text> = [""]
  for _ in 0..longest {
    all = [""] + all.flat_map(text => pieces.map(piece => text + piece))
  }

  all
}

test "every short pattern that a command meets is a candidate, once" {
  patterns = texts_of(["a", "é", "*", "?", "\\", " (fork)"], 3)
  for size in [1, 7, patterns.size] {
    for roster in patterns.chunks(size) {
      shortlist = Shortlist.new(roster)
      for line in texts_of(["a", "é", "*", "\\", "/", " "], 2) + ["aéa", "aaa", "a (fork)"] {
        for is_fork in [false, true] {
          command = command_of(line, is_fork)
          target = naming.target(command)
          candidates = shortlist.candidates(target)
          for at, pattern in roster {
            if target.meets(pattern) { expect candidates.count(each => each == at) == 1 }
          }
        }
      }
    }
  }
}

test "patterns are told apart by what they don't share" {
  shortlist = Shortlist.new(["/opt/collector * north", "/opt/collector * south", "*"])
  command = command_of("/opt/collector --site south")
  expect shortlist.candidates(naming.target(command)) == [1, 2]
}
