import system { FakeDisk }
import tasks
import unix { FakeProcess }
import ./helpers { stat_line }

with Fs, Disk, FileInfo, FileControl = FakeDisk.new(), Process = FakeProcess.new()

fn put(path: Str, contents: [u8]) { Fs.files["/proc/{path}"] = contents }

test "a status line from a real kernel is read" {
  line = "2316 (cat) R 2304 2304 1427 0 -1 4194368 100 0 0 0 0 0 0 0 20 0 1 0 11976 3133440 379 "
    + "18446744073709551615 94484776779776 94484776799657 140729546030080 0 0 0 0 0 0 0 0 0 17 1\n"
  expect parse_status(line) == Status {
    id: ProcessId { pid: 2316, started: 119_760 },
    parent: 2304,
    state: :running,
    image: Image { name: "cat".bytes, is_fork: true, stack: 140729546030080 },
  }
}

test "a process can't forge its status with its name" (name: Text) {
  for each in [name[..], "a) Z 1 (b", "\n) ", ""] {
    expect parse_status(stat_line(9, each, 5, 120)) is some(found)
      and (found.id.pid, found.parent, found.id.started) == (9, 5, 120)
      and found.image.name == each.bytes
  }
}

test "a damaged status doesn't cause a panic" (position: u8, byte: u8?) {
  var line = copy stat_line(9, "a", 5, 120).bytes
  at = Int(position) % line.size
  if byte is some(new) { line[at] = new } else { line.truncate(at) }
  _ = parse_status(line)
}

test "words end at zeros, and padding is dropped" {
  expect parse_words("a\u{0}\u{0}b c\u{0}") == ["a", "", "b c"]
  expect parse_words("worker: idle\u{0}\u{0}\u{0}") == ["worker: idle"]
  expect parse_words([0]) == [""]
  expect parse_words([0xfe]) != parse_words([0xff])
}

test "a scan has only the processes that were alive at its instant" {
  _ = tasks.sleep(1s)
  put("1/stat", stat_line(1, "init", 0, 0))
  put("2/stat", stat_line(2, "zombie", 1, 0, state: "Z"))
  put("3/stat", stat_line(3, "threaded", 1, 0, state: "Z", threads: 2))
  put("4/cmdline", "gone since the listing")
  put("5/stat", stat_line(5, "born since the listing", 1, now().boot + 10))
  put("6/stat", stat_line(6, "another user's", 1, 0))
  put("uptime", "1.00")
  Fs.denied = ["/proc/6/stat"]
  found = scan()
  expect found.processes.map(process => process.id.pid) == [1, 3] and found.hidden == 1
}

test "an error isn't taken for a death" {
  put("1/stat", stat_line(1, "init", 0, 0))
  Fs.read.answer_next(:failed(each(:too_many, :other)))
  expect scan() fails io.Error { .. }
}

test "a command is only given for the process that was scanned" {
  put("7/stat", stat_line(7, "collector", 1, 0))
  process = status(7) else panic("it's there")
  put("7/cmdline", "")
  expect command(process) is none
  put("7/cmdline", "collector\u{0}north\u{0}")
  expect command(process) == Command { words: ["collector", "north"] }
  put("7/stat", stat_line(7, "collector", 1, 500))
  expect command(process) is none
}

test "a process whose main thread has ended still has a command" {
  put("7/stat", stat_line(7, "collector", 1, 0, state: "Z", threads: 2))
  put("7/task/7/cmdline", "")
  put("7/task/8/cmdline", "collector\u{0}")
  expect command(status(7) else panic("it's there")) == Command { words: ["collector"] }
}
