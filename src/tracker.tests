import ./helpers { command_of, stamp }

const own_pid = 99

fn process(pid: Int, parent: Int, name: Str = "collector", started: Int = 50) -> Status {
  Status {
    id: ProcessId { pid, started },
    parent,
    state: :running,
    image: Image { name: name.bytes, is_fork: false, stack: 0 },
  }
}

fn tracker(max_depth: Int? = none) -> Tracker { Tracker.new(process(10, 1).id, own_pid, max_depth) }

// Scans these beside the supervisor, whose ID is 10, and lists what came and went. Each one's
// command is its name, and one with no name can't be read.
fn Tracker.step(edit self, processes: [Status]) -> Text {
  at = stamp((@previous?.boot else 0) + 100)
  change = @advance(Scan { at, processes: processes + [process(10, 1)] }, each => {
    name = each.image.name.utf8_lossy()
    if name.is_empty() { none } else { Command { words: [name] } }
  })

  seen = change.seen.map(sighting => "+{sighting.id.pid}:{sighting.command.words[0]}")
  (seen + change.gone.map(id => "-{id.pid}")).join(" ")
}

test "only descendants are followed, in whatever order they're listed" {
  machine = [process(5, 11), process(11, 10), process(12, 1), process(own_pid, 10)]
  var all = tracker(), shallow = tracker(max_depth: 1)
  expect all.step(machine) == "+11:collector +5:collector"
  expect all.step(machine) == ""
  expect shallow.step(machine) == "+11:collector"
  expect shallow.step(machine) == ""
}

test "an orphan hasn't died, and its children are followed too" {
  var followed = tracker()
  _ = followed.step([process(11, 10), process(12, 11)])
  expect followed.step([process(12, 1), process(13, 12)]) == "+13:collector -11"
}

test "a reused ID is a death, and a birth only if it's in the family" {
  var followed = tracker()
  _ = followed.step([process(11, 10), process(12, 10)])
  expect followed.step([process(11, 10, started: 150), process(12, 1, started: 150)])
    == "+11:collector -11 -12"
}

test "a process older than its parent is a stranger" {
  var followed = tracker()
  expect followed.step([process(11, 10, started: 40)]) == ""
}

test "running another program is no death, nor is a command that can't be read" {
  var followed = tracker()
  expect followed.step([process(11, 10, "sh"), process(12, 10, "")]) == "+11:sh"
  expect followed.step([process(11, 10, "")]) == ""
  expect followed.step([process(11, 10, "collector")]) == "+11:collector"
  expect followed.step([]) == "-11"
}

test "a new program is told from a new title by its stack, or else by having arguments" {
  (stack_before, stack_after, was_fork, line, expected) = each(
    (1, 2, false, "collector", true),
    (1, 1, false, "collector north", false),
    (0, 0, false, "collector north", true),
    (0, 0, false, "collector", false),
    (1, 0, false, "collector", false),
    (0, 0, true, "collector", true),
  )
  before = Image { name: "sh".bytes, is_fork: was_fork, stack: u64(stack_before) }
  after = Image { name: "collector".bytes, is_fork: false, stack: u64(stack_after) }
  expect is_new_program(before, after, command_of(line)) == expected
}
