import ./helpers { alive, ended, stamp }

const session = Session { pid: 1, name: "init", interval: 100ms, start: stamp(0) }
const first = ProcessId { pid: 7, started: 0 }
const second = ProcessId { pid: 7, started: 600 }

fn change(at: Int, seen: [(ProcessId, Str)], take gone: List<ProcessId> = []) -> Change {
  Change {
    previous: stamp(max(at - 100, 0)),
    at: stamp(at),
    seen: seen.map(((id, program)) => Sighting { id, command: Command { words: [program] } }),
    gone,
  }
}

fn history_of(changes: [Change]) -> History {
  var history = History.new(session)
  for each in changes { history.apply(each) }
  history
}

fn only_lives(history: History, program: Str) -> List<Life> {
  [(command, found)] = history.lives_by_command() else panic("expected one command")
  expect command.words == [program]
  found
}

test "a window is measured on the boot clock, and dated back from the last sample" {
  var set_forward = change(9000, [])
  set_forward.at.wall += 1h
  history = history_of([change(0, []), set_forward])
  since = history.start_of_last(4s)
  expect history.watched(since) == 4s and history.start(since).wall == stamp(5000).wall + 1h
  expect history.start(history.start_of_last(9s)) == session.start
}

test "a life lasts until the sample before the one that missed it, or else the latest" {
  history = history_of([
    change(0, [(first, "collector")]),
    change(600, [(second, "collector")], [first]),
    change(900, []),
  ])
  expect only_lives(history, "collector") == [ended(7, 0, 500), alive(7, 600, 900)]
  expect history.longest_gap == 100ms
}

test "a wrapper that becomes the real program is one process" {
  history = history_of([change(0, [(first, "sh")]), change(100, [(first, "collector")])])
  expect only_lives(history, "collector") == [alive(7, 0, 100)]
}

test "a program is launched when it's seen to replace another, and not at a new title" {
  var exec = change(300, [(first, "collector")])
  exec.seen[0].is_exec = true
  history = history_of([change(0, [(first, "sh")]), exec, change(500, [(first, "idle")])])
  expect only_lives(history, "idle")
    == [Life { ..alive(7, 0, 500), launch: Launch { earliest: 200, latest: 300 } }]
}

test "a process that comes back into sight never died" {
  history = history_of([
    change(0, [(first, "collector")]),
    change(100, [], [first]),
    change(200, [(first, "collector")]),
  ])
  expect only_lives(history, "collector") == [alive(7, 0, 200)]
}

fn stretch_times(history: History) -> List<(Int, Int)> {
  history.stretches.map(stretch => (Int(stretch.first.boot), Int(stretch.last.boot)))
}

test "a stretch of samples lasts until the one before a change" {
  history = history_of([
    change(0, []),
    change(100, []),
    change(600, [(second, "collector")]),
    change(700, [], [second]),
    change(900, []),
  ])
  expect stretch_times(history) == [(0, 500), (600, 600), (700, 900)]
}

test "setting the date begins a stretch, and rounding doesn't" {
  shift = each(1h, -1s, -10ms)
  var changes = [0, 500, 900].map(at => change(at, []))
  changes[1].at.wall += shift
  changes[2].previous.wall += shift
  changes[2].at.wall += shift
  expect stretch_times(history_of(changes))
    == if shift == -10ms { [(0, 900)] } else { [(0, 400), (500, 900)] }
}

test "impossible changes are refused" {
  var history = history_of([change(0, [(first, "collector")]), change(300, [], [first])])
  expect history.apply(change(200, [])) fails Inconsistent {}
  expect history.apply(change(400, [], [first])) fails Inconsistent {}
  expect history.apply(change(400, [], [second])) fails Inconsistent {}
  expect history.apply(change(400, [(second, "collector")])) fails Inconsistent {}
}

test "whatever changes are admitted, each process has one valid life" (changes: List<Change>) {
  var history = History.new(session), ids = Set<ProcessId>()
  for each in changes {
    history.apply(each) catch _ { continue }
    for sighting in each.seen { ids.add(sighting.id) }
  }

  expect history.lives_by_command().sum(((_, lives)) => lives.size) == ids.size
}
