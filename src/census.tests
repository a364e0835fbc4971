import ./helpers { command_of, stamp }
import ./history { Change, Session, Sighting }
import ./lives { ProcessId }

fn id(pid: Int) -> ProcessId { ProcessId { pid, started: 0 } }

fn sighting(pid: Int, line: Str, is_fork: Bool = false, is_exec: Bool = false) -> Sighting {
  Sighting { id: id(pid), command: command_of(line, is_fork), is_exec }
}

// The counts at 0, 1, 2 and 3 seconds.
fn alive(pattern: Str) -> List<Int> {
  samples: List<(List<Sighting>, List<ProcessId>)> = [
    ([sighting(1, "/bin/up --pid=1"), sighting(2, "sh -c col"), sighting(3, "col --check")], []),
    ([sighting(4, "up --pid=4"), sighting(5, "up --pid=4", is_fork: true)], []),
    ([sighting(2, "col", is_exec: true)], [id(1)]),
    ([], [id(4)]),
  ]

  var history = History.new(Session { pid: 9, name: "init", interval: 1s, start: stamp(0) })
  for n, (seen, gone) in samples {
    history.apply(Change { previous: history.latest, at: stamp(n * 1000), seen, gone })
  }

  counts = Census.new(history, Naming { ignored: ["* --check"] }, [pattern]).alive(pattern)
  counts.last_items(4)
}

test alive {
  "up"         => [1, 2, 1, 0]
  "up --pid=4" => [0, 1, 1, 0]
  "up (fork)"  => [0, 1, 1, 1]
  "col"        => [0, 0, 1, 1]
  "*col*"      => [0, 0, 1, 1]
  "sh"         => [0, 0, 0, 0]
  "*"          => [1, 2, 2, 1]
  "* (fork)"   => [0, 1, 1, 1]
  "*(fork)"    => [0, 0, 0, 0]
}
