// Plays a generated machine through the tracker and the history, and checks the roles against what
// each sample really held.
import ./helpers { alive, ended, stamp }
import ./history { Session }
import ./lives { ProcessId }
import ./procfs { Image, Scan, Status }
import ./tracker { Tracker }

// With so few of each, IDs are often reused and workers are often alike.
type Pid = Int where 2 <= it <= 5
type Program = collector | uploader
type Step = start(Pid, Program) | kill(Pid) | exec(Pid, Program) | sample

const supervisor = ProcessId { pid: 1, started: 0 }

fn status(id: ProcessId, name: Str) -> Status {
  Status {
    id,
    parent: 1,
    state: :running,
    image: Image { name: name.bytes, is_fork: false, stack: 0 },
  }
}

// Returns the history, and each sample's processes with their programs.
fn play(steps: [Step]) -> (History, List<Map<ProcessId, Program>>) {
  var machine = Map<ProcessId, Program>(), samples = List<Map<ProcessId, Program>>()
  var tracker = Tracker.new(supervisor, 99, none)
  var history = History.new(Session { pid: 1, name: "init", interval: 10ms, start: stamp(0) })
  for tick, step in steps + [Step.sample] {
    now = tick * 10
    match step {
      :start(pid, program) => {
        machine.retain((id, _) => id.pid != pid)
        machine[ProcessId { pid, started: now }] = program
      }
      :kill(pid) => machine.retain((id, _) => id.pid != pid)
      :exec(pid, program) => for id in machine.keys() {
        if id.pid == pid { machine[id] = program }
      }
      :sample => {
        processes =
          machine.map((id, program) => status(id, program.name)) + [status(supervisor, "init")]
        history.apply(tracker.advance(Scan { at: stamp(now), processes }, process => {
          Command { words: [process.image.name.utf8_lossy(), "--run-id={process.id.started}"] }
        }))

        samples.push(machine)
      }
    }
  }

  (history, samples)
}

test "each process seen is in one line of its role, which no sample shows twice" (
  steps: List<Step>,
) {
  (watched, samples) = play(steps)
  var programs = Map<ProcessId, Program>()
  for sample in samples {
    for id, program in sample { programs[id] = program }
  }

  var placed = Set<ProcessId>()
  for role in of(watched, Naming {}, []) {
    for line in role.lines {
      for sample in samples { expect line.lives.count(life => sample.has(life.id)) <= 1 }
      for life in line.lives {
        expect placed.add(life.id)
        expect role.label == "{programs[life.id].name} --run-id=*"
      }
    }

    still_alive =
      samples[samples.size - 1].count((id, _) => programs[id].name == role.command.words[0])
    expect role.alive() == still_alive
    expect role.restarts() <= role.lives().size - still_alive
    expect role.uptime(watched) <= watched.watched()
  }

  expect placed.size == programs.size
}

test "a role is never up in the time before a sample that didn't have its program" (
  steps: List<Step>,
) {
  (watched, samples) = play(steps)
  ticks = List
    .filled_by(steps.size + 1, tick => tick)
    .filter(tick => steps.get(tick) is none | some(:sample))
  for role in of(watched, Naming {}, []) {
    var at_most = 0
    for n, sample in samples {
      if sample.any((_, program) => program.name == role.command.words[0]) {
        at_most += (ticks[n] - (ticks.get(n - 1) else 0)) * 10
      }
    }

    expect role.uptime(watched).ms() <= at_most
  }
}

test "a pool's current run is its youngest worker's, and its crashes are in the order of death" {
  pool = [
    ended(1, 0, 8000),
    ended(2, 0, 1000),
    ended(3, 1050, 3000),
    alive(4, 3050, 9000),
    alive(5, 8050, 9000),
  ]
  role = Role.new(Command { words: ["collector"] }, pool, [])
  expect role.current_run() == 950ms and role.longest_run() == 8s
  expect role.crashes.map(crash => crash.restart.ended.id.pid) == [2, 3, 1]
}
