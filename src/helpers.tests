// Short ways for tests to describe processes. Times are in milliseconds.
import ./findings { Criteria }
import ./history { Change, Command, Session, Sighting }
import ./lives { BootTime, Launch, Life, ProcessId, Stamp }
import ./maintenance { Period }
import ./roles { Role }

pub const interval = 100

// The machine started at 2027-01-01T00:00:00Z.
pub fn stamp(boot: BootTime) -> Stamp {
  Stamp { boot, wall: Moment.from_seconds(1_798_761_600) + Duration.from_ms(boot) }
}

pub fn period(start: BootTime, end: BootTime) -> Period {
  Period { start: stamp(start).wall, end: stamp(end).wall }
}

// The command line's defaults, but for the interval.
pub const usual_criteria = Criteria {
  repeats: 3,
  startup: 2s,
  wave_window: 2s,
  interval: Duration.from_ms(interval),
}

// A process that was seen from its start until `last_seen`, and is still alive.
pub fn alive(pid: Int, started: BootTime, last_seen: BootTime) -> Life {
  Life {
    id: ProcessId { pid, started },
    launch: Launch { earliest: started, latest: started },
    first_seen: stamp(started),
    last_seen: stamp(last_seen),
    gone_by: none,
  }
}

// The same, for one that was missing from the next sample.
pub fn ended(pid: Int, started: BootTime, last_seen: BootTime) -> Life {
  Life { ..alive(pid, started, last_seen), gone_by: stamp(last_seen + interval) }
}

// A role whose processes die at these ages, each replaced by the next sample.
pub fn role_living(name: Str, ages: [Int], periods: [Period] = []) -> Role {
  var all = List<Life>(), started = 0
  for age in ages {
    all.push(ended(all.size, started, started + age))
    started += age + interval
  }

  all.push(alive(all.size, started, started))
  Role.new(Command { words: [name] }, all, periods)
}

// A role whose processes are last seen at these times.
pub fn role_dying(name: Str, times: [Int], periods: [Period] = []) -> Role {
  ages = List.filled_by(times.size, at => {
    if at == 0 { times[0] } else { times[at] - times[at - 1] - interval }
  })

  role_living(name, ages, periods)
}

// A process, by the sample that first had it and the one that first lacked it.
pub data Worker {
  command: Text,
  from: Int,
  until: Int? = none,
  age: Int = 0,  // when it's first seen
  is_fork: Bool = false,
  exec: (Int, Text)? = none,  // the sample that first showed another program, and its command
}

// One worker's processes. Each dies at one of `deaths`, and the next starts `delay` later. Both
// show in the first sample from then on. `age` is the first one's, when the watch begins.
pub fn succession(
  command: fn(Int) -> Text,
  deaths: [Int],
  delay: Int,
  age: Int = 0,
) -> List<Worker> {
  List.filled_by(deaths.size + 1, n => {
    started = if n == 0 { -age } else { deaths[n - 1] + delay }
    from = max(started, 0).round_up(200)
    until = deaths.get(n).map(death => death.round_up(200))
    Worker { command: command(n), from, until, age: from - started }
  })
}

// A worker that an eager supervisor restarts after each of these deaths.
pub fn crashing(command: Str, deaths: [Int], age: Int = 500) -> List<Worker> {
  succession(_ => command, deaths, delay: 50, age: age)
}

// A worker that's missing from the first sample of each gap, and is back in its last.
pub fn down_between(command: Str, gaps: [(Int, Int)], age: Int = 0) -> List<Worker> {
  var workers: List<Worker> = [Worker { command, from: 0, age }]
  for (gone, back) in gaps {
    workers[workers.size - 1].until = gone
    workers.push(Worker { command, from: back })
  }

  workers
}

pub fn later_by(delay: Int, times: [Int]) -> List<Int> { times.map(time => time + delay) }

pub fn command_of(line: Str, is_fork: Bool = false) -> Command {
  Command { words: line.split(' ').map(word => copy word), is_fork }
}

// What samples every 200 ms show of these workers. Their IDs count from 101, and their times from
// 2027-01-07T00:00:00Z.
pub fn sampled(workers: [Worker], length: Int) -> (Session, List<Change>) {
  start = 6 * 86_400_000
  var times = [0, length]
    + workers.map(worker => worker.from)
    + workers.filter_map(worker => worker.until)
    + workers.filter_map(worker => worker.exec?.0)
  times.sort()
  times.dedup()

  changes = times.map(now => {
    var change = Change { previous: stamp(start + max(now - 200, 0)), at: stamp(start + now) }
    for n, worker in workers {
      id = ProcessId { pid: 101 + n, started: start + worker.from - worker.age }
      if worker.until == now { change.gone.push(id) }
      if worker.from == now {
        change.seen.push(Sighting { id, command: command_of(worker.command, worker.is_fork) })
      } else if worker.exec is some((time, line)) and time == now {
        change.seen.push(Sighting { id, command: command_of(line), is_exec: true })
      }
    }

    change
  })

  (Session { pid: 1, name: "sup", interval: 200ms, start: stamp(start) }, changes)
}

// A line of /proc/PID/stat.
pub fn stat_line(
  pid: Int,
  name: Str,
  parent: Int,
  started: Int,
  state: Str = "S",
  threads: Int = 1,
  flags: Int = 0x400000,
  stack: Int = 0x7000,
) -> Text {
  "{pid} ({name}) {state} {parent} 1 1 0 -1 {flags} 100 0 0 0 0 0 0 0 20 0 {threads} 0 "
    + "{started / 10} 3133440 379 18446744073709551615 1 1 {stack} 0 0 0 0 0 0 0 0 0 17 1\n"
}
