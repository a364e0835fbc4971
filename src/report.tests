// Plays generated fleets through a whole report, and compares its findings with what they did.
import ./helpers { Worker, sampled, succession }
import ./maintenance { Period }

// `planned` has the times of maintenance periods, which are an instant each.
fn findings_of(workers: [Worker], length: Int, planned: [Int] = []) -> List<Finding> {
  (session, changes) = sampled(workers, length)
  var history = History.new(session)
  for change in changes { history.apply(change) }

  maintenance = planned.map(time => {
    instant = session.start.wall + Duration.from_ms(time)
    Period { start: instant, end: instant }
  })

  criteria = Criteria { repeats: 3, startup: 2s, wave_window: 2s, interval: 200ms, maintenance }
  Report.new(history, Naming { ignored: ["cron"] }, criteria).findings
}

type Offset = Int where -11 <= it <= 11  // in samples, from the broker's death
type Lifetime = Int where 8 <= it <= 12  // in samples

type Bystander =
  | unreplaced(Lifetime)
  | planned(Lifetime)
  | reloaded
  | crashed  // once, so its role isn't in the group
  | ignored
  | spare_collector
  | spare_broker

// The process dies at `until`. One that's planned comes back 30 s later.
fn Bystander.workers(self, name: Text, until: Int) -> List<Worker> {
  first = Worker { command: name, from: 0, until }
  match self {
    :unreplaced(lifetime) => [Worker { ..first, from: until - lifetime * 200 }]
    :planned(lifetime) => [
      Worker { ..first, from: until - lifetime * 200 },
      Worker { command: name, from: until + 30_000 },
    ]
    :reloaded => [first, Worker { command: name, from: until - 1000 }]
    :crashed => [first, Worker { command: name, from: until }]
    :ignored => [Worker { ..first, command: "cron {name}" }]
    :spare_collector => [Worker { ..first, command: "collector" }]
    :spare_broker => [Worker { ..first, command: "broker" }]
  }
}

fn Bystander.counts(self) -> Bool {
  match self {
    :unreplaced(lifetime) | :planned(lifetime) => lifetime * 200 > 2000
    :reloaded | :spare_collector => true
    :crashed | :ignored | :spare_broker => false
  }
}

type Outages = List<(Bystander, Offset)> where it.size <= 5

test "a broker begins just the waves in which no death that counts was seen as early as its own" (
  outages: Outages,
) {
  // It begins the first three in any case.
  times = List.filled_by(outages.size + 3, n => (n + 1) * (n + 1) * 100_000)
  var workers = succession(_ => "broker", times, delay: 0)
    + succession(_ => "collector", times.map(time => time + 600), delay: 0)
  var planned = List<Int>(), begun = times.size
  for n, (bystander, offset) in outages {
    until = times[n + 3] + offset * 200
    workers.append(bystander.workers("other-{Char(u8('a' + n))}", until))
    if bystander is :planned(_) { planned.push(until + 20_000) }

    // Two deaths that are 9 samples apart can have been 2 s apart.
    if bystander.counts() and -9 <= offset <= 0 { begun -= 1 }
  }

  leader: findings.Leader? = if begun * 2 > times.size {
    findings.Leader { role: "broker", waves_begun: begun }
  } else {
    none
  }

  expect findings_of(workers, 7_000_000, planned) is [:waves(group), ..]
    and (group.roles, group.count, group.longest) == (["broker", "collector"], times.size, 800ms)
    and group.leader == leader
}

type Samples = Int where 1 <= it <= 300

// One process's life, the wait after it, and what its replacement is like.
data Turn { lifetime: Samples, wait: Samples, has_new_value: Bool, is_planned: Bool }

test "a lone worker's crashes raise a finding, however often an option takes a new value" (
  turns: List<Turn>,
) {
  var workers = List<Worker>(), planned = List<Int>(), crashes_by_value: List<Int> = [0]
  var from = 0
  for turn in turns {
    until = from + (turn.lifetime + 1) * 200
    workers.push(Worker { command: "col --log {crashes_by_value.size}", from, until })
    from = until + (turn.wait - 1) * 200
    if turn.is_planned { planned.push(until - 100) }
    if turn.has_new_value {
      crashes_by_value.push(0)
    } else if not turn.is_planned {
      crashes_by_value[crashes_by_value.size - 1] += 1
    }
  }

  workers.push(Worker { command: "col --log {crashes_by_value.size}", from })
  found = findings_of(workers, from + 200, planned)
  if turns.count(turn => not turn.is_planned) < 3 {
    expect found.is_empty()
  } else if crashes_by_value.any(crashes => crashes >= 3) {
    expect found.any(finding => finding is :startup(_) | :fixed_age(_) | :irregular(_))
  } else {
    expect found is [:changing_arguments(run)]
      and run.pattern == "col --log *"
      and run.commands == workers.map(worker => worker.command)
  }
}

type Overlap = Int where 2 <= it <= 50  // in samples
type Event = crash(wait: Overlap) | reload(Overlap) | stop

// In each round, something happens to each site that's still running, at its own time.
test "sites that run side by side are no run, however their crashes and reloads interleave" (
  rounds: List<[(Event, Overlap); 3]>,
) {
  var workers = List<Worker>()
  for site in 0..3 {
    command = "col --site={site}"
    var from: Int? = 0
    for n, round in rounds {
      started = from else break
      (event, delay) = round[site]
      now = (n + 1) * 200_000 + delay * 200
      until = if event is :reload(overlap) { now + overlap * 200 } else { now }
      workers.push(Worker { command, from: started, until })
      from = match event {
        :crash(wait) => now + wait * 200
        :reload(_) => now
        :stop => none
      }
    }

    if from is some(started) { workers.push(Worker { command, from: started }) }
  }

  found = findings_of(workers, (rounds.size + 2) * 200_000)
  expect not found.any(finding => finding is :changing_arguments(_))
}

test "graceful reloads raise nothing, however often an option takes a new value" (
  reloads: List<(Overlap, Bool)>,
) {
  var workers = List<Worker>(), value = 0, from = 0
  for n, (overlap, has_new_value) in reloads {
    now = (n + 1) * 25_000
    workers.push(Worker { command: "web --log={value}", from, until: now + overlap * 200 })
    (value, from) = (value + Int(has_new_value), now)
  }

  workers.push(Worker { command: "web --log={value}", from })
  expect findings_of(workers, from + 25_000).is_empty()
}
