// Plays generated fleets through a whole report, and compares its findings with what they did.
import random
import ./helpers { Worker, later_by, period, sampled, succession, usual_criteria }

// `planned` has the times of maintenance periods, which are an instant each.
fn report_of(workers: [Worker], length: Int, planned: [Int], last: Duration) -> Report {
  (session, changes) = sampled(workers, length)
  var history = History.new(session)
  for change in changes { history.apply(change) }

  start = session.start.boot
  criteria = Criteria {
    ..usual_criteria,
    interval: session.interval,
    maintenance: planned.map(time => period(start + time, start + time)),
    since: history.start_of_last(last),
  }

  Report.new(history, Naming { ignored: ["cron"] }, criteria)
}

fn findings_of(
  workers: [Worker],
  length: Int,
  planned: [Int] = [],
  last: Duration = forever,
) -> List<Finding> {
  report_of(workers, length, planned, last).findings
}

type Offset = Int where -11 <= it <= 11  // in samples, from the broker's death
type Lifetime = Int where 8 <= it <= 12  // in samples

type Bystander =
  | unreplaced(Lifetime)
  | planned(Lifetime)
  | reloaded
  | crashed  // once, so its role isn't in the group
  | ignored
  | spare_collector
  | spare_broker

// The process dies at `until`. One that's planned comes back 30 s later.
fn Bystander.workers(self, name: Text, until: Int) -> List<Worker> {
  first = Worker { command: name, from: 0, until }
  match self {
    :unreplaced(lifetime) => [Worker { ..first, from: until - lifetime * 200 }]
    :planned(lifetime) => [
      Worker { ..first, from: until - lifetime * 200 },
      Worker { command: name, from: until + 30_000 },
    ]
    :reloaded => [first, Worker { command: name, from: until - 1000 }]
    :crashed => [first, Worker { command: name, from: until }]
    :ignored => [Worker { ..first, command: "cron {name}" }]
    :spare_collector => [Worker { ..first, command: "collector" }]
    :spare_broker => [Worker { ..first, command: "broker" }]
  }
}

fn Bystander.counts(self) -> Bool {
  match self {
    :unreplaced(lifetime) | :planned(lifetime) => lifetime * 200 > 2000
    :reloaded | :spare_collector => true
    :crashed | :ignored | :spare_broker => false
  }
}

type Outages = List<(Bystander, Offset)> where it.size <= 5

test "a broker begins just the waves in which no death that counts was seen as early as its own" (
  outages: Outages,
) {
  // It begins the first three in any case.
  times = List.filled_by(outages.size + 3, n => (n + 1) * (n + 1) * 100_000)
  var workers = succession(_ => "broker", times, delay: 0)
    + succession(_ => "collector", later_by(600, times), delay: 0)
  var planned = List<Int>(), begun = times.size
  for n, (bystander, offset) in outages {
    until = times[n + 3] + offset * 200
    workers.append(bystander.workers("other-{Char(u8('a' + n))}", until))
    if bystander is :planned(_) { planned.push(until + 20_000) }

    // Two deaths that are 9 samples apart can have been 2 s apart.
    if bystander.counts() and -9 <= offset <= 0 { begun -= 1 }
  }

  leader: findings.Leader? = if begun * 2 > times.size {
    findings.Leader { role: "broker", waves_begun: begun }
  } else {
    none
  }

  expect findings_of(workers, 7_000_000, planned) is [:waves(named), ..]
    and (named.roles, named.count, named.longest) == (["broker", "collector"], times.size, 800ms)
    and named.leader == leader
}

// The window starts with the last sample that had the broker, before the first of three waves.
test "a death just before the window takes the lead, unless it couldn't without one" (
  bystander: Bystander,
) {
  offset = each(-10..0)
  times: List<Int> = [100_000, 400_000, 900_000]
  until = times[0] + offset * 200
  workers = succession(_ => "broker", times, delay: 0)
    + succession(_ => "collector", later_by(600, times), delay: 0)
    + bystander.workers("other", until)

  planned: List<Int> = if bystander is :planned(_) { [until + 20_000] } else { [] }
  expect findings_of(workers, 3_600_000, planned, last: 3_500_200ms) is [:waves(named)]
    and named.count == 3
    and (named.leader is none) == (bystander.counts() and offset >= -9)
}

test "a follower isn't blamed for a wave that the window's start cuts in two" {
  times: List<Int> = [100_000, 400_000, 900_000]

  // Crashes at startup count too.
  first_broker = each(0, 99_000)
  var workers = succession(_ => "broker", times, delay: 0)
    + succession(_ => "north", later_by(600, times), delay: 0)
    + succession(_ => "south", later_by(1200, times), delay: 0)
  workers[0].from = first_broker

  expect findings_of(workers, 3_600_000, last: 3_500_200ms) is [:waves(whole)]
    and whole.leader?.role == "broker"
  expect findings_of(workers, 3_600_000, last: 3_500_000ms) is [:waves(cut)]
    and (cut.roles, cut.count) == (["north", "south"], 3)
    and cut.leader is none
  expect findings_of(workers, 3_600_000, last: 3_490_000ms).is_empty()
}

test "chance is judged by the window's length" {
  times: List<Int> = [3_586_000, 3_590_000, 3_597_000]
  workers = succession(_ => "broker", times, delay: 0)
    + succession(_ => "collector", later_by(1600, times), delay: 0)
  expect findings_of(workers, 3_600_000) is [:waves(_)]
  expect findings_of(workers, 3_600_000, last: 15s) is [:irregular(_), :irregular(_)]
}

type Samples = Int where 1 <= it <= 300

// One process's life, the wait after it, and what its replacement is like.
data Turn { lifetime: Samples, wait: Samples, has_new_value: Bool, is_planned: Bool }

// The window starts with the last sample that had the process at `first`.
test "a lone worker's crashes raise a finding, however often an option takes a new value" (
  turns: List<Turn>,
  pick: Size,
) {
  first = each(0, pick % (turns.size + 1))
  var workers = List<Worker>(), planned = List<Int>(), crashes_by_value: List<Int> = [0]
  var from = 0
  for n, turn in turns {
    until = from + (turn.lifetime + 1) * 200
    workers.push(Worker { command: "col --log {crashes_by_value.size}", from, until })
    from = until + (turn.wait - 1) * 200
    if turn.is_planned { planned.push(until - 100) }
    if turn.has_new_value {
      crashes_by_value.push(0)
    } else if not turn.is_planned and n >= first {
      crashes_by_value[crashes_by_value.size - 1] += 1
    }
  }

  workers.push(Worker { command: "col --log {crashes_by_value.size}", from })
  since = if first == 0 { 0 } else { (workers[first].until else from + 200) - 200 }
  found = findings_of(workers, from + 200, planned, Duration.from_ms(from + 200 - since))
  if turns[first..].count(turn => not turn.is_planned) < 3 {
    expect found.is_empty()
  } else if crashes_by_value.any(crashes => crashes >= 3) {
    expect found.any(finding => finding is :startup(_) | :fixed_age(_) | :irregular(_))
  } else {
    expect found is [:changing_arguments(changing)]
      and changing.pattern == "col --log *"
      and changing.commands == workers[first..].map(worker => worker.command)
  }
}

type Overlap = Int where 2 <= it <= 50  // in samples
type Event = crash(wait: Overlap) | reload(Overlap) | stop

// In each round, something happens to each site that's still running, at its own time.
test "sites that run side by side are no series, however their crashes and reloads interleave" (
  rounds: List<[(Event, Overlap); 3]>,
  pick: Size,
) {
  var workers = List<Worker>()
  for site in 0..3 {
    command = "col --site={site}"
    var from: Int? = 0
    for n, round in rounds {
      started = from else break
      (event, delay) = round[site]
      now = (n + 1) * 200_000 + delay * 200
      until = if event is :reload(overlap) { now + overlap * 200 } else { now }
      workers.push(Worker { command, from: started, until })
      from = match event {
        :crash(wait) => now + wait * 200
        :reload(_) => now
        :stop => none
      }
    }

    if from is some(started) { workers.push(Worker { command, from: started }) }
  }

  length = (rounds.size + 2) * 200_000
  found = findings_of(workers, length, last: each(forever, Duration.from_ms(1 + pick % length)))
  expect not found.any(finding => finding is :changing_arguments(_))
}

type Crashes = Int where 0 <= it <= 3
type Slot = Int where 0 <= it <= 4  // in samples

// A site's crashes before and after an upgrade, and how late it's stopped and started in that.
data Site { before: Crashes, after: Crashes, stop: Slot, start: Slot }
type Sites = List<Site> where 1 <= it.size <= 4

// It's down from `stop` to `start`, and crashes at times that are no other site's.
fn Site.workers(self, number: Int, stop: Int, start: Int) -> List<Worker> {
  times = List.filled_by(3, n => (n + 1) * 100_000 + number * 10_000)
  var earlier = succession(_ => "/opt/old/col --site={number}", times[..@before], delay: 0)
  earlier[@before].until = stop
  var later =
    succession(_ => "/opt/new/col --site={number}", later_by(600_000, times[..@after]), delay: 0)
  later[0].from = start
  earlier + later
}

test "an upgrade joins no site's crashes to another's, and a site that's upgraded alone keeps its own" (
  sites: Sites,
  is_one_at_a_time: Bool,
) {
  var workers = List<Worker>(), planned = List<Int>(), expected = List<Text>()
  for number, site in sites {
    middle = 500_000 + Int(is_one_at_a_time) * number * 10_000
    workers.append(site.workers(number, middle - site.stop * 200, middle + site.start * 200))
    planned.push(middle - 100)

    // A role with three crashes has a finding of its own.
    is_loop = site.before + site.after >= 3 and max(site.before, site.after) < 3
    if is_loop and (is_one_at_a_time or sites.size == 1) { expected.push("*/col --site={number}") }
  }

  patterns = findings_of(workers, 1_000_000, planned).filter_map(finding => {
    if finding is :changing_arguments(changing) { copy changing.pattern } else { none }
  })

  // README.md gives two limits of going one at a time. A site with a finding only after its upgrade
  // seems to leave, and one with a finding only before it seems to come. In that order they can be
  // joined. In the other they look like a graceful reload, which can end a series in between.
  leaves = sites.map(site => is_one_at_a_time and site.after == 3 and site.before < 3)
  comes = sites.map(site => is_one_at_a_time and site.before == 3 and site.after < 3)
  may_cross = leaves.find(true) is some(at) and comes[at..].has(true)
  may_lose = comes.find(true) is some(first) and leaves[first..].has(true)
  own = patterns.filter(each => not may_cross or each != "*/col --site=*").sorted()
  expect own == expected.filter(each => not may_lose or own.has(each))
}

test "graceful reloads raise nothing, however often an option takes a new value" (
  reloads: List<(Overlap, Bool)>,
  pick: Size,
) {
  var workers = List<Worker>(), value = 0, from = 0
  for n, (overlap, has_new_value) in reloads {
    now = (n + 1) * 25_000
    workers.push(Worker { command: "web --log={value}", from, until: now + overlap * 200 })
    (value, from) = (value + Int(has_new_value), now)
  }

  workers.push(Worker { command: "web --log={value}", from })
  last = each(forever, Duration.from_ms(1 + pick % (from + 25_000)))
  expect findings_of(workers, from + 25_000, last: last).is_empty()
}

// Pools with crashes, reloads and pauses at random, some of them with a new value each time.
fn random_fleet(edit rng: random.Rng) -> List<Worker> {
  var workers = List<Worker>()
  for slot in 0..1 + rng.below(5) {
    (pool, is_changing) = (rng.below(2), rng.below(4) == 0)
    var from = rng.below(20) * 200
    while from < 60_000 {
      command = if is_changing { "up --log={workers.size}" } else { "col {pool}" }
      until = from + (10 + rng.below(20 + slot * 40)) * 200
      workers.push(Worker { command, from, until: if until <= 60_000 { until } else { none } })
      from = until + (rng.below(15) - 5) * 200
    }
  }

  workers
}

test "a window's counts and times are those of the whole report's lines, cut at its start" (
  seed: u64,
) {
  var rng = random.new(seed)
  workers = random_fleet(edit rng)
  planned = List.filled_by(rng.below(20), _ => rng.below(600) * 100)
  last = 1 + rng.below(599)
  whole = report_of(workers, 60_000, planned, forever)
  part = report_of(workers, 60_000, planned, last * 100ms)
  since = whole.history.latest.boot - last * 100

  expect part.roles.size == whole.roles.size
  for at, role in part.roles {
    cut = whole.roles[at].lines
      .map(line => line.lives.filter(life => life.last_seen.boot >= since))
      .filter(line => not line.is_empty())
    left = cut.flat_map(line => line)
    crashes = whole.roles[at].crashes.filter(crash => left.has(crash.restart.ended))
    up = List.filled_by(last, n => since + n * 100).count(time => {
      left.any(life => life.id.started <= time < life.last_seen.boot)
    })

    expect role.is_in_window() == not cut.is_empty()
    expect role.lives() == left and role.crashes == crashes
    expect role.restarts() == left.size - cut.size
    expect role.planned() == left.size - cut.size - crashes.size
    expect role.uptime(part.history) == up * 100ms
  }

  // Each of these processes has a role of its own, so the same roles are in series either way.
  listed = whole.findings.flat_map(finding => series_commands(finding))
  expect part.findings.all(finding => series_commands(finding).all(command => listed.has(command)))
}

fn series_commands(finding: Finding) -> List<Text> {
  if finding is :changing_arguments(changing) and changing.pattern.starts_with("up") {
    changing.commands
  } else {
    []
  }
}
