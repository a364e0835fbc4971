// Plays generated fleets through a whole report, and compares its findings with what they did.
import random
import ./helpers { Worker, command_of, period, sampled, stamp, succession, usual_criteria }
import ./history { Change, Session, Sighting }
import ./lives { Stamp }
import ./maintenance { Period }
import ./outages { Outage, Shortage }
import ./roster { Expectation }

// `planned` has the times of maintenance periods, which are an instant each.
fn report_of(workers: [Worker], length: Int, planned: [Int], last: Duration) -> Report {
  (session, changes) = sampled(workers, length)
  var history = History.new(session)
  for change in changes { history.apply(change) }

  start = session.start.boot
  criteria = Criteria {
    ..usual_criteria,
    interval: session.interval,
    maintenance: planned.map(time => period(start + time, start + time)),
    since: history.start_of_last(last),
  }

  Report.new(history, Naming { ignored: ["cron"] }, criteria)
}

fn findings_of(
  workers: [Worker],
  length: Int,
  planned: [Int] = [],
  last: Duration = forever,
) -> List<Finding> {
  report_of(workers, length, planned, last).findings
}

type Offset = Int where -11 <= it <= 11  // in samples, from the broker's death
type Lifetime = Int where 8 <= it <= 12  // in samples

type Bystander =
  | unreplaced(Lifetime)
  | planned(Lifetime)
  | reloaded
  | crashed  // once, so its role isn't in the group
  | ignored
  | spare_collector
  | spare_broker

// The process dies at `until`. One that's planned comes back 30 s later.
fn Bystander.workers(self, name: Text, until: Int) -> List<Worker> {
  first = Worker { command: name, from: 0, until }
  match self {
    :unreplaced(lifetime) => [Worker { ..first, from: until - lifetime * 200 }]
    :planned(lifetime) => [
      Worker { ..first, from: until - lifetime * 200 },
      Worker { command: name, from: until + 30_000 },
    ]
    :reloaded => [first, Worker { command: name, from: until - 1000 }]
    :crashed => [first, Worker { command: name, from: until }]
    :ignored => [Worker { ..first, command: "cron {name}" }]
    :spare_collector => [Worker { ..first, command: "collector" }]
    :spare_broker => [Worker { ..first, command: "broker" }]
  }
}

fn Bystander.counts(self) -> Bool {
  match self {
    :unreplaced(lifetime) | :planned(lifetime) => lifetime * 200 > 2000
    :reloaded | :spare_collector => true
    :crashed | :ignored | :spare_broker => false
  }
}

type Outages = List<(Bystander, Offset)> where it.size <= 5

test "a broker begins just the waves in which no death that counts was seen as early as its own" (
  outages: Outages,
) {
  // It begins the first three in any case.
  times = List.filled_by(outages.size + 3, n => (n + 1) * (n + 1) * 100_000)
  var workers = succession(_ => "broker", times, delay: 0)
    + succession(_ => "collector", times.map(time => time + 600), delay: 0)
  var planned = List<Int>(), begun = times.size
  for n, (bystander, offset) in outages {
    until = times[n + 3] + offset * 200
    workers.append(bystander.workers("other-{Char(u8('a' + n))}", until))
    if bystander is :planned(_) { planned.push(until + 20_000) }

    // Two deaths that are 9 samples apart can have been 2 s apart.
    if bystander.counts() and -9 <= offset <= 0 { begun -= 1 }
  }

  leader: findings.Leader? = if begun * 2 > times.size {
    findings.Leader { role: "broker", waves_begun: begun }
  } else {
    none
  }

  expect findings_of(workers, 7_000_000, planned) is [:waves(group), ..]
    and (group.roles, group.count, group.longest) == (["broker", "collector"], times.size, 800ms)
    and group.leader == leader
}

// The window starts with the last sample that had the broker, before the first of three waves.
test "a death just before the window takes the lead, unless it couldn't without one" (
  bystander: Bystander,
) {
  offset = each(-10..0)
  times: List<Int> = [100_000, 400_000, 900_000]
  until = times[0] + offset * 200
  workers = succession(_ => "broker", times, delay: 0)
    + succession(_ => "collector", times.map(time => time + 600), delay: 0)
    + bystander.workers("other", until)

  planned: List<Int> = if bystander is :planned(_) { [until + 20_000] } else { [] }
  expect findings_of(workers, 3_600_000, planned, last: 3_500_200ms) is [:waves(group)]
    and group.count == 3
    and (group.leader is none) == (bystander.counts() and offset >= -9)
}

test "a follower isn't blamed for a wave that the window's start cuts in two" {
  times: List<Int> = [100_000, 400_000, 900_000]

  // Crashes at startup count too.
  first_broker = each(0, 99_000)
  var workers = succession(_ => "broker", times, delay: 0)
    + succession(_ => "north", times.map(time => time + 600), delay: 0)
    + succession(_ => "south", times.map(time => time + 1200), delay: 0)
  workers[0].from = first_broker

  expect findings_of(workers, 3_600_000, last: 3_500_200ms) is [:waves(whole)]
    and whole.leader?.role == "broker"
  expect findings_of(workers, 3_600_000, last: 3_500_000ms) is [:waves(cut)]
    and (cut.roles, cut.count) == (["north", "south"], 3)
    and cut.leader is none
  expect findings_of(workers, 3_600_000, last: 3_490_000ms).is_empty()
}

test "chance is judged by the window's length" {
  times: List<Int> = [3_586_000, 3_590_000, 3_597_000]
  workers = succession(_ => "broker", times, delay: 0)
    + succession(_ => "collector", times.map(time => time + 1600), delay: 0)
  expect findings_of(workers, 3_600_000) is [:waves(_)]
  expect findings_of(workers, 3_600_000, last: 15s) is [:irregular(_), :irregular(_)]
}

type Samples = Int where 1 <= it <= 300

// One process's life, the wait after it, and what its replacement is like.
data Turn { lifetime: Samples, wait: Samples, has_new_value: Bool, is_planned: Bool }

// The window starts with the last sample that had the process at `first`.
test "a lone worker's crashes raise a finding, however often an option takes a new value" (
  turns: List<Turn>,
  pick: Size,
) {
  first = each(0, pick % (turns.size + 1))
  var workers = List<Worker>(), planned = List<Int>(), crashes_by_value: List<Int> = [0]
  var from = 0
  for n, turn in turns {
    until = from + (turn.lifetime + 1) * 200
    workers.push(Worker { command: "col --log {crashes_by_value.size}", from, until })
    from = until + (turn.wait - 1) * 200
    if turn.is_planned { planned.push(until - 100) }
    if turn.has_new_value {
      crashes_by_value.push(0)
    } else if not turn.is_planned and n >= first {
      crashes_by_value[crashes_by_value.size - 1] += 1
    }
  }

  workers.push(Worker { command: "col --log {crashes_by_value.size}", from })
  since = if first == 0 { 0 } else { (workers[first].until else from + 200) - 200 }
  found = findings_of(workers, from + 200, planned, Duration.from_ms(from + 200 - since))
  if turns[first..].count(turn => not turn.is_planned) < 3 {
    expect found.is_empty()
  } else if crashes_by_value.any(crashes => crashes >= 3) {
    expect found.any(finding => finding is :startup(_) | :fixed_age(_) | :irregular(_))
  } else {
    expect found is [:changing_arguments(run)]
      and run.pattern == "col --log *"
      and run.commands == workers[first..].map(worker => worker.command)
  }
}

type Overlap = Int where 2 <= it <= 50  // in samples
type Event = crash(wait: Overlap) | reload(Overlap) | stop

// In each round, something happens to each site that's still running, at its own time.
test "sites that run side by side are no run, however their crashes and reloads interleave" (
  rounds: List<[(Event, Overlap); 3]>,
  pick: Size,
) {
  var workers = List<Worker>()
  for site in 0..3 {
    command = "col --site={site}"
    var from: Int? = 0
    for n, round in rounds {
      started = from else break
      (event, delay) = round[site]
      now = (n + 1) * 200_000 + delay * 200
      until = if event is :reload(overlap) { now + overlap * 200 } else { now }
      workers.push(Worker { command, from: started, until })
      from = match event {
        :crash(wait) => now + wait * 200
        :reload(_) => now
        :stop => none
      }
    }

    if from is some(started) { workers.push(Worker { command, from: started }) }
  }

  length = (rounds.size + 2) * 200_000
  found = findings_of(workers, length, last: each(forever, Duration.from_ms(1 + pick % length)))
  expect not found.any(finding => finding is :changing_arguments(_))
}

type Crashes = Int where 0 <= it <= 3
type Slot = Int where 0 <= it <= 4  // in samples

// A site's crashes before and after an upgrade, and how late it's stopped and started in that.
data Site { before: Crashes, after: Crashes, stop: Slot, start: Slot }
type Sites = List<Site> where 1 <= it.size <= 4

// It's down from `stop` to `start`, and crashes at times that are no other site's.
fn Site.workers(self, number: Int, stop: Int, start: Int) -> List<Worker> {
  times = List.filled_by(3, n => (n + 1) * 100_000 + number * 10_000)
  var earlier = succession(_ => "/opt/old/col --site={number}", times[..@before], delay: 0)
  earlier[@before].until = stop
  var later =
    succession(_ => "/opt/new/col --site={number}", times[..@after].map(t => t + 600_000), delay: 0)
  later[0].from = start
  earlier + later
}

test "an upgrade joins no site's crashes to another's, and a site that's upgraded alone keeps its own" (
  sites: Sites,
  is_one_at_a_time: Bool,
) {
  var workers = List<Worker>(), planned = List<Int>(), expected = List<Text>()
  for number, site in sites {
    middle = 500_000 + Int(is_one_at_a_time) * number * 10_000
    workers.append(site.workers(number, middle - site.stop * 200, middle + site.start * 200))
    planned.push(middle - 100)

    // A role with three crashes has a finding of its own.
    is_loop = site.before + site.after >= 3 and max(site.before, site.after) < 3
    if is_loop and (is_one_at_a_time or sites.size == 1) { expected.push("*/col --site={number}") }
  }

  runs = findings_of(workers, 1_000_000, planned).filter_map(finding => {
    if finding is :changing_arguments(run) { copy run.pattern } else { none }
  })

  // README.md gives two limits of going one at a time. A site with a finding only after its upgrade
  // seems to leave, and one with a finding only before it seems to come. In that order they can be
  // joined. In the other they look like a graceful reload, which can end a run in between.
  leaves = sites.map(site => is_one_at_a_time and site.after == 3 and site.before < 3)
  comes = sites.map(site => is_one_at_a_time and site.before == 3 and site.after < 3)
  may_cross = leaves.find(true) is some(at) and comes[at..].has(true)
  may_lose = comes.find(true) is some(first) and leaves[first..].has(true)
  own = runs.filter(run => not may_cross or run != "*/col --site=*").sorted()
  expect own == expected.filter(run => not may_lose or own.has(run))
}

test "graceful reloads raise nothing, however often an option takes a new value" (
  reloads: List<(Overlap, Bool)>,
  pick: Size,
) {
  var workers = List<Worker>(), value = 0, from = 0
  for n, (overlap, has_new_value) in reloads {
    now = (n + 1) * 25_000
    workers.push(Worker { command: "web --log={value}", from, until: now + overlap * 200 })
    (value, from) = (value + Int(has_new_value), now)
  }

  workers.push(Worker { command: "web --log={value}", from })
  last = each(forever, Duration.from_ms(1 + pick % (from + 25_000)))
  expect findings_of(workers, from + 25_000, last: last).is_empty()
}

// Pools with crashes, reloads and pauses at random, some of them with a new value each time.
fn random_fleet(edit rng: random.Rng) -> List<Worker> {
  var workers = List<Worker>()
  for slot in 0..1 + rng.below(5) {
    (pool, is_changing) = (rng.below(2), rng.below(4) == 0)
    var from = rng.below(20) * 200
    while from < 60_000 {
      command = if is_changing { "up --log={workers.size}" } else { "col {pool}" }
      until = from + (10 + rng.below(20 + slot * 40)) * 200
      workers.push(Worker { command, from, until: if until <= 60_000 { until } else { none } })
      from = until + (rng.below(15) - 5) * 200
    }
  }

  workers
}

test "a window's counts and times are those of the whole report's lines, cut at its start" (
  seed: u64,
) {
  var rng = random.new(seed)
  workers = random_fleet(edit rng)
  planned = List.filled_by(rng.below(20), _ => rng.below(600) * 100)
  last = 1 + rng.below(599)
  whole = report_of(workers, 60_000, planned, forever)
  part = report_of(workers, 60_000, planned, last * 100ms)
  since = whole.history.latest.boot - last * 100

  expect part.roles.size == whole.roles.size
  for at, role in part.roles {
    cut = whole.roles[at].lines
      .map(line => line.lives.filter(life => life.last_seen.boot >= since))
      .filter(line => not line.is_empty())
    left = cut.flat_map(line => line)
    crashes = whole.roles[at].crashes.filter(crash => left.has(crash.restart.ended))
    up = List.filled_by(last, n => since + n * 100).count(time => {
      left.any(life => life.id.started <= time < life.last_seen.boot)
    })

    expect role.is_in_window() == not cut.is_empty()
    expect role.lives() == left and role.crashes == crashes
    expect role.restarts() == left.size - cut.size
    expect role.planned() == left.size - cut.size - crashes.size
    expect role.uptime(part.history) == up * 100ms
  }

  // Each of these processes has a role of its own, so the same roles are in runs either way.
  listed = whole.findings.flat_map(finding => run_commands(finding))
  expect part.findings.all(finding => run_commands(finding).all(command => listed.has(command)))
}

fn run_commands(finding: Finding) -> List<Text> {
  if finding is :changing_arguments(run) and run.pattern.starts_with("up") {
    run.commands
  } else {
    []
  }
}

// The rest of this file has a slow model of expectations, written from their rules. Time goes in
// ticks of 250 ms. A sample is taken at every fourth, and periods begin and end at even ones, so an
// odd tick stands for all the time between its neighbors.
const tick = 250ms

type Sample = Int where 0 <= it <= 12
type HalfSeconds = Int where 0 <= it <= 26

table Program | line: Str        | is_fork: Bool {
  north       | "/bin/col north" | false
  south       | "col south"      | false
  helper      | "col south"      | true
  check       | "col check"      | false
  broker      | "broker col"     | false
}

table Wish   | pattern: Str {
  collectors | "col"
  north      | "*/col n?rth"
  helpers    | "col (fork)"
  wrappers   | "sh"
  anything   | "*"
}

// The checks are ignored.
table is_met_by(wish: Wish, program: Program) -> Bool {
  :collectors | :north or :south            => true
  :north      | :north                      => true
  :helpers    | :helper                     => true
  :anything   | :north or :south or :broker => true
  _           | _                           => false
}

// It's in a wrapper for `wait` samples, and then runs its program for one more than `lasts`.
data Process { program: Program, from: Sample, wait: Wait, lasts: Sample }
type Wait = Int where 0 <= it <= 2
type Wanted = Int where 1 <= it <= 3
type Shift = Int where -8 <= it <= 8  // in half seconds

data World {
  last: Sample,
  processes: List<Process>,
  wishes: List<(Wanted, Wish)>,
  periods: List<(HalfSeconds, Sample)>,  // a start and a length, both in half seconds
  grace: Sample,                         // one less than it, in half seconds
  date_set: (Sample, Shift)?,            // the first sample to show the new date
  since: HalfSeconds,                    // the window's start, unless that's after the last sample
} where processes.size <= 8, wishes.size <= 4, periods.size <= 3

// One that's still in its wrapper at the end is left out, since it would count as that.
fn World.launched(self) -> List<Process> {
  @processes.filter(process => process.from + process.wait <= @last)
}

fn World.alive(self, wish: Wish, sample: Int) -> Int {
  @launched().count(process => {
    is_met_by(wish, process.program) and 0 <= sample - process.from - process.wait <= process.lasts
  })
}

// The date at a tick, by the clock as it was set at `sample`.
fn World.date(self, at: Int, sample: Int) -> Moment {
  shift = if @date_set is some((first, halves)) and first <= sample { halves * 2 } else { 0 }
  stamp(0).wall + tick * (at + shift)
}

fn World.maintenance(self) -> List<Period> {
  @periods.map(((start, length)) => period(start * 500, (start + length) * 500))
}

fn World.window_start(self) -> Int { min(@since * 2, @last * 4) }

// No process came, went or ran another program since the sample before, and the date wasn't set.
fn World.is_quiet(self, sample: Int) -> Bool {
  @date(0, sample) == @date(0, sample - 1) and @launched().all(process => {
    launch = process.from + process.wait
    not [process.from, launch, launch + process.lasts + 1].has(sample)
  })
}

fn World.modeled(self, expected: Int, wish: Wish) -> Finding? {
  counts = List.filled_by(@last + 1, sample => @alive(wish, sample))
  was_seen = counts.any(count => count > 0)

  // Each piece's first and last ticks.
  var spans = List<(Int, Int)>()
  for at in 0..=@last * 4 {
    if counts[at / 4] >= expected or counts[at.ceil_div(4)] >= expected { continue }
    var is_planned = false
    for sample, count in counts {
      date = @date(at, sample)
      if count < expected and (sample * 4 - at).abs() <= 4 {
        is_planned = is_planned or @maintenance().any(each => each.start <= date <= each.end)
      }
    }

    if is_planned { continue }
    if spans.last()?.1 == at - 1 { spans[spans.size - 1].1 = at } else { spans.push((at, at)) }
  }

  var found = List<Outage>(), inside = List<Int>(), before = List<Int>(), end = 0
  for (first, last) in spans {
    (from, to) = (first - first % 2, last + last % 2)
    if to < @window_start() or (was_seen and to - from < (@grace + 1) * 2) { continue }
    found.push(Outage { start: @date(from, from / 4), min_length: tick * (to - from) })
    inside.extend(counts[first.ceil_div(4)..last / 4 + 1])
    is_between = first.ceil_div(4) > last / 4
    if is_between and @is_quiet(first / 4 + 1) { inside.push(counts[first / 4]) }
    before.push(counts[first / 4])
    end = last
  }

  fewest = try (inside.min() else before.min())
  shortage = Shortage { pattern: wish.pattern, expected, fewest, outages: found }
  if not was_seen { return :never_seen(shortage) }
  has_recovered = counts[end / 4..].any(count => count >= expected)
  if has_recovered { :was_short(shortage) } else { :still_short(shortage) }
}

fn World.stamp(self, sample: Int) -> Stamp {
  Stamp { boot: sample * 1000, wall: @date(sample * 4, sample) }
}

fn World.history(self) -> History {
  var history = History.new(Session { pid: 1, name: "sup", interval: 1s, start: @stamp(0) })
  for sample in 0..=@last {
    var change = Change { previous: history.latest, at: @stamp(sample) }
    for n, process in @launched() {
      id = ProcessId { pid: 100 + n, started: process.from * 1000 }
      launch = process.from + process.wait
      if sample == launch {
        command = command_of(process.program.line, process.program.is_fork)
        change.seen.push(Sighting { id, command, is_exec: process.wait > 0 })
      } else if sample == process.from {
        change.seen.push(Sighting { id, command: command_of("sh -c col") })
      } else if sample == launch + process.lasts + 1 {
        change.gone.push(id)
      }
    }

    history.apply(change)
  }

  history
}

fn World.check(self) {
  names = Naming { ignored: ["col check"] }
  plain = Criteria {
    ..usual_criteria,
    repeats: 2,
    interval: 1s,
    maintenance: @maintenance(),
    since: (tick * @window_start()).ms(),
  }

  expected = @wishes.map(((count, wish)) => Expectation { count, pattern: wish.pattern })
  summary =
    Report.new(@history(), names, Criteria { ..plain, expected, grace: 500ms * (@grace + 1) })
  usual = Report.new(@history(), names, plain)
  short = @wishes.filter_map(((count, wish)) => @modeled(count, wish))
  expect summary.roles == usual.roles
  expect summary.findings
    == short.filter(finding => finding is :never_seen(_))
      + short.filter(finding => finding is :still_short(_))
      + short.filter(finding => finding is :was_short(_))
      + usual.findings
}

test "expectations add the findings that a slow model gives, and change nothing else" (
  world: World,
) {
  World { ..world, since: 0 }.check()
  world.check()
}

test "expectations agree with the slow model on an outage between two quiet samples" {
  World {
    last: 3,
    processes: [Process { program: :north, from: 2, wait: 0, lasts: 5 }],
    wishes: [(2, :anything)],
    periods: [(0, 0), (1, 4)],
    grace: 0,
    date_set: none,
    since: 0,
  }.check()
}

// Generated worlds tend to be small, so these are drawn evenly.
test "expectations agree with the slow model in busy worlds" (seed: u64) {
  var rng = random.new(seed)
  for _ in 0..20 {
    world = World {
      last: 12,
      processes: List.filled_by(8, _ => Process {
        program: Program.all[rng.below(Program.all.size)],
        from: rng.below(11),
        wait: rng.below(3),
        lasts: rng.below(6),
      }),
      wishes: List.filled_by(4, _ => (1 + rng.below(3), Wish.all[rng.below(Wish.all.size)])),
      periods: List.filled_by(rng.below(4), _ => (rng.below(27), rng.below(6))),
      grace: rng.below(6),
      date_set: if rng.below(2) == 0 { none } else { (rng.below(13), rng.below(17) - 8) },
      since: 0,
    }

    world.check()
    World { ..world, since: 1 + rng.below(24) }.check()
  }
}
