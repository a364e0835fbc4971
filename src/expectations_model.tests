// Compares whole reports with a slow model of expectations, which is written from their rules and
// shares no code with the search for outages.
import random
import ./findings { Criteria, Finding }
import ./helpers { command_of, period, stamp, usual_criteria }
import ./history { Change, History, Session, Sighting }
import ./lives { ProcessId, Stamp }
import ./maintenance { Period }
import ./naming { Naming }
import ./outages { Outage, Shortage }
import ./report { Report }
import ./roster { Expectation }

// Time goes in ticks. A sample is taken at every fourth, and periods begin and end at even ones, so
// an odd tick stands for all the time between its neighbors.
const tick = 250ms

type Sample = Int where 0 <= it <= 12
type HalfSeconds = Int where 0 <= it <= 26

table Program | line: Str        | is_fork: Bool {
  north       | "/bin/col north" | false
  south       | "col south"      | false
  helper      | "col south"      | true
  check       | "col check"      | false
  broker      | "broker col"     | false
}

table Wish   | pattern: Str {
  collectors | "col"
  north      | "*/col n?rth"
  helpers    | "col (fork)"
  wrappers   | "sh"
  anything   | "*"
}

// The checks are ignored.
table is_met_by(wish: Wish, program: Program) -> Bool {
  :collectors | :north or :south            => true
  :north      | :north                      => true
  :helpers    | :helper                     => true
  :anything   | :north or :south or :broker => true
  _           | _                           => false
}

// It's in a wrapper for `wait` samples, and then runs its program for one more than `lasts`.
data Process { program: Program, from: Sample, wait: Wait, lasts: Sample }
type Wait = Int where 0 <= it <= 2
type Wanted = Int where 1 <= it <= 3
type Shift = Int where -8 <= it <= 8  // in half seconds

data World {
  last: Sample,
  processes: List<Process>,
  wishes: List<(Wanted, Wish)>,
  periods: List<(HalfSeconds, Sample)>,  // a start and a length, both in half seconds
  grace: Sample,                         // one less than it, in half seconds
  date_set: (Sample, Shift)?,            // the first sample to show the new date
  since: HalfSeconds,                    // the window's start, unless that's after the last sample
} where processes.size <= 8, wishes.size <= 4, periods.size <= 3

// One that's still in its wrapper at the end is left out, since it would count as that.
fn World.launched(self) -> List<Process> {
  @processes.filter(process => process.from + process.wait <= @last)
}

fn World.alive(self, wish: Wish, sample: Int) -> Int {
  @launched().count(process => {
    is_met_by(wish, process.program) and 0 <= sample - process.from - process.wait <= process.lasts
  })
}

// The date at a tick, by the clock as it was set at `sample`.
fn World.date(self, at: Int, sample: Int) -> Moment {
  shift = if @date_set is some((first, halves)) and first <= sample { halves * 2 } else { 0 }
  stamp(0).wall + tick * (at + shift)
}

fn World.maintenance(self) -> List<Period> {
  @periods.map(((start, length)) => period(start * 500, (start + length) * 500))
}

fn World.window_start(self) -> Int { min(@since * 2, @last * 4) }

// No process came, went or ran another program since the sample before, and the date wasn't set.
fn World.is_quiet(self, sample: Int) -> Bool {
  @date(0, sample) == @date(0, sample - 1) and @launched().all(process => {
    launch = process.from + process.wait
    not [process.from, launch, launch + process.lasts + 1].has(sample)
  })
}

fn World.modeled(self, expected: Int, wish: Wish) -> Finding? {
  counts = List.filled_by(@last + 1, sample => @alive(wish, sample))
  was_seen = counts.any(count => count > 0)

  // Each piece's first and last ticks.
  var spans = List<(Int, Int)>()
  for at in 0..=@last * 4 {
    if counts[at / 4] >= expected or counts[at.ceil_div(4)] >= expected { continue }
    var is_planned = false
    for sample, count in counts {
      date = @date(at, sample)
      if count < expected and (sample * 4 - at).abs() <= 4 {
        is_planned = is_planned or @maintenance().any(each => each.start <= date <= each.end)
      }
    }

    if is_planned { continue }
    if spans.last()?.1 == at - 1 { spans[spans.size - 1].1 = at } else { spans.push((at, at)) }
  }

  var found = List<Outage>(), inside = List<Int>(), before = List<Int>(), end = 0
  for (first, last) in spans {
    (from, to) = (first - first % 2, last + last % 2)
    if to < @window_start() or (was_seen and to - from < (@grace + 1) * 2) { continue }
    found.push(Outage { start: @date(from, from / 4), min_length: tick * (to - from) })
    inside.extend(counts[first.ceil_div(4)..last / 4 + 1])
    is_between = first.ceil_div(4) > last / 4
    if is_between and @is_quiet(first / 4 + 1) { inside.push(counts[first / 4]) }
    before.push(counts[first / 4])
    end = last
  }

  fewest = try (inside.min() else before.min())
  shortage = Shortage { pattern: wish.pattern, expected, fewest, outages: found }
  if not was_seen { return :never_seen(shortage) }
  has_recovered = counts[end / 4..].any(count => count >= expected)
  if has_recovered { :was_short(shortage) } else { :still_short(shortage) }
}

fn World.stamp(self, sample: Int) -> Stamp {
  Stamp { boot: sample * 1000, wall: @date(sample * 4, sample) }
}

fn World.history(self) -> History {
  var history = History.new(Session { pid: 1, name: "sup", interval: 1s, start: @stamp(0) })
  for sample in 0..=@last {
    var change = Change { previous: history.latest, at: @stamp(sample) }
    for n, process in @launched() {
      id = ProcessId { pid: 100 + n, started: process.from * 1000 }
      launch = process.from + process.wait
      if sample == launch {
        command = command_of(process.program.line, process.program.is_fork)
        change.seen.push(Sighting { id, command, is_exec: process.wait > 0 })
      } else if sample == process.from {
        change.seen.push(Sighting { id, command: command_of("sh -c col") })
      } else if sample == launch + process.lasts + 1 {
        change.gone.push(id)
      }
    }

    history.apply(change)
  }

  history
}

fn World.check(self) {
  names = Naming { ignored: ["col check"] }
  plain = Criteria {
    ..usual_criteria,
    repeats: 2,
    interval: 1s,
    maintenance: @maintenance(),
    since: (tick * @window_start()).ms(),
  }

  expected = @wishes.map(((count, wish)) => Expectation { count, pattern: wish.pattern })
  summary =
    Report.new(@history(), names, Criteria { ..plain, expected, grace: 500ms * (@grace + 1) })
  usual = Report.new(@history(), names, plain)
  short = @wishes.filter_map(((count, wish)) => @modeled(count, wish))
  expect summary.roles == usual.roles
  expect summary.findings
    == short.filter(finding => finding is :never_seen(_))
      + short.filter(finding => finding is :still_short(_))
      + short.filter(finding => finding is :was_short(_))
      + usual.findings
}

test "expectations add the findings that a slow model gives, and change nothing else" (
  world: World,
) {
  World { ..world, since: 0 }.check()
  world.check()
}

test "expectations agree with the slow model on an outage between two quiet samples" {
  World {
    last: 3,
    processes: [Process { program: :north, from: 2, wait: 0, lasts: 5 }],
    wishes: [(2, :anything)],
    periods: [(0, 0), (1, 4)],
    grace: 0,
    date_set: none,
    since: 0,
  }.check()
}

// Generated worlds tend to be small, so these are drawn evenly.
test "expectations agree with the slow model in busy worlds" (seed: u64) {
  var rng = random.new(seed)
  for _ in 0..20 {
    world = World {
      last: 12,
      processes: List.filled_by(8, _ => Process {
        program: Program.all[rng.below(Program.all.size)],
        from: rng.below(11),
        wait: rng.below(3),
        lasts: rng.below(6),
      }),
      wishes: List.filled_by(4, _ => (1 + rng.below(3), Wish.all[rng.below(Wish.all.size)])),
      periods: List.filled_by(rng.below(4), _ => (rng.below(27), rng.below(6))),
      grace: rng.below(6),
      date_set: if rng.below(2) == 0 { none } else { (rng.below(13), rng.below(17) - 8) },
      since: 0,
    }

    world.check()
    World { ..world, since: 1 + rng.below(24) }.check()
  }
}
