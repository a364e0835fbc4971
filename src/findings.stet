// Draws up the list of suspicious patterns.
import json { Json }
import time
import ./ages
import ./census { Census }
import ./history { History }
import ./lives { BootTime }
import ./lookalikes { Series }
import ./maintenance { Period }
import ./naming { Naming }
import ./outages { Shortage, Verdict }
import ./restarts { Crash }
import ./roles { Role }
import ./roster { Expectation }
import ./waves { Waves }

// One event is no pattern.
pub type Repeats = Int where it >= 2

pub const usual_grace = 10s

pub data Criteria {
  repeats: Repeats,
  startup: Duration,
  wave_window: Duration,
  interval: Duration,
  maintenance: List<Period> = [],
  expected: List<Expectation> = [],
  grace: Duration = usual_grace,
  since: BootTime = 0,  // the report's window runs from here to the last sample
}

// A summary of the crashes behind a finding. Each came at an age from `youngest` to `oldest`.
pub data Deaths { count: Size, youngest: time.Seconds, oldest: time.Seconds, latest: Moment }

pub data CrashLoop { role: Text, deaths: Deaths }

pub data Leader { role: Text, waves_begun: Size }

// `Waves`, with the roles given by their labels.
pub data NamedWaves {
  roles: List<Text>,
  count: Size,
  leader: Leader?,
  longest: time.Seconds,
  latest: Moment,
  // Roles that each die at one age, and were started together, look just like a wave.
  may_be_in_step: Bool,
}

// Processes that followed one another, with arguments that differ where `pattern` has a *.
pub data ChangingArguments { pattern: Text, commands: List<Text> }

pub type Finding =
  | never_seen(Shortage)
  | still_short(Shortage)
  | was_short(Shortage)
  | waves(NamedWaves)
  | startup(CrashLoop)
  | fixed_age(CrashLoop)
  | irregular(CrashLoop)
  | changing_arguments(ChangingArguments)

pub Finding is Json { tag = :member("kind") }

pub spec fn Finding.is_shortage(self) -> Bool {
  self is :never_seen(_) | :still_short(_) | :was_short(_)
}

// The finding rests on enough of the window's crashes, and counts no more than there were.
pub spec fn Finding.is_borne_out(self, roles: [Role], criteria: Criteria) -> Bool {
  match self {
    :never_seen(_) | :still_short(_) | :was_short(_) => false
    :startup(pattern) | :fixed_age(pattern) | :irregular(pattern) => any role in roles {
      pattern.fits(role, criteria.repeats)
    }
    :waves(named) => any found: Waves {
      found.is_borne_out(roles, criteria) and named.describes(found, roles)
    }
    :changing_arguments(changing) => any series: Series {
      series.is_borne_out(roles, criteria.maintenance, criteria.repeats, criteria.since)
        and changing.commands.size == series.commands.size
    }
  }
}

spec fn CrashLoop.fits(self, role: Role, repeats: Int) -> Bool {
  @role == role.label and repeats <= @deaths.count <= role.crashes.size
}

// It has those waves' counts, and names the roles at their positions.
spec fn NamedWaves.describes(self, found: Waves, roles: [Role]) -> Bool {
  @count == found.count
    and @roles.size == found.roles.size
    and (every i, at in found.roles { roles.get(at)?.label == @roles[i] })
    and (@leader is none) == (found.leader is none)
    and if @leader is some(leader) and found.leader is some(first) {
      roles.get(first.role)?.label == leader.role and leader.waves_begun == first.waves_begun
    }
}

pub spec fn Finding.names(self, role: Role) -> Bool {
  match self {
    :startup(pattern) | :fixed_age(pattern) | :irregular(pattern) => pattern.role == role.label
    :waves(named) => named.roles.has(role.label)
    :changing_arguments(_) | :never_seen(_) | :still_short(_) | :was_short(_) => false
  }
}

// The deaths that a finding about one role counts.
spec fn Finding.death_count(self) -> Int {
  match self {
    :startup(pattern) | :fixed_age(pattern) | :irregular(pattern) => pattern.deaths.count
    :waves(_) | :changing_arguments(_) | :never_seen(_) | :still_short(_) | :was_short(_) => 0
  }
}

// Returns none if there are too few crashes to be a pattern.
fn summarize(crashes: [Crash], repeats: Repeats) -> Deaths? {
  claim (result is not none) == (crashes.size >= repeats)
  claim if result is some(deaths) { deaths.count == crashes.size }

  if crashes.size < repeats { return none }
  Deaths {
    count: crashes.size,
    youngest: try crashes.map(crash => crash.min_age()).min(),
    oldest: try crashes.map(crash => crash.max_age()).max(),
    latest: try crashes.map(crash => crash.gone_by().wall).max(),
  }
}

fn crash_loop(role: Role, crashes: [Crash], criteria: Criteria) -> CrashLoop? {
  deaths = try summarize(crashes, criteria.repeats)
  CrashLoop { role: role.label, deaths }
}

fn fixed_age(role: Role, criteria: Criteria) -> CrashLoop? {
  crash_loop(role, ages.at_fixed_age(role.crashes, criteria.startup, criteria.interval), criteria)
}

fn role_findings(role: Role, is_mostly_in_waves: Bool, criteria: Criteria) -> List<Finding> {
  claim every finding in result {
    finding is :startup(pattern) | :fixed_age(pattern) | :irregular(pattern)
      and pattern.fits(role, criteria.repeats)
  }

  // No death is counted in two patterns.
  claim result.sum(finding => finding.death_count()) <= role.crashes.size
  claim if role.crashes.size >= criteria.repeats and not is_mostly_in_waves { result.size > 0 }

  var found = List<Finding>()
  young = crash_loop(role, ages.at_startup(role.crashes, criteria.startup), criteria)
  if young is some(pattern) { found.push(:startup(pattern)) }

  if fixed_age(role, criteria) is some(pattern) {
    found.push(:fixed_age(pattern))
  } else if not is_mostly_in_waves {
    // A crash loop that fits no pattern is still a crash loop.
    rest = if young is none {
      role.crashes
    } else {
      ages.after_startup(role.crashes, criteria.startup)
    }

    if crash_loop(role, rest, criteria) is some(pattern) { found.push(:irregular(pattern)) }
  }

  found
}

fn named_waves(found: Waves, roles: [Role], criteria: Criteria) -> NamedWaves {
  claim result.describes(found, roles)

  NamedWaves {
    roles: found.roles.map(at => roles[at].label),
    count: found.count,
    leader: found.leader.map(first => Leader {
      role: roles[first.role].label,
      waves_begun: first.waves_begun,
    }),
    longest: found.longest,
    latest: found.latest,
    may_be_in_step: found.roles.all(at => fixed_age(roles[at], criteria) is not none),
  }
}

pub fn find(roles: [Role], watched: Duration, criteria: Criteria) -> List<Finding> {
  claim every finding in result { finding.is_borne_out(roles, criteria) }

  // A role that has crashed often enough is never passed over.
  claim every role in roles {
    if role.crashes.size >= criteria.repeats {
      any finding in result { finding.names(role) }
    }
  }

  var found = List<Finding>(), is_mostly_in_waves = List.filled(roles.size, false)
  for repeated in waves.find(roles, criteria, watched) {
    invariant every at, role in roles {
      if is_mostly_in_waves[at] {
        any finding in found { finding.names(role) }
      }
    }

    found.push(:waves(named_waves(repeated, roles, criteria)))
    for at in repeated.explained { is_mostly_in_waves[at] = true }
  }

  for at, role in roles {
    invariant every i, each in roles {
      if is_mostly_in_waves[i] or (i < at and each.crashes.size >= criteria.repeats) {
        any finding in found { finding.names(each) }
      }
    }

    found.append(role_findings(role, is_mostly_in_waves[at], criteria))
  }

  for series in lookalikes.find(roles, criteria.maintenance, criteria.repeats, criteria.since) {
    found.push(:changing_arguments(ChangingArguments {
      pattern: naming.label(series.pattern),
      commands: series.commands.map(naming.label),
    }))
  }

  found
}

// Gives a finding for each expectation that had an outage in the window, by title and then as
// declared.
pub fn shortages(history: History, names: Naming, criteria: Criteria) -> List<Finding> {
  claim every finding in result { finding.is_shortage() }
  claim result.size <= criteria.expected.size

  if criteria.expected.is_empty() { return [] }
  counted = Census.new(history, names, criteria.expected.map(expectation => expectation.pattern))
  var found = criteria.expected.filter_map(expectation => {
    alive = counted.alive(expectation.pattern)
    outages.find(
      expectation, history.stretches, alive, criteria.maintenance, criteria.grace, criteria.since,
    )
  })

  found.sort_by_int(((verdict, _)) => Int(verdict))
  found.map(((verdict, shortage)) => shortage_finding(verdict, shortage))
}

fn shortage_finding(verdict: Verdict, take shortage: Shortage) -> Finding {
  match verdict {
    :never_seen => :never_seen(shortage)
    :still_short => :still_short(shortage)
    :was_short => :was_short(shortage)
  }
}
