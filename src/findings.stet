// Draws up the list of suspicious patterns.
import json { Json }
import time
import ./ages
import ./lookalikes
import ./maintenance { Period }
import ./naming
import ./restarts { Crash }
import ./roles { Role }
import ./waves { Waves }

// One event is no pattern.
pub type Repeats = Int where it >= 2

pub data Criteria {
  repeats: Repeats,
  startup: Duration,
  wave_window: Duration,
  interval: Duration,
  maintenance: List<Period> = [],
}

// A summary of the crashes behind a finding. Each came at an age from `youngest` to `oldest`.
pub data Deaths { count: Size, youngest: time.Seconds, oldest: time.Seconds, latest: Moment }

pub data CrashLoop { role: Text, deaths: Deaths }

pub data Leader { role: Text, waves_begun: Size }

pub data WaveGroup {
  roles: List<Text>,
  count: Size,
  leader: Leader?,
  longest: time.Seconds,
  latest: Moment,
  // Roles that each die at one age, and were started together, look just like a wave.
  may_be_in_step: Bool,
}

// Processes that followed one another, with arguments that differ where `pattern` has a *.
pub data ChangingArguments { pattern: Text, commands: List<Text> }

pub type Finding =
  | waves(WaveGroup)
  | startup(CrashLoop)
  | fixed_age(CrashLoop)
  | irregular(CrashLoop)
  | changing_arguments(ChangingArguments)

pub Finding is Json { tag = :member("kind") }

// Returns none if there are too few crashes to be a pattern.
fn summarize(crashes: [Crash], repeats: Repeats) -> Deaths? {
  claim (result is not none) == (crashes.size >= repeats)
  claim if result is some(deaths) { deaths.count == crashes.size }

  if crashes.size < repeats { return none }
  Deaths {
    count: crashes.size,
    youngest: try crashes.map(crash => crash.min_age()).min(),
    oldest: try crashes.map(crash => crash.max_age()).max(),
    latest: try crashes.map(crash => crash.gone_by().wall).max(),
  }
}

fn crash_loop(role: Role, crashes: [Crash], criteria: Criteria) -> CrashLoop? {
  deaths = try summarize(crashes, criteria.repeats)
  CrashLoop { role: role.label(), deaths }
}

fn fixed_age(role: Role, criteria: Criteria) -> CrashLoop? {
  crash_loop(role, ages.at_fixed_age(role.crashes, criteria.startup, criteria.interval), criteria)
}

fn role_findings(role: Role, is_mostly_in_waves: Bool, criteria: Criteria) -> List<Finding> {
  var found = List<Finding>()
  young = crash_loop(role, ages.at_startup(role.crashes, criteria.startup), criteria)
  if young is some(pattern) { found.push(:startup(pattern)) }

  if fixed_age(role, criteria) is some(pattern) {
    found.push(:fixed_age(pattern))
  } else if not is_mostly_in_waves {
    // A crash loop that fits no pattern is still a crash loop.
    rest = if young is none {
      role.crashes
    } else {
      ages.after_startup(role.crashes, criteria.startup)
    }

    if crash_loop(role, rest, criteria) is some(pattern) { found.push(:irregular(pattern)) }
  }

  found
}

fn wave_group(group: Waves, roles: [Role], criteria: Criteria) -> WaveGroup {
  WaveGroup {
    roles: group.roles.map(at => roles[at].label()),
    count: group.count,
    leader: group.leader.map(first => Leader {
      role: roles[first.role].label(),
      waves_begun: first.waves_begun,
    }),
    longest: group.longest,
    latest: group.latest,
    may_be_in_step: group.roles.all(at => fixed_age(roles[at], criteria) is not none),
  }
}

pub fn find(roles: [Role], watched: Duration, criteria: Criteria) -> List<Finding> {
  var found = List<Finding>(), is_mostly_in_waves = List.filled(roles.size, false)
  for group in waves.find(roles, criteria.repeats, criteria.wave_window, watched) {
    found.push(:waves(wave_group(group, roles, criteria)))
    for at in group.explained { is_mostly_in_waves[at] = true }
  }

  for at, role in roles {
    found.append(role_findings(role, is_mostly_in_waves[at], criteria))
  }

  for run in lookalikes.find(roles, criteria.maintenance, criteria.repeats) {
    found.push(:changing_arguments(ChangingArguments {
      pattern: naming.label(run.pattern),
      commands: run.commands.map(naming.label),
    }))
  }

  found
}
