// Draws up the list of suspicious patterns.
import ./ages
import ./restarts { Crash }
import ./roles { Role }

// One event is no pattern.
pub type Repeats = Int where it >= 2

pub data Criteria { repeats: Repeats, startup: Duration, interval: Duration }

// A summary of the crashes behind a finding. Each came at an age from `youngest` to `oldest`.
pub data Deaths { count: Size, youngest: Duration, oldest: Duration, latest: Moment }

pub data CrashLoop { role: Text, deaths: Deaths }

pub type Finding = startup(CrashLoop) | fixed_age(CrashLoop) | irregular(CrashLoop)

// Returns none if there are too few crashes to be a pattern.
fn summarize(crashes: [Crash], repeats: Repeats) -> Deaths? {
  claim (result is not none) == (crashes.size >= repeats)
  claim if result is some(deaths) { deaths.count == crashes.size }

  if crashes.size < repeats { return none }
  Deaths {
    count: crashes.size,
    youngest: try crashes.map(crash => crash.min_age()).min(),
    oldest: try crashes.map(crash => crash.max_age()).max(),
    latest: try crashes.map(crash => crash.gone_by().wall).max(),
  }
}

fn crash_loop(role: Role, crashes: [Crash], criteria: Criteria) -> CrashLoop? {
  deaths = try summarize(crashes, criteria.repeats)
  CrashLoop { role: role.label(), deaths }
}

pub fn find(roles: [Role], criteria: Criteria) -> List<Finding> {
  var found = List<Finding>()
  for role in roles {
    young = crash_loop(role, ages.at_startup(role.crashes, criteria.startup), criteria)
    alike = ages.at_fixed_age(role.crashes, criteria.startup, criteria.interval)
    fixed = crash_loop(role, alike, criteria)
    if young is some(pattern) { found.push(:startup(pattern)) }
    if fixed is some(pattern) { found.push(:fixed_age(pattern)) }

    // A crash loop that fits no pattern is still a crash loop.
    is_explained = young is not none or fixed is not none
    if not is_explained and crash_loop(role, role.crashes, criteria) is some(pattern) {
      found.push(:irregular(pattern))
    }
  }

  found
}
