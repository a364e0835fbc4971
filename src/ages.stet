// Looks for patterns in the ages at which a role's processes crash.
import ./restarts { Crash }

// The crashes that are certain to have come within `startup` of the program's launch.
pub fn at_startup(crashes: [Crash], startup: Duration) -> List<Crash> {
  crashes.filter(crash => crash.max_age() <= startup)
}

pub fn after_startup(crashes: [Crash], startup: Duration) -> List<Crash> {
  crashes.filter(crash => crash.max_age() > startup)
}

// How far two ages may differ and still be the same age: 5%, and the blur of sampling.
fn tolerance(age: Duration, interval: Duration) -> Duration { age / 20 + interval * 2 }

// An age says nothing if the observer was stalled at the time, or samples too seldom for it.
fn has_precise_age(crash: Crash, interval: Duration) -> Bool {
  age = crash.min_age()
  crash.max_age() - age <= tolerance(age, interval) and tolerance(age, interval) <= age / 2
}

// Returns the crashes that came at one age, if they're most of those after startup. Among enough
// random ages a few always agree, so a mere handful isn't a pattern.
pub fn at_fixed_age(crashes: [Crash], startup: Duration, interval: Duration) -> List<Crash> {
  claim result.size <= crashes.count(crash => crash.max_age() > startup)

  later = after_startup(crashes, startup)
  var by_age = later.filter(crash => has_precise_age(crash, interval))
  by_age.sort_by_int(crash => crash.min_age().ms())

  var best_from = 0, best_to = 0
  for from, youngest in by_age {
    limit = youngest.min_age() + tolerance(youngest.min_age(), interval)
    to = by_age.partition_point(crash => crash.min_age() <= limit)
    if to - from > best_to - best_from { (best_from, best_to) = (from, to) }
  }

  if (best_to - best_from) * 2 > later.size { copy by_age[best_from..best_to] } else { [] }
}
