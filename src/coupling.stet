// Finds the roles that fail together more often than chance would have it. In a fleet where many
// roles crash often, some deaths are always close in time.
import graph
import ./lives { BootTime, Stamp }
import ./restarts { Crash }

// The risk that's accepted, in one report, of coupling two roles that crash at random.
const accepted_risk = 0.05

// From this many roles, a pass over every onset costs less than comparing the group with itself.
const large_group = 64

// When one crash happened. `role` is a position in the list of roles.
pub data Death { role: Size, last_seen: BootTime, gone_by: Stamp } where last_seen < gone_by.boot

pub fn Death.of(role: Size, crash: Crash) -> Death {
  claim result.role == role
    and result.last_seen == crash.restart.ended.last_seen.boot
    and result.gone_by == crash.restart.ended.gone_by

  Death { role, last_seen: crash.restart.ended.last_seen.boot, gone_by: crash.gone_by() }
}

// It was already gone when the other was still seen alive. Two in one sample have no known order.
pub fn Death.was_seen_before(self, other: Death) -> Bool { @gone_by.boot <= other.last_seen }

pub spec fn deaths_of(role: Size, crashes: [Crash]) -> [Death] {
  crashes.map(crash => Death.of(role, crash))
}

pub spec fn is_in_order(timeline: [Death]) -> Bool {
  every j in 0..timeline.size {
    every i in 0..j { timeline[i].last_seen <= timeline[j].last_seen }
  }
}

// Both deaths are known to lie in one stretch of time that's no longer than `wave_window`.
pub spec fn are_close(a: Death, b: Death, wave_window: Duration) -> Bool {
  max(a.gone_by.boot, b.gone_by.boot) - min(a.last_seen, b.last_seen) <= wave_window.ms()
}

// The furthest apart that two deaths can have been.
pub fn spread(a: Death, b: Death) -> Duration {
  Duration.from_ms(max(a.gone_by.boot, b.gone_by.boot) - min(a.last_seen, b.last_seen))
}

// Returns the part of `timeline` that can be within `wave_window` of `death`. It has to be in
// order.
fn around(timeline: [Death], death: Death, wave_window: Duration) -> [Death] {
  claim every other in result { timeline.has(other) }
  claim if is_in_order(timeline) {
    every other in timeline {
      if are_close(death, other, wave_window) { result.has(other) }
    }
  }

  from = timeline.partition_point(other => other.last_seen < death.gone_by.boot - wave_window.ms())

  // The end is near, and a second binary search doubled the time of a large report.
  rest = timeline[from..]
  rest[
    ..rest.find_where(other => other.last_seen > death.last_seen + wave_window.ms()) else rest.size
  ]
}

// Returns the deaths of other roles that are within `wave_window` of `death`.
pub fn neighbors(timeline: [Death], death: Death, wave_window: Duration) -> List<Death> {
  claim if is_in_order(timeline) {
    every other: Death {
      result.has(other)
        == (timeline.has(other)
          and other.role != death.role
          and are_close(death, other, wave_window))
    }
  }

  around(timeline, death, wave_window)
    .filter(other => other.role != death.role and spread(death, other) <= wave_window)
}

// An onset is the first crash in a bout of them. A pool that dies at once, or a worker that can't
// start until its broker is back, has failed once. `crashes` have to be in order.
pub fn onsets(role: Size, crashes: [Crash], wave_window: Duration) -> List<Death> {
  claim every death: Death {
    result.count_of(death) <= deaths_of(role, crashes).count_of(death)
  }

  var found = List<Death>(), previous: Death? = none
  for done, crash in crashes {
    invariant every other: Death {
      found.count_of(other) <= deaths_of(role, crashes[..done]).count_of(other)
    }

    death = Death.of(role, crash)
    if previous is not some(before) or spread(before, death) > wave_window { found.push(death) }
    previous = death
  }

  found
}

// How many of one role's onsets had one of another's beside them, and how closely.
data Meetings { count: Size = 0, widest: Duration = 0s, last_counted: Int = -1 }

// Returns a role's meetings with each role that it met. `timeline` has every role's onsets in
// order.
fn meetings(
  own: [Death],
  timeline: [Death],
  role_count: Size,
  wave_window: Duration,
) -> List<Meetings> {
  var with_role = List.filled(role_count, Meetings {})
  for index, onset in own {
    for other in around(timeline, onset, wave_window) {
      apart = spread(onset, other)
      edit met = with_role[other.role]
      if apart <= wave_window and met.last_counted != index {
        met = Meetings { count: met.count + 1, widest: max(met.widest, apart), last_counted: index }
      }
    }
  }

  with_role
}

// Returns the logarithms of 0!, 1! and so on up to `last`!.
fn log_factorials(last: Size) -> List<F64> {
  var logs: List<F64> = [0.0]
  for n in 1..=last { logs.push(logs[n - 1] + F64(n).ln()) }
  logs
}

// A random instant is that close to one of the other role's onsets with a chance of at most p. So k
// of n instants are with a chance of at most C(n, k) * p^k.
fn chance_of(met: Meetings, own: Size, others: Size, watched: Duration, logs: [F64]) -> F64 {
  p = F64(others) * 2.0 * met.widest.float_seconds() / watched.float_seconds()
  log_ways = logs[own] - logs[met.count] - logs[own - met.count]
  (log_ways + F64(met.count) * p.ln()).exp()
}

// Different positions in a list of that many roles.
pub spec fn is_set_of_roles(group: [Size], role_count: Int) -> Bool {
  every j in 0..group.size {
    group[j] < role_count and every i in 0..j { group[i] < group[j] }
  }
}

// Returns groups of two or more roles, by their positions in `by_role`.
pub fn groups(
  by_role: [List<Death>],
  repeats: Int,
  wave_window: Duration,
  watched: Duration,
) -> List<List<Size>> {
  claim every group in result { is_set_of_roles(group, by_role.size) }

  candidates = by_role.filter(own => own.size >= repeats)
  var timeline = candidates.flat_map(own => own)
  timeline.sort_by_int(onset => onset.last_seen)
  pairs = F64(candidates.size) * F64(candidates.size - 1) / 2.0
  logs = log_factorials(candidates.map(own => own.size).max() else return [])

  // Each group is grown from one role. Its members needn't meet each other again, so a large
  // group's onsets are left out of the search each time that it doubles.
  var coupled = graph.UnionFind.new(), is_reached = List.filled(by_role.size, false)
  for seed in candidates.map(own => own[0].role) {
    if is_reached[seed] { continue }
    is_reached[seed] = true
    var reached: List<Size> = [seed]
    var next = 0
    var outsiders: List<Death>? = none
    var thin_at = large_group
    while reached.get(next) is some(role) {
      next += 1
      if reached.size >= thin_at {
        root = coupled.find(seed)
        outsiders = timeline.filter(onset => coupled.find(onset.role) != root)
        thin_at = reached.size * 2
      }

      own = by_role[role]
      for other, met in meetings(own, outsiders else timeline, by_role.size, wave_window) {
        if other == role or met.count < repeats or met.count * 2 < own.size { continue }
        if chance_of(met, own.size, by_role[other].size, watched, logs) * pairs > accepted_risk {
          continue
        }

        _ = coupled.union(role, other)
        if not replace(edit is_reached[other], true) { reached.push(other) }
      }
    }
  }

  var members = Map<Size, List<Size>>()
  for role in 0..by_role.size {
    invariant every _, group in members { is_set_of_roles(group, role) }

    members.get_or_insert(coupled.find(role), []).push(role)
  }

  members.values().filter(group => group.size > 1)
}
