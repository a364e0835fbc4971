// Splits the failures of coupled roles into waves, and asks which role begins them.
import ./coupling { Onset }

// Waves that keep going through the same roles, which are given by their positions in a list.
pub data Waves {
  roles: List<Size>,
  count: Size,
  leader: Leader?,
  longest: Duration,  // the most that one wave can have taken
  latest: Moment,
}

pub data Leader { role: Size, waves_begun: Size }

// Deaths in order, each within the window of the one before.
type Wave = List<Onset> where it.size >= 2

// Returns the death that began a wave. Deaths that were noticed in one sample have no known order.
fn first_to_go(wave: Wave) -> Onset? {
  // It was already gone when each of the others was still seen alive.
  claim if result is some(first) {
    first == wave[0] and every i in 1..wave.size { first.gone_by.boot <= wave[i].last_seen }
  }

  claim if result is none {
    any i in 1..wave.size { wave[i].last_seen < wave[0].gone_by.boot }
  }

  first = wave[0]
  if wave[1..].all(other => first.gone_by.boot <= other.last_seen) { first } else { none }
}

fn split(take timeline: List<Onset>, window: Duration) -> List<Wave> {
  timeline.sort_by_int(onset => onset.last_seen)
  var found = List<Wave>(), start = 0
  for end in 1..=timeline.size {
    if end < timeline.size and coupling.spread(timeline[end - 1], timeline[end]) <= window {
      continue
    }

    if end - start >= 2 { found.push(copy timeline[start..end]) }
    start = end
  }

  found
}

// Two roles that fail from one cause will each be first now and then, so a leader needs a majority.
fn leader(all: [Wave], repeats: Int) -> Leader? {
  claim if result is some(found) {
    found.waves_begun == all.count(wave => first_to_go(wave)?.role == found.role)
      and found.waves_begun >= repeats
      and found.waves_begun * 2 > all.size
  }

  var tally = Map<Size, Int>()
  for wave in all {
    if first_to_go(wave) is some(first) { tally.increment(first.role) }
  }

  role = try tally.entry_list().max_by(entry => entry.value)?.key
  waves_begun = all.count(wave => first_to_go(wave)?.role == role)
  if waves_begun >= repeats and waves_begun * 2 > all.size {
    Leader { role, waves_begun }
  } else {
    none
  }
}

// `by_role` has each role's onsets.
pub fn find(
  by_role: [List<Onset>],
  repeats: Int,
  window: Duration,
  watched: Duration,
) -> List<Waves> {
  coupling.groups(by_role, repeats, window, watched).filter_map(roles => {
    all = split(roles.flat_map(role => by_role[role]), window)
    if all.size < repeats { return none }
    Waves {
      roles,
      count: all.size,
      leader: leader(all, repeats),
      longest: try all.map(wave => coupling.spread(wave[0], wave[wave.size - 1])).max(),
      latest: try all.map(wave => wave[0].gone_by.wall).max(),
    }
  })
}
