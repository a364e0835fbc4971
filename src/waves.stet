// Splits the failures of coupled roles into waves, and asks which role begins them.
import ./coupling { Death }
import ./roles { Role }

// Waves that keep going through the same roles, which are given by their positions in a list.
pub data Waves {
  roles: List<Size>,
  explained: List<Size>,  // those whose failures are mostly in these waves
  count: Size,
  leader: Leader?,
  longest: Duration,  // the most that one wave can have taken
  latest: Moment,
}

pub data Leader { role: Size, waves_begun: Size }

// Onsets in order, each within the window of the one before.
type Wave = List<Death> where it.size >= 2

// Returns the death that began a wave. Deaths that were noticed in one sample have no known order.
fn first_to_go(wave: Wave) -> Death? {
  // It was already gone when each of the others was still seen alive.
  claim if result is some(first) {
    first == wave[0] and every i in 1..wave.size { first.gone_by.boot <= wave[i].last_seen }
  }

  claim if result is none {
    any i in 1..wave.size { wave[i].last_seen < wave[0].gone_by.boot }
  }

  first = wave[0]
  if wave[1..].all(other => first.gone_by.boot <= other.last_seen) { first } else { none }
}

fn split(take timeline: List<Death>, window: Duration) -> List<Wave> {
  timeline.sort_by_int(onset => onset.last_seen)
  var found = List<Wave>(), start = 0
  for end in 1..=timeline.size {
    if end < timeline.size and coupling.spread(timeline[end - 1], timeline[end]) <= window {
      continue
    }

    if end - start >= 2 { found.push(copy timeline[start..end]) }
    start = end
  }

  found
}

// A wave has only onsets, so it can leave out a crash that came just before it, late in a long
// bout. `deaths` has every crash of the wave's roles, in order.
fn is_ahead_of_others(first: Death, deaths: [Death], window: Duration) -> Bool {
  beside = coupling.around(deaths, first, window)
    .filter(other => other.role != first.role and coupling.spread(first, other) <= window)
  not beside.is_empty() and beside.all(other => first.gone_by.boot <= other.last_seen)
}

// Returns the deaths that began these waves, for those that have a clear beginning.
fn beginnings(all: [Wave], take deaths: List<Death>, window: Duration) -> List<Death> {
  claim result.size <= all.size
  claim every first in result {
    any wave in all { first_to_go(wave) == first }
  }

  deaths.sort_by_int(death => death.last_seen)
  all.filter_map(first_to_go).filter(first => is_ahead_of_others(first, deaths, window))
}

// Two roles that fail from one cause will each be first now and then, so a leader needs a majority.
fn leader(firsts: [Death], wave_count: Size, repeats: Int) -> Leader? {
  claim if result is some(found) {
    found.waves_begun == firsts.count(first => first.role == found.role)
      and found.waves_begun >= repeats
      and found.waves_begun * 2 > wave_count
  }

  var tally = Map<Size, Int>()
  for first in firsts { tally.increment(first.role) }

  role = try tally.entry_list().max_by(entry => entry.value)?.key
  waves_begun = firsts.count(first => first.role == role)
  if waves_begun >= repeats and waves_begun * 2 > wave_count {
    Leader { role, waves_begun }
  } else {
    none
  }
}

pub fn find(roles: [Role], repeats: Int, window: Duration, watched: Duration) -> List<Waves> {
  onsets = List.filled_by(roles.size, at => coupling.onsets(at, roles[at].crashes, window))
  coupling.groups(onsets, repeats, window, watched).filter_map(members => {
    all = split(members.flat_map(at => onsets[at]), window)
    if all.size < repeats { return none }
    deaths = members.flat_map(at => roles[at].crashes.map(crash => Death.of(at, crash)))
    Waves {
      roles: members,
      explained: members.filter(at => all.size * 2 > onsets[at].size),
      count: all.size,
      leader: leader(beginnings(all, deaths, window), all.size, repeats),
      longest: try all.map(wave => coupling.spread(wave[0], wave[wave.size - 1])).max(),
      latest: try all.map(wave => wave[0].gone_by.wall).max(),
    }
  })
}
