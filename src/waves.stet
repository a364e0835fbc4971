// Splits the failures of coupled roles into waves, and asks which role begins them.
part proofs/waves

import ./counting
import ./coupling { Death, are_close }
import ./rivals
import ./findings { Criteria }
import ./roles { Role }

// Waves that keep going through the same roles, which are given by their positions in a list.
pub data Waves {
  group: List<Size>,      // the roles that fail together
  roles: List<Size>,      // those that were in one of these waves
  explained: List<Size>,  // those whose failures are mostly in these waves
  count: Size,
  leader: Leader?,
  longest: Duration,  // the most that one wave can have taken
  latest: Moment,
}

pub data Leader { role: Size, waves_begun: Size }

// Every crash of these roles. None of them was in a maintenance period.
pub spec fn deaths_among(members: [Size], roles: [Role]) -> [Death] {
  members.flat_map(at => coupling.deaths_of(at, roles.get(at)?.crashes else []))
}

// Another role crashed close to this death, and whichever did was still alive after it was seen.
pub spec fn went_first(first: Death, deaths: [Death], wave_window: Duration) -> Bool {
  (any other in deaths {
    other.role != first.role and are_close(first, other, wave_window)
  })
    and every other in deaths {
      if other.role != first.role and are_close(first, other, wave_window) {
        first.gone_by.boot <= other.last_seen
      }
    }
}

// It went before the group's other crashes, and before the rivals of every other role.
spec fn may_begin_wave(first: Death, deaths: [Death], roles: [Role], criteria: Criteria) -> Bool {
  went_first(first, deaths, criteria.wave_window) and rivals.all_came_after(first, roles, criteria)
}

// Each wave takes two crashes, and a leader went first in most of the waves.
pub spec fn Waves.is_borne_out(self, roles: [Role], criteria: Criteria) -> Bool {
  deaths = deaths_among(@group, roles)
  coupling.is_set_of_roles(@group, roles.size)
    and coupling.is_set_of_roles(@roles, roles.size)
    and (every at in @roles { @group.has(at) })
    and criteria.repeats <= @count
    and @count * 2 <= deaths_among(@roles, roles).size
    and if @leader is some(found) {
      @roles.has(found.role) and found.is_borne_out(@count, deaths, roles, criteria)
    }
}

spec fn Leader.is_borne_out(
  self,
  wave_count: Int,
  deaths: [Death],
  roles: [Role],
  criteria: Criteria,
) -> Bool {
  criteria.repeats <= @waves_begun <= wave_count
    and @waves_begun * 2 > wave_count
    and @waves_begun <= deaths.count(
      death => death.role == @role and may_begin_wave(death, deaths, roles, criteria)
    )
}

// Onsets in order, each within the wave window of the one before.
type Wave = List<Death> where it.size >= 2

// Each onset in these waves is one of `deaths`, and none is used twice.
spec fn are_made_of(all: [Wave], deaths: [Death]) -> Bool {
  every death: Death {
    all.sum(wave => wave.count_of(death)) <= deaths.count_of(death)
  }
}

spec fn are_onsets_of(onsets: [List<Death>], roles: [Role]) -> Bool {
  onsets.size == roles.size and every at, role in roles {
    every death: Death {
      onsets[at].count_of(death) <= coupling.deaths_of(at, role.crashes).count_of(death)
    }
  }
}

// What the search knows of every role, whichever group it's looking at.
type Search {
  roles: [Role],
  criteria: read Criteria,
  onsets: List<List<Death>>,  // each role's
  rivals: List<Death>,
}
  claim are_onsets_of(@onsets, @roles) and rivals.is_timeline(@rivals, @roles, @criteria)

// Returns the death that began a wave. Deaths that were noticed in one sample have no known order.
fn first_to_go(wave: Wave) -> Death? {
  // It was already gone when each of the others was still seen alive.
  claim if result is some(first) {
    first == wave[0] and every i in 1..wave.size { first.gone_by.boot <= wave[i].last_seen }
  }

  claim if result is none {
    any i in 1..wave.size { wave[i].last_seen < wave[0].gone_by.boot }
  }

  first = wave[0]
  if wave[1..].all(other => first.was_seen_before(other)) { first } else { none }
}

fn split(take timeline: List<Death>, wave_window: Duration) -> List<Wave> {
  claim are_made_of(result, old timeline)

  timeline.sort_by_int(onset => onset.last_seen)
  var found = List<Wave>(), start = 0
  for end in 1..timeline.size + 1 {
    invariant 0 <= start < end and start <= timeline.size
    invariant are_made_of(found, timeline[..start])

    if end < timeline.size and coupling.spread(timeline[end - 1], timeline[end]) <= wave_window {
      continue
    }

    if end - start >= 2 { found.push(copy timeline[start..end]) }
    start = end
  }

  found
}

// The most that it can have taken.
fn wave_length(wave: Wave) -> Duration { coupling.spread(wave[0], wave[wave.size - 1]) }

// It took more than half of its group's roles. One role can have several onsets in a long wave.
fn is_large(wave: Wave, group_size: Size) -> Bool {
  Set.of(wave.map(onset => onset.role)).size * 2 > group_size
}

// A wave has only onsets, so it can leave out a crash that came just before it, late in a long
// bout. `crashes` has every one of the group's, in order.
fn Search.is_first(self, death: Death, crashes: [Death]) -> Bool {
  claim if coupling.is_in_order(crashes) {
    result == may_begin_wave(death, crashes, @roles, @criteria)
  }

  in_group = coupling.neighbors(crashes, death, @criteria.wave_window)
  others = coupling.neighbors(@rivals, death, @criteria.wave_window)
  not in_group.is_empty() and (in_group + others).all(other => death.was_seen_before(other))
}

// Returns the deaths that began these waves, for those that have a clear beginning.
fn Search.beginnings(self, all: [Wave], take crashes: List<Death>) -> List<Death> {
  claim result.size <= all.size
  claim every first in result {
    any wave in all { first_to_go(wave) == first }
  }

  claim every first in result { may_begin_wave(first, old crashes, @roles, @criteria) }
  claim every death: Death {
    result.count_of(death) <= all.count(wave => wave[0] == death)
  }

  crashes.sort_by_int(death => death.last_seen)
  var firsts = List<Death>()
  for done, wave in all {
    invariant every death: Death {
      firsts.count_of(death) <= all[..done].count(each => each[0] == death)
    }

    first = first_to_go(wave) else continue
    if @is_first(first, crashes) { firsts.push(first) }
  }

  firsts
}

// Two roles that fail from one cause will each be first now and then, so a leader needs a majority.
fn majority_leader(firsts: [Death], wave_count: Size, repeats: Int) -> Leader? {
  claim if result is some(found) {
    found.waves_begun == firsts.count(first => first.role == found.role)
      and found.waves_begun >= repeats
      and found.waves_begun * 2 > wave_count
  }

  var tally = Map<Size, Int>()
  for first in firsts { tally.increment(first.role) }

  role = try tally.entry_list().max_by(entry => entry.value)?.key
  waves_begun = firsts.count(first => first.role == role)
  if waves_begun >= repeats and waves_begun * 2 > wave_count {
    Leader { role, waves_begun }
  } else {
    none
  }
}

fn all_deaths(members: [Size], roles: [Role]) -> List<Death> {
  claim result == deaths_among(members, roles)

  var deaths = List<Death>()
  for at in members {
    deaths.append(roles[at].crashes.map(crash => Death.of(at, crash)))
  }

  deaths
}

fn Search.leader(self, all: [Wave], group: [Size]) -> Leader? {
  proved require are_made_of(all, deaths_among(group, @roles))
  claim if result is some(found) {
    found.is_borne_out(all.size, deaths_among(group, @roles), @roles, @criteria)
      and any wave in all { wave[0].role == found.role }
  }

  firsts = @beginnings(all, all_deaths(group, @roles))
  proof firsts_are_crashes(firsts, all, deaths_among(group, @roles), @roles, @criteria)
  majority_leader(firsts, all.size, @criteria.repeats)
}

// A role needn't be in every wave of its group.
fn onsets_by_role(all: [Wave]) -> Map<Size, Int> {
  claim every wave in all {
    every onset in wave { result.has(onset.role) }
  }

  var tally = Map<Size, Int>()
  for wave in all {
    for onset in wave { tally.increment(onset.role) }
  }

  tally
}

// `all` has some of the group's waves, and enough for a finding.
fn Search.summarize(self, all: [Wave], group: [Size]) -> Waves {
  proved require coupling.is_set_of_roles(group, @roles.size) and all.size >= @criteria.repeats
  proved require are_made_of(all, deaths_among(group, @roles))
  claim result.group == group
  claim result.is_borne_out(@roles, @criteria)
    and every at in result.explained { result.roles.has(at) }

  in_waves = onsets_by_role(all)
  taken = group.filter(at => in_waves.has(at))
  proof taken_roles_suffice(all, group, at => in_waves.has(at), @roles)
  Waves {
    group,
    roles: taken,
    explained: taken.filter(at => in_waves[at] * 2 > @onsets[at].size),
    count: all.size,
    leader: @leader(all, group),
    longest: all.map(wave => wave_length(wave)).max() else panic("there are waves"),
    latest: all.map(wave => wave[0].gone_by.wall).max() else panic("there are waves"),
  }
}

// Returns none if these roles had too few waves.
fn Search.waves_of(self, group: [Size]) -> Waves? {
  proved require coupling.is_set_of_roles(group, @roles.size)
  claim if result is some(found) { found.group == group }
  claim if result is some(found) {
    found.is_borne_out(@roles, @criteria) and every at in found.explained { found.roles.has(at) }
  }

  all = split(group.flat_map(at => @onsets[at]), @criteria.wave_window)
  if all.size < @criteria.repeats { return none }
  proof onsets_are_deaths(group, @roles, @onsets)
  of_all = @summarize(all, group)

  // A few roles that often fail together would otherwise outvote the one that takes down the rest.
  large = all.filter(wave => is_large(wave, group.size))
  if large.size < @criteria.repeats or large.size == all.size { return of_all }
  of_large = @summarize(large, group)
  if of_large.leader?.role == of_all.leader?.role { of_all } else { of_large }
}

pub fn find(roles: [Role], criteria: Criteria, watched: Duration) -> List<Waves> {
  claim every found in result {
    found.is_borne_out(roles, criteria) and every at in found.explained { found.roles.has(at) }
  }

  wave_window = criteria.wave_window
  onsets = List.filled_by(roles.size, at => coupling.onsets(at, roles[at].crashes, wave_window))
  groups = coupling.groups(onsets, criteria.repeats, wave_window, watched)
  if groups.is_empty() { return [] }
  search = Search { roles, criteria, onsets, rivals: rivals.timeline(roles, criteria) }
  groups.filter_map(group => search.waves_of(group))
}
