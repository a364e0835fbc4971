// The lemmas behind the claims of waves.stet.
part of waves

proof fn onsets_are_deaths(members: [Size], roles: [Role], onsets: [List<Death>]) {
  require are_onsets_of(onsets, roles), every at in members { at < roles.size }
  claim every death: Death {
    members.flat_map(at => onsets[at]).count_of(death)
      <= deaths_among(members, roles).count_of(death)
  }
}

// Leaving out the roles that were in none of the waves leaves a set of roles, which has two crashes
// for each wave, and the role that each began with.
proof fn taken_roles_suffice(
  all: [Wave],
  group: [Size],
  is_taken: fn(Size) -> Bool,
  roles: [Role],
) {
  require coupling.is_set_of_roles(group, roles.size), are_made_of(all, deaths_among(group, roles))
  require every wave in all {
    every onset in wave { is_taken(onset.role) }
  }

  claim coupling.is_set_of_roles(group.filter(is_taken), roles.size)
  claim all.size * 2 <= deaths_among(group.filter(is_taken), roles).size
  claim every wave in all { group.filter(is_taken).has(wave[0].role) } by {
    prove all.sum(each => each.count_of(wave[0])) > 0
    prove deaths_among(group, roles).has(wave[0])
    prove group.has(wave[0].role)
  }

  part_is_set(group, is_taken, roles.size)
  two_deaths_each(all, group, is_taken, roles)
}

proof fn two_deaths_each(all: [Wave], group: [Size], is_taken: fn(Size) -> Bool, roles: [Role]) {
  require are_made_of(all, deaths_among(group, roles))
  require every wave in all {
    every onset in wave { is_taken(onset.role) }
  }

  claim all.size * 2 <= deaths_among(group.filter(is_taken), roles).size

  taken = group.filter(is_taken)
  in_waves = all.flat_map(wave => wave)
  prove every death in in_waves {
    in_waves.count_of(death) <= deaths_among(taken, roles).count_of(death)
  } by {
    counting.copies_by_pieces(all, wave => wave, death)
    keeps_death(group, is_taken, roles, death)
  }

  counting.part_counts_less(in_waves, deaths_among(taken, roles), death => true)
  counting.size_by_pieces(all, wave => wave)
}

proof fn keeps_death(group: [Size], is_taken: fn(Size) -> Bool, roles: [Role], death: Death) {
  require is_taken(death.role)
  claim deaths_among(group.filter(is_taken), roles).count_of(death)
    == deaths_among(group, roles).count_of(death)

  counting.copies_by_pieces(
    group,
    at => coupling.deaths_of(at, roles.get(at)?.crashes else []),
    death,
  )
  counting.copies_by_pieces(
    group.filter(is_taken),
    at => coupling.deaths_of(at, roles.get(at)?.crashes else []),
    death,
  )
}

proof fn part_is_set(group: [Size], is_taken: fn(Size) -> Bool, role_count: Int) {
  require coupling.is_set_of_roles(group, role_count)
  claim coupling.is_set_of_roles(group.filter(is_taken), role_count)
  decreases group.size

  if group.size > 0 { part_is_set(group[..group.size - 1], is_taken, role_count) }
}

// No role begins more waves than it has crashes that went first.
proof fn firsts_are_crashes(
  firsts: [Death],
  all: [Wave],
  deaths: [Death],
  roles: [Role],
  criteria: Criteria,
) {
  require are_made_of(all, deaths)
  require every death: Death {
    firsts.count_of(death) <= all.count(wave => wave[0] == death)
  }

  require every first in firsts { may_begin_wave(first, deaths, roles, criteria) }
  claim every role: Size {
    firsts.count(first => first.role == role) <= deaths.count(
      death => death.role == role and may_begin_wave(death, deaths, roles, criteria)
    )
  } by {
    counting.part_counts_less(
      firsts,
      deaths,
      death => death.role == role and may_begin_wave(death, deaths, roles, criteria),
    )
  }
}
