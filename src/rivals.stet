// A *rival* is a death that isn't among the window's crashes, but can still take the lead of a
// wave. It was planned, had no replacement, or was a crash before the window. Rivals make no wave
// and begin none, but a role that went after one of them wasn't first.
import ./coupling { Death, are_close }
import ./findings { Criteria }
import ./lines { Line }
import ./restarts
import ./roles { Role }

// The death of a line's nth process, if that had no replacement or was planned, and may have come
// after startup.
spec fn rival_in(line: Line, n: Int, role: Size, criteria: Criteria) -> Death? {
  life = try line.lives.get(n)
  gone_by = try life.gone_by
  is_crash =
    line.lives.get(n + 1) is some(next) and restarts.is_unplanned(life, next, criteria.maintenance)
  if is_crash or gone_by.boot - life.launch.earliest <= criteria.startup.ms() { return none }
  Death { role, last_seen: life.last_seen.boot, gone_by }
}

spec fn has_rival(line: Line, death: Death, criteria: Criteria) -> Bool {
  any n in 0..line.lives.size { rival_in(line, n, death.role, criteria) == death }
}

// A crash before the window, of a role that has had enough to fail together with others.
spec fn is_earlier_crash(role: Role, death: Death, criteria: Criteria) -> Bool {
  role.earlier_crashes.size + role.crashes.size >= criteria.repeats
    and coupling.deaths_of(death.role, role.earlier_crashes).has(death)
}

spec fn is_rival_of(role: Role, death: Death, criteria: Criteria) -> Bool {
  role.lines.any(line => has_rival(line, death, criteria))
    or is_earlier_crash(role, death, criteria)
}

spec fn is_rival(death: Death, roles: [Role], criteria: Criteria) -> Bool {
  roles.get(death.role) is some(role) and is_rival_of(role, death, criteria)
}

// Each rival of another role that was close to this death was still alive after it was seen.
pub spec fn all_came_after(first: Death, roles: [Role], criteria: Criteria) -> Bool {
  every other: Death {
    if is_rival(other, roles, criteria)
        and other.role != first.role
        and are_close(first, other, criteria.wave_window) {
      first.gone_by.boot <= other.last_seen
    }
  }
}

pub spec fn is_timeline(deaths: [Death], roles: [Role], criteria: Criteria) -> Bool {
  coupling.is_in_order(deaths)
    and every death: Death { deaths.has(death) == is_rival(death, roles, criteria) }
}

fn rival_at(line: Line, n: Size, role: Size, criteria: Criteria) -> Death? {
  require n < line.lives.size
  claim result == rival_in(line, n, role, criteria)

  life = line.lives[n]
  if line.lives.get(n + 1) is some(next)
      and not restarts.is_planned(life, next, criteria.maintenance) {
    return none
  }

  // A brief helper would otherwise hide every leader.
  if (try life.max_age()) <= criteria.startup { return none }
  Death { role, last_seen: life.last_seen.boot, gone_by: try life.gone_by }
}

fn along(line: Line, role: Size, criteria: Criteria) -> List<Death> {
  claim every death: Death {
    result.has(death) == (death.role == role and has_rival(line, death, criteria))
  }

  var found = List<Death>()
  for n in 0..line.lives.size {
    if rival_at(line, n, role, criteria) is some(death) { found.push(death) }
  }

  found
}

fn of_role(role: Role, at: Size, criteria: Criteria) -> List<Death> {
  claim every death: Death {
    result.has(death) == (death.role == at and is_rival_of(role, death, criteria))
  }

  found = role.lines.flat_map(line => along(line, at, criteria))
  if role.crashes_in_watch() < criteria.repeats { return found }

  // The window may have cut off the very crash that would have put this role in a wave's group.
  found + role.earlier_crashes.map(crash => Death.of(at, crash))
}

pub fn timeline(roles: [Role], criteria: Criteria) -> List<Death> {
  claim is_timeline(result, roles, criteria)

  var found = List<Death>()
  for at, role in roles {
    // It has just the rivals of the roles so far.
    invariant every death: Death {
      found.has(death) == (death.role < at and is_rival(death, roles, criteria))
    }

    found.append(of_role(role, at, criteria))
  }

  found.sort_by_int(death => death.last_seen)
  found
}
