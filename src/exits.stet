// The deaths that aren't crashes, but still count for the order of a wave. They make no wave and
// begin none, but a role that went after one of them wasn't first.
import ./coupling { Death, are_close }
import ./findings { Criteria }
import ./lines { Line }
import ./restarts
import ./roles { Role }

// The death of a line's nth process, if that had no replacement or was planned, and may have come
// after startup.
spec fn exit_in(line: Line, n: Int, role: Size, criteria: Criteria) -> Death? {
  life = try line.lives.get(n)
  gone_by = try life.gone_by
  is_crash = line.lives.get(n + 1) is some(next)
    and restarts.is_unplanned(life, next, criteria.maintenance)
  if is_crash or gone_by.boot - life.launch.earliest <= criteria.startup.ms() { return none }
  Death { role, last_seen: life.last_seen.boot, gone_by }
}

pub spec fn is_exit(death: Death, roles: [Role], criteria: Criteria) -> Bool {
  roles.get(death.role) is some(role) and any line in role.lines {
    any n in 0..line.lives.size { exit_in(line, n, death.role, criteria) == death }
  }
}

// Each process of another role that exited close to this death was still alive after it was seen.
pub spec fn all_came_after(first: Death, roles: [Role], criteria: Criteria) -> Bool {
  every other: Death {
    if is_exit(other, roles, criteria)
      and other.role != first.role
      and are_close(first, other, criteria.wave_window) {
      first.gone_by.boot <= other.last_seen
    }
  }
}
