// Reads the restarts off lines of succession, and tells crashes from planned ones.
import ./lines { Line, were_alive_together }
import ./lives { Life, Stamp }
import ./maintenance { Period }

pub type Restart { pub readonly ended: Life, pub readonly replacement: Life }
  // Every restart is a death that was seen, and a replacement that was never seen beside it.
  claim @ended.has_ended() and not were_alive_together(@ended, @replacement)

pub fn along(line: Line) -> List<Restart> {
  // Each process but the last is replaced once, by the next.
  claim result.size == line.lives.size - 1
  claim every at, restart in result {
    restart.ended == line.lives[at] and restart.replacement == line.lives[at + 1]
  }

  List.filled_by(line.lives.size - 1, at => {
    Restart { ended: line.lives[at], replacement: line.lives[at + 1] }
  })
}

// A restart outside every maintenance period. Findings are made from these alone, and only
// `unplanned` can create one.
pub type Crash { pub readonly restart: Restart }

pub fn Crash.gone_by(self) -> Stamp {
  @restart.ended.gone_by else panic("a restart follows a death")
}

pub fn Crash.min_age(self) -> Duration { @restart.ended.min_age() }

pub fn Crash.max_age(self) -> Duration {
  Duration.from_ms(@gone_by().boot - @restart.ended.id.started)
}

// The death and the new start both happened at some such instant.
spec fn may_have_been_at(restart: Restart, instant: Moment) -> Bool {
  restart.ended.last_seen.wall <= instant <= restart.replacement.first_seen.wall
    or restart.replacement.first_seen.wall <= instant <= restart.ended.last_seen.wall
}

spec fn is_clear_of(restart: Restart, period: Period) -> Bool {
  every instant: Moment {
    not (may_have_been_at(restart, instant) and period.start <= instant <= period.end)
  }
}

fn Restart.is_during(self, period: Period) -> Bool {
  claim result == not is_clear_of(self, period)

  (from, to) = (@ended.last_seen.wall, @replacement.first_seen.wall)
  period.touches(from, to)
}

// A restart gets the benefit of the doubt if any part of it may have been in a period.
pub fn unplanned(restarts: [Restart], periods: [Period]) -> List<Crash> {
  claim every crash in result {
    restarts.has(crash.restart) and every period in periods { is_clear_of(crash.restart, period) }
  }

  // Maintenance hides nothing else.
  claim result.size
    == restarts.count(restart => every period in periods { is_clear_of(restart, period) })

  restarts
    .filter(restart => not periods.any(period => restart.is_during(period)))
    .map(restart => Crash { restart })
}
