// Reads the restarts off lines of succession, and tells crashes from planned ones.
import ./lines { Line }
import ./lives { BootTime, Life, Stamp, were_alive_together }
import ./maintenance { Period }

pub type Restart { pub readonly ended: Life, pub readonly replacement: Life }
  // Every restart is a death that was seen, and a replacement that was never seen beside it.
  claim @ended.has_ended() and not were_alive_together(@ended, @replacement)

pub fn along(line: Line) -> List<Restart> {
  // Each process but the last is replaced once, by the next.
  claim result.size == line.lives.size - 1
  claim every at, restart in result {
    restart.ended == line.lives[at] and restart.replacement == line.lives[at + 1]
  }

  List.filled_by(line.lives.size - 1, at => {
    Restart { ended: line.lives[at], replacement: line.lives[at + 1] }
  })
}

// A restart outside every maintenance period. Findings are made from these alone, and only
// `unplanned` can create one.
pub type Crash { pub readonly restart: Restart }

pub fn Crash.gone_by(self) -> Stamp {
  @restart.ended.gone_by else panic("a restart follows a death")
}

pub fn Crash.min_age(self) -> Duration { @restart.ended.min_age() }

pub fn Crash.max_age(self) -> Duration {
  @restart.ended.max_age() else panic("a restart follows a death")
}

// The death and the new start both happened at some such instant.
spec fn may_have_been_at(ended: Life, replacement: Life, instant: Moment) -> Bool {
  ended.last_seen.wall <= instant <= replacement.first_seen.wall
    or replacement.first_seen.wall <= instant <= ended.last_seen.wall
}

spec fn is_clear_of(ended: Life, replacement: Life, period: Period) -> Bool {
  every instant: Moment {
    not (may_have_been_at(ended, replacement, instant) and period.start <= instant <= period.end)
  }
}

// No part of the restart can have been in a maintenance period.
pub spec fn is_unplanned(ended: Life, replacement: Life, periods: [Period]) -> Bool {
  every period in periods { is_clear_of(ended, replacement, period) }
}

fn is_during(ended: Life, replacement: Life, period: Period) -> Bool {
  claim result == not is_clear_of(ended, replacement, period)

  (from, to) = (ended.last_seen.wall, replacement.first_seen.wall)
  period.touches(from, to)
}

// A restart gets the benefit of the doubt if any part of it may have been in a period.
pub fn is_planned(ended: Life, replacement: Life, periods: [Period]) -> Bool {
  claim result == not is_unplanned(ended, replacement, periods)

  periods.any(period => is_during(ended, replacement, period))
}

pub fn unplanned(restarts: [Restart], periods: [Period]) -> List<Crash> {
  // Each unplanned restart is one crash, and nothing else is.
  claim result.map(crash => crash.restart)
    == restarts.filter(restart => is_unplanned(restart.ended, restart.replacement, periods))

  restarts
    .filter(restart => not is_planned(restart.ended, restart.replacement, periods))
    .map(restart => Crash { restart })
}

// Each process of a line, paired with the next.
pub spec fn steps(line: Line) -> [(Life, Life)] {
  range_list(0, line.lives.size - 1).map(at => (line.lives[at], line.lives[at + 1]))
}

pub spec fn unplanned_steps(line: Line, periods: [Period]) -> [(Life, Life)] {
  steps(line).filter(step => is_unplanned(step.0, step.1, periods))
}

// How many of those began with a process that was last seen in a window.
pub spec fn crashes_since(line: Line, periods: [Period], since: BootTime) -> Int {
  unplanned_steps(line, periods).count(step => step.0.was_seen_since(since))
}

pub spec fn as_steps(crashes: [Crash]) -> [(Life, Life)] {
  crashes.map(crash => (crash.restart.ended, crash.restart.replacement))
}

pub fn crashes(line: Line, periods: [Period]) -> List<Crash> {
  claim as_steps(result) == unplanned_steps(line, periods)

  all = along(line)
  found = unplanned(all, periods)
  prove all.map(restart => (restart.ended, restart.replacement)) == steps(line)
  proof steps_of_unplanned(all, periods)
  found
}

proof fn steps_of_unplanned(all: [Restart], periods: [Period]) {
  claim all
      .filter(restart => is_unplanned(restart.ended, restart.replacement, periods))
      .map(restart => (restart.ended, restart.replacement))
    == all
      .map(restart => (restart.ended, restart.replacement))
      .filter(step => is_unplanned(step.0, step.1, periods))
}
