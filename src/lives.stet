// What's known about one process. Sampling never shows the moment of a death, only two times that
// it lies between.

// Milliseconds since the machine started. The kernel gives a process's start on this clock, which
// doesn't jump when the date is set. The range is some 35,000 years.
pub type BootTime = Int where 0 <= it <= 1 << 50

// When a sample was taken. Lengths of time come from `boot`, and `wall` is for people.
pub data Stamp { boot: BootTime, wall: Moment }

// The kernel reuses process IDs, so it takes the start time too to name one process.
pub data ProcessId { pid: Int, started: BootTime }

pub data Life {
  id: ProcessId,
  first_seen: Stamp,
  last_seen: Stamp,
  gone_by: Stamp?,  // the first sample without it, or none if it's still alive
}
  where id.started <= first_seen.boot <= last_seen.boot,
    gone_by is not some(gone) or last_seen.boot < gone.boot

pub fn Life.has_ended(self) -> Bool { @gone_by is not none }

// The least that it can have lived.
pub fn Life.min_age(self) -> Duration { Duration.from_ms(@last_seen.boot - @id.started) }
