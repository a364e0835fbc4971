// What's known about one process. Sampling never shows the moment of a death, only two times that
// it lies between.

// Milliseconds since the machine started. The kernel gives a process's start on this clock, which
// doesn't jump when the date is set. The range is some 35,000 years.
pub type BootTime = Int where 0 <= it <= 1 << 50

// When a sample was taken. Lengths of time come from `boot`, and `wall` is for people.
pub data Stamp { boot: BootTime, wall: Moment }

// `boot` is rounded down to the kernel's 10 ms, and the two clocks aren't read at one instant.
const clock_tolerance = 20ms

pub fn Stamp.since_boot(self) -> Duration { Duration.from_ms(@boot) }

// These convert another time from one clock to the other, supposing that the date wasn't set.
pub fn Stamp.wall_at(self, since_boot: Duration) -> Moment { @wall + (since_boot - @since_boot()) }
pub fn Stamp.boot_at(self, wall: Moment) -> Duration { @since_boot() + (wall - @wall) }

pub fn Stamp.was_date_set_by(self, later: Stamp) -> Bool {
  // In plain numbers, since a roster asks this of every stretch for each line that's short.
  drift = (later.wall.micros() - @wall.micros()) - (later.boot - @boot) * 1000
  drift.abs() > clock_tolerance.micros()
}

// Samples in a row that had the same processes, and between which the date wasn't set.
pub data Stretch { first: Stamp, last: Stamp } where first.boot <= last.boot

// The kernel reuses process IDs, so it takes the start time too to name one process.
pub data ProcessId { pid: Int, started: BootTime }

// When a process began to run its last program. Both times are the process's own start, unless it
// was seen to run another first, such as a wrapper that waits for a server.
pub data Launch { earliest: BootTime, latest: BootTime }

pub fn Launch.at_start_of(id: ProcessId) -> Launch {
  Launch { earliest: id.started, latest: id.started }
}

pub data Life {
  id: ProcessId,
  launch: Launch,
  first_seen: Stamp,
  last_seen: Stamp,
  gone_by: Stamp?,  // the first sample without it, or none if it's still alive
}
  where id.started <= first_seen.boot <= last_seen.boot,
    id.started <= launch.latest <= last_seen.boot,
    gone_by is not some(gone) or last_seen.boot < gone.boot

pub fn Life.has_ended(self) -> Bool { @gone_by is not none }

// It was last seen in the window that runs from `since` to the last sample.
pub fn Life.was_seen_since(self, since: BootTime) -> Bool { since <= @last_seen.boot }

// The least that its program can have run.
pub fn Life.min_age(self) -> Duration { Duration.from_ms(@last_seen.boot - @launch.latest) }

// The most that it can have run, or none if it's still alive.
pub fn Life.max_age(self) -> Duration? { Duration.from_ms((try @gone_by).boot - @launch.earliest) }

// The times for which two processes were known to be alive have more than an instant in common, or
// one sample may have had both.
pub spec fn were_alive_together(a: Life, b: Life) -> Bool {
  (a.first_seen.boot <= b.last_seen.boot and b.first_seen.boot <= a.last_seen.boot)
    or (a.id.started < b.last_seen.boot and b.id.started < a.last_seen.boot)
}

pub fn can_replace(earlier: Life, later: Life) -> Bool {
  claim if result { not were_alive_together(earlier, later) }

  earlier.has_ended()
    and earlier.last_seen.boot <= later.id.started
    and earlier.last_seen.boot < later.first_seen.boot
}
