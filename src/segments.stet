// The pieces that lines of succession are put together from. Within a role, each process is a
// segment. Between roles that look alike, each of their lines is.
import ./lives { BootTime, Life, ProcessId, can_replace }

// Each of these can have replaced any before it.
pub spec fn are_in_succession(lives: [Life]) -> Bool {
  every j in 0..lives.size {
    every i in 0..j { can_replace(lives[i], lives[j]) }
  }
}

// A line can't go on across a graceful reload, or an upgrade of several workers at once. These are
// the processes that such events started, which fill no vacancy, and those that they stopped, which
// leave none.
pub data Breaks { started: Set<ProcessId> = Set(), stopped: Set<ProcessId> = Set() }

// Whether a segment or a line has a break before its first process, and after its latest.
pub data Ends { has_break_before: Bool = false, has_break_after: Bool = false }

pub type Segment { pub readonly lives: [Life], pub readonly ends: Ends } where lives.size > 0
  claim are_in_succession(@lives)

pub fn Segment.new(lives: [Life], ends: Ends = Ends {}) -> Segment {
  proved require are_in_succession(lives)

  Segment { lives, ends }
}

pub fn Segment.first(self) -> Life { @lives[0] }
pub fn Segment.latest(self) -> Life { @lives[@lives.size - 1] }

pub fn Segment.started(self) -> BootTime { @first().id.started }
pub fn Segment.first_seen(self) -> BootTime { @first().first_seen.boot }
pub fn Segment.last_seen(self) -> BootTime { @latest().last_seen.boot }
pub fn Segment.has_ended(self) -> Bool { @latest().has_ended() }

pub fn Segment.leaves_vacancy(self) -> Bool { @has_ended() and not @ends.has_break_after }

pub fn Segment.can_follow(self, earlier: Segment) -> Bool {
  can_replace(earlier.latest(), @first())
}

pub fn Segment.with_breaks(self, breaks: Breaks) -> Segment {
  from self

  Segment {
    lives: @lives,
    ends: Ends {
      has_break_before: @ends.has_break_before or breaks.started.has(@first().id),
      has_break_after: @ends.has_break_after or breaks.stopped.has(@latest().id),
    },
  }
}

pub spec fn copies_in(segments: [Segment], life: Life) -> Int {
  claim result >= 0

  segments.sum(segment => segment.lives.count_of(life))
}
