// Links the processes of one role into lines of succession. A pool of four workers has four lines,
// and each step along a line is a restart.
import ./chains { Chain }
import ./counting
import ./lives { BootTime, Life, were_alive_together }
import ./segments { Ends, Segment }

pub type Line { pub readonly lives: List<Life>, ends: Ends } where lives.size > 0
  claim segments.are_in_succession(@lives)

pub fn Line.latest(self) -> Life { @lives[@lives.size - 1] }

// The end of the line that's in a window, which may be empty.
pub fn Line.lives_since(self, since: BootTime) -> [Life] {
  claim result == @lives.filter(life => life.was_seen_since(since))

  @lives[@lives.partition_point(life => not life.was_seen_since(since))..]
}

// The same as a line of its own.
pub fn Line.part_since(self, since: BootTime) -> Line? {
  claim if result is some(part) {
    part.lives == @lives.filter(life => life.was_seen_since(since))
  }

  rest = @lives_since(since)
  if rest.is_empty() { return none }
  has_break_before = @ends.has_break_before and rest.size == @lives.size
  Line { lives: rest, ends: Ends { ..@ends, has_break_before } }
}

pub fn Line.segment(self) -> Segment { Segment.new(@lives, @ends) }

pub spec fn copies_in(lines: [Line], life: Life) -> Int {
  claim result >= 0

  lines.sum(line => line.lives.count_of(life))
}

fn line_of(chain: Chain) -> Line {
  claim every life: Life {
    result.lives.count_of(life) == segments.copies_in(chain.segments, life)
  }

  all = chain.segments
  var lives = List<Life>()
  lives.reserve(all.sum(segment => segment.lives.size))
  for done, segment in all {
    // So the next segment can follow all of the processes so far.
    invariant if done == 0 { lives.is_empty() } else { lives.last() == all[done - 1].latest() }

    lives.extend(segment.lives)
  }

  Line { lives, ends: Ends { ..all[0].ends, has_break_after: chain.last().ends.has_break_after } }
}

// Puts each segment, whole, in one line.
pub fn join(take all: List<Segment>) -> List<Line> {
  claim every life: Life { copies_in(result, life) == segments.copies_in(old all, life) }

  chains.of(all).map(chain => line_of(chain))
}

pub fn link(lives: [Life]) -> List<Line> {
  // Each process is in exactly one line, once, and no line has any other.
  claim every life: Life {
    result.sum(line => line.lives.count_of(life)) == lives.count_of(life)
  }

  join(List.filled_by(lives.size, at => Segment.new(lives[at..at + 1])))
}

// No two processes of a line, however far apart, were seen alive together.
pub proof fn line_never_overlaps(line: Line) {
  claim every j in 0..line.lives.size {
    every i in 0..j { not were_alive_together(line.lives[i], line.lives[j]) }
  }
}

// Every process of a line but the latest was seen to end.
pub proof fn only_latest_lives(line: Line) {
  claim line.lives.count(life => not life.has_ended()) == Int(not line.latest().has_ended())
  claim line.lives.count(life => life.has_ended()) >= line.lives.size - 1
}

// Lines that have just these processes give the same count of any kind of process.
pub proof fn counts_agree(lines: [Line], lives: [Life], test: fn(Life) -> Bool) {
  require every life: Life {
    lines.sum(line => line.lives.count_of(life)) == lives.count_of(life)
  }

  claim lines.sum(line => line.lives.count(test)) == lives.count(test)

  all = lines.flat_map(line => line.lives)
  prove every life: Life {
    all.count_of(life) == lines.sum(line => line.lives.count_of(life))
  } by {
    counting.copies_by_pieces(lines, line => line.lives, life)
  }

  prove is_permutation(all, lives)
  counting.by_pieces(lines, line => line.lives, test)
}
