// Links the processes of one role into lines of succession. A pool of four workers has four lines,
// and each step along a line is a restart.
import ./counting
import ./lives { BootTime, Life }
import ./reloads
import ./upgrades { Upgrades }

// The times for which two processes were known to be alive have more than an instant in common, or
// one sample may have had both.
pub spec fn were_alive_together(a: Life, b: Life) -> Bool {
  (a.first_seen.boot <= b.last_seen.boot and b.first_seen.boot <= a.last_seen.boot)
    or (a.id.started < b.last_seen.boot and b.id.started < a.last_seen.boot)
}

pub fn can_replace(earlier: Life, later: Life) -> Bool {
  claim if result { not were_alive_together(earlier, later) }

  earlier.has_ended()
    and earlier.last_seen.boot <= later.id.started
    and earlier.last_seen.boot < later.first_seen.boot
}

pub type Line {
  pub readonly lives: List<Life>,
  began_in_reload: Bool,          // a reload started its first process
  ended_in_reload: Bool = false,  // a reload stopped its latest
} where lives.size > 0
  claim every j in 0..@lives.size {
    every i in 0..j { can_replace(@lives[i], @lives[j]) }
  }

pub fn Line.latest(self) -> Life { @lives[@lives.size - 1] }

// The end of the line that's in a window, which may be empty.
pub fn Line.lives_since(self, since: BootTime) -> [Life] {
  claim result == @lives.filter(life => life.was_seen_since(since))

  @lives[@lives.partition_point(life => not life.was_seen_since(since))..]
}

// The same as a line of its own.
pub fn Line.part_since(self, since: BootTime) -> Line? {
  claim if result is some(part) {
    part.lives == @lives.filter(life => life.was_seen_since(since))
  }

  rest = @lives_since(since)
  if rest.is_empty() { return none }
  Line {
    lives: rest,
    began_in_reload: @began_in_reload and rest.size == @lives.size,
    ended_in_reload: @ended_in_reload,
  }
}

pub spec fn copies_in(lines: [Line], life: Life) -> Int {
  claim result >= 0

  lines.sum(line => line.lives.count_of(life))
}

// No two processes of a line, however far apart, were seen alive together.
pub proof fn line_never_overlaps(line: Line) {
  claim every j in 0..line.lives.size {
    every i in 0..j { not were_alive_together(line.lives[i], line.lives[j]) }
  }
}

// Every process of a line but the latest was seen to end.
pub proof fn only_latest_lives(line: Line) {
  claim line.lives.count(life => not life.has_ended()) == Int(not line.latest().has_ended())
  claim line.lives.count(life => life.has_ended()) >= line.lives.size - 1
}

// Lines that have just these processes give the same count of any kind of process.
pub proof fn counts_agree(lines: [Line], lives: [Life], test: fn(Life) -> Bool) {
  require every life: Life {
    lines.sum(line => line.lives.count_of(life)) == lives.count_of(life)
  }

  claim lines.sum(line => line.lives.count(test)) == lives.count(test)

  all = lines.flat_map(line => line.lives)
  prove every life: Life {
    all.count_of(life) == lines.sum(line => line.lives.count_of(life))
  } by {
    counting.copies_by_pieces(lines, line => line.lives, life)
  }

  prove is_permutation(all, lives)
  counting.by_pieces(lines, line => line.lives, test)
}

pub fn link(lives: [Life]) -> List<Line> {
  // Each process is in exactly one line, once, and no line has any other.
  claim every life: Life {
    result.sum(line => line.lives.count_of(life)) == lives.count_of(life)
  }

  // `ended` has the lines that fall vacant, in the order that they were last seen. A reload neither
  // leaves a vacancy nor fills one.
  var lines = List<Line>(), ended = List<Size>()
  by_start = lives.sorted_by(life => (life.id.started, life.first_seen.boot))
  reloaded = reloads.find(by_start)
  for done, life in by_start {
    invariant every other: Life {
      lines.sum(line => line.lives.count_of(other)) == by_start[..done].count_of(other)
    }

    began_in_reload = reloaded.started.has(life.id)
    vacancy = if began_in_reload { none } else { take_vacancy(lines, edit ended, life) }
    position = vacancy else lines.size
    if vacancy is none {
      lines.push(Line { lives: [life], began_in_reload })
    } else {
      lines[position].lives.push(life)
    }

    lines[position].ended_in_reload = reloaded.stopped.has(life.id)
    add_vacancy(lines, edit ended, position)
  }

  lines
}

// The line as if it were its first process, and that had lasted as long as its latest.
fn Line.span(self) -> Life {
  Life { ..@lives[0], last_seen: @latest().last_seen, gone_by: @latest().gone_by }
}

// The line with its span in place of its processes.
pub fn Line.outline(self) -> Line {
  Line { lives: [@span()], began_in_reload: @began_in_reload, ended_in_reload: @ended_in_reload }
}

// Links whole lines of several roles, as `link` does processes. A reload may have been within one
// role, or from one role to another. Like a reload, one of these upgrades neither leaves a vacancy
// nor fills one.
pub fn join(take parts: List<Line>, upgraded: Upgrades = Upgrades {}) -> List<Line> {
  claim every life: Life { copies_in(result, life) == copies_in(old parts, life) }

  var lines = List<Line>(), ended = List<Size>()
  parts.sort_by(part => (part.lives[0].id.started, part.lives[0].first_seen.boot))
  reloaded = reloads.find(parts.map(part => part.span()))
  spec by_start = parts
  for done, part in take parts {
    invariant every life: Life { copies_in(lines, life) == copies_in(by_start[..done], life) }

    first = part.lives[0]
    began_in_reload = part.began_in_reload or reloaded.started.has(first.id)
    ended_in_reload = part.ended_in_reload or reloaded.stopped.has(first.id)
    is_new = began_in_reload or upgraded.started.has(first.id)
    vacancy = if is_new { none } else { take_vacancy(lines, edit ended, first) }
    position = vacancy else lines.size
    if vacancy is none {
      lines.push(Line { lives: take part.lives, began_in_reload })
    } else {
      lines[position].lives.extend(part.lives)
    }

    lines[position].ended_in_reload = ended_in_reload
    if not upgraded.stopped.has(first.id) { add_vacancy(lines, edit ended, position) }
  }

  lines
}

// A line that fell vacant, and any that `join` would put after it. Each is given by its span.
pub data Vacancy { ended: Life, replacement: Life? }

pub fn vacancies(take outlines: List<Line>) -> List<Vacancy> {
  var found = List<Vacancy>()
  for line in join(outlines) {
    for at, ended in line.lives {
      replacement = line.lives.get(at + 1)
      if replacement is not none or line.is_vacant() { found.push(Vacancy { ended, replacement }) }
    }
  }

  found
}

fn Line.is_vacant(self) -> Bool { @latest().has_ended() and not @ended_in_reload }

// Adds the line at `position` to `ended`, if it has fallen vacant.
fn add_vacancy(lines: [Line], edit ended: List<Size>, position: Size) {
  if not lines[position].is_vacant() { return }
  latest = lines[position].latest()
  at = ended.partition_point(line => lines[line].latest().last_seen.boot <= latest.last_seen.boot)
  ended.insert(at, position)
}

// Picks the line that `newcomer` continues. That's the one which fell vacant most recently, since a
// supervisor is quick to replace a worker, and an older vacancy may be from a pool that shrank.
fn take_vacancy(lines: [Line], edit ended: List<Size>, newcomer: Life) -> Size? {
  claim if result is some(line) {
    line < lines.size and can_replace(lines[line].latest(), newcomer)
  }

  vacant = ended.partition_point(line => can_replace(lines[line].latest(), newcomer))
  if vacant == 0 { none } else { ended.remove(vacant - 1) }
}
