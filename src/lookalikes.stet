// A crash loop with a volatile argument that nobody has declared looks like many roles, each
// with too few crashes for a finding. This finds such a *series* of processes, so that the operator
// can declare it. The steps between roles aren't counted as restarts, since those could as well be
// separate jobs.
import ./history { Command }
import ./lines { Line, copies_in }
import ./lives { BootTime, Life, ProcessId }
import ./maintenance { Period }
import ./restarts
import ./roles { Role }
import ./segments { Segment }
import ./shapes
import ./upgrades

// `pattern` has a * wherever the commands differ.
pub data Series { pattern: Command, lines: List<Line>, commands: List<Command> }

// It has one command for each process in its lines, and all but the last in each line were seen to
// die. They're the roles' own processes, with none used twice and none from before the window, and
// each line has enough restarts outside maintenance.
pub spec fn Series.is_borne_out(
  self,
  roles: [Role],
  periods: [Period],
  repeats: Int,
  since: BootTime,
) -> Bool {
  @lines.size > 0
    and @commands.size == @lines.sum(line => line.lives.size)
    and @commands.size <= @lines.sum(line => line.lives.count(life => life.has_ended()) + 1)
    and are_suspect(@lines, roles, periods, repeats)
    and are_in_window(@lines, since)
}

spec fn are_in_window(found: [Line], since: BootTime) -> Bool {
  every line in found {
    every life in line.lives { life.was_seen_since(since) }
  }
}

spec fn are_suspect(found: [Line], roles: [Role], periods: [Period], repeats: Int) -> Bool {
  (every line in found { restarts.unplanned_steps(line, periods).size >= repeats })
    and every life: Life {
      copies_in(found, life) <= roles.sum(role => copies_in(role.lines, life))
    }
}

// A role that has crashed more often has a finding already. One from before the window only shows
// which steps were reloads, so it takes the part that it has in the whole report.
fn may_be_in_series(role: Role, repeats: Int) -> Bool {
  (if role.is_in_window() { role.crashes.size } else { role.crashes_in_watch() }) < repeats
}

// The lines of the roles that have one shape.
data Lookalikes {
  all: List<Segment> = [],
  candidates: List<Segment> = [],  // those of the roles that may be in a series
  first_candidate: Size? = none,   // the position of the first such role
}

// The shapes are in the order that their series are reported.
fn by_shape(roles: [Role], periods: [Period], repeats: Int) -> List<Lookalikes> {
  claim every life: Life {
    result.sum(alike => segments.copies_in(alike.candidates, life))
      <= roles.sum(role => copies_in(role.lines, life))
  }

  var found = Map<Command, Lookalikes>()
  for at, role in roles {
    invariant every life: Life {
      found.values().sum(alike => segments.copies_in(alike.candidates, life))
        <= roles[..at].sum(each => copies_in(each.lines, life))
    }

    // The other roles matter only to upgrades, which take maintenance.
    is_candidate = may_be_in_series(role, repeats)
    if not is_candidate and periods.is_empty() { continue }
    own = role.lines.map(line => line.segment())
    edit alike = found.get_or_insert(shapes.of(role.command), Lookalikes {})
    alike.all.extend(own)
    if is_candidate {
      alike.candidates.extend(own)
      alike.first_candidate = alike.first_candidate else at
    }
  }

  found.values().sorted_by(alike => alike.first_candidate else roles.size)
}

// Joins the candidates' lines from role to role, though not across an upgrade of several at once.
fn Lookalikes.joined(self, periods: [Period]) -> List<Line> {
  claim every life: Life {
    copies_in(result, life) == segments.copies_in(@candidates, life)
  }

  // This takes in every role, since a site with a finding of its own can be mixed up with another.
  upgraded = upgrades.find(@all, periods)
  lines.join(@candidates.map(segment => segment.with_breaks(upgraded)))
}

// The part of each line that's in the window, if that has enough crashes.
fn suspect_parts(joined: [Line], periods: [Period], repeats: Int, since: BootTime) -> List<Line> {
  claim every part in result { restarts.unplanned_steps(part, periods).size >= repeats }
  claim are_in_window(result, since)
  claim every life: Life { copies_in(result, life) <= copies_in(joined, life) }

  var found = List<Line>()
  for done, line in joined {
    invariant every life: Life { copies_in(found, life) <= copies_in(joined[..done], life) }

    // Most lines are too short to be worth copying.
    if line.lives.size <= repeats { continue }
    part = line.part_since(since) else continue
    if restarts.crashes(part, periods).size >= repeats { found.push(part) }
  }

  found
}

fn suspect_lines(roles: [Role], periods: [Period], repeats: Int, since: BootTime) -> List<Line> {
  claim are_suspect(result, roles, periods, repeats) and are_in_window(result, since)

  var found = List<Line>()
  all = by_shape(roles, periods, repeats)
  for done, alike in all {
    invariant every life: Life {
      copies_in(found, life) <= all[..done].sum(each => segments.copies_in(each.candidates, life))
    }

    found.append(suspect_parts(alike.joined(periods), periods, repeats, since))
  }

  found
}

pub fn find(roles: [Role], periods: [Period], repeats: Int, since: BootTime = 0) -> List<Series> {
  claim every series in result { series.is_borne_out(roles, periods, repeats, since) }

  suspects = suspect_lines(roles, periods, repeats, since)
  if suspects.is_empty() { return [] }

  var role_of = Map<ProcessId, Size>()
  for at, role in roles {
    if not may_be_in_series(role, repeats) { continue }
    for life in role.lives() { role_of[life.id] = at }
  }

  var by_pattern = Map<Command, Series>()
  for done, line in suspects {
    invariant every _, series in by_pattern {
      series.lines.size > 0 and series.commands.size == series.lines.sum(each => each.lives.size)
    }

    invariant every _, series in by_pattern {
      every each in series.lines { restarts.unplanned_steps(each, periods).size >= repeats }
    }

    invariant every _, series in by_pattern { are_in_window(series.lines, since) }
    invariant every _, series in by_pattern {
      every life: Life {
        copies_in(series.lines, life) <= copies_in(suspects[..done], life)
      }
    }

    commands = line.lives.map(life => roles[role_of[life.id]].command)
    common = shapes.pattern(commands)
    edit series =
      by_pattern.get_or_insert(common, Series { pattern: common, lines: [], commands: [] })
    series.lines.push(line)
    series.commands.append(commands)
  }

  prove every _, series in by_pattern {
    series.lines.sum(line => line.lives.size)
      <= series.lines.sum(line => line.lives.count(life => life.has_ended()) + 1)
  } by {
    prove every line in series.lines {
      line.lives.size <= line.lives.count(life => life.has_ended()) + 1
    } by {
      lines.only_latest_lives(line)
    }
  }

  by_pattern.values()
}
