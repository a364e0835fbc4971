// What a watch showed. Both layouts print a Report and nothing else, so the rules that are claimed
// here hold for whatever the program reports.
import ./counting
import ./coupling
import ./findings { Criteria, Finding }
import ./history { History }
import ./lines
import ./lives { Life, ProcessId }
import ./lookalikes
import ./naming { Naming }
import ./restarts
import ./roles { Role }
import ./waves

pub type Report {
  pub readonly history: History,
  pub readonly names: Naming,
  pub readonly criteria: Criteria,
  pub readonly roles: List<Role>,
  pub readonly findings: List<Finding>,
}
  // Each process that was seen is in one line, once, unless it's ignored. No line has any other.
  claim every id: ProcessId {
    @roles.sum(role => role.holds(id)) == Int(roles.is_reported(id, @history, @names))
  }
  // It's there with its own sightings, under the role that its command names.
  claim every role in @roles {
    role.label == naming.label(role.command) and every line in role.lines {
      every life in line.lives { roles.belongs_to(life, role.command, @history, @names) }
    }
  }
  // No role is split in two.
  claim every j in 0..@roles.size {
    every i in 0..j { @roles[i].command != @roles[j].command }
  }
  // A role's crashes are its restarts in the window and outside maintenance, once each.
  claim every role in @roles {
    role.since == @criteria.since and role.has_crashes_outside(@criteria.maintenance)
  }
  // Apart from shortages, each finding rests on such restarts, and a wave's leader was seen to go
  // first.
  claim every finding in @findings {
    finding.is_shortage() or finding.is_borne_out(@roles, @criteria)
  }
  // There's no shortage unless something is expected.
  claim if @criteria.expected.is_empty() {
    every finding in @findings { not finding.is_shortage() }
  }
  // A role that has crashed often enough is named in some finding.
  claim every role in @roles {
    if role.crashes.size >= @criteria.repeats {
      any finding in @findings { finding.names(role) }
    }
  }

pub fn Report.new(take history: History, take names: Naming, take criteria: Criteria) -> Report {
  claim identical(result.history, old history)
    and result.names == old names
    and result.criteria == old criteria

  // The lines don't depend on the window, so it counts no restart that the whole report lacks.
  claim roles.of(result.history, result.names, result.criteria.maintenance)
      .map(role => (role.command, role.lines))
    == result.roles.map(role => (role.command, role.lines))

  var all = roles.of(history, names, criteria.maintenance)
  for edit role in all { role.narrow(criteria.since) }
  found = findings.shortages(history, names, criteria)
    + findings.find(all, history.watched(criteria.since), criteria)
  Report { history, names, criteria, roles: all, findings: found }
}

// Crashes bound the deaths and the waves that a finding counts, and are bounded in turn by the
// deaths that were seen.
pub proof fn crashes_are_deaths(report: Report) {
  claim every role in report.roles {
    role.crashes.size
      <= role.lines.sum(line => line.lives.count(life => report.history.saw_die(life.id)))
  }

  prove every role in report.roles {
    role.crashes.size
      <= role.lines.sum(line => line.lives.count(life => report.history.saw_die(life.id)))
  } by {
    roles.crash_count(role, report.criteria.maintenance)
    prove every line in role.lines {
      restarts.crashes_since(line, report.criteria.maintenance, role.since)
        <= line.lives.count(life => report.history.saw_die(life.id))
    } by {
      lines.only_latest_lives(line)
      count_same(line.lives, life => life.has_ended(), life => report.history.saw_die(life.id))
    }
  }
}

spec fn died_in_maintenance(life: Life, criteria: Criteria) -> Bool {
  any period in criteria.maintenance { period.start <= life.last_seen.wall <= period.end }
}

spec fn is_excused(life: Life, criteria: Criteria) -> Bool {
  died_in_maintenance(life, criteria) or life.last_seen.boot < criteria.since
}

// If workers only died during maintenance or before the window, there's no finding, unless an
// expected one is missing.
pub proof fn excused_deaths_raise_nothing(report: Report) {
  require every life: Life {
    if report.history.saw(life) and life.has_ended() { is_excused(life, report.criteria) }
  }

  claim every finding in report.findings { finding.is_shortage() }
  claim if report.criteria.expected.is_empty() { report.findings.is_empty() }

  periods = report.criteria.maintenance

  // No role has a crash.
  prove every role in report.roles {
    every line in role.lines {
      restarts.crashes_since(line, periods, report.criteria.since) == 0
    }
  } by {
    all_excused(line, report.criteria)
  }

  prove every role in report.roles { role.crashes.size == 0 } by {
    roles.crash_count(role, periods)
  }

  // So no wave is borne out.
  prove every found: waves.Waves { not found.is_borne_out(report.roles, report.criteria) } by {
    counting.size_by_pieces(
      found.roles,
      at => coupling.deaths_of(at, report.roles.get(at)?.crashes else []),
    )
  }

  // A series has lines of its own, but their processes are the roles'.
  prove every series: lookalikes.Series {
    not series.is_borne_out(report.roles, periods, report.criteria.repeats, report.criteria.since)
  } by {
    if series.is_borne_out(report.roles, periods, report.criteria.repeats, report.criteria.since) {
      line = series.lines[0]
      prove every life in line.lives { report.history.saw(life) } by {
        prove lines.copies_in(series.lines, life) > 0
        prove any role in report.roles { lines.copies_in(role.lines, life) > 0 }
      }

      all_excused(line, report.criteria)
    }
  }
}

proof fn all_excused(line: lines.Line, criteria: Criteria) {
  require every life in line.lives {
    if life.has_ended() { is_excused(life, criteria) }
  }

  claim restarts.crashes_since(line, criteria.maintenance, criteria.since) == 0

  prove every step in restarts.steps(line) {
    not (restarts.is_unplanned(step.0, step.1, criteria.maintenance)
      and step.0.was_seen_since(criteria.since))
  }
}
