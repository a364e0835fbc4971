// Writes a report for other programs to read. Lengths of time are in seconds.
import json { Json }
import time
import ./findings { Finding }
import ./history { History }
import ./report { Report }
import ./roles { Role }

data Document is Json {
  supervisor_pid: Int,
  supervisor_name: Text,
  start: Moment,
  watched: time.Seconds,
  longest_gap: time.Seconds,
  roles: List<RoleReport>,
  findings: List<Finding>,
}

data RoleReport {
  role: Text,
  alive: Int,
  min_restarts: Int,
  min_planned: Int,
  min_uptime: time.Seconds,
  this_run: time.Seconds?,
  longest_run: time.Seconds,
  lines: List<List<Int>>,  // the process IDs in each line of succession
}

fn process_ids(role: Role) -> List<List<Int>> {
  claim result
    == role.lines
      .map(
        line => line.lives.filter(life => life.was_seen_since(role.since)).map(life => life.id.pid)
      )
      .filter(ids => not ids.is_empty())

  role.lines
    .map(line => line.lives_since(role.since).map(life => life.id.pid))
    .filter(ids => not ids.is_empty())
}

fn role_report(role: Role, history: History) -> RoleReport {
  RoleReport {
    role: role.label,
    alive: role.alive(),
    min_restarts: role.restarts(),
    min_planned: role.planned(),
    min_uptime: role.uptime(history),
    this_run: role.current_run(),
    longest_run: role.longest_run(),
    lines: process_ids(role),
  }
}

fn document(summary: Report) -> Document {
  // It has the report's findings, and each role in the window with its own lines and counts.
  claim result.findings == summary.findings
  claim result.roles.size == summary.roles.count(role => role.is_in_window())
  claim every at, role in summary.roles.filter(each => each.is_in_window()) {
    shown = result.roles[at]
    shown.role == role.label
      and shown.lines == process_ids(role)
      and shown.alive == role.alive()
      and shown.min_restarts == role.restarts()
      and shown.min_restarts <= role.deaths()
      and shown.min_planned == role.planned()
      and shown.min_uptime == role.uptime(summary.history)
  }

  history = summary.history
  Document {
    supervisor_pid: history.session.pid,
    supervisor_name: history.session.name,
    start: history.start(summary.criteria.since).wall,
    watched: history.watched(summary.criteria.since),
    longest_gap: history.longest_gap,
    roles: summary.roles.filter_map(role => {
      if role.is_in_window() { role_report(role, history) } else { none }
    }),
    findings: summary.findings,
  }
}

pub fn render(summary: Report) -> Text { json.encode(document(summary)) + "\n" }
