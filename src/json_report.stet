// Writes a report for other programs to read. Lengths of time are in seconds.
import json { Json }
import time
import ./findings { Finding }
import ./history { History }
import ./report { Report }
import ./roles { Role }

data Document is Json {
  supervisor_pid: Int,
  supervisor_name: Text,
  start: Moment,
  watched: time.Seconds,
  longest_gap: time.Seconds,
  roles: List<RoleReport>,
  findings: List<Finding>,
}

data RoleReport {
  role: Text,
  alive: Int,
  min_restarts: Int,
  min_planned: Int,
  min_uptime: time.Seconds,
  this_run: time.Seconds?,
  longest_run: time.Seconds,
  lines: List<List<Int>>,  // the process IDs in each line of succession
}

fn role_report(role: Role, history: History) -> RoleReport {
  RoleReport {
    role: role.label,
    alive: role.alive(),
    min_restarts: role.restarts(),
    min_planned: role.planned(),
    min_uptime: role.uptime(history),
    this_run: role.current_run(),
    longest_run: role.longest_run(),
    lines: role.lines.map(line => line.lives.map(life => life.id.pid)),
  }
}

fn document(summary: Report) -> Document {
  // It has the report's findings, and each of its roles with that role's own lines and counts.
  claim result.findings == summary.findings and result.roles.size == summary.roles.size
  claim every at, role in summary.roles {
    shown = result.roles[at]
    shown.role == role.label
      and shown.lines == role.lines.map(line => line.lives.map(life => life.id.pid))
      and shown.alive == role.alive()
      and shown.min_restarts == role.restarts()
      and shown.min_restarts <= role.deaths()
      and shown.min_planned == role.planned()
      and shown.min_uptime == role.uptime(summary.history)
  }

  history = summary.history
  Document {
    supervisor_pid: history.session.pid,
    supervisor_name: history.session.name,
    start: history.session.start.wall,
    watched: history.watched(),
    longest_gap: history.longest_gap,
    roles: summary.roles.map(role => role_report(role, history)),
    findings: summary.findings,
  }
}

pub fn render(summary: Report) -> Text { json.encode(document(summary)) + "\n" }
