// Writes a report for other programs to read. Lengths of time are in seconds.
import json { Json }
import time
import ./findings { Finding }
import ./history { History }
import ./roles { Role }

data Report is Json {
  supervisor_pid: Int,
  supervisor_name: Text,
  start: Moment,
  watched: time.Seconds,
  longest_gap: time.Seconds,
  roles: List<RoleReport>,
  findings: List<Finding>,
}

data RoleReport {
  role: Text,
  alive: Int,
  min_restarts: Int,
  min_planned: Int,
  min_uptime: time.Seconds,
  this_run: time.Seconds?,
  longest_run: time.Seconds,
  lines: List<List<Int>>,  // the process IDs in each line of succession
}

pub fn render(history: History, all: [Role], found: [Finding]) -> Text {
  report = Report {
    supervisor_pid: history.session.pid,
    supervisor_name: history.session.name,
    start: history.session.start.wall,
    watched: history.watched(),
    longest_gap: history.longest_gap,
    roles: all.map(role => RoleReport {
      role: role.label,
      alive: role.alive(),
      min_restarts: role.restarts(),
      min_planned: role.planned(),
      min_uptime: role.uptime(history),
      this_run: role.current_run(),
      longest_run: role.longest_run(),
      lines: role.lines.map(line => line.lives.map(life => life.id.pid)),
    }),
    findings: found,
  }

  json.encode(report) + "\n"
}
