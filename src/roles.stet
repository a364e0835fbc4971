// Sorts processes into roles, by program and stable arguments.
import ./history { Command, History }
import ./lines { Line }
import ./lives { Life }
import ./naming { Naming }

pub data Role { command: Command, lines: List<Line> }

pub fn Role.label(self) -> Text { naming.label(@command) }
pub fn Role.alive(self) -> Int { @lines.count(line => not line.latest().has_ended()) }
pub fn Role.restarts(self) -> Int { @lines.sum(line => line.lives.size - 1) }

pub fn of(history: History, names: Naming) -> List<Role> {
  var by_role = Map<Command, List<Life>>()
  for (command, group) in take history.lives_by_command() {
    if not names.ignores(command) {
      by_role.get_or_insert(names.stable(command), []).append(group)
    }
  }

  var roles = by_role.map((command, group) => Role { command, lines: lines.link(group) })
  roles.sort_by(role => (role.command.words[..], role.command.is_fork))
  roles
}
