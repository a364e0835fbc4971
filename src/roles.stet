// Sorts processes into roles, by program and arguments.
import shlex
import ./history { Command, History }
import ./lines { Line }

pub data Role { command: Command, lines: List<Line> }

pub fn Role.alive(self) -> Int { @lines.count(line => not line.latest().has_ended()) }
pub fn Role.restarts(self) -> Int { @lines.sum(line => line.lives.size - 1) }

pub fn label(command: Command) -> Text {
  words = command.words.map(word => shlex.quote(word)).join(" ")
  if command.is_fork { "{words} (fork)" } else { words }
}

pub fn of(history: History) -> List<Role> {
  var roles =
    history.lives_by_command().map(((command, lives)) => Role { command, lines: lines.link(lives) })
  roles.sort_by(role => (role.command.words[..], role.command.is_fork))
  roles
}
