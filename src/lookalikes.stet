// A crash loop with a volatile argument that nobody has declared looks like many roles of one
// process each. This finds such runs, so that the operator can declare it. They aren't counted as
// restarts, since they could as well be separate jobs.
import ./history { Command }
import ./lines
import ./lives { Life, ProcessId }
import ./maintenance { Period }
import ./restarts
import ./roles { Role }

// `pattern` has a * wherever the commands differ.
pub data Run { pattern: Command, commands: List<Command> }

// Keeps just the program and the names of its options.
fn shape(command: Command) -> Command {
  words = List.filled_by(command.words.size, at => {
    word = command.words[at]
    if at == 0 { copy word } else if word.starts_with("-") { copy word.cut('=').0 } else { Text() }
  })

  Command { words, is_fork: command.is_fork }
}

// The commands have to have one shape.
fn pattern(commands: [Command]) -> Command {
  first = commands[0]
  words = List.filled_by(first.words.size, at => {
    word = first.words[at]
    if commands.all(command => command.words[at] == word) { return copy word }
    if word.starts_with("-") { "{word.cut('=').0}=*" } else { "*" }
  })

  Command { words, is_fork: first.is_fork }
}

pub fn find(roles: [Role], periods: [Period], repeats: Int) -> List<Run> {
  var by_shape = Map<Command, List<Life>>(), role_of = Map<ProcessId, Size>()
  for at, role in roles {
    [line] = role.lines else continue
    [only] = line.lives else continue
    by_shape.get_or_insert(shape(role.command), []).push(only)
    role_of[only.id] = at
  }

  var by_pattern = Map<Command, List<Command>>()
  for _, alike in by_shape {
    for line in lines.link(alike) {
      if restarts.crashes(line, periods).size < repeats { continue }
      commands = line.lives.map(life => roles[role_of[life.id]].command)
      by_pattern.get_or_insert(pattern(commands), []).append(commands)
    }
  }

  by_pattern.map((common, commands) => Run { pattern: common, commands })
}
