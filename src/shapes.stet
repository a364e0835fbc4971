// Says which commands look alike, and how to show what they have in common. Commands look alike if
// they have one shape, which is what's left when everything that may be a value is taken out.
import ./history { Command }

// Puts a * in place of each number.
fn without_numbers(word: Str) -> Text {
  var text = "", is_in_number = false
  for char in word.chars {
    if not char.is_digit() { text.push_char(char) } else if not is_in_number { text.push('*') }
    is_in_number = char.is_digit()
  }

  text
}

// A program may be unpacked into a new folder each time. A word with spaces is taken for a title,
// unless it begins as a path does.
fn program_shape(word: Str) -> Text {
  may_be_path = not word.has(' ') or word.starts_with("/") or word.starts_with(".")
  if may_be_path and word.cut_last('/') is (_, some(file)) { return "*/{without_numbers(file)}" }

  without_numbers(word)
}

fn option_name(word: Str) -> Text { without_numbers(word.cut('=').0) }

// After one dash, all that follows the first letter may be a value, as in -l/tmp/log.
fn option_shape(word: Str) -> Text {
  name = option_name(word)
  if not name.starts_with("--") and name.bytes.decode_char(1) is some((_, size)) {
    return name[..1 + size]
  }

  name
}

// Keeps just the names of the program and its options.
pub fn of(command: Command) -> Command {
  words = List.filled_by(command.words.size, at => {
    word = command.words[at]
    if at == 0 { return program_shape(word) }
    if word.starts_with("-") { option_shape(word) } else { Text() }
  })

  Command { words, is_fork: command.is_fork }
}

// A word with spaces may be a title after all, so it's shown whole if only its numbers differ.
fn program_pattern(commands: [Command]) -> Text {
  word = commands[0].words[0]
  title = without_numbers(word)
  is_title = word.has(' ') and commands.all(command => without_numbers(command.words[0]) == title)
  if is_title { title } else { program_shape(word) }
}

// Returns a command with a * wherever these differ. They have to have one shape.
pub fn pattern(commands: [Command]) -> Command {
  first = commands[0]
  words = List.filled_by(first.words.size, at => {
    word = first.words[at]
    if commands.all(command => command.words[at] == word) { return copy word }
    if at == 0 { return program_pattern(commands) }
    if not word.starts_with("-") { return "*" }
    name = option_name(word)
    if commands.any(command => option_name(command.words[at]) != name) {
      return "{option_shape(word).trim_suffix("*")}*"
    }

    if word.has('=') { "{name}=*" } else { name }
  })

  Command { words, is_fork: first.is_fork }
}
