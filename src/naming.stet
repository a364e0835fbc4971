// Decides which words of a command name its role. An argument is stable unless it's known not to
// be. A guess from its looks would merge collectors that differ only by a serial number or a UUID.
import glob
import shlex
import ./history { Command }

// Options whose values belong to one run of any program.
const usual_volatile_options: List<Text> = [
  "attempt", "fd", "nonce", "parent-pid", "pid", "ppid", "run-id", "session-id",
  "started-at", "timestamp",
]

pub data Naming {
  volatile_options: List<Text> = [],  // names, with or without their dashes
  volatile_words: List<Text> = [],    // patterns
  ignored: List<Text> = [],           // patterns
}

// Spells --run_id, -run-id and run-id the same way.
fn plain_name(option: Str) -> Text { option.trim_chars("-").replace("_", "-") }

fn Naming.is_volatile_option(self, word: Str) -> Bool {
  if not word.starts_with("-") { return false }
  name = plain_name(word)
  usual_volatile_options.has(name) or @volatile_options.any(option => plain_name(option) == name)
}

fn Naming.stable_word(self, before: Str, word: Str) -> Text {
  if @is_volatile_option(before) and not word.starts_with("-") { return "*" }
  if word.cut('=') is (option, some(_)) and @is_volatile_option(option) { return "{option}=*" }
  @volatile_words.first_where(pattern => glob.matches_wildcard(pattern, word)) else word
}

// Returns the command with a wildcard in place of whatever changes from one run to the next.
pub fn Naming.stable(self, command: Command) -> Command {
  words = List.filled_by(command.words.size, at => {
    @stable_word(command.words.get(at - 1) else "", command.words[at])
  })

  Command { words, is_fork: command.is_fork }
}

// What a pattern is tried on: the name of a program's file, and its whole command.
pub data Target { file: Str, line: Text, is_fork: Bool }

pub fn target(command: Command) -> Target {
  (folder, file) = command.words[0].cut_last('/')
  Target { file: file else folder, line: command.words.join(" "), is_fork: command.is_fork }
}

fn Target.matches(self, pattern: Str) -> Bool {
  glob.matches_wildcard(pattern, @file) or glob.matches_wildcard(pattern, @line)
}

// A fork's label has this ending, and so does a pattern for forks.
const fork_mark = "(fork)"
const fork_ending = " {fork_mark}"

fn with_fork_ending(take text: Text, is_fork: Bool) -> Text {
  if is_fork { text + fork_ending } else { text }
}

// Returns the text without a fork's ending, and whether it had one.
fn split_fork_ending(text: Str) -> (Str, Bool) {
  if text.strip_suffix(fork_ending) is some(rest) { (rest, true) } else { (text, false) }
}

// A pattern with a fork's ending is just for forks. Any other takes a program's forks with it.
pub fn Naming.ignores(self, command: Command) -> Bool {
  // Ignoring forks never hides a process that isn't one.
  claim if not command.is_fork and @ignored.all(pattern => pattern.ends_with(" (fork)")) {
    not result
  }

  candidate = target(command)
  @ignored.any(pattern => {
    (wanted, is_for_forks) = split_fork_ending(pattern)
    (command.is_fork or not is_for_forks) and candidate.matches(wanted)
  })
}

// An expectation's pattern is either for forks or for the rest, so that a fork can't stand in for
// the parent whose words it shows.
pub fn Target.meets(self, pattern: Str) -> Bool {
  (wanted, is_for_forks) = split_fork_ending(pattern)
  @is_fork == is_for_forks and @matches(wanted)
}

const special = ascii_set(`*?\`)

// Whatever meets the pattern has each of these in its line.
pub fn literal_parts(pattern: Str) -> List<Str> {
  (wanted, _) = split_fork_ending(pattern)
  wanted.split_in(special).filter(part => not part.is_empty())
}

// Quotes a word only if it would otherwise run into its neighbors, or pass for the mark of a fork.
pub fn label(command: Command) -> Text {
  words = command.words.map(word => {
    is_unclear = word.is_empty() or word.has(' ') or word.has('\'') or word == fork_mark
    if is_unclear { shlex.quote(word) } else { copy word }
  })

  with_fork_ending(words.join(" "), command.is_fork)
}
