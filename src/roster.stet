// What the operator says should be running.
import io
import system

pub type Headcount = Int where it >= 1

// At least `count` processes that match `pattern` should be alive.
pub data Expectation { count: Headcount = 1, pattern: Text } where not pattern.is_empty()

const form = "must be [N:]PATTERN, with a count of at least 1 and a pattern that isn't empty"

pub Expectation is Shown {
  fn text(self) -> Text { "{@count}:{@pattern}" }
}

pub Expectation is FromText {
  misfit = form

  fn read(text: Str) -> Expectation? {
    (count, pattern) = match text.cut(':') {
      (digits, some(rest)) if is_number(digits) => (try Headcount.of(try digits.to_int()), rest)
      else => (1, text)
    }

    if pattern.is_empty() { none } else { Expectation { count, pattern } }
  }
}

fn is_number(text: Str) -> Bool {
  not text.is_empty() and text.bytes.all(byte => byte.is_digit())
}

pub type Problem = expects_nothing | not_utf8(line: Int) | malformed(line: Int)
pub data BadRoster { name: Text, problem: Problem }

BadRoster is Shown {
  fn text(self) -> LogLine {
    match @problem {
      :expects_nothing => "the roster {@name} expects nothing"
      :not_utf8(line) => "line {line} of the roster {@name} isn't UTF-8"
      :malformed(line) => "line {line} of the roster {@name} {system.unquoted_line(form)}"
    }
  }
}

// Reads a file that has an expectation on each line, apart from blank lines and comments.
pub fn read(path: Path, name: Str) -> List<Expectation> {
  var input = io.reader(path), expected = List<Expectation>(), number = 0
  while input.read_line() is some(untrimmed) {
    number += 1
    line = untrimmed.trim()
    if line.is_empty() or line.starts_with("#") { continue }
    text = line.utf8() else fail BadRoster { name, problem: :not_utf8(number) }
    expected.push(Expectation.read(text) else fail BadRoster { name, problem: :malformed(number) })
  }

  if expected.is_empty() { fail BadRoster { name, problem: :expects_nothing } }
  expected
}
