import ./helpers { ended, stamp }
import ./naming

// Each command runs once, for 900 ms. They start `step` ms apart.
fn runs(commands: [Str], step: Int = 1000, periods: [Period] = []) -> List<Text> {
  all = List.filled_by(commands.size, n => {
    words = commands[n].split(' ').map(word => copy word)
    Role.new(Command { words }, [ended(n, n * step, n * step + 900)], periods)
  })

  find(all, periods, 2).map(run => "{run.commands.size} of {naming.label(run.pattern)}")
}

const tokens: [Str; 3] = ["c north --token=a1 x", "c north --token=b2 y", "c north --token=c3 z"]

test "processes that follow one another, and differ only in values, are a run" {
  expect runs(tokens) == ["3 of c north --token=* *"]
}

test "too few, side by side, in maintenance or unalike, they aren't" {
  expect runs(tokens[..2]).is_empty()
  expect runs(tokens, step: 500).is_empty()
  expect runs(tokens, periods: [Period { start: stamp(0).wall, end: stamp(1000).wall }]).is_empty()
  expect runs(["a 1", "b 2", "c 3"]).is_empty() and runs(["c -a", "c -b", "c -c"]).is_empty()
}
