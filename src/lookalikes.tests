import ./helpers { command_of, ended, period }
import ./naming

// Each command runs once, for 900 ms. They start `step` ms apart.
fn series_in(commands: [Str], step: Int = 1000, periods: [Period] = []) -> List<Text> {
  all = List.filled_by(commands.size, n => {
    Role.new(command_of(commands[n]), [ended(n, n * step, n * step + 900)], periods)
  })

  find(all, periods, 2).map(series => "{series.commands.size} of {naming.label(series.pattern)}")
}

const tokens: [Str; 3] = ["c north --token=a1 x", "c north --token=b2 y", "c north --token=c3 z"]

test "processes that follow one another, and differ only in values, are a series" {
  expect series_in(tokens) == ["3 of c north --token=* *"]
}

test "a series' commands may differ in a short option's number, a folder or a title's count" {
  expect series_in(["c -p4100", "c -p39", "c -p7"]) == ["3 of c -p*"]
  expect series_in(["/tmp/qa/c north", "/tmp/xb/c north", "/tmp/zc/c north"]) == ["3 of */c north"]
  expect series_in(["c:7/90", "c:81/90", "c:9/90"]).size == 1
  expect series_in(["c:7-read", "c:81-read", "c:9-read"]) == ["3 of c:*-read"]
}

test "a short option is cut to its letter only if more than numbers or what follows = differ" {
  expect series_in(["c -lqa", "c -lxb", "c -l"]) == ["3 of c -l*"]
  expect series_in(["c -Da=1", "c -Da=2", "c -Db=3"]) == ["3 of c -D*"]
  expect series_in(["c -9fA", "c -12x", "c -3"]) == ["3 of c -*"]
  expect series_in(["c -l/a7.log", "c -l/a8.log", "c -l/a9.log"]) == ["3 of c -l/a*.log"]
  expect series_in(["c -log=qa", "c -log=xb", "c -log=zc"]) == ["3 of c -log=*"]
  expect series_in(["c --la", "c --lb", "c --lc"]).is_empty()
    and series_in(["c -é", "c -è", "c -ê"]).is_empty()
}

test "processes aren't a series if they're too few, side by side, in maintenance or unalike" {
  expect series_in(tokens[..2]).is_empty()
  expect series_in(tokens, step: 500).is_empty()
  expect series_in(tokens, periods: [period(0, 1000)]).is_empty()
  expect series_in(["a 1", "b 2", "c 3"]).is_empty()
    and series_in(["c -a", "c -b", "c -c"]).is_empty()
}

test "a planned restart in a series doesn't count toward it, and doesn't hide the rest" {
  periods = [period(900, 1000)]
  expect series_in(["c 1", "c 2", "c 3"], periods: periods).is_empty()
  expect series_in(["c 1", "c 2", "c 3", "c 4"], periods: periods) == ["4 of c *"]
}

test "a pool's series are one finding" {
  expect series_in(["c 1", "c 2", "c 3", "c 4", "c 5", "c 6"], step: 500) == ["6 of c *"]
}

test "a role that has had several processes is in a series too" {
  // Its second process is beside the first, or after it.
  (start, expected) = each((500, "[[0, 11, 2], [10, 1, 12]]"), (1000, "[[0, 10, 1, 11, 2, 12]]"))
  all = List.filled_by(3, n => {
    at = n * 5000
    lives = [ended(n, at, at + 900), ended(n + 10, at + start, at + 1900)]
    Role.new(Command { words: ["c", "{n}"] }, lives, [])
  })

  expect find(all, [], 2) is [series]
    and "{series.lines.map(line => line.lives.map(life => life.id.pid))}" == expected
}

test "a role with enough crashes for a finding of its own is in no series" {
  all = List.filled_by(3, n => {
    lives = List.filled_by(3, at => ended(at, n * 5000 + at * 1000, n * 5000 + at * 1000 + 900))
    Role.new(Command { words: ["c", "{n}"] }, lives, [])
  })

  expect find(all, [], 2).is_empty()
  expect find(all, [], 3) is [series] and series.commands.size == 9
}

test "a number that changes with each run is pointed out, wherever in the command it is" (
  first: u32,
) {
  line = "/opt/bin/collector -v --site=north --out /var/c.log"
  at = each(0..=line.size)
  commands = List.filled_by(3, n => "{line[..at]}{Int(first) + n * 997}{line[at..]}")
  expect series_in(commands.map(command => command[..])) is [series] and series.starts_with("3 of ")
}

// The roles of a lone worker that has each of these commands once.
fn in_turn(commands: [Command]) -> List<Role> {
  List.filled_by(
    commands.size,
    n => Role.new(commands[n], [ended(n, n * 1000, n * 1000 + 900)], []),
  )
}

test "any text that's joined to an option may change with each run" (values: [Text; 3]) {
  option = each("-l", "-l=", "-vl", "-é", "-4", "--log=")
  commands = values.map(value => Command { words: ["col", "{option}{value}", "--site=north"] })
  expect find(in_turn(commands), [], 2) is [series] and series.commands == commands
}

// North crashes once, is upgraded from 50 s to 60 s in a longer period, and crashes again. Each of
// the others is a process of its own role, with its start and its last sighting.
fn is_north_a_series(others: [(Int, Int)]) -> Bool {
  periods = [period(20_000, 30_000), period(40_000, 70_000)]
  north = [
    ("/old/c", [ended(1, 0, 5000), ended(2, 5100, 50_000)]),
    ("/new/c", [ended(3, 60_000, 80_000), ended(4, 80_100, 99_000)]),
  ]

  all = north.map(((file, lives)) => Role.new(Command { words: [file, "north"] }, lives, periods))
    + List.filled_by(others.size, n => {
      life = ended(10 + n, others[n].0, others[n].1)
      Role.new(Command { words: ["/old/c", "{n}"] }, [life], periods)
    })

  not find(all, periods, 2).is_empty()
}

test is_north_a_series {
  []                              => true
  [(0, 10_000)]                   => true   // retired long before
  [(0, 25_000)]                   => true   // retired in an earlier period
  [(0, 45_000)]                   => false  // stopped with it, and never started
  [(0, 10_000), (61_000, 99_000)] => false  // already down, and started with it
  [(0, 49_900), (50_000, 99_000)] => true   // back in north's last sample
  [(0, 49_900), (50_100, 99_000)] => false
  [(0, 60_000), (60_100, 99_000)] => true  // still there in the new north's first
}

test "workers that are down together outside maintenance still make series" {
  periods = [period(90_000, 99_000)]
  all = List.filled_by(6, n => {
    Role.new(Command { words: ["c", "{n}"] }, [ended(n, n / 2 * 1000, n / 2 * 1000 + 500)], periods)
  })

  expect find(all, periods, 2) is [series] and series.commands.size == 6
}

test "a lone worker's crashes add up across an upgrade, though its folder has a space" {
  periods = [period(20_000, 30_000)]
  before = [ended(1, 0, 5000), ended(2, 5100, 25_000)]
  after = [ended(3, 26_000, 80_000), ended(4, 80_100, 99_000)]
  all = [
    Role.new(Command { words: ["/opt/Solar Hub/blue/col"] }, before, periods),
    Role.new(Command { words: ["/opt/Solar Hub/green/col"] }, after, periods),
  ]

  expect find(all, periods, 2) is [series] and naming.label(series.pattern) == "*/col"
}

test "a program's folder may change with each run, whatever it's called" (folders: [Text; 3]) {
  (root, middle) = (each("/", "./", "../"), each("", " "))
  commands = folders.map(folder => Command { words: ["{root}{folder}{middle}x/col", "north"] })
  expect find(in_turn(commands), [], 2) is [series] and series.commands == commands
}
