import ./helpers { period, stamp }

// `counts` has a digit for each sample, and they're 2 s apart. Three are expected, with a grace of
// 4 s unless another is given. Periods are in seconds, and the window's start in milliseconds.
fn judged(counts: Str, periods: [(Int, Int)], grace: Duration = 4s, since: Int = 0) -> Text {
  origin = stamp(0).wall
  stretches =
    List.filled_by(counts.size, n => { Stretch { first: stamp(n * 2000), last: stamp(n * 2000) } })

  (verdict, shortage) = find(
    Expectation { count: 3, pattern: "col" },
    stretches,
    counts.bytes.map(digit => Int(digit - '0')),
    periods.map(((start, end)) => period(start * 1000, end * 1000)),
    grace,
    since,
  ) else return "fine"

  times =
    shortage.outages.map(outage => "{outage.min_length} at {(outage.start - origin).seconds()}")
  "{verdict.name} with {shortage.fewest}: {times.join(", ")}"
}

test "an outage runs from a shortfall's first sample to its last, and takes the whole grace" {
  expect judged("3003400", []) == "fine"
  expect judged("32123", []) == "was_short with 1: 4s at 2"
  expect judged("22230031122", []) == "still_short with 1: 4s at 0, 6s at 14"
}

test "an expectation is still short only if no sample since its latest outage had enough" {
  expect judged("222300", []) == "was_short with 2: 4s at 0"
  expect judged("22200", [(5, 7)]) == "still_short with 2: 5s at 0"
  expect judged("22232", [(5, 7)]) == "was_short with 2: 4s at 0"
}

test "each piece outside maintenance needs the grace to itself" {
  expect judged("3222223", [(5, 7)]) == "fine"
  expect judged("3000223", [(1, 6)]) == "was_short with 2: 4s at 6"
  expect judged("3220003", [(6, 11)]) == "was_short with 2: 4s at 2"
}

test "what's never seen gets no grace, but does get maintenance" {
  expect judged("0", []) == "never_seen with 0: 0s at 0"
  expect judged("000", [(1, 3)]) == "never_seen with 0: 1s at 0, 1s at 3"
  expect judged("000", [(0, 4)]) == "fine"
  expect judged("001", []) == "still_short with 0: 4s at 0"
  expect judged("01", []) == "fine"
}

test "an outage between two samples gives the fewest alive only if no other can" {
  expect judged("103", [(0, 0), (2, 2)], grace: 1s) == "was_short with 1: 2s at 0"
  expect judged("1023", [(0, 0), (2, 2)], grace: 1s) == "was_short with 2: 2s at 0, 2s at 2"
}

test "a window has just the outages that end in it, from its first instant on" {
  expect judged("00032223", [], since: 4000) == "was_short with 0: 4s at 0, 4s at 8"
  expect judged("00032223", [], since: 4001) == "was_short with 2: 4s at 8"
  expect judged("00032223", [], since: 12_001) == "fine"
  expect judged("30000", [], since: 8000) == "still_short with 0: 6s at 2"
}

test "an outage that maintenance ended before the window is over, though the worker is missing" {
  expect judged("30000", [(7, 9)], since: 7000) == "still_short with 0: 5s at 2"
  expect judged(each("30000", "00000"), [(7, 9)], since: 7001) == "fine"
}
