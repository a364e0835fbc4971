import ./helpers { period, stamp }

// Gives each piece's date and length, in seconds.
fn left_of(samples: [Stretch], periods: [(Int, Int)]) -> List<(Int, Int)> {
  planned = periods.map(((start, end)) => period(start * 1000, end * 1000))
  outside(planned, samples).map(((start, piece)) => {
    ((start - stamp(0).wall).seconds(), piece.length().seconds())
  })
}

fn steady(periods: [(Int, Int)]) -> List<(Int, Int)> {
  left_of([Stretch { first: stamp(10_000), last: stamp(60_000) }], periods)
}

test steady {
  []                             => [(10, 50)]
  [(0, 9), (61, 70)]             => [(10, 50)]
  [(0, 10), (60, 70)]            => [(10, 50)]
  [(10, 60)]                     => []
  [(0, 20)]                      => [(20, 40)]
  [(30, 30)]                     => [(10, 20), (30, 30)]
  [(40, 50), (20, 30), (30, 35)] => [(10, 10), (35, 5), (50, 10)]
  [(20, 50), (25, 30)]           => [(10, 10), (50, 10)]
}

test "a lone sample is a piece of no length, unless it's in maintenance" {
  samples = [Stretch { first: stamp(10_000), last: stamp(10_000) }]
  expect left_of(samples, []) == [(10, 0)]
  expect left_of(samples, [each((0, 10), (10, 20))]).is_empty()
}

// The date is set between the samples at 30 and 32 seconds.
fn shifted(shift: Duration, periods: [(Int, Int)]) -> List<(Int, Int)> {
  var later = Stretch { first: stamp(32_000), last: stamp(60_000) }
  later.first.wall += shift
  later.last.wall += shift
  left_of([Stretch { first: stamp(0), last: stamp(30_000) }, later], periods)
}

test shifted {
  1000s, []            => [(0, 60)]
  -1000s, []           => [(0, 60)]
  1000s, [(100, 200)]  => [(0, 60)]
  1000s, [(20, 200)]   => [(0, 20), (1032, 28)]
  1000s, [(100, 1040)] => [(0, 30), (1040, 20)]
  -30s, [(10, 15)]     => [(0, 10), (15, 25), (15, 15)]
}
