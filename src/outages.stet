// Finds the times at which an expectation had too few processes.
import time
import ./lives { BootTime, Stretch }
import ./maintenance { Period }
import ./pieces
import ./roster { Expectation }

pub data Outage { start: Moment, min_length: time.Seconds }

// `fewest` is the lowest count in the samples of the outages, which are in order.
pub data Shortage { pattern: Text, expected: Int, fewest: Int, outages: List<Outage> }
  where not outages.is_empty()

// In the order that they're reported.
pub type Verdict = never_seen | still_short | was_short

// The stretches from the position `from` to the one before `until`.
data Shortfall { from: Size, until: Size } where from < until

// Each of its stretches had too few, and those on either side had enough.
spec fn Shortfall.is_in(self, alive: [Int], expected: Int) -> Bool {
  @until <= alive.size
    and (every at in @from..@until { alive[at] < expected })
    and (@from == 0 or alive[@from - 1] >= expected)
    and (@until == alive.size or alive[@until] >= expected)
}

// The outage is no longer than these samples. Unless the date was set, it lies between the first
// and the last, and none of it is in maintenance.
spec fn Outage.is_within(self, samples: [Stretch], periods: [Period]) -> Bool {
  samples.size > 0
    and @min_length <= pieces.end_of(samples) - pieces.start_of(samples)
    and if pieces.is_steady(samples) {
      (start, end) = (@start.micros(), @start.micros() + @min_length.micros())
      samples[0].first.wall <= @start
        and end <= pieces.date_by(samples[0].first, pieces.end_of(samples))
        and pieces.is_clear(periods, start, end)
    }
}

// These samples reach into the window. Unless the date was set, so does the outage.
spec fn Outage.ends_since(self, since: BootTime, samples: [Stretch]) -> Bool {
  samples.size > 0
    and since <= samples[samples.size - 1].last.boot
    and if pieces.is_steady(samples) {
      samples[0].first.wall_at(Duration.from_ms(since)) <= @start + @min_length
    }
}

// The date wasn't set, and these samples span a whole grace that has no maintenance in it, and ends
// in the window.
spec fn outlasts(samples: [Stretch], periods: [Period], grace: Duration, since: BootTime) -> Bool {
  samples.size > 0 and pieces.is_steady(samples) and any a: Duration, b: Duration {
    pieces.start_of(samples) <= a < b <= pieces.end_of(samples)
      and b - a >= grace
      and b >= Duration.from_ms(since)
      and pieces.is_clear(
        periods,
        pieces.date_by(samples[0].first, a),
        pieces.date_by(samples[0].first, b),
      )
  }
}

fn shortfalls(alive: [Int], expected: Int) -> List<Shortfall> {
  claim every each: Shortfall { result.has(each) == each.is_in(alive, expected) }

  var found = List<Shortfall>(), from = 0
  for at, count in alive {
    invariant 0 <= from <= at and (from == 0 or alive[from - 1] >= expected)
    invariant every i in from..at { alive[i] < expected }
    invariant every each: Shortfall {
      found.has(each) == (each.is_in(alive, expected) and each.until < at)
    }

    if count < expected { continue }
    if from < at { found.push(Shortfall { from, until: at }) }
    from = at + 1
  }

  if from < alive.size { found.push(Shortfall { from, until: alive.size }) }
  found
}

// An outage with its samples' lowest count. One that lies between two samples has the count of the
// one before it.
data Counted { outage: Outage, fewest: Int, has_sample: Bool, is_in_final_shortfall: Bool }

fn outages_in(
  shortfall: Shortfall,
  stretches: [Stretch],
  alive: [Int],
  periods: [Period],
  grace: Duration,
  since: BootTime,
) -> List<Counted> {
  claim every each in result {
    each.outage.min_length >= grace
      and each.outage.is_within(stretches[shortfall.from..shortfall.until], periods)
      and each.outage.ends_since(since, stretches[shortfall.from..shortfall.until])
  }

  claim if outlasts(stretches[shortfall.from..shortfall.until], periods, grace, since) {
    result.size > 0
  }

  samples = stretches[shortfall.from..shortfall.until]
  counts = alive[shortfall.from..shortfall.until]

  // Most restarts end here.
  if pieces.end_of(samples) - pieces.start_of(samples) < grace { return [] }

  pieces.outside(periods, samples)
    .filter(((_, piece)) => piece.length() >= grace and piece.to >= Duration.from_ms(since))
    .map(((start, piece)) => {
      from = samples.partition_point(stretch => piece.begins_after(stretch.last))
      until = samples.partition_point(stretch => not piece.ends_before(stretch.first))
      Counted {
        outage: Outage { start, min_length: piece.length() },
        fewest: counts[from..until].min() else counts[from - 1],
        has_sample: from < until,
        is_in_final_shortfall: shortfall.until == stretches.size,
      }
    })
}

// `alive` has the expectation's count in each stretch. Returns none if no outage ended at `since`
// or later. Those that did are given in full.
pub fn find(
  expectation: Expectation,
  stretches: [Stretch],
  alive: [Int],
  periods: [Period],
  grace: Duration,
  since: BootTime = 0,
) -> (Verdict, Shortage)? {
  require alive.size == stretches.size

  // An outage never takes in a sample that had enough, or time in maintenance, and wasn't over
  // before the window.
  claim if result is some((_, shortage)) {
    every outage in shortage.outages {
      any each: Shortfall {
        each.is_in(alive, expectation.count)
          and outage.is_within(stretches[each.from..each.until], periods)
          and outage.ends_since(since, stretches[each.from..each.until])
      }
    }
  }

  // It lasts the grace, unless no process ever counted.
  claim if result is some((verdict, shortage)) {
    (verdict is :never_seen) == (every count in alive { count <= 0 })
      and (verdict is :never_seen
        or every outage in shortage.outages { outage.min_length >= grace })
  }

  // Too few for the whole grace, outside maintenance, is never passed over in the window.
  claim every each: Shortfall {
    if each.is_in(alive, expectation.count)
        and outlasts(stretches[each.from..each.until], periods, grace, since) {
      result is not none
    }
  }

  was_seen = alive.any(count => count > 0)
  found = shortfalls(alive, expectation.count).flat_map(shortfall => {
    outages_in(shortfall, stretches, alive, periods, if was_seen { grace } else { 0s }, since)
  })

  latest = try found.last()
  verdict: Verdict = if not was_seen {
    :never_seen
  } else if latest.is_in_final_shortfall {
    :still_short
  } else {
    :was_short
  }

  lowest = found.min_by(each => (not each.has_sample, each.fewest)) else panic("there's an outage")
  (
    verdict,
    Shortage {
      pattern: expectation.pattern,
      expected: expectation.count,
      fewest: lowest.fewest,
      outages: found.map(each => each.outage),
    },
  )
}
