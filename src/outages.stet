// Finds the times at which an expectation had too few processes.
import time
import ./lives { Stretch }
import ./maintenance { Period }
import ./pieces
import ./roster { Expectation }

pub data Outage { start: Moment, min_length: time.Seconds }

// `fewest` is the lowest count in the samples of the outages, which are in order.
pub data Shortage { pattern: Text, expected: Int, fewest: Int, outages: List<Outage> }
  where not outages.is_empty()

// In the order that they're reported.
pub type Verdict = never_seen | still_short | was_short

// The stretches from the position `from` to the one before `until` each had too few.
data Shortfall { from: Size, until: Size } where from < until

fn shortfalls(alive: [Int], expected: Int) -> List<Shortfall> {
  var found = List<Shortfall>(), from = 0
  for at, count in alive {
    if count < expected { continue }
    if from < at { found.push(Shortfall { from, until: at }) }
    from = at + 1
  }

  if from < alive.size { found.push(Shortfall { from, until: alive.size }) }
  found
}

// An outage with its samples' lowest count. One that lies between two samples has the count of the
// one before it.
data Counted { outage: Outage, fewest: Int, has_sample: Bool, is_in_final_shortfall: Bool }

fn outages_in(
  shortfall: Shortfall,
  stretches: [Stretch],
  alive: [Int],
  periods: [Period],
  grace: Duration,
) -> List<Counted> {
  run = stretches[shortfall.from..shortfall.until]
  counts = alive[shortfall.from..shortfall.until]

  // Most restarts end here.
  if run[run.size - 1].last.since_boot() - run[0].first.since_boot() < grace { return [] }

  pieces.outside(periods, run)
    .filter(((_, piece)) => piece.length() >= grace)
    .map(((start, piece)) => {
      from = run.partition_point(stretch => piece.begins_after(stretch.last))
      until = run.partition_point(stretch => not piece.ends_before(stretch.first))
      Counted {
        outage: Outage { start, min_length: piece.length() },
        fewest: counts[from..until].min() else counts[from - 1],
        has_sample: from < until,
        is_in_final_shortfall: shortfall.until == stretches.size,
      }
    })
}

// `alive` has the expectation's count in each stretch. Returns none if there was no outage.
pub fn find(
  expectation: Expectation,
  stretches: [Stretch],
  alive: [Int],
  periods: [Period],
  grace: Duration,
) -> (Verdict, Shortage)? {
  require alive.size == stretches.size

  was_seen = alive.any(count => count > 0)
  found = shortfalls(alive, expectation.count).flat_map(shortfall => {
    outages_in(shortfall, stretches, alive, periods, if was_seen { grace } else { 0s })
  })

  latest = try found.last()
  verdict: Verdict = if not was_seen {
    :never_seen
  } else if latest.is_in_final_shortfall {
    :still_short
  } else {
    :was_short
  }

  lowest = found.min_by(each => (not each.has_sample, each.fewest)) else panic("there's an outage")
  (
    verdict,
    Shortage {
      pattern: expectation.pattern,
      expected: expectation.count,
      fewest: lowest.fewest,
      outages: found.map(each => each.outage),
    },
  )
}
