// Finds the workers that were down together in maintenance. If those come back under new roles, as
// from a new folder, the order of their starts says nothing about which took over from which.
import ./chains
import ./lives { Life }
import ./maintenance { Period }
import ./segments { Breaks, Segment }

// A worker was down from the last sighting of `ended`. `until` is a time since boot.
data Downtime { ended: Life, successor: Life?, until: Duration, until_date: Moment }

// A worker that never came back was retired, and is down only for the period that stopped it.
fn downtime(ended: Life, successor: Life?, periods: [Period]) -> Downtime? {
  if successor?.first_seen is some(back) {
    return Downtime { ended, successor, until: back.since_boot(), until_date: back.wall }
  }

  (last_seen, gone_by) = (ended.last_seen, try ended.gone_by)
  end = try periods
    .filter(period => period.touches(last_seen.wall, gone_by.wall))
    .map(period => period.end)
    .max()
  Downtime { ended, successor, until: last_seen.boot_at(end), until_date: end }
}

// Gives a downtime for each vacancy, in order. A chain may pair the wrong workers here, but it
// still shows how many were down at a time.
fn downtimes(alike: [Segment], periods: [Period]) -> List<Downtime> {
  var found = List<Downtime>()
  for chain in chains.of(alike) {
    for at, segment in chain.segments {
      if not segment.leaves_vacancy() { continue }
      successor = chain.segments.get(at + 1).map(next => next.first())
      if downtime(segment.latest(), successor, periods) is some(down) { found.push(down) }
    }
  }

  found.sort_by_int(down => down.ended.last_seen.boot)
  found
}

fn were_down_together(earlier: Downtime, later: Downtime, periods: [Period]) -> Bool {
  from = later.ended.last_seen
  until_date = if earlier.until < later.until { earlier.until_date } else { later.until_date }
  from.since_boot() < earlier.until and periods.any(period => period.touches(from.wall, until_date))
}

// `alike` has the lines of some roles whose commands look alike.
pub fn find(alike: [Segment], periods: [Period]) -> Breaks {
  var found = Breaks {}
  if periods.is_empty() { return found }
  all = downtimes(alike, periods)

  // If any earlier one was still down, so was the one that came back last.
  var last_back = all.first() else return found
  for next in all[1..] {
    if were_down_together(last_back, next, periods) {
      for down in [last_back, next] {
        found.stopped.add(down.ended.id)
        if down.successor is some(life) { found.started.add(life.id) }
      }
    }

    if next.until > last_back.until { last_back = next }
  }

  found
}
