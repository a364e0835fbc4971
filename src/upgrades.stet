// Finds the workers that were down together in maintenance. If those come back under new roles, as
// from a new folder, the order of their starts says nothing about which took over from which.
import ./lines { Line, Vacancy }
import ./lives { ProcessId }
import ./maintenance { Period }

// The lines that ended in such an upgrade and those that began in one, each by its first process.
pub data Upgrades { stopped: Set<ProcessId> = Set(), started: Set<ProcessId> = Set() }

// The end of a vacancy, as a time since boot and as a date.
data Downtime { vacancy: Vacancy, until: Duration, until_date: Moment }

// A worker that never came back was retired, and is down only for the period that stopped it.
fn downtime(vacancy: Vacancy, periods: [Period]) -> Downtime? {
  if vacancy.replacement?.first_seen is some(back) {
    return Downtime { vacancy, until: back.since_boot(), until_date: back.wall }
  }

  (last_seen, gone_by) = (vacancy.ended.last_seen, try vacancy.ended.gone_by)
  end = try periods
    .filter(period => period.touches(last_seen.wall, gone_by.wall))
    .map(period => period.end)
    .max()
  Downtime { vacancy, until: last_seen.boot_at(end), until_date: end }
}

fn were_down_together(earlier: Downtime, later: Downtime, periods: [Period]) -> Bool {
  from = later.vacancy.ended.last_seen
  until_date = if earlier.until < later.until { earlier.until_date } else { later.until_date }
  from.since_boot() < earlier.until and periods.any(period => period.touches(from.wall, until_date))
}

// `alike` has the outlines of some roles whose commands look alike.
pub fn Upgrades.add_among(edit self, take alike: List<Line>, periods: [Period]) {
  var all = lines.vacancies(alike).filter_map(vacancy => downtime(vacancy, periods))
  all.sort_by_int(each => each.vacancy.ended.last_seen.boot)

  // If any earlier one was still down, so was the one that came back last.
  var last_back = all.first() else return
  for next in all[1..] {
    if were_down_together(last_back, next, periods) {
      for vacancy in [last_back.vacancy, next.vacancy] {
        @stopped.add(vacancy.ended.id)
        if vacancy.replacement is some(life) { @started.add(life.id) }
      }
    }

    if next.until > last_back.until { last_back = next }
  }
}
