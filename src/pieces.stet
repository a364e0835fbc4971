// Cuts maintenance out of some samples in a row. Periods are dates, but a piece is measured on the
// boot clock, so that setting the date doesn't change its length.
import ./lives { Stamp, Stretch }
import ./maintenance { Period }

// Time in maintenance, with both of its ends.
data PlannedTime { from: Duration, to: Duration } where from <= to

// An end that's cut is itself in maintenance.
pub data Piece { from: Duration, to: Duration, is_cut_at_start: Bool, is_cut_at_end: Bool }

pub fn Piece.length(self) -> Duration { @to - @from }

pub fn Piece.begins_after(self, sample: Stamp) -> Bool {
  sample.since_boot() < @from or (sample.since_boot() == @from and @is_cut_at_start)
}

pub fn Piece.ends_before(self, sample: Stamp) -> Bool {
  @to < sample.since_boot() or (sample.since_boot() == @to and @is_cut_at_end)
}

pub fn start_of(samples: [Stretch]) -> Duration { samples[0].first.since_boot() }
pub fn end_of(samples: [Stretch]) -> Duration { samples[samples.size - 1].last.since_boot() }

// The date wasn't set during these samples.
pub spec fn is_steady(samples: [Stretch]) -> Bool {
  every stretch in samples { not samples[0].first.was_date_set_by(stretch.first) }
}

// The date at a time since boot, in microseconds, going by one sample.
pub spec fn date_by(sample: Stamp, time: Duration) -> Int {
  sample.wall.micros() + time.micros() - sample.boot * 1000
}

// No time between these two dates is in maintenance.
pub spec fn is_clear(periods: [Period], from: Int, to: Int) -> Bool {
  every period in periods { period.end.micros() <= from or to <= period.start.micros() }
}

spec fn avoids(planned: [PlannedTime], from: Duration, to: Duration) -> Bool {
  every time in planned { time.to <= from or to <= time.from }
}

// The date may have run as `anchor` showed it, from one of these times to the other.
data Setting { anchor: Stamp, from: Duration, to: Duration }

// The date was set at some time between two samples, so both settings cover that gap.
fn settings_in(samples: [Stretch]) -> List<Setting> {
  claim if is_steady(samples) {
    result == [Setting { anchor: samples[0].first, from: start_of(samples), to: end_of(samples) }]
  }

  end = end_of(samples)
  var found = List<Setting>()
  var current = Setting { anchor: samples[0].first, from: start_of(samples), to: end }
  for at in 1..samples.size {
    sample = samples[at].first
    if current.anchor.was_date_set_by(sample) {
      found.push(Setting { ..current, to: sample.since_boot() })
      current = Setting { anchor: sample, from: samples[at - 1].last.since_boot(), to: end }
    }
  }

  found.push(current)
  found
}

fn Setting.planned_time(self, period: Period) -> PlannedTime? {
  from = max(@anchor.boot_at(period.start), @from)
  to = min(@anchor.boot_at(period.end), @to)
  if from <= to { PlannedTime { from, to } } else { none }
}

// The planned times may overlap, and come in any order.
fn cut(from: Duration, to: Duration, planned: [PlannedTime]) -> List<Piece> {
  require from <= to, planned.all(time => time.to <= to)

  claim every piece in result {
    from <= piece.from <= piece.to <= to
      and avoids(planned, piece.from, piece.to)
      and (piece.from < piece.to or planned.is_empty())
  }

  // Nothing else is cut out.
  claim every a: Duration, b: Duration {
    if from <= a < b <= to and avoids(planned, a, b) {
      any piece in result { piece.from <= a and b <= piece.to }
    }
  }

  var found = List<Piece>(), rest = Piece { from, to, is_cut_at_start: false, is_cut_at_end: false }
  sorted = planned.sorted_by(each => each.from)
  for done, time in sorted {
    invariant from <= rest.from <= to and rest.to == to
    invariant every i in 0..done { sorted[i].to <= rest.from }

    invariant every a: Duration, b: Duration {
      if from <= a < b <= to and avoids(planned, a, b) and a < rest.from {
        any piece in found { piece.from <= a and b <= piece.to }
      }
    }

    if rest.from < time.from {
      found.push(Piece { ..rest, to: time.from, is_cut_at_end: true })
    }

    rest.from = max(rest.from, time.to)
    rest.is_cut_at_start = true
  }

  if rest.from < to or planned.is_empty() { found.push(rest) }
  found
}

// Gives what's left from the first sample to the last, in order, with the date of each start.
pub fn outside(periods: [Period], samples: [Stretch]) -> List<(Moment, Piece)> {
  require not samples.is_empty()

  claim every (_, piece) in result {
    start_of(samples) <= piece.from <= piece.to <= end_of(samples)
  }

  claim if is_steady(samples) {
    every (start, piece) in result {
      start == samples[0].first.wall_at(piece.from)
        and is_clear(
          periods,
          date_by(samples[0].first, piece.from),
          date_by(samples[0].first, piece.to),
        )
    }
  }

  claim every a: Duration, b: Duration {
    if is_steady(samples)
        and start_of(samples) <= a < b <= end_of(samples)
        and is_clear(periods, date_by(samples[0].first, a), date_by(samples[0].first, b)) {
      any (_, piece) in result { piece.from <= a and b <= piece.to }
    }
  }

  settings = settings_in(samples)
  planned = settings.flat_map(setting => periods.filter_map(period => setting.planned_time(period)))
  cut(start_of(samples), end_of(samples), planned).map(piece => {
    setting = settings.last_where(each => each.anchor.since_boot() <= piece.from)
      else panic("the first sample is an anchor")
    (setting.anchor.wall_at(piece.from), piece)
  })
}
