// Cuts maintenance out of a run of samples. Periods are dates, but a piece is measured on the boot
// clock, so that setting the date doesn't change its length.
import ./lives { Stamp, Stretch }
import ./maintenance { Period }

// Time in maintenance, with both of its ends.
data Window { from: Duration, to: Duration } where from <= to

// An end that's cut is itself in maintenance.
pub data Piece { from: Duration, to: Duration, is_cut_at_start: Bool, is_cut_at_end: Bool }

pub fn Piece.length(self) -> Duration { @to - @from }

pub fn Piece.begins_after(self, sample: Stamp) -> Bool {
  sample.since_boot() < @from or (sample.since_boot() == @from and @is_cut_at_start)
}

pub fn Piece.ends_before(self, sample: Stamp) -> Bool {
  @to < sample.since_boot() or (sample.since_boot() == @to and @is_cut_at_end)
}

// The date may have run as `anchor` showed it, from one of these times to the other.
data Setting { anchor: Stamp, from: Duration, to: Duration }

// The date was set at some time between two samples, so both settings cover that gap.
fn settings_in(run: [Stretch]) -> List<Setting> {
  end = run[run.size - 1].last.since_boot()
  var found = List<Setting>()
  var current = Setting { anchor: run[0].first, from: run[0].first.since_boot(), to: end }
  for at in 1..run.size {
    sample = run[at].first
    if current.anchor.was_date_set_by(sample) {
      found.push(Setting { ..current, to: sample.since_boot() })
      current = Setting { anchor: sample, from: run[at - 1].last.since_boot(), to: end }
    }
  }

  found.push(current)
  found
}

fn Setting.window(self, period: Period) -> Window? {
  from = max(@anchor.boot_at(period.start), @from)
  to = min(@anchor.boot_at(period.end), @to)
  if from <= to { Window { from, to } } else { none }
}

// The windows may overlap, and come in any order.
fn cut(from: Duration, to: Duration, windows: [Window]) -> List<Piece> {
  var found = List<Piece>(), rest = Piece { from, to, is_cut_at_start: false, is_cut_at_end: false }
  for window in windows.sorted_by(each => each.from) {
    if rest.from < window.from {
      found.push(Piece { ..rest, to: window.from, is_cut_at_end: true })
    }

    rest.from = max(rest.from, window.to)
    rest.is_cut_at_start = true
  }

  if rest.from < to or windows.is_empty() { found.push(rest) }
  found
}

// Gives what's left from the run's first sample to its last, in order, with the date of each start.
pub fn outside(periods: [Period], run: [Stretch]) -> List<(Moment, Piece)> {
  require not run.is_empty()

  settings = settings_in(run)
  windows = settings.flat_map(setting => periods.filter_map(period => setting.window(period)))
  cut(run[0].first.since_boot(), run[run.size - 1].last.since_boot(), windows).map(piece => {
    setting = settings.last_where(each => each.anchor.since_boot() <= piece.from)
      else panic("the first sample is an anchor")
    (setting.anchor.wall_at(piece.from), piece)
  })
}
