// Times at which restarts are planned.
import time

// Both ends are included.
pub data Period { start: Moment, end: Moment } where start <= end

pub Period is Shown {
  fn text(self) -> Text { "{@start}/{@end}" }
}

pub Period is FromText {
  misfit = "must be START/END or START/LENGTH, as in 2027-01-07T02:00:00+01:00/30m"

  fn read(text: Str) -> Period? {
    (before, some(after)) = text.cut('/') else return none
    start = try time.parse(before)
    end = time.parse(after) else start + (try time.parse_duration(after))
    if start <= end { Period { start, end } } else { none }
  }
}

// The two times may come in either order, since the date can be set back between them.
pub fn Period.touches(self, a: Moment, b: Moment) -> Bool {
  @start <= max(a, b) and min(a, b) <= @end
}
