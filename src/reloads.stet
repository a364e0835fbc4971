// Tells graceful reloads from crashes. In a reload, B starts before A stops, and at the next one, C
// starts before B stops. A and C were never alive together, but C doesn't replace A, because B did.
//
// So look at how many workers a role has. A crash takes that number down and then up, and a reload
// takes it up and then down. The role's nth *place* is filled whenever it has n workers or more.
// `Pool.is_reload` has the rules, and `Pool.reload_at` picks the stays to try them on.
import ./lives { BootTime }
import ./segments { Breaks, Segment }

// A pool that's slow to replace its crashes also fills a place just briefly now and then. So once a
// place has been in real use, it has to be empty for this many times as long as a reload took.
const margin_after_use = 10

// The longest that a pool can have its extra worker at a stretch, in a reload that's cut short.
const longest_extra = 1m

// One worker's start filled a place, and one's end emptied it. Both are positions in `by_start`.
data Stay { came: Size, left: Size? = none }

type Pool {
  by_start: [Segment],
  places: List<List<Stay>>,
  first_sample: BootTime,  // the first and last that had any of its workers
  last_sample: BootTime,
}

// A place's stays[from..until], which may be one reload. That has several if it goes through a pool
// one worker at a time.
data Candidate {
  place: Size,
  from: Size,
  until: Size,
  length: Int,
  cut: Cut?,
  was_used: Bool,  // an earlier stay in the place was no reload
}

// Which of a role's samples cuts a reload short.
type Cut = first_sample | last_sample

fn Candidate.is_unfinished(self) -> Bool { @cut is some(:last_sample) }

fn Candidate.margin(self) -> Int {
  if @was_used { margin_after_use } else { 1 }
}

// Returns the stays in each place, in order.
fn stays_by_place(by_start: [Segment]) -> List<List<Stay>> {
  var ends = List.filled_by(by_start.size, at => at).filter(at => by_start[at].has_ended())
  ends.sort_by_int(at => by_start[at].last_seen())

  var places = List<List<Stay>>(), next = 0, workers = 0
  while next < by_start.size or next - workers < ends.size {
    leaver = ends.get(next - workers)
    newcomer = by_start.get(next)
    if leaver is some(at) and (newcomer is not some(worker) or worker.can_follow(by_start[at])) {
      workers -= 1
      edit stays = places[workers]
      stays[stays.size - 1].left = at
    } else {
      if workers == places.size { places.push([]) }
      places[workers].push(Stay { came: next })
      workers += 1
      next += 1
    }
  }

  places
}

fn Pool.start_of(self, stay: Stay) -> BootTime { @by_start[stay.came].started() }

// The first sample after the stay, or the last of all if it hasn't ended.
fn Pool.end_of(self, stay: Stay) -> BootTime {
  if stay.left is some(at) and @by_start[at].latest().gone_by is some(gone) {
    gone.boot
  } else {
    @last_sample
  }
}

// How long the place was empty before stays[next], or none unless there's a stay on either side.
fn Pool.time_empty(self, place: Size, next: Size) -> Int? {
  stays = @places[place]
  @start_of(try stays.get(next)) - @by_start[try stays.get(next - 1)?.left].last_seen()
}

fn Pool.candidate(self, place: Size, from: Size, until: Size, was_used: Bool) -> Candidate {
  (first, last) = (@places[place][from], @places[place][until - 1])

  // A lone stay that the first sample had is judged as a whole reload, since its start is known.
  cut: Cut? = if last.left is none {
    :last_sample
  } else if until - from > 1 and @by_start[first.came].first_seen() == @first_sample {
    :first_sample
  } else {
    none
  }

  Candidate { place, from, until, length: @end_of(last) - @start_of(first), cut, was_used }
}

fn Pool.stays_of(self, candidate: Candidate) -> [Stay] {
  @places[candidate.place][candidate.from..candidate.until]
}

// These are the rules that NOTES.md gives. The quick tests come first, since most candidates fail
// those.
fn Pool.is_reload(self, candidate: Candidate) -> Bool {
  @is_quiet_before(candidate)
    and @is_quiet_after(candidate)
    and @stops_older_workers(candidate)
    and (candidate.cut is not some(cut) or @is_convincing_part(candidate, cut))
}

// The place was empty between stays[next - 1] and stays[next] for long enough to set the candidate
// apart, or one of those doesn't exist.
fn Pool.is_quiet_at(self, next: Size, candidate: Candidate) -> Bool {
  @time_empty(candidate.place, next) is not some(empty)
    or empty / candidate.margin() > candidate.length
}

// A reload that's seen to end may come soon after another, unless the place has been in real use.
fn Pool.is_quiet_before(self, candidate: Candidate) -> Bool {
  is_needed = candidate.was_used or candidate.is_unfinished()
  not is_needed or @is_quiet_at(candidate.from, candidate)
}

fn Pool.is_quiet_after(self, candidate: Candidate) -> Bool {
  @is_quiet_at(candidate.until, candidate)
}

// Each worker that it stopped was there before it, and had run for longer than it took. One has to
// have stopped, since an extra worker alone looks just like a late replacement.
fn Pool.stops_older_workers(self, candidate: Candidate) -> Bool {
  stays = @stays_of(candidate)
  first = @by_start[stays[0].came]
  for n, stay in stays {
    at = stay.left else return n > 0
    leaver = @by_start[at]
    if not had_run_longer(leaver, first, candidate.length) { return false }

    // If the reload is seen to end, the age of the first worker that it stopped is proof enough.
    if n == 0 and not candidate.is_unfinished() { continue }
    if not @came_before(leaver, first) { return false }
  }

  true
}

fn had_run_longer(leaver: Segment, first: Segment, length: Int) -> Bool {
  first.started() - leaver.started() > length
}

// As far as the samples show. Those of the first sample are told apart by their ages alone.
fn Pool.came_before(self, leaver: Segment, first: Segment) -> Bool {
  leaver.first_seen() < first.first_seen() or leaver.first_seen() == @first_sample
}

// With one side out of sight, it takes more to show that the place is an extra one. It was only
// ever filled briefly, and on the other side the pool was seen at its usual size.
fn Pool.is_convincing_part(self, candidate: Candidate, cut: Cut) -> Bool {
  @stays_of(candidate).all(stay => @is_brief(stay)) and @kept_usual_size(candidate, cut)
}

fn Pool.is_brief(self, stay: Stay) -> Bool { @end_of(stay) - @start_of(stay) <= longest_extra.ms() }

// On the side away from the cut, the pool was seen at its usual size for longer than the part that
// was seen took. That side reaches to the place's next stay, or else to the first or last sample.
fn Pool.kept_usual_size(self, candidate: Candidate, cut: Cut) -> Bool {
  stays = @places[candidate.place]
  (next, seen_for) = match cut {
    :first_sample => (candidate.until, @end_of(stays[candidate.until - 1]) - @first_sample)
    :last_sample => (candidate.from, candidate.length)
  }

  from = stays.get(next - 1).map(stay => @end_of(stay)) else @first_sample
  to = stays.get(next).map(stay => @start_of(stay)) else @last_sample
  for below in reverse @places[..candidate.place] {
    filled = below.sum(stay => max(min(@end_of(stay), to) - max(@start_of(stay), from), 0))
    if filled > seen_for { return true }

    // A reload of several workers at a time has several extra places.
    at_cut = if cut is :first_sample { below[0] } else { below[below.size - 1] }
    if not @is_brief(at_cut) { return false }
  }

  false
}

// Returns the reload that begins with the place's stays[from], or none if that stay is in none. One
// that's still going at the last sample takes all of the rest. Otherwise it's the shortest.
fn Pool.reload_at(self, place: Size, from: Size, was_used: Bool) -> Candidate? {
  stays = @places[place]

  // A reload has to stop a worker.
  at = stays[from].left else return none
  (leaver, first) = (@by_start[at], @by_start[stays[from].came])
  rest = @candidate(place, from, stays.size, was_used)
  if rest.is_unfinished() and @is_reload(rest) { return rest }
  for until in from + 1..=stays.size {
    candidate = @candidate(place, from, until, was_used)

    // A longer one would fail these too.
    if not had_run_longer(leaver, first, candidate.length) or not @is_quiet_before(candidate) {
      break
    }

    if @is_reload(candidate) { return candidate }
  }

  none
}

// `by_start` has the workers of one role, or of roles that look alike, in the order that they
// started.
pub fn find(by_start: [Segment]) -> Breaks {
  var found = Breaks {}
  if by_start.size < 2 { return found }
  pool = Pool {
    by_start,
    places: stays_by_place(by_start),
    first_sample: by_start.min_by(each => each.first_seen())?.first_seen() else return found,
    last_sample: by_start.max_by(each => each.last_seen())?.last_seen() else return found,
  }

  for place, stays in pool.places {
    var from = 0, was_used = false
    while from < stays.size {
      reload = pool.reload_at(place, from, was_used) else {
        (from, was_used) = (from + 1, true)
        continue
      }

      for stay in pool.stays_of(reload) {
        found.started.add(by_start[stay.came].first().id)
        if stay.left is some(at) { found.stopped.add(by_start[at].latest().id) }
      }

      from = reload.until
    }
  }

  found
}
