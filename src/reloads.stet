// Tells graceful reloads from crashes. In a reload, B starts before A stops, and at the next one, C
// starts before B stops. A and C were never alive together, but C doesn't replace A, because B did.
//
// So look at how many workers a role has. A crash takes that number down and then up, and a reload
// takes it up and then down. The role's nth *place* is filled whenever it has n workers or more.
import ./lives { BootTime }
import ./segments { Breaks, Segment }

// One worker's start filled a place, and one's end emptied it. Both are positions in a list.
data Stay { came: Size, left: Size? = none }

// A pool that's slow to replace its crashes also fills a place just briefly now and then. So once a
// place has been in real use, it has to be empty for this many times as long as a reload took.
const margin_after_use = 10

// The longest that a pool can have its extra worker at a stretch, in a reload that's cut short.
const longest_extra = 1m

// Which of a role's samples cuts a reload short.
type Cut = first_sample | last_sample

type Pool {
  by_start: [Segment],
  places: List<List<Stay>>,
  first_sample: BootTime,  // the first and last that had any of its workers
  last_sample: BootTime,
}

// Returns the stays in each place, in order.
fn stays_by_place(by_start: [Segment]) -> List<List<Stay>> {
  var ends = List.filled_by(by_start.size, at => at).filter(at => by_start[at].latest().has_ended())
  ends.sort_by_int(at => by_start[at].latest().last_seen.boot)

  var places = List<List<Stay>>(), next = 0, workers = 0
  while next < by_start.size or next - workers < ends.size {
    leaver = ends.get(next - workers)
    newcomer = by_start.get(next)
    if leaver is some(at) and (newcomer is not some(worker) or worker.can_follow(by_start[at])) {
      workers -= 1
      edit stays = places[workers]
      stays[stays.size - 1].left = at
    } else {
      if workers == places.size { places.push([]) }
      places[workers].push(Stay { came: next })
      workers += 1
      next += 1
    }
  }

  places
}

// How long the place was empty after stays[at], or none if no stay came before or after that.
fn Pool.empty_after(self, stays: [Stay], at: Int) -> Int? {
  @start_of(try stays.get(at + 1)) - @by_start[try stays.get(at)?.left].latest().last_seen.boot
}

fn Pool.start_of(self, stay: Stay) -> BootTime { @by_start[stay.came].first().id.started }

// The first sample after the stay, or the last of all if it hasn't ended.
fn Pool.end_of(self, stay: Stay) -> BootTime {
  if stay.left is some(at) and @by_start[at].latest().gone_by is some(gone) {
    gone.boot
  } else {
    @last_sample
  }
}

fn Pool.is_brief(self, stay: Stay) -> Bool { @end_of(stay) - @start_of(stay) <= longest_extra.ms() }

// Whether the pool was seen at its usual size for longer than `length`, between stays[next - 1] and
// stays[next] of an extra place. Where there's no such stay, the first or last sample stands in.
fn Pool.kept_usual_size(self, place: Size, next: Size, length: Int, cut: Cut) -> Bool {
  from = @places[place].get(next - 1).map(stay => @end_of(stay)) else @first_sample
  to = @places[place].get(next).map(stay => @start_of(stay)) else @last_sample
  for below in reverse @places[..place] {
    filled = below.sum(stay => max(min(@end_of(stay), to) - max(@start_of(stay), from), 0))
    if filled > length { return true }

    // A reload of several workers at a time has several extra places.
    at_cut = if cut is :first_sample { below[0] } else { below[below.size - 1] }
    if not @is_brief(at_cut) { return false }
  }

  false
}

// If a reload begins with the place's stays[from], returns where its stays end. It has several if
// it goes through a pool one worker at a time. It stops only workers that were there before it, and
// is brief beside both their lives and the time for which the place is then empty.
fn Pool.end_of_reload(self, place: Size, from: Size, was_used: Bool) -> Size? {
  stays = @places[place]
  first = @by_start[stays[from].came]
  margin = if was_used { margin_after_use } else { 1 }
  var limit = if was_used { (try @empty_after(stays, from - 1)) / margin } else { Int.max_value() }
  if @reloads_to_end(place, from, limit) { return stays.size }

  for at in from..stays.size {
    leaver = @by_start[try stays[at].left]
    limit = min(limit, first.first().id.started - leaver.first().id.started)
    length = @end_of(stays[at]) - first.first().id.started
    if length >= limit or (at > from and not @came_before(leaver, first)) { return none }
    if @empty_after(stays, at) is some(empty) and empty / margin <= length { continue }

    // If the place was filled before the watch, it takes more to show that it's an extra one.
    is_cut = at > from and first.first().first_seen.boot == @first_sample
    if not is_cut or @reloads_from_start(place, at + 1) { return at + 1 }
  }

  none
}

// As far as the samples show. Those of the first sample are told apart by their ages alone.
fn Pool.came_before(self, leaver: Segment, first: Segment) -> Bool {
  leaver.first().first_seen.boot < first.first().first_seen.boot
    or leaver.first().first_seen.boot == @first_sample
}

// Whether stays[..end], which pass for a reload otherwise, are one that the first sample cut short.
fn Pool.reloads_from_start(self, place: Size, end: Size) -> Bool {
  part = @places[place][..end]
  part.all(stay => @is_brief(stay))
    and @kept_usual_size(place, end, @end_of(part[end - 1]) - @first_sample, :first_sample)
}

// Whether stays[from..] are a reload that the last sample cut short, in less time than `limit`. One
// worker has to have stopped, since an extra one alone looks just like a late replacement.
fn Pool.reloads_to_end(self, place: Size, from: Size, limit: Int) -> Bool {
  part = @places[place][from..]
  first = @by_start[part[0].came]
  length = @last_sample - first.first().id.started
  if part.size < 2 or part[part.size - 1].left is not none or length >= limit { return false }

  // This is quick to rule out most starts, since the place has to have been empty for longer.
  if @empty_after(@places[place], from - 1) is some(empty) and empty <= length { return false }
  leavers = part.filter_map(stay => stay.left).map(at => @by_start[at])
  leavers.all(
    leaver => length < first.first().id.started - leaver.first().id.started
      and @came_before(leaver, first)
  )
    and part.all(stay => @is_brief(stay))
    and @kept_usual_size(place, from, length, :last_sample)
}

// `by_start` has the workers of one role, or of roles that look alike, in the order that they
// started.
pub fn find(by_start: [Segment]) -> Breaks {
  var found = Breaks {}
  pool = Pool {
    by_start,
    places: stays_by_place(by_start),
    first_sample: by_start.min_by(worker => worker.first().first_seen.boot)?.first().first_seen.boot
      else return found,
    last_sample: by_start.max_by(worker => worker.latest().last_seen.boot)?.latest().last_seen.boot
      else return found,
  }

  for place, stays in pool.places {
    var from = 0, was_used = false
    while from < stays.size {
      end = pool.end_of_reload(place, from, was_used) else {
        (from, was_used) = (from + 1, true)
        continue
      }

      for stay in stays[from..end] {
        found.started.add(by_start[stay.came].first().id)
        if stay.left is some(at) { found.stopped.add(by_start[at].latest().id) }
      }

      from = end
    }
  }

  found
}
