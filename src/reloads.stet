// Tells graceful reloads from crashes. In a reload, B starts before A stops, and at the next one, C
// starts before B stops. A and C were never alive together, but C doesn't replace A, because B did.
//
// So look at how many workers a role has. A crash takes that number down and then up, and a reload
// takes it up and then down. The role's nth *place* is filled whenever it has n workers or more.
import ./lines { can_replace }
import ./lives { Life, ProcessId }

// The workers that reloads started, and those that they stopped.
pub data Reloads { started: Set<ProcessId> = Set(), stopped: Set<ProcessId> = Set() }

// One worker's start filled a place, and one's end emptied it. Both are positions in a list.
data Stay { came: Size, left: Size? = none }

// A pool that's slow to replace its crashes also fills a place just briefly now and then. So once a
// place has been in real use, it has to be empty for this many times as long as a reload took.
const margin_after_use = 10

// Returns the stays in each place, in order.
fn stays_by_place(by_start: [Life]) -> List<List<Stay>> {
  var ends = List.filled_by(by_start.size, at => at).filter(at => by_start[at].has_ended())
  ends.sort_by_int(at => by_start[at].last_seen.boot)

  var places = List<List<Stay>>(), next = 0, workers = 0
  while next < by_start.size or next - workers < ends.size {
    leaver = ends.get(next - workers)
    newcomer = by_start.get(next)
    if leaver is some(at) and (newcomer is not some(life) or can_replace(by_start[at], life)) {
      workers -= 1
      edit stays = places[workers]
      stays[stays.size - 1].left = at
    } else {
      if workers == places.size { places.push([]) }
      places[workers].push(Stay { came: next })
      workers += 1
      next += 1
    }
  }

  places
}

// How long the place was empty after stays[at], or none if it wasn't filled again.
fn empty_after(stays: [Stay], at: Int, by_start: [Life]) -> Int? {
  by_start[(try stays.get(at + 1)).came].id.started - by_start[try stays[at].left].last_seen.boot
}

// If a reload begins with stays[from], returns where its stays end. It has several if it goes
// through a pool one worker at a time. It stops only workers that were there before it, and is
// brief beside both their lives and the time for which the place is then empty.
fn end_of_reload(stays: [Stay], from: Size, by_start: [Life], was_used: Bool) -> Size? {
  first = by_start[stays[from].came]
  margin = if was_used { margin_after_use } else { 1 }
  var limit = if was_used {
    (try empty_after(stays, from - 1, by_start)) / margin
  } else {
    Int.max_value()
  }

  for at in from..stays.size {
    leaver = by_start[try stays[at].left]
    limit = min(limit, first.id.started - leaver.id.started)
    length = (try leaver.gone_by).boot - first.id.started
    if length >= limit { return none }

    // If the place was filled before the watch, nothing says that it's an extra one.
    if at > from and leaver.first_seen.boot >= first.first_seen.boot { return none }
    if empty_after(stays, at, by_start) is not some(empty) or empty / margin > length {
      return at + 1
    }
  }

  none
}

// `by_start` has one role's processes, in the order that they started.
pub fn find(by_start: [Life]) -> Reloads {
  var found = Reloads {}
  for stays in stays_by_place(by_start) {
    var from = 0, was_used = false
    while from < stays.size {
      end = end_of_reload(stays, from, by_start, was_used) else {
        (from, was_used) = (from + 1, true)
        continue
      }

      for stay in stays[from..end] {
        found.started.add(by_start[stay.came].id)
        found.stopped.add(by_start[stay.left else panic("a reload's stays have ended")].id)
      }

      from = end
    }
  }

  found
}
