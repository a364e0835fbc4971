// A reload shows in the lines that a role's processes make, so these tests look at those.
import ./helpers { alive, ended, stamp }
import ./lines { pids }
import ./lives { Life }

test "graceful reloads aren't restarts, even after a crash in between" {
  reloads = [
    ended(1, 0, 4500),
    ended(2, 4000, 8500),
    ended(3, 8000, 12_500),
    alive(4, 12_000, 13_000),
  ]
  expect pids(reloads) == "[[1], [2], [3], [4]]"

  mixed = [ended(1, 0, 4500), ended(2, 4000, 6000), ended(3, 6050, 8500), alive(4, 8000, 9000)]
  expect pids(mixed) == "[[1], [2, 3], [4]]"
}

test "reloads aren't restarts after a pool has shrunk" {
  lives = [
    ended(1, 0, 60_000),
    ended(2, 0, 120_500),
    ended(3, 120_000, 180_500),
    ended(4, 180_000, 240_500),
    alive(5, 240_000, 300_000),
  ]
  expect pids(lives) == "[[1], [2], [3], [4], [5]]"
}

test "a reload that goes through a pool one worker at a time is no restart" {
  before = [ended(1, 0, 61_000), ended(2, 0, 62_100), ended(3, 0, 63_200)]
  after = [alive(4, 60_000, 90_000), alive(5, 61_100, 90_000), alive(6, 62_200, 90_000)]
  expect pids(before[..] + after) == "[[1], [2], [3], [4], [5], [6]]"
}

test "a pool whose workers crash in turn isn't taken for reloads" {
  pool = [ended(1, 0, 4000), ended(2, 3000, 7000), alive(3, 4050, 8000), alive(4, 7050, 8000)]
  expect pids(pool) == "[[1, 3], [2, 4]]"
}

test "a crash just after a neighbor came back from its own isn't a reload" {
  pool = [
    ended(1, 0, 60_000),
    ended(2, 0, 66_000),
    alive(3, 65_000, 90_000),
    alive(4, 71_000, 90_000),
  ]
  expect pids(pool) == "[[1, 3], [2, 4]]"
}

fn seen_from(first_seen: Int, life: Life) -> Life { Life { ..life, first_seen: stamp(first_seen) } }

test "a watch may begin in the middle of a reload" {
  old_and_new = [seen_from(4200, ended(1, 0, 4500)), seen_from(4200, ended(2, 4000, 8500))]
  expect pids(old_and_new[..] + [ended(3, 8000, 12_500), alive(4, 12_000, 13_000)])
    == "[[1], [2], [3], [4]]"
}

test "crashes between a restart before the watch and a last death aren't one long reload" {
  pool = [ended(1, 0, 910_000), ended(2, 0, 920_000), alive(3, 890_000, 930_000)].map(
    life => seen_from(900_000, life)
  )
  expect pids(pool + [alive(4, 910_050, 930_000)]) == "[[1, 4], [2], [3]]"
}

type Member = Int where 0 <= it <= 3
type Delay = Int where 1 <= it <= 20  // in samples

type Event =
  | crash(Member, backoff: Delay)
  | shrink(Member)
  | reload_one(Member, overlap: Delay)
  | reload_together(overlap: Delay)
  | reload_in_turn(overlaps: [Delay; 6], pauses: [Delay; 6])

// `starts` has the start of each worker that's alive.
type Workers { starts: List<Int>, lives: List<Life> = [] }

fn Workers.swap(edit self, worker: Int, stop: Int, start: Int) {
  @lives.push(ended(@lives.size, @starts[worker], stop))
  @starts[worker] = start
}

fn Workers.play(edit self, event: Event, now: Int) {
  size = @starts.size
  match event {
    :crash(worker, backoff) => @swap(worker % size, stop: now, start: now + backoff * 100)
    :shrink(worker) => if size > 1 {
      @lives.push(ended(@lives.size, @starts.remove(worker % size), now))
    }
    :reload_one(worker, overlap) => @swap(worker % size, stop: now + overlap * 100, start: now)
    :reload_together(overlap) => for worker in 0..size {
      @swap(worker, stop: now + overlap * 100, start: now)
    }
    :reload_in_turn(overlaps, pauses) => {
      var start = now
      for worker in 0..size {
        stop = start + overlaps[worker] * 100
        @swap(worker, stop, start)
        start = stop + pauses[worker] * 100
      }
    }
  }
}

test "a pool has as many restarts as crashes, however it's reloaded or shrunk in between" (
  events: List<Event>,
) {
  var pool = Workers { starts: [0, 0, 0, 0] }, now = 300_000
  for event in events {
    pool.play(event, now)
    now += 300_000
  }

  for started in pool.starts { pool.lives.push(alive(pool.lives.size, started, now)) }

  expect lines.link(pool.lives).sum(line => line.lives.size - 1)
    == events.count(event => event is :crash(_, _))
}

// What a watch from `first` to `last` shows of the pool.
fn Workers.restarts_seen(self, first: Int, last: Int) -> Int {
  var lives = @lives
  for started in @starts { lives.push(alive(lives.size, started, 1 << 40)) }

  seen = lives
    .filter(life => life.id.started <= last and life.last_seen.boot >= first)
    .map(life => {
      whole = if life.last_seen.boot >= last {
        alive(life.id.pid, life.id.started, last)
      } else {
        life
      }

      seen_from(max(first, life.id.started), whole)
    })

  lines.link(seen).sum(line => line.lives.size - 1)
}

type PoolSize = Int where 1 <= it <= 6
type Surge = Int where 1 <= it <= 3  // how many are reloaded at once

// Returns the last sample that had an old worker.
fn Workers.roll(edit self, now: Int, surge: Int, steps: [(Delay, Delay)]) -> Int {
  var start = now, stop = now
  for first in 0..@starts.size by surge {
    (overlap, pause) = steps[first]
    stop = start + overlap * 100
    for worker in first..min(first + surge, @starts.size) { @swap(worker, stop, start) }
    start = stop + pause * 100
  }

  stop
}

test "a watch that begins or ends at any sample of a reload has as many restarts as crashes" (
  size: PoolSize,
  surge: Surge,
  steps: [(Delay, Delay); 6],
  events: List<Event>,
) {
  // A worker that comes after a pool has shrunk is a replacement, until an older one stops.
  others = events.filter(event => event is not :shrink(_)).first_items(4)
  var pool = Workers { starts: List.filled(size, 0) }
  for n, event in others { pool.play(event, (n + 1) * 300_000) }
  stop = pool.roll(1_500_000, surge, steps)
  for n, event in others { pool.play(event, (n + 6) * 300_000) }

  crashes = others.count(event => event is :crash(_, _))
  for cut in 1_500_000..=stop + 100 by 100 {
    expect pool.restarts_seen(100_000, cut) == crashes
    expect pool.restarts_seen(cut, 3_000_000) == crashes
  }
}

// Four workers that started at 0 are reloaded from 200 s on, with 0.5 s between one and the next.
fn rolled(overlaps: [Int; 4]) -> Workers {
  var pool = Workers { starts: [0, 0, 0, 0] }, start = 200_000
  for worker, overlap in overlaps {
    pool.swap(worker, stop: start + overlap, start: start)
    start += overlap + 500
  }

  pool
}

test "a reload that's cut short can have its extra worker for a minute at a stretch, and no more" {
  (overlap, is_reload) = each((59_900, true), (60_000, false))
  pool = rolled([1500, overlap, 1500, 1500])
  expect (pool.restarts_seen(0, 263_000) == 0) == is_reload
  expect (pool.restarts_seen(201_000, 900_000) == 0) == is_reload

  // That goes for the stretch that's cut too, with its time before the watch.
  expect (rolled([overlap, 1500, 1500, 1500]).restarts_seen(250_000, 900_000) == 0) == is_reload
  expect (rolled([1500, 90_000, 1500, 1500]).restarts_seen(0, 202_100 + overlap) == 0) == is_reload

  // A reload that's seen whole has no such limit.
  expect pool.restarts_seen(0, 900_000) == 0
}

test "a reload that's cut short needs its pool seen at its usual size for longer than it took" {
  pool = rolled([1500; 4])
  expect pool.restarts_seen(192_900, 207_000) == 0 and pool.restarts_seen(193_000, 207_000) == 3
  expect pool.restarts_seen(201_000, 214_300) == 0 and pool.restarts_seen(201_000, 214_200) == 3
  expect pool.restarts_seen(201_000, 207_000) == 3
}

test "a pool that loses a worker after a reload isn't at its usual size until that's replaced" {
  var pool = rolled([1500; 4])
  (back, restarts) = each((211_000, 1), (950_000, 3))
  pool.swap(0, stop: 210_000, start: back)
  expect pool.restarts_seen(201_000, 900_000) == restarts
}

test "a reload that's cut short has to take less time than its workers had run" {
  (started, restarts) = each((192_900, 0), (193_000, 3))
  var pool = Workers { starts: [0, 0, 0, 0] }
  pool.swap(2, stop: started - 100, start: started)
  _ = pool.roll(200_000, 1, [(15, 5); 6])
  expect pool.restarts_seen(0, 207_000) == 1 + restarts
}

test "a late replacement just before the watch ends is still a restart" {
  var pool = Workers { starts: List.filled(each(1, 4), 0) }
  pool.swap(0, stop: 100_000, start: 200_000)
  expect pool.restarts_seen(0, 201_000) == 1
}

// The observer stalls until 100 s, and then sees two workers that started 40 s apart.
test "a reload can stop a worker that was first seen with its replacement, if it's seen to end" {
  stalled = [
    alive(1, 0, 200_000),
    seen_from(100_000, ended(2, 59_900, 101_000)),
    seen_from(100_000, ended(3, 99_900, 150_500)),
    alive(4, 150_000, 200_000),
  ]
  expect pids(stalled) == "[[1], [2], [3], [4]]"

  cut_short = [
    ended(1, 0, 101_600),
    seen_from(100_000, ended(2, 59_900, 101_000)),
    seen_from(100_000, alive(3, 99_900, 102_000)),
    alive(4, 101_200, 102_000),
    alive(5, 101_800, 102_000),
  ]
  expect pids(cut_short) == "[[1, 5], [2, 4], [3]]"
}
