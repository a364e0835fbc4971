// How long a role was really up.
import ./lives { BootTime, Life }

spec fn is_known_up(lives: [Life], instant: Int) -> Bool {
  any life in lives { life.launch.latest <= instant < life.last_seen.boot }
}

// Counts the milliseconds one at a time.
pub spec fn known_up_between(lives: [Life], from: Int, to: Int) -> Int {
  decreases to - from

  if to <= from { return 0 }
  known_up_between(lives, from, to - 1) + Int(is_known_up(lives, to - 1))
}

// Extends the count over a stretch that's down from `down`, and then up from `up` until `to`.
proof fn down_then_up(lives: [Life], from: Int, down: Int, up: Int, to: Int) {
  require from <= down <= up <= to
  require every instant in down..to { is_known_up(lives, instant) == (instant >= up) }
  claim known_up_between(lives, from, to) == known_up_between(lives, from, down) + (to - up)
  decreases to - down

  if to > down { down_then_up(lives, from, down, min(up, to - 1), to - 1) }
}

// Returns the milliseconds between `from` and `to` in which at least one of these processes was
// known to run its program. The time from a last sighting to the next launch counts as down.
pub fn known_up(lives: [Life], from: BootTime, to: BootTime) -> Int {
  require from <= to, lives.all(life => life.last_seen.boot <= to)
  claim result == known_up_between(lives, from, to)

  by_launch = lives.sorted_by(life => life.launch.latest)
  var total = 0, counted_to = from
  for done, life in by_launch {
    invariant from <= counted_to <= to and total == known_up_between(lives, from, counted_to)
    invariant every i in 0..done { by_launch[i].last_seen.boot <= counted_to }

    if life.last_seen.boot <= counted_to { continue }
    up = max(life.launch.latest, counted_to)
    proof down_then_up(lives, from, counted_to, up, life.last_seen.boot)
    total += life.last_seen.boot - up
    counted_to = life.last_seen.boot
  }

  total
}
