import ./helpers { later_by, role_dying, stamp, usual_criteria }

// Each role is given by the times of its deaths, in a watch of an hour.
fn waves_in(deaths: [List<Int>]) -> List<Waves> {
  find(deaths.map(times => role_dying("collector", times)), usual_criteria, 1h)
}

// Deaths that come this long after each of a series of outages.
fn delayed(delays: [Int]) -> List<Int> {
  List.filled_by(delays.size, n => (n + 1) * (n + 1) * 50_000 + delays[n])
}

test "a wave begins with the role that goes first" {
  expect waves_in([delayed([500; 3]), delayed([0; 3]), delayed([100; 3])]) == [
    Waves {
      group: [0, 1, 2],
      roles: [0, 1, 2],
      explained: [0, 1, 2],
      count: 3,
      leader: Leader { role: 1, waves_begun: 3 },
      longest: 600ms,
      latest: stamp(450_100).wall,
    },
  ]
}

test "roles that go in the same sample have no leader" {
  expect waves_in([delayed([0; 3]), delayed([0; 3]), delayed([500; 3])]) is [found]
    and found.count == 3
    and found.leader is none
}

test "a leader begins most of the waves" {
  expect waves_in([delayed([0; 6]), delayed([100, 100, 100, -100, -100, -100])]) is [even]
    and even.leader is none
  expect waves_in([delayed([0; 6]), delayed([100, 100, 100, 100, 0, -100])]) is [uneven]
    and uneven.leader == Leader { role: 0, waves_begun: 4 }
}

test "a death on its own isn't a wave, and a follower's retries add none" {
  retrying = delayed([500; 3]).flat_map(time => [time, time + 1000, time + 2000, time + 3000])
  expect waves_in([delayed([0; 4]), retrying]) is [found] and found.count == 3
}

type Member = Int where 0 <= it <= 2
type Delay = Int where 0 <= it <= 3  // in samples
data Outage { first: Member, delays: [Delay; 3], retries: Bool }
type Outages = List<Outage> where 3 <= it.size <= 8

// The claims say that a leader is never named wrongly. This also checks that one is named.
test "three roles that always fail together get the leader that the outages had" (
  outages: Outages,
) {
  var deaths = List.filled(3, List<Int>()), begun = [0; 3]
  for n, outage in outages {
    var delays = outage.delays
    delays[outage.first] = 0
    for role, delay in delays {
      time = (n + 1) * 300_000 + delay * 100
      deaths[role].push(time)
      if outage.retries { deaths[role].push(time + 1000) }
    }

    if delays.count(delay => delay == 0) == 1 { begun[outage.first] += 1 }
  }

  leading = begun.find_where(count => count >= 3 and count * 2 > outages.size)
  expect waves_in(deaths) is [found]
    and (found.roles, found.count) == ([0, 1, 2], outages.size)
    and found.leader == leading.map(role => Leader { role, waves_begun: begun[role] })
}

test "a wave lasts for as long as each onset is within the wave window of the one before" {
  // Whole, the three waves are large and have a leader. Cut in two, they count beside the others.
  (delay, count) = each((2200, 3), (2300, 9))
  steps = [0, 300, delay, delay + 300].map(offset => {
    List.filled_by(3, n => (n + 1) * 300_000 + offset)
  })

  // The second and third roles meet on three other occasions, which makes the four one group.
  others: List<Int> = [1_500_000, 1_800_000, 2_100_000]
  expect waves_in([steps[0], steps[1] + others, steps[2] + others, steps[3]]) is [found]
    and found.count == count
}

// Whether a follower is in one of the broker's outages, and whether it then crashes on its own.
data Part { follows: Bool, crashes_alone: Bool }

test "waves explain just the followers that failed in them more often than alone" (
  outages: List<[Part; 3]>,
) {
  all = List.filled(3, [Part { follows: true, crashes_alone: false }; 3]) + outages
  times = List.filled_by(all.size, n => (n + 1) * 3_600_000)
  var roles: List<Role> = [role_dying("broker", times)], explained = List<Size>()
  for follower in 0..3 {
    var deaths = List<Int>(), balance = 0
    for n, parts in all {
      Part { follows, crashes_alone } = parts[follower]
      if follows { deaths.push(times[n] + 500) }
      if crashes_alone { deaths.push(times[n] + (follower + 1) * 60_000) }
      balance += Int(follows) - Int(crashes_alone)
    }

    roles.push(role_dying("collector", deaths))
    if balance > 0 { explained.push(follower + 1) }
  }

  // A role that's only in the first three outages, with all the others, makes them one group.
  roles.push(role_dying("collector", later_by(500, times[..3])))
  expect find(roles, usual_criteria, 1h * (all.size + 1)) is [found]
    and found.explained.filter(role => 1 <= role <= 3) == explained
}

type Site = Int where 1 <= it <= 3
type Sites = Int where 3 <= it <= 6

// Two or three sites fail together, without the broker. The first may be seen to go first.
data Stumble { first: Site, is_seen_first: Bool, takes_three: Bool }
type Stumbles = List<Stumble> where it.size <= 12
type Blackouts = List<Bool> where 3 <= it.size <= 6  // whether the broker was seen to go first

fn majority(firsts: [Size?]) -> Leader? {
  role = try firsts.filter_map(first => first).first_where(each => {
    firsts.count(first => first == each) >= max(3, firsts.size / 2 + 1)
  })

  Leader { role, waves_begun: firsts.count(first => first == role) }
}

// The broker is role 0, and each blackout takes every site.
test "waves that take few of a group's roles can't change who's blamed for those that take most" (
  sites: Sites,
  blackouts: Blackouts,
  stumbles: Stumbles,
) {
  var deaths = List.filled(sites + 1, List<Int>()), all = List<Size?>(), large = List<Size?>()
  for is_seen_first in blackouts {
    time = (all.size + 1) * 150_000
    for role in 0..=sites {
      deaths[role].push(time + Int(role > 0 and is_seen_first) * 500)
    }

    all.push(if is_seen_first { 0 } else { none })
    large.push(all[all.size - 1])
  }

  for stumble in stumbles {
    (time, size) = ((all.size + 1) * 150_000, 2 + Int(stumble.takes_three))
    for n in 0..size {
      role = (stumble.first - 1 + n) % 3 + 1
      deaths[role].push(time + Int(n > 0 and stumble.is_seen_first) * 500)
    }

    all.push(if stumble.is_seen_first { stumble.first } else { none })
    if size * 2 > deaths.size { large.push(all[all.size - 1]) }
  }

  told = if majority(large)?.role == majority(all)?.role { all } else { large }
  expect waves_in(deaths) is [found]
    and (found.roles.size, found.count) == (deaths.size, told.size)
    and found.leader == majority(told)
}

// The waves of a broker and three sites, and `small` more that take just the last site and a fifth
// role.
fn with_neighbor(large: Size, small: Size) -> List<List<Int>> {
  blackouts = List.filled_by(large, n => (n + 1) * 100_000)
  stumbles = List.filled_by(small, n => (n + 10) * 100_000)
  following = later_by(500, blackouts)
  [blackouts, following, following, following + stumbles, later_by(900, stumbles)]
}

test "a finding about just the large waves has their roles and times, and explains no other crash" {
  expect waves_in(with_neighbor(3, 4)) == [
    Waves {
      group: [0, 1, 2, 3, 4],
      roles: [0, 1, 2, 3],
      explained: [0, 1, 2],
      count: 3,
      leader: Leader { role: 0, waves_begun: 3 },
      longest: 600ms,
      latest: stamp(300_100).wall,
    },
  ]
}

test "fewer large waves than --repeats change nothing" {
  var deaths = with_neighbor(3, 4)

  // The last wave takes only two roles, and the sites that it misses meet the broker later.
  for role in [1, 2] { deaths[role][2] = (20 + role) * 100_000 + 500 }
  deaths[0].extend([2_100_000, 2_200_000])
  expect waves_in(deaths) is [found] and (found.count, found.leader?.role) == (9, 0)
}

test "a role that fails twice in one wave doesn't make it large" {
  death = Death { role: 0, last_seen: 0, gone_by: stamp(100) }
  wave = [0, 1, 0].map(role => Death { ..death, role })
  expect is_large(wave, 3) and not is_large(wave, 4)
}
