import ./helpers { role_dying, stamp }

// Each role is given by the times of its deaths, in a watch of an hour.
fn waves_in(deaths: [List<Int>]) -> List<Waves> {
  find(deaths.map(times => role_dying("collector", times)), 3, 2s, 1h)
}

// Deaths that come this long after each of a series of outages.
fn delayed(delays: [Int]) -> List<Int> {
  List.filled_by(delays.size, n => (n + 1) * (n + 1) * 50_000 + delays[n])
}

test "a wave begins with the role that goes first" {
  expect waves_in([delayed([500; 3]), delayed([0; 3]), delayed([100; 3])]) == [
    Waves {
      roles: [0, 1, 2],
      explained: [0, 1, 2],
      count: 3,
      leader: Leader { role: 1, waves_begun: 3 },
      longest: 600ms,
      latest: stamp(450_100).wall,
    },
  ]
}

test "roles that go in the same sample have no leader" {
  expect waves_in([delayed([0; 3]), delayed([0; 3]), delayed([500; 3])]) is [found]
    and found.count == 3
    and found.leader is none
}

test "a leader begins most of the waves" {
  expect waves_in([delayed([0; 6]), delayed([100, 100, 100, -100, -100, -100])]) is [even]
    and even.leader is none
  expect waves_in([delayed([0; 6]), delayed([100, 100, 100, 100, 0, -100])]) is [uneven]
    and uneven.leader == Leader { role: 0, waves_begun: 4 }
}

test "a death on its own isn't a wave, and a follower's retries add none" {
  retrying = delayed([500; 3]).flat_map(time => [time, time + 1000, time + 2000, time + 3000])
  expect waves_in([delayed([0; 4]), retrying]) is [found] and found.count == 3
}
