import random
import ./helpers { role_dying }

// Each role is given by the times of its deaths, in a watch of an hour.
fn coupled(deaths: [List<Int>]) -> Text {
  by_role = List.filled_by(deaths.size, role => {
    onsets(role, role_dying("collector", deaths[role]).crashes, 2s)
  })

  "{groups(by_role, 3, 2s, 1h)}"
}

const outages: List<Int> = [100_000, 700_000, 950_000]

fn after(delay: Int) -> List<Int> { outages.map(time => time + delay) }

// Deaths at random over an hour, about forty seconds apart.
fn random_deaths(edit rng: random.Rng) -> List<Int> {
  var times = List<Int>()
  for sample in 0..36_000 {
    if rng.below(400) == 0 { times.push(sample * 100) }
  }

  times
}

test "roles are coupled by deaths that are within the wave window again and again" {
  expect coupled([]) == "[]" and coupled([outages]) == "[]"
  expect coupled([outages, after(50_000), after(0), after(1900)]) == "[[0, 2, 3]]"
  expect coupled([outages, after(2000)]) == "[]"
  expect coupled([outages, [100_000, 700_000, 2_000_000]]) == "[]"
  expect coupled([outages, after(9000), after(500), after(9500)]) == "[[0, 2], [1, 3]]"
}

test "a cascade is one group, even if it lasts longer than the wave window" {
  expect coupled([outages, after(1500), after(3000)]) == "[[0, 1, 2]]"
}

test "one bad moment is one meeting, however many crashes it has" {
  bout: List<Int> = [100_000, 100_500, 101_000, 101_500]
  expect coupled([bout, bout]) == "[]"
}

test "a role that's always crashing is beside every death, and coupled to none" {
  period = each(500, 2300)
  expect coupled([outages, List.filled_by(3_600_000 / period, n => n * period)]) == "[]"
}

test "a real group stands out among a hundred roles that crash at random" {
  var rng = random.new(each(1, 2, 3))
  var fleet: List<List<Int>> = [outages, after(300)]
  for _ in 0..100 { fleet.push(random_deaths(edit rng)) }
  expect coupled(fleet) == "[[0, 1]]"
}

test "a role that's always crashing is coupled to one that always dies in the very same sample" {
  expect coupled([outages, List.filled_by(1440, n => n * 2500)]) == "[[0, 1]]"
}

test "a cascade is one group however large its stages are, and whichever role comes first" {
  size = each(1, large_group, large_group * 2)
  delays = each([0, 1500, 3000, 9000], [3000, 9000, 0, 1500], [9000, 1500, 3000, 0])
  by_role = List.filled_by(size * 4, role => {
    onsets(role, role_dying("collector", after(delays[role % 4])).crashes, 2s)
  })

  all = List.filled_by(size * 4, role => Size(role))
  found = groups(by_role, 3, 2s, 24h)
  expect found.has(all.filter(role => delays[role % 4] < 9000))
  expect found.size == 1 + Int(size > 1)
}
