import ./helpers { later_by, period, role_dying, role_living, stamp, usual_criteria }
import ./maintenance { Period }

fn describe(found: [Finding]) -> Text {
  found
    .map(finding => match finding {
      :never_seen(_) | :still_short(_) | :was_short(_) => "short"
      :waves(named) =>
        "waves from {named.leader?.role else "nobody"} in step {named.may_be_in_step}"
      :startup(pattern) => "startup {pattern.deaths.count}"
      :fixed_age(pattern) => "fixed age {pattern.deaths.count}"
      :changing_arguments(changing) => "changing {changing.pattern}"
      :irregular(pattern) => "irregular {pattern.deaths.count}"
    })
    .join(", ")
}

fn verdict(ages: [Int]) -> Text {
  describe(find([role_living("collector", ages)], 1h, usual_criteria))
}

test verdict {
  []                                    => ""
  [40_000, 40_000]                      => ""
  [300, 0, 1900]                        => "startup 3"
  [300, 0, 2000]                        => "irregular 3"
  [40_000, 40_300, 39_900]              => "fixed age 3"
  [900_000, 40_000, 42_200, 40_000]     => "fixed age 3"
  [40_000, 42_300, 40_000]              => "irregular 3"
  [40_000, 100, 40_000, 200, 100, 40_000, 100] => "startup 4, fixed age 3"
  [40_000, 5000, 40_000, 90_000, 40_000, 17_000] => "irregular 6"
  [100, 5000, 100, 90_000, 100, 17_000] => "startup 3, irregular 3"
}

test "ages that sampling can't measure aren't called fixed" {
  role = role_living("collector", [40_000, 40_000, 40_000])
  expect describe(find([role], 1h, Criteria { ..usual_criteria, interval: 30s })) == "irregular 3"
}

test "a finding gives the range of ages, and when the last crash was noticed" {
  expect find([role_living("collector", [40_000, 40_300, 39_900])], 1h, usual_criteria)
      is [:fixed_age(pattern)]
    and pattern.deaths
      == Deaths { count: 3, youngest: 39_900ms, oldest: 40_400ms, latest: stamp(120_500).wall }
}

test "planned restarts neither make a pattern nor add to one" {
  periods = [period(0, 90_000)]
  criteria = Criteria { ..usual_criteria, maintenance: periods }
  expect find([role_living("collector", [40_000; 4], periods)], 1h, criteria).is_empty()
  expect describe(find([role_living("collector", [40_000; 5], periods)], 1h, criteria))
    == "fixed age 3"
}

fn broker_and_follower(times: [Int], periods: [Period] = []) -> Text {
  follower = role_dying("collector", later_by(500, times), periods)
  criteria = Criteria { ..usual_criteria, maintenance: periods }
  describe(find([follower, role_dying("broker", times, periods)], 1h, criteria))
}

test "a wave explains its roles' crashes, unless their ages do too" {
  expect broker_and_follower([10_000, 70_000, 95_000]) == "waves from broker in step false"
  expect broker_and_follower([40_000, 80_000, 120_000])
    == "waves from broker in step true, fixed age 3, fixed age 3"
}

test "a few waves don't explain a follower's many other crashes" {
  broker = role_dying("broker", [10_000, 70_000, 95_000])
  follower = role_dying("collector", [10_500, 70_500, 95_500, 200_000, 600_000, 1_500_000])
  expect describe(find([broker, follower], 1h, usual_criteria))
    == "waves from broker in step false, irregular 6"
}

test "a follower's crashes aren't explained by the many waves that it wasn't in" {
  outages = List.filled_by(6, n => (n + 1) * (n + 1) * 50_000)
  broker = role_dying("broker", outages)
  always_follows = role_dying("north", later_by(500, outages))
  seldom_follows =
    role_dying("south", later_by(500, outages[..3]) + [500_000, 600_000, 1_500_000, 3_000_000])
  expect describe(find([broker, always_follows, seldom_follows], 1h, usual_criteria))
    == "waves from broker in step false, irregular 7"
}

test "a planned restart of everything is no wave" {
  periods = [period(60_000, 80_000)]
  expect broker_and_follower([10_000, 70_000, 95_000], periods) == ""
}

type Age = Int where 0 <= it <= 100_000

test "enough crashes always raise a finding, which counts no more than there were" (
  ages: List<Age>,
) {
  found = find([role_living("collector", ages.map(age => Int(age)))], 1h, usual_criteria)
  expect found.is_empty() == (ages.size < 3)
  expect found.sum(finding => match finding {
    :never_seen(_) | :still_short(_) | :was_short(_) => panic("nothing is expected")
    :waves(_) | :changing_arguments(_) => panic("that takes several roles")
    :startup(pattern) | :fixed_age(pattern) | :irregular(pattern) => pattern.deaths.count
  }) <= ages.size
}

test "a role doesn't begin a wave if another had just crashed, even in a bout that began earlier" {
  outages = [100_000, 700_000, 950_000]

  // The broker backs off, so that its last retry is a failure of its own.
  broker = role_dying("broker", outages.flat_map(at => [at, at + 1200, at + 3000, at + 5200]))
  collector = role_dying("collector", later_by(3500, outages))
  expect describe(find([broker, collector], 1h, usual_criteria)).starts_with("waves from nobody")
}

test "roles are only said to be in step if every one dies at a fixed age" {
  broker = role_dying("broker", [40_000, 80_000, 120_000])
  follower = role_dying("collector", [20_000, 40_500, 80_500, 90_000, 120_500])
  expect describe(find([broker, follower], 1h, usual_criteria))
    == "waves from broker in step false, fixed age 3"
}
