import ./findings { Deaths, Leader }
import ./helpers { stamp }

test length {
  0s       => "0.00s"
  9999ms   => "9.99s"
  40_190ms => "40.1s"
  61s      => "1m01s"
  7500s    => "2h05m"
  49h      => "2d01h"
}

test percentage {
  1h, 1h          => "100.0%"
  3_599_999ms, 1h => "99.9%"
  0s, 0s          => "-"
}

test "UP is never rounded up" (up: u32, down: u32) {
  whole = Int(up) + Int(down) + 1
  printed = percentage(Duration.from_ms(up), Duration.from_ms(whole))
  tenths = printed.trim_suffix("%").replace(".", "").to_int() else panic("it's a number")
  expect tenths * whole <= Int(up) * 1000 < (tenths + 1) * whole
}

test "each finding is printed with its own role and counts" {
  latest = stamp(60_000).wall
  pattern = CrashLoop {
    role: "north",
    deaths: Deaths { count: 7, youngest: 1s, oldest: 2s, latest },
  }

  named = NamedWaves {
    roles: ["north", "broker", "south"],
    count: 5,
    leader: Leader { role: "broker", waves_begun: 4 },
    longest: 1s,
    latest,
    may_be_in_step: true,
  }

  expect finding_list([:waves(named), :startup(pattern), :irregular(pattern)]) == """
    Suspicious patterns:
    - Waves that begin with: broker
      It went first in 4 of 5 waves seen, each over within 1.00s, the latest at 2027-01-01T00:01:00Z.
        north
        south
      Each of these dies at a fixed age, so they may only be in step.
    - Crashes at startup: north
      At least 7 deaths at ages from 1.00s to 2.00s, the latest at 2027-01-01T00:01:00Z.
    - Keeps restarting: north
      At least 7 deaths at ages from 1.00s to 2.00s, the latest at 2027-01-01T00:01:00Z.

    """
}
