import ./helpers { alive, ended, period, stamp }

fn is_crash(replacement: Life, periods: [Period]) -> Bool {
  found = lines.link([ended(1, 0, 1000), replacement]).flat_map(line => along(line))
  expect found.size == 1
  unplanned(found, periods).size == 1
}

test "a restart is planned if it touches any period" {
  replacement = alive(2, 2000, 9000)
  expect is_crash(replacement, []) and is_crash(replacement, [period(0, 999), period(2001, 5000)])
  (start, end) = each((0, 1000), (2000, 5000), (1400, 1500), (0, 9000))
  expect not is_crash(replacement, [period(8000, 9000), period(start, end)])
}

test "setting the date back during maintenance doesn't make a crash" {
  set_back = Life {
    ..alive(2, 2000, 9000),
    first_seen: lives.Stamp { ..stamp(2000), wall: stamp(0).wall },
  }

  expect not is_crash(set_back, [period(900, 3000)])
}
