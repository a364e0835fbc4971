import ./helpers { alive, ended }

test "gaps are down, overlaps count once, and the time before the watch doesn't count" {
  expect known_up([], 0, 9000) == 0
  expect known_up([ended(1, 0, 1000), alive(2, 1500, 2000)], 0, 9000) == 1500
  expect known_up([alive(2, 500, 2000), ended(1, 0, 1000), ended(3, 600, 700)], 0, 9000) == 2000
  expect known_up([alive(1, 0, 9000)], 8000, 9000) == 1000
}
