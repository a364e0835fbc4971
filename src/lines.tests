import ./helpers { alive, ended, stamp }

// The process IDs in each line that these processes make.
pub fn pids(lives: [Life]) -> Text {
  "{link(lives).map(line => line.lives.map(life => life.id.pid))}"
}

test "a crash loop is one line, in whatever order its processes are given" {
  expect pids([alive(3, 2100, 2500), ended(1, 0, 1000), ended(2, 1050, 2000)]) == "[[1, 2, 3]]"
  expect pids([]) == "[]"
}

test "a process ID that's used again is a new process" {
  expect pids([ended(7, 0, 1000), alive(7, 1050, 2000)]) == "[[7, 7]]"
}

test "workers that share a sample have a line each" {
  expect pids([ended(1, 0, 1000), alive(2, 1000, 2000)]) == "[[1], [2]]"
}

test "a worker that started before another was last seen doesn't replace it" {
  noticed_late = Life { ..alive(2, 900, 2000), first_seen: stamp(1100) }
  expect pids([ended(1, 0, 1000), noticed_late]) == "[[1], [2]]"
}

test "one death has one replacement" {
  expect pids([ended(1, 0, 1000), alive(2, 1050, 2000), alive(3, 1060, 2000)]) == "[[1, 2], [3]]"
}

test "in a pool, the worker that died last is the one that's replaced" {
  pool = [ended(1, 0, 1000), ended(2, 0, 5000), alive(3, 0, 9000), alive(4, 5050, 9000)]
  expect pids(pool) == "[[1], [2, 4], [3]]"
}

type Member = Int where 0 <= it <= 3

test "each crash in a pool with an eager supervisor is one restart" (steps: List<List<Member>>) {
  var lives = List<Life>(), starts = [0; 4], now = 1000
  for crashed in steps {
    for worker in Set.of(crashed) {
      lives.push(ended(lives.size, starts[worker], now))
      starts[worker] = now + 10
    }

    now += 100
  }

  for started in starts { lives.push(alive(lives.size, started, now)) }

  expect link(lives).size == 4
}
