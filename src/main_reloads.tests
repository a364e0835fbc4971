// Runs the real main on graceful reloads.
import server/scenarios { CommandResult }
import ./helpers { Worker }
import ./main { report_on, with_supervisor }

// What a watch of `length` shows of six workers that are `age` old when it begins. From `start`,
// `surge` new ones come every 2 s, and as many old ones stop 1.6 s after that.
fn reloaded_pool(age: Int, start: Int, surge: Int, length: Duration) -> List<Worker> {
  var workers = List<Worker>()
  for n in 0..6 {
    came = start + n / surge * 2000
    until: Int? = if came + 1600 <= length.ms() { came + 1600 } else { none }
    workers.push(Worker { command: "col", from: 0, until, age })
    if came <= length.ms() {
      workers.push(Worker { command: "col", from: max(came, 0), age: max(-came, 0) })
    }
  }

  workers
}

test "a watch that ends partway through a pool's reload counts no restart" with scenarios {
  with_supervisor(() => {
    workers = reloaded_pool(age: 30_000, start: 30_000, surge: 1, length: 38_800ms)
    expect report_on(workers, 38_800ms) == CommandResult {
      stdout: """
        Watched sup (pid 1) for 38.8s from 2027-01-07T00:00:00Z.
        Counts are minimums. Samples were up to 0.20s apart, and a shorter life can go unseen.

        ALIVE  RESTARTS  PLANNED      UP  THIS RUN  LONGEST  ROLE
            7       >=0      >=0  100.0%     0.80s    1m08s  col

        No suspicious patterns.

        """,
    }
  })
}

test "a watch that begins partway through a pool's reload counts no restart" with scenarios {
  with_supervisor(() => {
    workers = reloaded_pool(age: 60_600, start: -600, surge: 1, length: 40s)
    expect report_on(workers, 40s) == CommandResult {
      stdout: """
        Watched sup (pid 1) for 40.0s from 2027-01-07T00:00:00Z.
        Counts are minimums. Samples were up to 0.20s apart, and a shorter life can go unseen.

        ALIVE  RESTARTS  PLANNED      UP  THIS RUN  LONGEST  ROLE
            6       >=0      >=0  100.0%     30.6s    1m11s  col

        No suspicious patterns.

        """,
    }
  })
}

test "a watch that ends in a reload of two workers at a time counts just an earlier crash"
    with scenarios {
  with_supervisor(() => {
    var workers = reloaded_pool(age: 60_000, start: 200_000, surge: 2, length: 204_800ms)

    // The first to be reloaded had replaced one that crashed.
    workers[0] = Worker { ..workers[0], from: 20_200, age: 150 }
    workers.push(Worker { command: "col", from: 0, until: 20_000, age: 60_000 })
    expect report_on(workers, 204_800ms) == CommandResult {
      stdout: """
        Watched sup (pid 1) for 3m24s from 2027-01-07T00:00:00Z.
        Counts are minimums. Samples were up to 0.20s apart, and a shorter life can go unseen.

        ALIVE  RESTARTS  PLANNED      UP  THIS RUN  LONGEST  ROLE
            8       >=1      >=0  100.0%     0.80s    4m24s  col

        No suspicious patterns.

        """,
    }
  })
}
