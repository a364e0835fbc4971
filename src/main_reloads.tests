// Runs the real main on graceful reloads.
import server/scenarios { CommandResult }
import ./helpers { Worker }
import ./main { report_on, with_supervisor }

test "a watch that ends partway through a pool's reload counts no restart" with scenarios {
  with_supervisor(() => {
    workers = [
      Worker { command: "col", from: 0, until: 31_600, age: 30_000 },
      Worker { command: "col", from: 30_000 },
      Worker { command: "col", from: 0, until: 33_600, age: 30_000 },
      Worker { command: "col", from: 32_000 },
      Worker { command: "col", from: 0, until: 35_600, age: 30_000 },
      Worker { command: "col", from: 34_000 },
      Worker { command: "col", from: 0, until: 37_600, age: 30_000 },
      Worker { command: "col", from: 36_000 },
      Worker { command: "col", from: 0, age: 30_000 },
      Worker { command: "col", from: 38_000 },
      Worker { command: "col", from: 0, age: 30_000 },
    ]

    expect report_on(workers, 38_800ms) == CommandResult {
      stdout: """
        Watched sup (pid 1) for 38.8s from 2027-01-07T00:00:00Z.
        Counts are minimums. Samples were up to 0.20s apart, and a shorter life can go unseen.

        ALIVE  RESTARTS  PLANNED      UP  THIS RUN  LONGEST  ROLE
            7       >=0      >=0  100.0%     0.80s    1m08s  col

        No suspicious patterns.

        """,
    }
  })
}

test "a watch that begins partway through a pool's reload counts no restart" with scenarios {
  with_supervisor(() => {
    workers = [
      Worker { command: "col", from: 0, until: 1000, age: 60_600 },
      Worker { command: "col", from: 0, age: 600 },
      Worker { command: "col", from: 0, until: 3000, age: 60_600 },
      Worker { command: "col", from: 1400 },
      Worker { command: "col", from: 0, until: 5000, age: 60_600 },
      Worker { command: "col", from: 3400 },
      Worker { command: "col", from: 0, until: 7000, age: 60_600 },
      Worker { command: "col", from: 5400 },
      Worker { command: "col", from: 0, until: 9000, age: 60_600 },
      Worker { command: "col", from: 7400 },
      Worker { command: "col", from: 0, until: 11_000, age: 60_600 },
      Worker { command: "col", from: 9400 },
    ]

    expect report_on(workers, 40s) == CommandResult {
      stdout: """
        Watched sup (pid 1) for 40.0s from 2027-01-07T00:00:00Z.
        Counts are minimums. Samples were up to 0.20s apart, and a shorter life can go unseen.

        ALIVE  RESTARTS  PLANNED      UP  THIS RUN  LONGEST  ROLE
            6       >=0      >=0  100.0%     30.6s    1m11s  col

        No suspicious patterns.

        """,
    }
  })
}
