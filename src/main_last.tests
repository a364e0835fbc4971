// Runs the real main with --last.
import server/scenarios { CommandResult, run_command, start_command }
import ./helpers { Worker, crashing, down_between, later_by, succession }
import ./main { play_crash_loop, report_on, spawn, with_supervisor }

// A collector that crashed five times, and was mended after 3m20s.
fn mended() -> List<Worker> {
  others = [
    Worker { command: "broker", from: 0, age: 5000 },
    Worker { command: "migrate", from: 0, until: 20_000, age: 1000 },
  ]

  deaths = List.filled_by(5, n => (n + 1) * 40_000 + 200)
  others + succession(_ => "col --site=a", deaths, delay: 300)
}

test "a crash loop that was mended before the window raises no finding" with scenarios {
  with_supervisor(() => {
    expect report_on(mended(), 10m, "--last 5m") == CommandResult {
      stdout: """
        Watched sup (pid 1) for 5m00s from 2027-01-07T00:05:00Z.
        Counts are minimums. Samples were up to 0.20s apart, and a shorter life can go unseen.

        ALIVE  RESTARTS  PLANNED      UP  THIS RUN  LONGEST  ROLE
            1       >=0      >=0  100.0%    10m05s   10m05s  broker
            1       >=0      >=0  100.0%     6m39s    6m39s  col --site=a

        No suspicious patterns.

        """,
    }
  })
}

test "a restart counts only if the process that died was last seen in the window" with scenarios {
  with_supervisor(() => {
    expect report_on(mended(), 10m, "--last 8m") == CommandResult {
      exit_code: 1,
      stdout: """
        Watched sup (pid 1) for 8m00s from 2027-01-07T00:02:00Z.
        Counts are minimums. Samples were up to 0.20s apart, and a shorter life can go unseen.

        ALIVE  RESTARTS  PLANNED      UP  THIS RUN  LONGEST  ROLE
            1       >=0      >=0  100.0%    10m05s   10m05s  broker
            1       >=3      >=0   99.6%     6m39s    6m39s  col --site=a

        Suspicious patterns:
        - Dies at a fixed age: col --site=a
          At least 3 deaths at ages from 39.5s to 39.7s, the latest at 2027-01-07T00:03:20Z.

        """,
    }

    expect report_on(mended(), 10m, "--last 479800ms") == CommandResult {
      stdout: """
        Watched sup (pid 1) for 7m59s from 2027-01-07T00:02:00Z.
        Counts are minimums. Samples were up to 0.20s apart, and a shorter life can go unseen.

        ALIVE  RESTARTS  PLANNED      UP  THIS RUN  LONGEST  ROLE
            1       >=0      >=0  100.0%    10m05s   10m05s  broker
            1       >=2      >=0   99.7%     6m39s    6m39s  col --site=a

        No suspicious patterns.

        """,
    }
  })
}

test "a window that's no shorter than the watch changes nothing" with scenarios {
  with_supervisor(() => {
    expect report_on(mended(), 10m, "--last 1h") == CommandResult {
      exit_code: 1,
      stdout: """
        Watched sup (pid 1) for 10m00s from 2027-01-07T00:00:00Z.
        Counts are minimums. Samples were up to 0.20s apart, and a shorter life can go unseen.

        ALIVE  RESTARTS  PLANNED      UP  THIS RUN  LONGEST  ROLE
            1       >=0      >=0  100.0%    10m05s   10m05s  broker
            1       >=5      >=0   99.5%     6m39s    6m39s  col --site=a
            0       >=0      >=0    3.3%      down    20.8s  migrate

        Suspicious patterns:
        - Dies at a fixed age: col --site=a
          At least 5 deaths at ages from 39.5s to 40.2s, the latest at 2027-01-07T00:03:20Z.

        """,
    }

    (last, layout) = (each("10m", "600001ms", "999999h"), each("", "--json"))
    expect report_on(mended(), 10m, "--last {last} {layout}") == report_on(mended(), 10m, layout)
  })
}

test "an outage that ends in the window is reported in full, and an earlier one isn't"
    with scenarios {
  with_supervisor(() => {
    // The window starts at 3 minutes, when the broker and the second collector are down.
    workers = [Worker { command: "broker", from: 0, until: 100_000, age: 5000 }]
      + down_between("col", [(30_000, 60_000), (235_000, 244_000)], age: 4000)
      + down_between("col", [(40_000, 55_000), (170_000, 185_000)], age: 3000)
      + down_between("up", [(20_000, 50_000)], age: 2000)

    options = "--expect 2:col --expect broker --expect up --last 2m"
    expect report_on(workers, 5m, options) == CommandResult {
      exit_code: 1,
      stdout: """
        Watched sup (pid 1) for 2m00s from 2027-01-07T00:03:00Z.
        Counts are minimums. Samples were up to 0.20s apart, and a shorter life can go unseen.

        ALIVE  RESTARTS  PLANNED      UP  THIS RUN  LONGEST  ROLE
            2       >=1      >=0  100.0%     56.0s    2m54s  col
            1       >=0      >=0  100.0%     4m10s    4m10s  up

        Suspicious patterns:
        - Still short: broker
          Short for at least 3m20s in 1 outage, with as few as 0 of 1 alive. The latest began at 2027-01-07T00:01:40Z.
        - Was short: col
          Short for at least 14.8s in 1 outage, with as few as 1 of 2 alive. The latest began at 2027-01-07T00:02:50Z.

        """,
    }

    expect report_on(workers, 5m, "{options} --json") == CommandResult {
      exit_code: 1,
      stdout: `{"supervisor_pid":1,"supervisor_name":"sup","start":"2027-01-07T00:03:00.000Z",`
        + `"watched":120,"longest_gap":0.2,"roles":[`
        + `{"role":"col","alive":2,"min_restarts":1,"min_planned":0,`
        + `"min_uptime":120,"this_run":56,"longest_run":174.8,"lines":[[103,104],[107]]},`
        + `{"role":"up","alive":1,"min_restarts":0,"min_planned":0,`
        + `"min_uptime":120,"this_run":250,"longest_run":250,"lines":[[109]]}],`
        + `"findings":[{"kind":"still_short","pattern":"broker","expected":1,"fewest":0,`
        + `"outages":[{"start":"2027-01-07T00:01:40.000Z","min_length":200}]},`
        + `{"kind":"was_short","pattern":"col","expected":2,"fewest":1,`
        + `"outages":[{"start":"2027-01-07T00:02:50.000Z","min_length":14.8}]}]}`
        + "\n",
    }
  })
}

test "a broker's crash just before the window takes the lead from a collector" with scenarios {
  with_supervisor(() => {
    blackouts = [100_000, 250_000, 470_000]
    workers = crashing("broker", blackouts)
      + crashing("col --site=north", later_by(600, blackouts))
      + crashing("col --site=south", later_by(1200, blackouts))

    expect report_on(workers, 10m, "--last 500s") == CommandResult {
      exit_code: 1,
      stdout: """
        Watched sup (pid 1) for 8m20s from 2027-01-07T00:01:40Z.
        Counts are minimums. Samples were up to 0.20s apart, and a shorter life can go unseen.

        ALIVE  RESTARTS  PLANNED     UP  THIS RUN  LONGEST  ROLE
            1       >=2      >=0  99.8%     2m09s    3m39s  broker
            1       >=3      >=0  99.8%     2m09s    3m39s  col --site=north
            1       >=3      >=0  99.8%     2m08s    3m39s  col --site=south

        Suspicious patterns:
        - Roles that fail together
          No one role went first in enough of 3 waves seen, each over within 0.80s, the latest at 2027-01-07T00:07:50Z.
            col --site=north
            col --site=south

        """,
    }
  })
}

test "PLANNED and LONGEST cover only the window's processes" with scenarios {
  with_supervisor(() => {
    // The first and last restarts are planned, and the window starts after the second.
    deaths = [30_000, 70_000, 130_000, 131_500, 133_000, 134_500, 200_000]
    workers = succession(_ => "col", deaths, delay: 500, age: 1000)

    periods = "--maintenance 2027-01-07T00:00:20Z/20s --maintenance 2027-01-07T00:03:10Z/20s"
    expect report_on(workers, 4m, "{periods} --last 2m") == CommandResult {
      exit_code: 1,
      stdout: """
        Watched sup (pid 1) for 2m00s from 2027-01-07T00:02:00Z.
        Counts are minimums. Samples were up to 0.20s apart, and a shorter life can go unseen.

        ALIVE  RESTARTS  PLANNED     UP  THIS RUN  LONGEST  ROLE
            1       >=5      >=1  97.2%     39.5s    1m04s  col

        Suspicious patterns:
        - Crashes at startup: col
          At least 3 deaths at ages from 0.80s to 1.10s, the latest at 2027-01-07T00:02:14Z.

        """,
    }

    expect report_on(workers, 4m, "--last 30s").stdout.contains("100.0%     39.5s    39.5s  col\n")
  })
}

test "a window can be empty, or shorter than a millisecond, but not 0s" with scenarios {
  with_supervisor(() => {
    expect report_on(mended()[1..3], 10m, "--last 1m").stdout.contains("No descendants were seen.")
    expect report_on(mended(), 10m, "--last 500us").stdout.contains("-    10m05s   10m05s  broker")
    for result in [report_on([], 5s, "--last 0s"), run_command("watch 77 --last 0s")] {
      expect result.exit_code == 2
        and result.stdout == ""
        and result.stderr.contains("more than 0s")
    }
  })
}

test "a watch has the same window as its journal" with scenarios {
  with_supervisor(() => {
    spawn(11, "collector --site north")
    spawn(20, "collector --site south --run-id 20")
    recorder = start_command("record 10 journal --for 130s")
    watcher = play_crash_loop("watch 10 --for 130s --last 1m --json")
    expect watcher.wait_for_exit(1s) == 0 and recorder.wait_for_exit(1s) == 0
    expect watcher.stdout().contains(`"watched":60,`)
    expect watcher.stdout().contains(`"lines":[[21,22,23]]`)
    expect run_command("report journal --last 1m --json").stdout.cut_text("watched").1
      == watcher.stdout().cut_text("watched").1
  })
}
