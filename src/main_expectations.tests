// Runs the real main with --expect and --roster.
import server/scenarios { CommandResult, run_command, start_command, wait, write_file }
import ./helpers { Worker, down_between, succession }
import ./main { end, report_on, spawn, with_supervisor }

test "sites are told apart as never seen, still short and short for a while" with scenarios {
  with_supervisor(() => {
    // North stays down, south has two long gaps, and east is soon back each time. West never came.
    north = Worker { command: "col --site=north", from: 0, until: 100_000, age: 5000 }
    south = down_between("col --site=south", [(30_000, 50_000), (150_000, 185_000)], age: 5000)
    deaths = List.filled_by(5, n => 50_000 + n * 58_000)
    east = succession(_ => "col --site=east", deaths, delay: 3000, age: 5000)
    workers = ([north] + south + east).sorted_by(worker => worker.from)

    sites = ["south", "north", "east", "west"].map(site => "--expect 'col --site={site}'").join(" ")
    expect report_on(workers, 5m, sites) == CommandResult {
      exit_code: 1,
      stdout: """
        Watched sup (pid 1) for 5m00s from 2027-01-07T00:00:00Z.
        Counts are minimums. Samples were up to 0.20s apart, and a shorter life can go unseen.

        ALIVE  RESTARTS  PLANNED     UP  THIS RUN  LONGEST  ROLE
            1       >=5      >=0  94.6%     15.0s    54.8s  col --site=east
            0       >=0      >=0  33.2%      down    1m44s  col --site=north
            1       >=2      >=0  81.5%     1m55s    1m55s  col --site=south

        Suspicious patterns:
        - Never seen: col --site=west
          Short for at least 5m00s in 1 outage, with as few as 0 of 1 alive. The latest began at 2027-01-07T00:00:00Z.
        - Still short: col --site=north
          Short for at least 3m20s in 1 outage, with as few as 0 of 1 alive. The latest began at 2027-01-07T00:01:40Z.
        - Was short: col --site=south
          Short for at least 54.6s in 2 outages, with as few as 0 of 1 alive. The latest began at 2027-01-07T00:02:30Z.
        - Dies at a fixed age: col --site=east
          At least 5 deaths at ages from 54.8s to 55.0s, the latest at 2027-01-07T00:04:42Z.

        """,
    }

    expect report_on(workers, 5m, "{sites} --json") == CommandResult {
      exit_code: 1,
      stdout: `{"supervisor_pid":1,"supervisor_name":"sup","start":"2027-01-07T00:00:00.000Z",`
        + `"watched":300,"longest_gap":0.2,"roles":[`
        + `{"role":"col --site=east","alive":1,"min_restarts":5,"min_planned":0,`
        + `"min_uptime":284,"this_run":15,"longest_run":54.8,"lines":[[103,105,106,107,109,110]]},`
        + `{"role":"col --site=north","alive":0,"min_restarts":0,"min_planned":0,`
        + `"min_uptime":99.8,"longest_run":104.8,"lines":[[101]]},`
        + `{"role":"col --site=south","alive":1,"min_restarts":2,"min_planned":0,`
        + `"min_uptime":244.6,"this_run":115,"longest_run":115,"lines":[[102,104,108]]}],`
        + `"findings":[{"kind":"never_seen","pattern":"col --site=west","expected":1,"fewest":0,`
        + `"outages":[{"start":"2027-01-07T00:00:00.000Z","min_length":300}]},`
        + `{"kind":"still_short","pattern":"col --site=north","expected":1,"fewest":0,`
        + `"outages":[{"start":"2027-01-07T00:01:40.000Z","min_length":200}]},`
        + `{"kind":"was_short","pattern":"col --site=south","expected":1,"fewest":0,`
        + `"outages":[{"start":"2027-01-07T00:00:30.000Z","min_length":19.8},`
        + `{"start":"2027-01-07T00:02:30.000Z","min_length":34.8}]},`
        + `{"kind":"fixed_age","role":"col --site=east",`
        + `"deaths":{"count":5,"youngest":54.8,"oldest":55,"latest":"2027-01-07T00:04:42.000Z"}}]}`
        + "\n",
    }
  })
}

test "a pool has an outage if it's short for just the grace, and not for less" with scenarios {
  with_supervisor(() => {
    workers = [
      Worker { command: "col", from: 0, age: 5000 },
      Worker { command: "col", from: 0, until: 40_000, age: 5000 },
      Worker { command: "col", from: 50_000, until: 140_000 },
      Worker { command: "col", from: 150_200, until: 296_000, age: 100 },
    ]

    expect report_on(workers, 5m, "--expect 2:col --expect col") == CommandResult {
      exit_code: 1,
      stdout: """
        Watched sup (pid 1) for 5m00s from 2027-01-07T00:00:00Z.
        Counts are minimums. Samples were up to 0.20s apart, and a shorter life can go unseen.

        ALIVE  RESTARTS  PLANNED      UP  THIS RUN  LONGEST  ROLE
            1       >=2      >=0  100.0%     5m05s    5m05s  col

        Suspicious patterns:
        - Was short: col
          Short for at least 10.0s in 1 outage, with as few as 1 of 2 alive. The latest began at 2027-01-07T00:02:20Z.

        """,
    }
  })
}

test "an upgrade that overruns is an outage from the period's end" with scenarios {
  with_supervisor(() => {
    // The period is the second minute. The broker overruns it by 8 s, and one collector by 45 s.
    workers = down_between("broker", [(55_000, 128_000)], age: 5000)
      + [100_000, 100_000, 165_000].flat_map(back => {
        down_between("col", [(70_000, back)], age: 5000)
      })

    options = "--expect 3:col --expect broker --maintenance 2027-01-07T00:01:00Z/1m"
    expect report_on(workers, 5m, options) == CommandResult {
      exit_code: 1,
      stdout: """
        Watched sup (pid 1) for 5m00s from 2027-01-07T00:00:00Z.
        Counts are minimums. Samples were up to 0.20s apart, and a shorter life can go unseen.

        ALIVE  RESTARTS  PLANNED     UP  THIS RUN  LONGEST  ROLE
            1       >=1      >=1  75.6%     2m52s    2m52s  broker
            3       >=3      >=3  89.9%     2m15s    3m20s  col

        Suspicious patterns:
        - Was short: col
          Short for at least 44.8s in 1 outage, with as few as 2 of 3 alive. The latest began at 2027-01-07T00:02:00Z.

        """,
    }

    expect report_on(workers, 5m, "{options} --grace 45s") == CommandResult {
      stdout: """
        Watched sup (pid 1) for 5m00s from 2027-01-07T00:00:00Z.
        Counts are minimums. Samples were up to 0.20s apart, and a shorter life can go unseen.

        ALIVE  RESTARTS  PLANNED     UP  THIS RUN  LONGEST  ROLE
            1       >=1      >=1  75.6%     2m52s    2m52s  broker
            3       >=3      >=3  89.9%     2m15s    3m20s  col

        No suspicious patterns.

        """,
    }
  })
}

test "a roster isn't met by a wrapper, a parent's forks or an ignored process" with scenarios {
  with_supervisor(() => {
    workers = [
      Worker { command: "/opt/bin/up --token=a1", from: 0, until: 60_000, age: 5000 },
      Worker { command: "web", from: 0, until: 90_000, age: 5000 },
      Worker {
        command: "sh -c sleep 35; exec col --site=north",
        from: 0,
        age: 5000,
        exec: (30_000, "col --site=north"),
      },
      Worker { command: "col --check", from: 0, age: 5000 },
      Worker { command: "web", from: 0, age: 4000, is_fork: true },
      Worker { command: "web", from: 0, age: 4000, is_fork: true },
      Worker { command: "/opt/bin/up --token=b2", from: 61_000 },
    ]

    write_file("fleet.roster", "# The roof\nup\n\n  2:web (fork)  \r\nweb\ncol\n")
    options = "--roster fleet.roster --expect 2:up --ignore 'col --check'"
    expect report_on(workers, 2m, options) == CommandResult {
      exit_code: 1,
      stdout: """
        Watched sup (pid 1) for 2m00s from 2027-01-07T00:00:00Z.
        Counts are minimums. Samples were up to 0.20s apart, and a shorter life can go unseen.

        ALIVE  RESTARTS  PLANNED      UP  THIS RUN  LONGEST  ROLE
            0       >=0      >=0   49.8%      down    1m04s  /opt/bin/up --token=a1
            1       >=0      >=0   49.1%     59.0s    59.0s  /opt/bin/up --token=b2
            1       >=0      >=0   75.0%     1m30s    1m30s  col --site=north
            0       >=0      >=0   74.8%      down    1m34s  web
            2       >=0      >=0  100.0%     2m04s    2m04s  web (fork)

        Suspicious patterns:
        - Still short: up
          Short for at least 2m00s in 1 outage, with as few as 0 of 2 alive. The latest began at 2027-01-07T00:00:00Z.
        - Still short: web
          Short for at least 30.0s in 1 outage, with as few as 0 of 1 alive. The latest began at 2027-01-07T00:01:30Z.
        - Was short: col
          Short for at least 29.8s in 1 outage, with as few as 0 of 1 alive. The latest began at 2027-01-07T00:00:00Z.

        """,
    }
  })
}

test "a short watch can't hide a mistyped pattern" with scenarios {
  with_supervisor(() => {
    expect report_on([], 5s, "--expect col") == CommandResult {
      exit_code: 1,
      stdout: """
        Watched sup (pid 1) for 5.00s from 2027-01-07T00:00:00Z.
        Counts are minimums. Samples were up to 0.20s apart, and a shorter life can go unseen.

        No descendants were seen.

        Suspicious patterns:
        - Never seen: col
          Short for at least 5.00s in 1 outage, with as few as 0 of 1 alive. The latest began at 2027-01-07T00:00:00Z.

        """,
    }
  })
}

test "a watch and its journal find the same outage, with each roster in its turn" with scenarios {
  with_supervisor(() => {
    write_file("first", "collector south")
    write_file("second", "collector east\n2:collector")
    options = "--roster first --roster second --expect \u{1b}[2J --repeats 99"
    spawn(11, "collector north")
    spawn(12, "collector west")
    recorder = start_command("record 10 journal --for 40s")
    watcher = start_command("watch 10 --for 40s {options}")
    wait(7100ms)
    end(12)
    wait(21s)
    spawn(13, "collector west")
    expect watcher.wait_for_exit(1m) == 1 and recorder.wait_for_exit(1m) == 0
    expect run_command("report journal {options}")
      == CommandResult { exit_code: 1, stdout: watcher.stdout() }

    whole_watch = "  Short for at least 40.0s in 1 outage, with as few as 0 of 1 alive. "
      + "The latest began at 2027-03-01T09:00:00Z."
    expect watcher.stdout().cut_text("patterns:\n").1 == """
      - Never seen: \u{fffd}[2J
      {whole_watch}
      - Never seen: collector south
      {whole_watch}
      - Never seen: collector east
      {whole_watch}
      - Was short: collector
        Short for at least 20.8s in 1 outage, with as few as 1 of 2 alive. The latest began at 2027-03-01T09:00:07Z.

      """
  })
}

test "a bad expectation gives no report, and is refused before any sampling" with scenarios {
  (options, message) = each(
    ("--roster bad.roster", "line 3 of the roster bad.roster must be"),
    ("--expect col --roster empty.roster", "the roster empty.roster expects nothing"),
    ("--roster absent.roster", "absent.roster"),
    ("--expect 0:col", "a count of at least 1"),
    ("--expect ''", "a pattern that isn't empty"),
    ("--expect col --grace 0s", "more than 0s"),
  )
  with_supervisor(() => {
    write_file("bad.roster", "col\n# spare\n0:broker\n")
    write_file("empty.roster", "# col\n")
    for result in [report_on([], 5s, options), run_command("watch 77 {options}")] {
      expect result.exit_code == 2 and result.stdout == "" and result.stderr.contains(message)
    }
  })
}
