// Runs the real main on roles that fail together.
import server/scenarios { CommandResult, HostProcess, start_command, wait }
import ./helpers { Worker, crashing, later_by, succession }
import ./main { end, report_on, shell_worker, spawn, with_supervisor }

// A broker dies three times, and takes two collectors with it after `delay`.
fn play_waves(arguments: Str, delay: Duration, exit_code: Int = 1) -> HostProcess {
  observer = start_command(arguments)
  for round, pause in [10_100ms, 30s, 20s, 5s] {
    broker = 100 + round * 10
    if round > 0 { end(broker - 10) }
    spawn(broker, "broker")
    if round > 0 { wait(delay) }
    for site in 1..=2 {
      if round > 0 { end(broker - 10 + site) }
      spawn(broker + site, "collector {site}")
    }

    wait(pause)
  }

  observer.signal(:int)
  expect observer.wait_for_exit(1s) == exit_code
  observer
}

test "a watch names the role that begins its waves" with scenarios {
  with_supervisor(() => {
    expect play_waves("watch 10", 600ms).stdout().cut_text("patterns:\n").1 == """
      - Waves that begin with: broker
        It went first in 3 of 3 waves seen, each over within 0.80s, the latest at 2027-03-01T09:01:01Z.
          collector 1
          collector 2

      """
  })
}

test "waves that are too quick to show an order have no leader" with scenarios {
  with_supervisor(() => {
    expect play_waves("watch 10", 0s).stdout().cut_text("patterns:\n").1 == """
      - Roles that fail together
        No one role went first in enough of 3 waves seen, each over within 0.20s, the latest at 2027-03-01T09:01:00Z.
          broker
          collector 1
          collector 2

      """
  })
}

const outages: List<Int> = [100_200, 350_200, 410_200]

fn followers() -> List<Worker> {
  succession(_ => "col --site=north", later_by(600, outages), delay: 1200)
    + succession(_ => "col --site=south", later_by(1200, outages), delay: 600)
}

test "a collector isn't blamed for a broker that gets a new port each time" with scenarios {
  with_supervisor(() => {
    workers = succession(n => "broker --port={4100 + n * 7}", outages, delay: 1800) + followers()
    expect report_on(workers, 10m) == CommandResult {
      exit_code: 1,
      stdout: """
        Watched sup (pid 1) for 10m00s from 2027-01-07T00:00:00Z.
        Counts are minimums. Samples were up to 0.20s apart, and a shorter life can go unseen.

        ALIVE  RESTARTS  PLANNED     UP  THIS RUN  LONGEST  ROLE
            1       >=0      >=0  31.3%     3m08s    3m08s  broker --port=4121
            1       >=3      >=0  99.3%     3m08s    4m08s  col --site=north
            1       >=3      >=0  99.6%     3m08s    4m09s  col --site=south

        Suspicious patterns:
        - Roles that fail together
          No one role went first in enough of 3 waves seen, each over within 0.80s, the latest at 2027-01-07T00:06:50Z.
            col --site=north
            col --site=south
        - May be a crash loop: broker --port=*
          4 processes followed one another, with different arguments at each *. The table omits those that ended.
          If they're one role, say so with --volatile or --volatile-word. The first was:
            broker --port=4100

        """,
    }

    expect report_on(workers, 10m, "--volatile port") == CommandResult {
      exit_code: 1,
      stdout: """
        Watched sup (pid 1) for 10m00s from 2027-01-07T00:00:00Z.
        Counts are minimums. Samples were up to 0.20s apart, and a shorter life can go unseen.

        ALIVE  RESTARTS  PLANNED     UP  THIS RUN  LONGEST  ROLE
            1       >=3      >=0  99.0%     3m08s    4m08s  broker --port=*
            1       >=3      >=0  99.3%     3m08s    4m08s  col --site=north
            1       >=3      >=0  99.6%     3m08s    4m09s  col --site=south

        Suspicious patterns:
        - Waves that begin with: broker --port=*
          It went first in 3 of 3 waves seen, each over within 1.40s, the latest at 2027-01-07T00:06:50Z.
            col --site=north
            col --site=south

        """,
    }
  })
}

test "a collector isn't blamed for a broker that only comes back in maintenance" with scenarios {
  with_supervisor(() => {
    workers = succession(_ => "broker", outages, delay: 29_800) + followers()
    periods = ["01:50", "06:00", "07:00"].map(time => "--maintenance 2027-01-07T00:{time}Z/30s")
    expect report_on(workers, 10m, periods.join(" ")) == CommandResult {
      exit_code: 1,
      stdout: """
        Watched sup (pid 1) for 10m00s from 2027-01-07T00:00:00Z.
        Counts are minimums. Samples were up to 0.20s apart, and a shorter life can go unseen.

        ALIVE  RESTARTS  PLANNED     UP  THIS RUN  LONGEST  ROLE
            1       >=3      >=3  85.0%     2m40s    3m40s  broker
            1       >=3      >=0  99.3%     3m08s    4m08s  col --site=north
            1       >=3      >=0  99.6%     3m08s    4m09s  col --site=south

        Suspicious patterns:
        - Roles that fail together
          No one role went first in enough of 3 waves seen, each over within 0.80s, the latest at 2027-01-07T00:06:50Z.
            col --site=north
            col --site=south

        """,
    }
  })
}

// A site that dies at each of `blackouts`, and whenever it reaches `lifetime` in between.
fn looping(site: Str, lifetime: Int, blackouts: [Int], length: Duration) -> List<Worker> {
  var deaths = List<Int>(), started = -1000
  loop {
    worn_out = started + lifetime
    death = blackouts.first_where(time => started < time < worn_out) else worn_out
    if death > length.ms() { return crashing("col --site={site}", deaths, age: 1000) }
    deaths.push(death)
    started = death + 50
  }
}

test "two collectors that loop in step aren't blamed for their broker's waves" with scenarios {
  with_supervisor(() => {
    blackouts = [60_000, 190_000, 290_000]
    workers = crashing("broker", blackouts, age: 1000)
      + looping("east", 40_000, later_by(600, blackouts), 6m)
      + looping("north", 40_500, later_by(1000, blackouts), 6m)
      + crashing("col --site=south", later_by(800, blackouts), age: 1000)

    expect report_on(workers, 6m) == CommandResult {
      exit_code: 1,
      stdout: """
        Watched sup (pid 1) for 6m00s from 2027-01-07T00:00:00Z.
        Counts are minimums. Samples were up to 0.20s apart, and a shorter life can go unseen.

        ALIVE  RESTARTS  PLANNED     UP  THIS RUN  LONGEST  ROLE
            1       >=3      >=0  99.7%     1m09s    2m09s  broker
            1      >=10      >=0  99.5%     29.3s    39.9s  col --site=east
            1      >=10      >=0  99.4%     28.4s    40.4s  col --site=north
            1       >=3      >=0  99.7%     1m09s    2m09s  col --site=south

        Suspicious patterns:
        - Waves that begin with: broker
          It went first in 3 of 3 waves seen, each over within 1.20s, the latest at 2027-01-07T00:04:50Z.
            col --site=east
            col --site=north
            col --site=south
        - Dies at a fixed age: col --site=east
          At least 7 deaths at ages from 39.8s to 40.1s, the latest at 2027-01-07T00:05:30Z.
        - Dies at a fixed age: col --site=north
          At least 7 deaths at ages from 40.3s to 40.6s, the latest at 2027-01-07T00:05:31Z.

        """,
    }
  })
}

test "a smaller wave still counts if the large ones have the same leader" with scenarios {
  with_supervisor(() => {
    // The last one takes only the east with it.
    blackouts = [50_000, 130_000, 260_000, 400_000]
    workers = crashing("broker", blackouts, age: 1000)
      + crashing("col --site=east", later_by(600, blackouts), age: 1000)
      + crashing("col --site=north", later_by(1000, blackouts[..3]), age: 1000)
      + crashing("col --site=south", later_by(800, blackouts[..3]), age: 1000)

    expect report_on(workers, 7m) == CommandResult {
      exit_code: 1,
      stdout: """
        Watched sup (pid 1) for 7m00s from 2027-01-07T00:00:00Z.
        Counts are minimums. Samples were up to 0.20s apart, and a shorter life can go unseen.

        ALIVE  RESTARTS  PLANNED     UP  THIS RUN  LONGEST  ROLE
            1       >=4      >=0  99.7%     19.9s    2m19s  broker
            1       >=4      >=0  99.7%     19.3s    2m19s  col --site=east
            1       >=3      >=0  99.8%     2m38s    2m38s  col --site=north
            1       >=3      >=0  99.8%     2m39s    2m39s  col --site=south

        Suspicious patterns:
        - Waves that begin with: broker
          It went first in 4 of 4 waves seen, each over within 1.20s, the latest at 2027-01-07T00:06:40Z.
            col --site=east
            col --site=north
            col --site=south

        """,
    }
  })
}

test "crashes outside the large waves are each role's own" with scenarios {
  with_supervisor(() => {
    // South also takes the uploader down four times.
    blackouts = [60_000, 190_000, 410_000]
    stumbles = [120_000, 250_000, 330_000, 520_000]
    workers = crashing("broker", blackouts)
      + crashing("col --site=east", later_by(400, blackouts))
      + crashing("col --site=north", later_by(600, blackouts))
      + crashing("col --site=south", (later_by(800, blackouts) + stumbles).sorted())
      + crashing("up", later_by(600, stumbles))

    expect report_on(workers, 10m) == CommandResult {
      exit_code: 1,
      stdout: """
        Watched sup (pid 1) for 10m00s from 2027-01-07T00:00:00Z.
        Counts are minimums. Samples were up to 0.20s apart, and a shorter life can go unseen.

        ALIVE  RESTARTS  PLANNED     UP  THIS RUN  LONGEST  ROLE
            1       >=3      >=0  99.8%     3m09s    3m39s  broker
            1       >=3      >=0  99.8%     3m09s    3m39s  col --site=east
            1       >=3      >=0  99.8%     3m09s    3m39s  col --site=north
            1       >=7      >=0  99.7%     1m19s    1m48s  col --site=south
            1       >=4      >=0  99.8%     1m19s    3m09s  up

        Suspicious patterns:
        - Waves that begin with: broker
          It went first in 3 of 3 waves seen, each over within 1.00s, the latest at 2027-01-07T00:06:50Z.
            col --site=east
            col --site=north
            col --site=south
        - Keeps restarting: col --site=south
          At least 7 deaths at ages from 58.9s to 1m49s, the latest at 2027-01-07T00:08:40Z.
        - Keeps restarting: up
          At least 4 deaths at ages from 1m19s to 3m09s, the latest at 2027-01-07T00:08:40Z.

        """,
    }
  })
}

test "brief helpers don't hide a leader" with scenarios {
  with_supervisor(() => {
    var workers = succession(_ => "broker", outages, delay: 1800) + followers()
    for n, command in ["curl north", "date", "df"] {
      workers.push(Worker { command, from: outages[n] - 1600, until: outages[n] - 600 })
    }

    expect report_on(workers, 10m) == CommandResult {
      exit_code: 1,
      stdout: """
        Watched sup (pid 1) for 10m00s from 2027-01-07T00:00:00Z.
        Counts are minimums. Samples were up to 0.20s apart, and a shorter life can go unseen.

        ALIVE  RESTARTS  PLANNED     UP  THIS RUN  LONGEST  ROLE
            1       >=3      >=0  99.0%     3m08s    4m08s  broker
            1       >=3      >=0  99.3%     3m08s    4m08s  col --site=north
            1       >=3      >=0  99.6%     3m08s    4m09s  col --site=south
            0       >=0      >=0   0.1%      down    0.80s  curl north
            0       >=0      >=0   0.1%      down    0.80s  date
            0       >=0      >=0   0.1%      down    0.80s  df

        Suspicious patterns:
        - Waves that begin with: broker
          It went first in 3 of 3 waves seen, each over within 1.40s, the latest at 2027-01-07T00:06:50Z.
            col --site=north
            col --site=south

        """,
    }
  })
}

test "a finding about waves says so if its roles may only be in step" with scenarios {
  with_supervisor(() => {
    var collector = crashing("col", [40_600, 80_600], age: 0)
    collector[0].from = 600
    workers = crashing("broker", [40_000, 80_000], age: 0) + collector + shell_worker(subshells: 3)
    expect report_on(workers, 100s, "--repeats 2 --ignore bash") == CommandResult {
      exit_code: 1,
      stdout: """
        Watched sup (pid 1) for 1m40s from 2027-01-07T00:00:00Z.
        Counts are minimums. Samples were up to 0.20s apart, and a shorter life can go unseen.

        ALIVE  RESTARTS  PLANNED     UP  THIS RUN  LONGEST  ROLE
            1       >=2      >=0  99.5%     19.9s    39.8s  broker
            1       >=2      >=0  98.9%     19.3s    39.8s  col

        Suspicious patterns:
        - Waves that begin with: broker
          It went first in 2 of 2 waves seen, each over within 0.80s, the latest at 2027-01-07T00:01:20Z.
            col
          Each of these dies at a fixed age, so they may only be in step.
        - Dies at a fixed age: broker
          At least 2 deaths at ages from 39.7s to 40.0s, the latest at 2027-01-07T00:01:20Z.
        - Dies at a fixed age: col
          At least 2 deaths at ages from 39.7s to 40.0s, the latest at 2027-01-07T00:01:20Z.

        """,
    }
  })
}

test "--repeats, --startup and --wave-window each set their own limit" with scenarios {
  (option, title, count) = each(
    ("--repeats 4", "No suspicious patterns", 1),
    ("--startup 1m", "Crashes at startup", 3),
    ("--wave-window 500ms", "Keeps restarting: broker", 1),
  )
  with_supervisor(() => {
    exit_code = Int(title != "No suspicious patterns")
    expect play_waves("watch 10 {option}", 600ms, exit_code).stdout().count(title) == count
  })
}

test "a longer --wave-window finds a slow wave" with scenarios {
  with_supervisor(() => {
    blackouts = [100_000, 250_000, 470_000]
    workers = crashing("broker", blackouts)
      + crashing("col --site=north", later_by(3000, blackouts))
      + crashing("col --site=south", later_by(3400, blackouts))

    expect report_on(workers, 10m, "--wave-window 5s --json") == CommandResult {
      exit_code: 1,
      stdout: `{"supervisor_pid":1,"supervisor_name":"sup","start":"2027-01-07T00:00:00.000Z",`
        + `"watched":600,"longest_gap":0.2,"roles":[`
        + `{"role":"broker","alive":1,"min_restarts":3,"min_planned":0,`
        + `"min_uptime":599.25,"this_run":129.95,"longest_run":219.75,"lines":[[101,102,103,104]]},`
        + `{"role":"col --site=north","alive":1,"min_restarts":3,"min_planned":0,`
        + `"min_uptime":599.25,"this_run":126.95,"longest_run":219.75,"lines":[[105,106,107,108]]},`
        + `{"role":"col --site=south","alive":1,"min_restarts":3,"min_planned":0,`
        + `"min_uptime":599.25,"this_run":126.55,"longest_run":219.75,"lines":[[109,110,111,112]]}],`
        + `"findings":[{"kind":"waves","roles":["broker","col --site=north","col --site=south"],"count":3,`
        + `"leader":{"role":"broker","waves_begun":3},"longest":3.6,`
        + `"latest":"2027-01-07T00:07:50.000Z","may_be_in_step":false}]}`
        + "\n",
    }
  })
}

test "a wave in a maintenance period raises no finding" with scenarios {
  with_supervisor(() => {
    observer = play_waves("watch 10 --maintenance 2027-03-01T09:00:35Z/10s", 600ms, exit_code: 0)
    expect observer.stdout().count(">=3      >=1") == 3
    expect observer.stdout().ends_with("No suspicious patterns.\n")
  })
}
