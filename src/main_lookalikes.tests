// Runs the real main on workers whose commands change from one process to the next.
import server/scenarios { CommandResult }
import ./helpers { Worker, crashing, down_between, succession }
import ./main { play_uploaders, report_on, with_supervisor }

test "changing arguments in a maintenance period raise no finding" with scenarios {
  with_supervisor(() => {
    observer = play_uploaders(
      "watch 10 --for 5s --maintenance 2027-03-01T09:00:00Z/1m",
      pid => "--token t{pid}",
    )
    expect observer.wait_for_exit(5s) == 0
    expect observer.stdout().count("uploader --token") == 4
    expect observer.stdout().ends_with("No suspicious patterns.\n")
  })
}

test "an undeclared volatile argument doesn't hide a crash loop" with scenarios {
  with_supervisor(() => {
    observer = play_uploaders("watch 10 --for 5s", pid => "--token t{pid}")
    expect observer.wait_for_exit(5s) == 1
    expect observer.stdout().cut_text("ROLE\n").1 == """
          1       >=0      >=0  37.0%     1.85s    1.85s  uploader --token t23

      Suspicious patterns:
      - May be a crash loop: uploader --token *
        4 processes followed one another, with different arguments at each *. The table omits those that ended.
        If they're one role, say so with --volatile or --volatile-word. The first was:
          uploader --token t20

      """
  })
}

test "a log that's named for the minute doesn't hide a crash loop" with scenarios {
  with_supervisor(() => {
    deaths = List.filled_by(7, n => (n + 1) * 25_000)
    workers = succession(n => "col --log=col-{(n * 25 / 60).zero_pad(4)}.log", deaths, delay: 0)
    expect report_on(workers, 3m) == CommandResult {
      exit_code: 1,
      stdout: """
        Watched sup (pid 1) for 3m00s from 2027-01-07T00:00:00Z.
        Counts are minimums. Samples were up to 0.20s apart, and a shorter life can go unseen.

        ALIVE  RESTARTS  PLANNED     UP  THIS RUN  LONGEST  ROLE
            1       >=2      >=0  30.3%     5.00s    24.8s  col --log=col-0002.log

        Suspicious patterns:
        - May be a crash loop: col --log=*
          8 processes followed one another, with different arguments at each *. The table omits those that ended.
          If they're one role, say so with --volatile or --volatile-word. The first was:
            col --log=col-0000.log

        """,
    }

    expect report_on(workers, 3m, "--json") == CommandResult {
      exit_code: 1,
      stdout: `{"supervisor_pid":1,"supervisor_name":"sup","start":"2027-01-07T00:00:00.000Z",`
        + `"watched":180,"longest_gap":0.2,"roles":[`
        + `{"role":"col --log=col-0000.log","alive":0,"min_restarts":2,"min_planned":0,`
        + `"min_uptime":74.4,"longest_run":24.8,"lines":[[101,102,103]]},`
        + `{"role":"col --log=col-0001.log","alive":0,"min_restarts":1,"min_planned":0,`
        + `"min_uptime":49.6,"longest_run":24.8,"lines":[[104,105]]},`
        + `{"role":"col --log=col-0002.log","alive":1,"min_restarts":2,"min_planned":0,`
        + `"min_uptime":54.6,"this_run":5,"longest_run":24.8,"lines":[[106,107,108]]}],`
        + `"findings":[{"kind":"changing_arguments","pattern":"col --log=*","commands":[`
        + `"col --log=col-0000.log","col --log=col-0000.log","col --log=col-0000.log",`
        + `"col --log=col-0001.log","col --log=col-0001.log",`
        + `"col --log=col-0002.log","col --log=col-0002.log","col --log=col-0002.log"]}]}`
        + "\n",
    }

    expect report_on(workers, 3m, "--maintenance 2027-01-07T00:01:00Z/2m") == CommandResult {
      stdout: """
        Watched sup (pid 1) for 3m00s from 2027-01-07T00:00:00Z.
        Counts are minimums. Samples were up to 0.20s apart, and a shorter life can go unseen.

        ALIVE  RESTARTS  PLANNED     UP  THIS RUN  LONGEST  ROLE
            0       >=2      >=0  41.3%      down    24.8s  col --log=col-0000.log
            0       >=1      >=1  27.5%      down    24.8s  col --log=col-0001.log
            1       >=2      >=2  30.3%     5.00s    24.8s  col --log=col-0002.log

        No suspicious patterns.

        """,
    }
  })
}

test "a value that's joined to a short option doesn't hide a crash loop" with scenarios {
  with_supervisor(() => {
    logs = ["GGWOSN", "kTqzXa", "Bhuw3e", "PnRdyc"]
    deaths = [39_500, 79_560, 119_620]
    workers = succession(n => "col -l/tmp/col.{logs[n]}", deaths, delay: 60, age: 500)

    expect report_on(workers, 140s) == CommandResult {
      exit_code: 1,
      stdout: """
        Watched sup (pid 1) for 2m20s from 2027-01-07T00:00:00Z.
        Counts are minimums. Samples were up to 0.20s apart, and a shorter life can go unseen.

        ALIVE  RESTARTS  PLANNED     UP  THIS RUN  LONGEST  ROLE
            1       >=0      >=0  14.5%     20.3s    20.3s  col -l/tmp/col.PnRdyc

        Suspicious patterns:
        - May be a crash loop: col -l*
          4 processes followed one another, with different arguments at each *. The table omits those that ended.
          If they're one role, say so with --volatile or --volatile-word. The first was:
            col -l/tmp/col.GGWOSN

        """,
    }
  })
}

test "sites that run side by side, and graceful reloads, aren't a crash loop" with scenarios {
  with_supervisor(() => {
    // Two sites are down together each time, and the web server is reloaded every minute.
    reloads = List.filled_by(7, n => (n + 1) * 60_000 + 1200)
    workers = down_between("col --site=north", [(100_200, 101_000), (200_200, 201_600)])
      + down_between("col --site=south", [(100_800, 101_600), (299_600, 301_000)])
      + down_between("col --site=east", [(199_600, 201_000), (300_200, 301_600)])
      + succession(_ => "web", reloads, delay: -1200)

    expect report_on(workers, 8m) == CommandResult {
      stdout: """
        Watched sup (pid 1) for 8m00s from 2027-01-07T00:00:00Z.
        Counts are minimums. Samples were up to 0.20s apart, and a shorter life can go unseen.

        ALIVE  RESTARTS  PLANNED      UP  THIS RUN  LONGEST  ROLE
            1       >=2      >=0   99.3%     2m58s    3m19s  col --site=east
            1       >=2      >=0   99.4%     4m38s    4m38s  col --site=north
            1       >=2      >=0   99.4%     2m59s    3m17s  col --site=south
            1       >=0      >=0  100.0%     1m00s    1m01s  web

        No suspicious patterns.

        """,
    }
  })
}

// A site that moves to a new folder between `stop` and `start`, and crashes before or after that.
fn upgraded(site: Str, crashes: [Int], stop: Int, start: Int) -> List<Worker> {
  var before = crashing("/opt/v1/col --site={site}", crashes.filter(time => time < stop))
  var after = crashing("/opt/v2/col --site={site}", crashes.filter(time => time > start), age: 0)
  before[before.size - 1].until = stop
  after[0].from = start
  before + after
}

test "sites that are all stopped, and started from a new folder, aren't a crash loop"
    with scenarios {
  with_supervisor(() => {
    workers = upgraded("north", crashes: [10_000, 35_000], stop: 100_000, start: 105_000)
      + upgraded("south", crashes: [200_000], stop: 101_000, start: 106_000)

    expect report_on(workers, 5m, "--maintenance 2027-01-07T00:01:30Z/30s") == CommandResult {
      stdout: """
        Watched sup (pid 1) for 5m00s from 2027-01-07T00:00:00Z.
        Counts are minimums. Samples were up to 0.20s apart, and a shorter life can go unseen.

        ALIVE  RESTARTS  PLANNED     UP  THIS RUN  LONGEST  ROLE
            0       >=2      >=0  33.1%      down    1m04s  /opt/v1/col --site=north
            0       >=0      >=0  33.6%      down    1m41s  /opt/v1/col --site=south
            1       >=0      >=0  65.0%     3m15s    3m15s  /opt/v2/col --site=north
            1       >=1      >=0  64.5%     1m39s    1m39s  /opt/v2/col --site=south

        No suspicious patterns.

        """,
    }
  })
}

test "a site's crashes add up across an upgrade of one site at a time" with scenarios {
  with_supervisor(() => {
    workers = upgraded("north", crashes: [10_000, 35_000, 200_000], stop: 100_000, start: 102_000)
      + upgraded("south", crashes: [], stop: 105_000, start: 107_000)

    expect report_on(workers, 5m, "--maintenance 2027-01-07T00:01:30Z/30s") == CommandResult {
      exit_code: 1,
      stdout: """
        Watched sup (pid 1) for 5m00s from 2027-01-07T00:00:00Z.
        Counts are minimums. Samples were up to 0.20s apart, and a shorter life can go unseen.

        ALIVE  RESTARTS  PLANNED     UP  THIS RUN  LONGEST  ROLE
            0       >=0      >=0  34.9%      down    1m45s  /opt/v1/col --site=south
            1       >=1      >=0  65.9%     1m39s    1m39s  /opt/v2/col --site=north
            1       >=0      >=0  64.3%     3m13s    3m13s  /opt/v2/col --site=south

        Suspicious patterns:
        - May be a crash loop: */col --site=north
          5 processes followed one another, with different arguments at each *. The table omits those that ended.
          If they're one role, say so with --volatile or --volatile-word. The first was:
            /opt/v1/col --site=north

        """,
    }
  })
}
