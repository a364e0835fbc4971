// These tests run the real main on a simulated machine, whose /proc they write.
import unix { Process }
import server/scenarios {
  CommandResult, HostProcess, main_host, run_command, start_command, wait, write_file,
}
import json
import ./helpers { Worker, sampled, stat_line, succession }

const supervisor = 10

fn now() -> Int {
  main_host().run_function(() => Process.read_clock(:since_boot) / 1_000_000)
}

fn spawn(pid: Int, command: Str, parent: Int = supervisor) { show(pid, command, now(), parent) }

fn show(pid: Int, command: Str, started: Int, parent: Int = supervisor, stack: Int = 0x7000) {
  write_file("/proc/{pid}/cmdline", command.replace(" ", "\u{0}") + "\u{0}")
  write_file("/proc/{pid}/stat", stat_line(pid, command.cut(' ').0, parent, started, stack: stack))
}

fn end(pid: Int) { scenarios.remove_file("/proc/{pid}/stat") }

fn with_supervisor(scene: fn()) {
  scenarios.run(main, autostart: false, () => {
    spawn(supervisor, "supervisord", parent: 1)
    scene()
  })
}

// Two collectors, of which one is reborn every forty seconds, three times.
fn play_crash_loop(arguments: Str) -> HostProcess {
  spawn(11, "collector --site north")
  spawn(20, "collector --site south --run-id 20")
  observer = start_command(arguments)
  wait(100ms)
  for pid in 20..23 {
    wait(40s)
    end(pid)
    spawn(pid + 1, "collector --site south --run-id {pid + 1}")
  }

  wait(10s)
  observer
}

test "a watch that's ended by a signal reports a crash loop" with scenarios {
  with_supervisor(() => {
    observer = play_crash_loop("watch 10")
    observer.signal(each(:int, :term, :hup))
    expect observer.wait_for_exit(1s) == 1
    expect observer.stderr() == ""
    expect observer.stdout() == """
      Watched supervisord (pid 10) for 2m10s from 2027-03-01T09:00:00Z.
      Counts are minimums. Samples were up to 0.20s apart, and a shorter life can go unseen.

      ALIVE  RESTARTS  PLANNED      UP  THIS RUN  LONGEST  ROLE
          1       >=0      >=0  100.0%     2m10s    2m10s  collector --site north
          1       >=3      >=0   99.7%     9.90s    40.0s  collector --site south --run-id *

      Suspicious patterns:
      - Dies at a fixed age: collector --site south --run-id *
        At least 3 deaths at ages from 39.9s to 40.2s, the latest at 2027-03-01T09:02:00Z.

      """
  })
}

test "a wrapper's wait isn't its program's uptime, or a part of its age" with scenarios {
  with_supervisor(() => {
    observer = start_command("watch 10 --for 44s")
    wait(100ms)
    for pid in 20..24 {
      started = now()
      spawn(pid, "wait-for broker")
      wait(10s)
      show(pid, "collector north", started, stack: 0x8000)
      wait(1s)
      end(pid)
    }

    expect observer.wait_for_exit(1s) == 1
    expect observer.stdout().cut_text("ROLE\n").1 == """
          1       >=3      >=0  7.2%     0.80s    0.80s  collector north

      Suspicious patterns:
      - Crashes at startup: collector north
        At least 3 deaths at ages from 0.80s to 1.20s, the latest at 2027-03-01T09:00:33Z.

      """
  })
}

test "--json gives a watch's roles and findings as JSON" with scenarios {
  with_supervisor(() => {
    observer = play_crash_loop("watch 10 --for 130s --json")
    expect observer.wait_for_exit(1s) == 1
    expect observer.stdout()
      == `{"supervisor_pid":10,"supervisor_name":"supervisord","start":"2027-03-01T09:00:00.005302Z",`
        + `"watched":130,"longest_gap":0.2,"roles":[`
        + `{"role":"collector --site north","alive":1,"min_restarts":0,"min_planned":0,`
        + `"min_uptime":130,"this_run":130,"longest_run":130,"lines":[[11]]},`
        + `{"role":"collector --site south --run-id *","alive":1,"min_restarts":3,"min_planned":0,`
        + `"min_uptime":129.7,"this_run":9.9,"longest_run":40,"lines":[[20,21,22,23]]}],`
        + `"findings":[{"kind":"fixed_age","role":"collector --site south --run-id *",`
        + `"deaths":{"count":3,"youngest":39.9,"oldest":40.2,"latest":"2027-03-01T09:02:00.205302Z"}}]}`
        + "\n"
  })
}

// A broker dies three times, and takes two collectors with it after `delay`.
fn play_waves(arguments: Str, delay: Duration, exit_code: Int = 1) -> HostProcess {
  observer = start_command(arguments)
  for round, pause in [10_100ms, 30s, 20s, 5s] {
    broker = 100 + round * 10
    if round > 0 { end(broker - 10) }
    spawn(broker, "broker")
    if round > 0 { wait(delay) }
    for site in 1..=2 {
      if round > 0 { end(broker - 10 + site) }
      spawn(broker + site, "collector {site}")
    }

    wait(pause)
  }

  observer.signal(:int)
  expect observer.wait_for_exit(1s) == exit_code
  observer
}

test "a watch names the role that begins its waves" with scenarios {
  with_supervisor(() => {
    expect play_waves("watch 10", 600ms).stdout().cut_text("patterns:\n").1 == """
      - Waves that begin with: broker
        It went first in 3 of 3 waves seen, each over within 0.80s, the latest at 2027-03-01T09:01:01Z.
          collector 1
          collector 2

      """
  })
}

test "waves that are too quick to show an order have no leader" with scenarios {
  with_supervisor(() => {
    expect play_waves("watch 10", 0s).stdout().cut_text("patterns:\n").1 == """
      - Roles that fail together
        No one role went first in enough of 3 waves seen, each over within 0.20s, the latest at 2027-03-01T09:01:00Z.
          broker
          collector 1
          collector 2

      """
  })
}

// Reports on a journal of these workers.
fn report_on(workers: [Worker], length: Duration, options: Str = "") -> CommandResult {
  (session, changes) = sampled(workers, length.ms())
  write_file("journal", "{json.encode(session)}\n\{\"changes\":{json.encode(changes)}}\n")
  run_command("report journal {options}".trim())
}

const outages: List<Int> = [100_200, 350_200, 410_200]

fn followers() -> List<Worker> {
  succession(_ => "col --site=north", outages.map(time => time + 600), delay: 1200)
    + succession(_ => "col --site=south", outages.map(time => time + 1200), delay: 600)
}

test "a collector isn't blamed for a broker that gets a new port each time" with scenarios {
  with_supervisor(() => {
    workers = succession(n => "broker --port={4100 + n * 7}", outages, delay: 1800) + followers()
    expect report_on(workers, 10m) == CommandResult {
      exit_code: 1,
      stdout: """
        Watched sup (pid 1) for 10m00s from 2027-01-07T00:00:00Z.
        Counts are minimums. Samples were up to 0.20s apart, and a shorter life can go unseen.

        ALIVE  RESTARTS  PLANNED     UP  THIS RUN  LONGEST  ROLE
            1       >=0      >=0  31.3%     3m08s    3m08s  broker --port=4121
            1       >=3      >=0  99.3%     3m08s    4m08s  col --site=north
            1       >=3      >=0  99.6%     3m08s    4m09s  col --site=south

        Suspicious patterns:
        - Roles that fail together
          No one role went first in enough of 3 waves seen, each over within 0.80s, the latest at 2027-01-07T00:06:50Z.
            col --site=north
            col --site=south
        - May be a crash loop: broker --port=*
          4 processes followed one another, with different arguments at each *. The table omits those that ended.
          If they're one role, say so with --volatile or --volatile-word. The first was:
            broker --port=4100

        """,
    }

    expect report_on(workers, 10m, "--volatile port") == CommandResult {
      exit_code: 1,
      stdout: """
        Watched sup (pid 1) for 10m00s from 2027-01-07T00:00:00Z.
        Counts are minimums. Samples were up to 0.20s apart, and a shorter life can go unseen.

        ALIVE  RESTARTS  PLANNED     UP  THIS RUN  LONGEST  ROLE
            1       >=3      >=0  99.0%     3m08s    4m08s  broker --port=*
            1       >=3      >=0  99.3%     3m08s    4m08s  col --site=north
            1       >=3      >=0  99.6%     3m08s    4m09s  col --site=south

        Suspicious patterns:
        - Waves that begin with: broker --port=*
          It went first in 3 of 3 waves seen, each over within 1.40s, the latest at 2027-01-07T00:06:50Z.
            col --site=north
            col --site=south

        """,
    }
  })
}

test "a collector isn't blamed for a broker that only comes back in maintenance" with scenarios {
  with_supervisor(() => {
    workers = succession(_ => "broker", outages, delay: 29_800) + followers()
    periods = ["01:50", "06:00", "07:00"].map(time => "--maintenance 2027-01-07T00:{time}Z/30s")
    expect report_on(workers, 10m, periods.join(" ")) == CommandResult {
      exit_code: 1,
      stdout: """
        Watched sup (pid 1) for 10m00s from 2027-01-07T00:00:00Z.
        Counts are minimums. Samples were up to 0.20s apart, and a shorter life can go unseen.

        ALIVE  RESTARTS  PLANNED     UP  THIS RUN  LONGEST  ROLE
            1       >=3      >=3  85.0%     2m40s    3m40s  broker
            1       >=3      >=0  99.3%     3m08s    4m08s  col --site=north
            1       >=3      >=0  99.6%     3m08s    4m09s  col --site=south

        Suspicious patterns:
        - Roles that fail together
          No one role went first in enough of 3 waves seen, each over within 0.80s, the latest at 2027-01-07T00:06:50Z.
            col --site=north
            col --site=south

        """,
    }
  })
}

test "two collectors that loop in step aren't blamed for their broker's waves" with scenarios {
  with_supervisor(() => {
    workers = [
      Worker { command: "broker", from: 0, until: 60_000, age: 1000 },
      Worker { command: "broker", from: 60_200, until: 190_000, age: 150 },
      Worker { command: "broker", from: 190_200, until: 290_000, age: 150 },
      Worker { command: "broker", from: 290_200, age: 150 },
      Worker { command: "col --site=east", from: 0, until: 39_000, age: 1000 },
      Worker { command: "col --site=east", from: 39_200, until: 60_600, age: 150 },
      Worker { command: "col --site=east", from: 60_800, until: 100_800, age: 150 },
      Worker { command: "col --site=east", from: 100_800, until: 140_800, age: 100 },
      Worker { command: "col --site=east", from: 140_800, until: 180_800, age: 50 },
      Worker { command: "col --site=east", from: 180_800, until: 190_600 },
      Worker { command: "col --site=east", from: 190_800, until: 230_800, age: 150 },
      Worker { command: "col --site=east", from: 230_800, until: 270_800, age: 100 },
      Worker { command: "col --site=east", from: 270_800, until: 290_600, age: 50 },
      Worker { command: "col --site=east", from: 290_800, until: 330_800, age: 150 },
      Worker { command: "col --site=east", from: 330_800, age: 100 },
      Worker { command: "col --site=north", from: 0, until: 39_600, age: 1000 },
      Worker { command: "col --site=north", from: 39_600, until: 61_000, age: 50 },
      Worker { command: "col --site=north", from: 61_200, until: 101_600, age: 150 },
      Worker { command: "col --site=north", from: 101_600, until: 142_200 },
      Worker { command: "col --site=north", from: 142_200, until: 182_800, age: 50 },
      Worker { command: "col --site=north", from: 182_800, until: 191_000, age: 100 },
      Worker { command: "col --site=north", from: 191_200, until: 231_600, age: 150 },
      Worker { command: "col --site=north", from: 231_600, until: 272_200 },
      Worker { command: "col --site=north", from: 272_200, until: 291_000, age: 50 },
      Worker { command: "col --site=north", from: 291_200, until: 331_600, age: 150 },
      Worker { command: "col --site=north", from: 331_600 },
      Worker { command: "col --site=south", from: 0, until: 60_800, age: 1000 },
      Worker { command: "col --site=south", from: 61_000, until: 190_800, age: 150 },
      Worker { command: "col --site=south", from: 191_000, until: 290_800, age: 150 },
      Worker { command: "col --site=south", from: 291_000, age: 150 },
    ]

    expect report_on(workers, 6m) == CommandResult {
      exit_code: 1,
      stdout: """
        Watched sup (pid 1) for 6m00s from 2027-01-07T00:00:00Z.
        Counts are minimums. Samples were up to 0.20s apart, and a shorter life can go unseen.

        ALIVE  RESTARTS  PLANNED     UP  THIS RUN  LONGEST  ROLE
            1       >=3      >=0  99.7%     1m09s    2m09s  broker
            1      >=10      >=0  99.5%     29.3s    39.9s  col --site=east
            1      >=10      >=0  99.4%     28.4s    40.4s  col --site=north
            1       >=3      >=0  99.7%     1m09s    2m09s  col --site=south

        Suspicious patterns:
        - Waves that begin with: broker
          It went first in 3 of 3 waves seen, each over within 1.20s, the latest at 2027-01-07T00:04:50Z.
            col --site=east
            col --site=north
            col --site=south
        - Dies at a fixed age: col --site=east
          At least 7 deaths at ages from 39.8s to 40.1s, the latest at 2027-01-07T00:05:30Z.
        - Dies at a fixed age: col --site=north
          At least 7 deaths at ages from 40.3s to 40.6s, the latest at 2027-01-07T00:05:31Z.

        """,
    }
  })
}

test "a smaller wave still counts if the large ones have the same leader" with scenarios {
  with_supervisor(() => {
    workers = [
      Worker { command: "broker", from: 0, until: 50_000, age: 1000 },
      Worker { command: "broker", from: 50_200, until: 130_000, age: 150 },
      Worker { command: "broker", from: 130_200, until: 260_000, age: 150 },
      Worker { command: "broker", from: 260_200, until: 400_000, age: 150 },
      Worker { command: "broker", from: 400_200, age: 150 },
      Worker { command: "col --site=east", from: 0, until: 50_600, age: 1000 },
      Worker { command: "col --site=east", from: 50_800, until: 130_600, age: 150 },
      Worker { command: "col --site=east", from: 130_800, until: 260_600, age: 150 },
      Worker { command: "col --site=east", from: 260_800, until: 400_600, age: 150 },
      Worker { command: "col --site=east", from: 400_800, age: 150 },
      Worker { command: "col --site=north", from: 0, until: 51_000, age: 1000 },
      Worker { command: "col --site=north", from: 51_200, until: 131_000, age: 150 },
      Worker { command: "col --site=north", from: 131_200, until: 261_000, age: 150 },
      Worker { command: "col --site=north", from: 261_200, age: 150 },
      Worker { command: "col --site=south", from: 0, until: 50_800, age: 1000 },
      Worker { command: "col --site=south", from: 51_000, until: 130_800, age: 150 },
      Worker { command: "col --site=south", from: 131_000, until: 260_800, age: 150 },
      Worker { command: "col --site=south", from: 261_000, age: 150 },
    ]

    expect report_on(workers, 7m) == CommandResult {
      exit_code: 1,
      stdout: """
        Watched sup (pid 1) for 7m00s from 2027-01-07T00:00:00Z.
        Counts are minimums. Samples were up to 0.20s apart, and a shorter life can go unseen.

        ALIVE  RESTARTS  PLANNED     UP  THIS RUN  LONGEST  ROLE
            1       >=4      >=0  99.7%     19.9s    2m19s  broker
            1       >=4      >=0  99.7%     19.3s    2m19s  col --site=east
            1       >=3      >=0  99.8%     2m38s    2m38s  col --site=north
            1       >=3      >=0  99.8%     2m39s    2m39s  col --site=south

        Suspicious patterns:
        - Waves that begin with: broker
          It went first in 4 of 4 waves seen, each over within 1.20s, the latest at 2027-01-07T00:06:40Z.
            col --site=east
            col --site=north
            col --site=south

        """,
    }
  })
}

test "brief helpers don't hide a leader" with scenarios {
  with_supervisor(() => {
    var workers = succession(_ => "broker", outages, delay: 1800) + followers()
    for n, command in ["curl north", "date", "df"] {
      workers.push(Worker { command, from: outages[n] - 1600, until: outages[n] - 600 })
    }

    expect report_on(workers, 10m) == CommandResult {
      exit_code: 1,
      stdout: """
        Watched sup (pid 1) for 10m00s from 2027-01-07T00:00:00Z.
        Counts are minimums. Samples were up to 0.20s apart, and a shorter life can go unseen.

        ALIVE  RESTARTS  PLANNED     UP  THIS RUN  LONGEST  ROLE
            1       >=3      >=0  99.0%     3m08s    4m08s  broker
            1       >=3      >=0  99.3%     3m08s    4m08s  col --site=north
            1       >=3      >=0  99.6%     3m08s    4m09s  col --site=south
            0       >=0      >=0   0.1%      down    0.80s  curl north
            0       >=0      >=0   0.1%      down    0.80s  date
            0       >=0      >=0   0.1%      down    0.80s  df

        Suspicious patterns:
        - Waves that begin with: broker
          It went first in 3 of 3 waves seen, each over within 1.40s, the latest at 2027-01-07T00:06:50Z.
            col --site=north
            col --site=south

        """,
    }
  })
}

test "restarts in a maintenance period are counted, but raise no finding" with scenarios {
  with_supervisor(() => {
    observer = play_crash_loop("watch 10 --for 130s --maintenance 2027-03-01T09:01:00Z/2m")
    expect observer.wait_for_exit(1s) == 0
    expect observer.stdout().contains(">=3      >=2")
    expect observer.stdout().ends_with("No suspicious patterns.\n")
  })
}

test "--repeats, --startup and --wave-window each set their own limit" with scenarios {
  (option, title, count) = each(
    ("--repeats 4", "No suspicious patterns", 1),
    ("--startup 1m", "Crashes at startup", 3),
    ("--wave-window 500ms", "Keeps restarting: broker", 1),
  )
  with_supervisor(() => {
    exit_code = Int(title != "No suspicious patterns")
    expect play_waves("watch 10 {option}", 600ms, exit_code).stdout().count(title) == count
  })
}

test "--depth leaves out a worker's helpers" with scenarios {
  with_supervisor(() => {
    spawn(11, "collector")
    spawn(12, "curl", parent: 11)
    expect run_command("watch 10 --for 1s").stdout.contains("curl")
    shallow = run_command("watch 10 --for 1s --depth 1").stdout
    expect shallow.contains("collector") and not shallow.contains("curl")
  })
}

test "a wave in a maintenance period raises no finding" with scenarios {
  with_supervisor(() => {
    observer = play_waves("watch 10 --maintenance 2027-03-01T09:00:35Z/10s", 600ms, exit_code: 0)
    expect observer.stdout().count(">=3      >=1") == 3
    expect observer.stdout().ends_with("No suspicious patterns.\n")
  })
}

test "changing arguments in a maintenance period raise no finding" with scenarios {
  with_supervisor(() => {
    observer = start_command("watch 10 --for 5s --maintenance 2027-03-01T09:00:00Z/1m")
    for pid in 20..24 {
      if pid > 20 { end(pid - 1) }
      spawn(pid, "uploader --token t{pid}")
      wait(1050ms)
    }

    expect observer.wait_for_exit(5s) == 0
    expect observer.stdout().count("uploader --token") == 4
    expect observer.stdout().ends_with("No suspicious patterns.\n")
  })
}

test "the operator can say what's volatile, and what to leave out" with scenarios {
  with_supervisor(() => {
    observer =
      start_command("watch 10 --for 3s --volatile --port --volatile-word job* --ignore sleep")
    spawn(11, "sleep 5")
    spawn(12, "uploader --port 41000 job81")
    wait(1100ms)
    end(12)
    spawn(13, "uploader --port 39000 job17")
    expect observer.wait_for_exit(5s) == 0
    expect observer.stdout().contains(">=1") and not observer.stdout().contains("sleep")
    expect observer.stdout().contains("uploader --port * job*\n")
  })
}

test "a shell worker's subshells can be left out without the worker" with scenarios {
  with_supervisor(() => {
    workers = [
      Worker { command: "/bin/bash ./sub", from: 0, age: 500 },
      Worker { command: "/bin/bash ./sub", from: 1400, until: 1800, is_fork: true },
      Worker { command: "/bin/bash ./sub", from: 2800, until: 3200, is_fork: true },
      Worker { command: "/bin/bash ./sub", from: 4200, until: 4600, is_fork: true },
      Worker { command: "/bin/bash ./sub", from: 5600, until: 6000, is_fork: true },
    ]

    expect report_on(workers, 10s, "--ignore '/bin/bash ./sub (fork)'") == CommandResult {
      stdout: """
        Watched sup (pid 1) for 10.0s from 2027-01-07T00:00:00Z.
        Counts are minimums. Samples were up to 0.20s apart, and a shorter life can go unseen.

        ALIVE  RESTARTS  PLANNED      UP  THIS RUN  LONGEST  ROLE
            1       >=0      >=0  100.0%     10.5s    10.5s  /bin/bash ./sub

        No suspicious patterns.

        """,
    }
  })
}

test "a journal's report is the same as a watch's, and can be had while it's recorded"
    with scenarios {
  with_supervisor(() => {
    spawn(11, "collector --site north")
    spawn(20, "collector --site south --run-id 20")
    recorder = start_command("record 10 journal")
    watcher = play_crash_loop("watch 10")
    expect run_command("report journal").stdout.contains("Dies at a fixed age")

    watcher.signal(:term)
    recorder.signal(:term)
    expect watcher.wait_for_exit(1s) == 1 and recorder.wait_for_exit(1s) == 0
    expect run_command("report journal") == CommandResult { exit_code: 1, stdout: watcher.stdout() }

    // Maintenance can be declared after the fact.
    expect run_command("report journal --maintenance 2027-03-01T09:00:00Z/1h").exit_code == 0
  })
}

test "whatever fails while recording, the journal never shows a restart that didn't happen"
    with scenarios {
  with_supervisor(() => {
    spawn(11, "collector")
    simulate(() => {
      recorder = start_command("record 10 journal --interval 1s --for 12s")
      wait(2500ms)
      end(11)
      spawn(12, "collector")
      _ = recorder.wait_for_exit(1m)
    })

    if scenarios.read_file("journal") is not none {
      result = run_command("report journal")
      expect result.exit_code == 0 and not result.stdout.contains(">=2")
    }
  })
}

test "a slow disk doesn't hold up sampling" with scenarios {
  with_supervisor(() => {
    recorder = start_command("record 10 journal --for 20s")
    wait(1s)
    scenarios.set_disk_fault(:stalled("journal"))
    wait(10s)
    scenarios.set_disk_fault(:ok)
    expect recorder.wait_for_exit(1m) == 0
    expect run_command("report journal").stdout.contains("up to 0.20s apart")
  })
}

test "a full disk ends the recording" with scenarios {
  with_supervisor(() => {
    recorder = start_command("record 10 journal")
    wait(1s)
    main_host().edit_disk(disk => disk.free_bytes = 0)
    expect recorder.wait_for_exit(1h) == 2 and recorder.stderr().contains("full")
    expect run_command("report journal").exit_code == 0
  })
}

test "a journal that's rotated ends the recording, and its successor is left alone" with scenarios {
  with_supervisor(() => {
    recorder = start_command("record 10 journal")
    wait(1s)
    scenarios.remove_file("journal")
    write_file("journal", "")
    expect recorder.wait_for_exit(10s) == 2 and recorder.stderr().contains("changed")
    expect scenarios.read_file("journal") == ""
  })
}

test "a journal that already exists, is missing or is damaged gives an error" with scenarios {
  with_supervisor(() => {
    expect run_command("record 10 journal --for 1s") == CommandResult {}
    expect run_command("record 10 journal").stderr.contains("exists")
    expect run_command("report absent").exit_code == 2

    write_file("journal", (scenarios.read_file("journal") else "").replace("previous", "?"))
    damaged = run_command("report journal")
    expect damaged.exit_code == 2 and damaged.stdout.starts_with("Watched supervisord")
    expect damaged.stderr.contains("line 2 of the journal is damaged")
  })
}

test "losing the line with a death in it doesn't leave the worker alive" with scenarios {
  with_supervisor(() => {
    spawn(11, "sleep 7")
    recorder = start_command("record 10 journal --for 20s")
    wait(7100ms)
    end(11)
    expect recorder.wait_for_exit(1m) == 0
    expect run_command("report journal").stdout.contains("35.0%      down")

    lines = (scenarios.read_file("journal") else "").lines().map(line => copy line)
    write_file("journal", lines.filter(line => not line.contains(`"gone":[{`)).join("\n"))
    damaged = run_command("report journal")
    expect damaged.exit_code == 2 and damaged.stdout.contains("for 5.00s from")
    expect damaged.stderr.contains("line 4 of the journal is damaged")
  })
}

test "a journal that has its first batch twice is damaged there" with scenarios {
  with_supervisor(() => {
    spawn(11, "col")
    wait(5s)
    expect run_command("record 10 journal --for 10s") == CommandResult {}
    lines = (scenarios.read_file("journal") else "").lines().map(line => "{line}\n")
    write_file("journal", (lines[..2] + lines[1..]).join(""))
    expect run_command("report journal") == CommandResult {
      exit_code: 2,
      stdout: """
        Watched supervisord (pid 10) for 0.00s from 2027-03-01T09:00:05Z.
        Counts are minimums. Samples were up to 0.00s apart, and a shorter life can go unseen.

        ALIVE  RESTARTS  PLANNED  UP  THIS RUN  LONGEST  ROLE
            1       >=0      >=0   -     5.00s    5.00s  col

        No suspicious patterns.

        """,
      stderr: "greenlight: line 3 of the journal is damaged, so the report stops there\n",
    }
  })
}

test "an undeclared volatile argument doesn't hide a crash loop" with scenarios {
  with_supervisor(() => {
    observer = start_command("watch 10 --for 5s")
    for pid in 20..24 {
      if pid > 20 { end(pid - 1) }
      spawn(pid, "uploader --token t{pid}")
      wait(1050ms)
    }

    expect observer.wait_for_exit(5s) == 1
    expect observer.stdout().cut_text("ROLE\n").1 == """
          1       >=0      >=0  37.0%     1.85s    1.85s  uploader --token t23

      Suspicious patterns:
      - May be a crash loop: uploader --token *
        4 processes followed one another, with different arguments at each *. The table omits those that ended.
        If they're one role, say so with --volatile or --volatile-word. The first was:
          uploader --token t20

      """
  })
}

test "a log that's named for the minute doesn't hide a crash loop" with scenarios {
  with_supervisor(() => {
    deaths = List.filled_by(7, n => (n + 1) * 25_000)
    workers = succession(n => "col --log=col-{(n * 25 / 60).zero_pad(4)}.log", deaths, delay: 0)
    expect report_on(workers, 3m) == CommandResult {
      exit_code: 1,
      stdout: """
        Watched sup (pid 1) for 3m00s from 2027-01-07T00:00:00Z.
        Counts are minimums. Samples were up to 0.20s apart, and a shorter life can go unseen.

        ALIVE  RESTARTS  PLANNED     UP  THIS RUN  LONGEST  ROLE
            1       >=2      >=0  30.3%     5.00s    24.8s  col --log=col-0002.log

        Suspicious patterns:
        - May be a crash loop: col --log=*
          8 processes followed one another, with different arguments at each *. The table omits those that ended.
          If they're one role, say so with --volatile or --volatile-word. The first was:
            col --log=col-0000.log

        """,
    }

    expect report_on(workers, 3m, "--json") == CommandResult {
      exit_code: 1,
      stdout: `{"supervisor_pid":1,"supervisor_name":"sup","start":"2027-01-07T00:00:00.000Z",`
        + `"watched":180,"longest_gap":0.2,"roles":[`
        + `{"role":"col --log=col-0000.log","alive":0,"min_restarts":2,"min_planned":0,`
        + `"min_uptime":74.4,"longest_run":24.8,"lines":[[101,102,103]]},`
        + `{"role":"col --log=col-0001.log","alive":0,"min_restarts":1,"min_planned":0,`
        + `"min_uptime":49.6,"longest_run":24.8,"lines":[[104,105]]},`
        + `{"role":"col --log=col-0002.log","alive":1,"min_restarts":2,"min_planned":0,`
        + `"min_uptime":54.6,"this_run":5,"longest_run":24.8,"lines":[[106,107,108]]}],`
        + `"findings":[{"kind":"changing_arguments","pattern":"col --log=*","commands":[`
        + `"col --log=col-0000.log","col --log=col-0000.log","col --log=col-0000.log",`
        + `"col --log=col-0001.log","col --log=col-0001.log",`
        + `"col --log=col-0002.log","col --log=col-0002.log","col --log=col-0002.log"]}]}`
        + "\n",
    }

    expect report_on(workers, 3m, "--maintenance 2027-01-07T00:01:00Z/2m") == CommandResult {
      stdout: """
        Watched sup (pid 1) for 3m00s from 2027-01-07T00:00:00Z.
        Counts are minimums. Samples were up to 0.20s apart, and a shorter life can go unseen.

        ALIVE  RESTARTS  PLANNED     UP  THIS RUN  LONGEST  ROLE
            0       >=2      >=0  41.3%      down    24.8s  col --log=col-0000.log
            0       >=1      >=1  27.5%      down    24.8s  col --log=col-0001.log
            1       >=2      >=2  30.3%     5.00s    24.8s  col --log=col-0002.log

        No suspicious patterns.

        """,
    }
  })
}

test "a value that's joined to a short option doesn't hide a crash loop" with scenarios {
  with_supervisor(() => {
    workers = [
      Worker { command: "col -l/tmp/col.GGWOSN", from: 0, until: 39_600, age: 500 },
      Worker { command: "col -l/tmp/col.kTqzXa", from: 39_600, until: 79_600, age: 40 },
      Worker { command: "col -l/tmp/col.Bhuw3e", from: 79_800, until: 119_800, age: 180 },
      Worker { command: "col -l/tmp/col.PnRdyc", from: 119_800, age: 120 },
    ]

    expect report_on(workers, 140s) == CommandResult {
      exit_code: 1,
      stdout: """
        Watched sup (pid 1) for 2m20s from 2027-01-07T00:00:00Z.
        Counts are minimums. Samples were up to 0.20s apart, and a shorter life can go unseen.

        ALIVE  RESTARTS  PLANNED     UP  THIS RUN  LONGEST  ROLE
            1       >=0      >=0  14.5%     20.3s    20.3s  col -l/tmp/col.PnRdyc

        Suspicious patterns:
        - May be a crash loop: col -l*
          4 processes followed one another, with different arguments at each *. The table omits those that ended.
          If they're one role, say so with --volatile or --volatile-word. The first was:
            col -l/tmp/col.GGWOSN

        """,
    }
  })
}

test "sites that run side by side, and graceful reloads, aren't a crash loop" with scenarios {
  with_supervisor(() => {
    var workers: List<Worker> = [
      Worker { command: "col --site=north", from: 0, until: 100_200 },
      Worker { command: "col --site=north", from: 101_000, until: 200_200 },
      Worker { command: "col --site=north", from: 201_600 },
      Worker { command: "col --site=south", from: 0, until: 100_800 },
      Worker { command: "col --site=south", from: 101_600, until: 299_600 },
      Worker { command: "col --site=south", from: 301_000 },
      Worker { command: "col --site=east", from: 0, until: 199_600 },
      Worker { command: "col --site=east", from: 201_000, until: 300_200 },
      Worker { command: "col --site=east", from: 301_600 },
    ]

    reloads = List.filled_by(7, n => (n + 1) * 60_000 + 1200)
    workers.append(succession(_ => "web", reloads, delay: -1200))
    expect report_on(workers, 8m) == CommandResult {
      stdout: """
        Watched sup (pid 1) for 8m00s from 2027-01-07T00:00:00Z.
        Counts are minimums. Samples were up to 0.20s apart, and a shorter life can go unseen.

        ALIVE  RESTARTS  PLANNED      UP  THIS RUN  LONGEST  ROLE
            1       >=2      >=0   99.3%     2m58s    3m19s  col --site=east
            1       >=2      >=0   99.4%     4m38s    4m38s  col --site=north
            1       >=2      >=0   99.4%     2m59s    3m17s  col --site=south
            1       >=0      >=0  100.0%     1m00s    1m01s  web

        No suspicious patterns.

        """,
    }
  })
}

test "sites that are all stopped, and started from a new folder, aren't a crash loop"
    with scenarios {
  with_supervisor(() => {
    workers = [
      Worker { command: "/opt/v1/col --site=north", from: 0, until: 10_000, age: 500 },
      Worker { command: "/opt/v1/col --site=north", from: 10_200, until: 35_000, age: 150 },
      Worker { command: "/opt/v1/col --site=north", from: 35_200, until: 100_000, age: 150 },
      Worker { command: "/opt/v1/col --site=south", from: 0, until: 101_000, age: 500 },
      Worker { command: "/opt/v2/col --site=north", from: 105_000 },
      Worker { command: "/opt/v2/col --site=south", from: 106_000, until: 200_000 },
      Worker { command: "/opt/v2/col --site=south", from: 200_200, age: 150 },
    ]

    expect report_on(workers, 5m, "--maintenance 2027-01-07T00:01:30Z/30s") == CommandResult {
      stdout: """
        Watched sup (pid 1) for 5m00s from 2027-01-07T00:00:00Z.
        Counts are minimums. Samples were up to 0.20s apart, and a shorter life can go unseen.

        ALIVE  RESTARTS  PLANNED     UP  THIS RUN  LONGEST  ROLE
            0       >=2      >=0  33.1%      down    1m04s  /opt/v1/col --site=north
            0       >=0      >=0  33.6%      down    1m41s  /opt/v1/col --site=south
            1       >=0      >=0  65.0%     3m15s    3m15s  /opt/v2/col --site=north
            1       >=1      >=0  64.5%     1m39s    1m39s  /opt/v2/col --site=south

        No suspicious patterns.

        """,
    }
  })
}

test "a watch that ends partway through a pool's reload counts no restart" with scenarios {
  with_supervisor(() => {
    workers = [
      Worker { command: "col", from: 0, until: 31_600, age: 30_000 },
      Worker { command: "col", from: 30_000 },
      Worker { command: "col", from: 0, until: 33_600, age: 30_000 },
      Worker { command: "col", from: 32_000 },
      Worker { command: "col", from: 0, until: 35_600, age: 30_000 },
      Worker { command: "col", from: 34_000 },
      Worker { command: "col", from: 0, until: 37_600, age: 30_000 },
      Worker { command: "col", from: 36_000 },
      Worker { command: "col", from: 0, age: 30_000 },
      Worker { command: "col", from: 38_000 },
      Worker { command: "col", from: 0, age: 30_000 },
    ]

    expect report_on(workers, 38_800ms) == CommandResult {
      stdout: """
        Watched sup (pid 1) for 38.8s from 2027-01-07T00:00:00Z.
        Counts are minimums. Samples were up to 0.20s apart, and a shorter life can go unseen.

        ALIVE  RESTARTS  PLANNED      UP  THIS RUN  LONGEST  ROLE
            7       >=0      >=0  100.0%     0.80s    1m08s  col

        No suspicious patterns.

        """,
    }
  })
}

test "a watch that begins partway through a pool's reload counts no restart" with scenarios {
  with_supervisor(() => {
    workers = [
      Worker { command: "col", from: 0, until: 1000, age: 60_600 },
      Worker { command: "col", from: 0, age: 600 },
      Worker { command: "col", from: 0, until: 3000, age: 60_600 },
      Worker { command: "col", from: 1400 },
      Worker { command: "col", from: 0, until: 5000, age: 60_600 },
      Worker { command: "col", from: 3400 },
      Worker { command: "col", from: 0, until: 7000, age: 60_600 },
      Worker { command: "col", from: 5400 },
      Worker { command: "col", from: 0, until: 9000, age: 60_600 },
      Worker { command: "col", from: 7400 },
      Worker { command: "col", from: 0, until: 11_000, age: 60_600 },
      Worker { command: "col", from: 9400 },
    ]

    expect report_on(workers, 40s) == CommandResult {
      stdout: """
        Watched sup (pid 1) for 40.0s from 2027-01-07T00:00:00Z.
        Counts are minimums. Samples were up to 0.20s apart, and a shorter life can go unseen.

        ALIVE  RESTARTS  PLANNED      UP  THIS RUN  LONGEST  ROLE
            6       >=0      >=0  100.0%     30.6s    1m11s  col

        No suspicious patterns.

        """,
    }
  })
}

test "sites are told apart as never seen, still short and short for a while" with scenarios {
  with_supervisor(() => {
    workers = [
      Worker { command: "col --site=north", from: 0, until: 100_000, age: 5000 },
      Worker { command: "col --site=south", from: 0, until: 30_000, age: 5000 },
      Worker { command: "col --site=east", from: 0, until: 50_000, age: 5000 },
      Worker { command: "col --site=south", from: 50_000, until: 150_000 },
      Worker { command: "col --site=east", from: 53_000, until: 108_000 },
      Worker { command: "col --site=east", from: 111_000, until: 166_000 },
      Worker { command: "col --site=east", from: 169_000, until: 224_000 },
      Worker { command: "col --site=south", from: 185_000 },
      Worker { command: "col --site=east", from: 227_000, until: 282_000 },
      Worker { command: "col --site=east", from: 285_000 },
    ]

    sites = ["south", "north", "east", "west"].map(site => "--expect 'col --site={site}'").join(" ")
    expect report_on(workers, 5m, sites) == CommandResult {
      exit_code: 1,
      stdout: """
        Watched sup (pid 1) for 5m00s from 2027-01-07T00:00:00Z.
        Counts are minimums. Samples were up to 0.20s apart, and a shorter life can go unseen.

        ALIVE  RESTARTS  PLANNED     UP  THIS RUN  LONGEST  ROLE
            1       >=5      >=0  94.6%     15.0s    54.8s  col --site=east
            0       >=0      >=0  33.2%      down    1m44s  col --site=north
            1       >=2      >=0  81.5%     1m55s    1m55s  col --site=south

        Suspicious patterns:
        - Never seen: col --site=west
          Short for at least 5m00s in 1 outage, with as few as 0 of 1 alive. The latest began at 2027-01-07T00:00:00Z.
        - Still short: col --site=north
          Short for at least 3m20s in 1 outage, with as few as 0 of 1 alive. The latest began at 2027-01-07T00:01:40Z.
        - Was short: col --site=south
          Short for at least 54.6s in 2 outages, with as few as 0 of 1 alive. The latest began at 2027-01-07T00:02:30Z.
        - Dies at a fixed age: col --site=east
          At least 5 deaths at ages from 54.8s to 55.0s, the latest at 2027-01-07T00:04:42Z.

        """,
    }

    expect report_on(workers, 5m, "{sites} --json") == CommandResult {
      exit_code: 1,
      stdout: `{"supervisor_pid":1,"supervisor_name":"sup","start":"2027-01-07T00:00:00.000Z",`
        + `"watched":300,"longest_gap":0.2,"roles":[`
        + `{"role":"col --site=east","alive":1,"min_restarts":5,"min_planned":0,`
        + `"min_uptime":284,"this_run":15,"longest_run":54.8,"lines":[[103,105,106,107,109,110]]},`
        + `{"role":"col --site=north","alive":0,"min_restarts":0,"min_planned":0,`
        + `"min_uptime":99.8,"longest_run":104.8,"lines":[[101]]},`
        + `{"role":"col --site=south","alive":1,"min_restarts":2,"min_planned":0,`
        + `"min_uptime":244.6,"this_run":115,"longest_run":115,"lines":[[102,104,108]]}],`
        + `"findings":[{"kind":"never_seen","pattern":"col --site=west","expected":1,"fewest":0,`
        + `"outages":[{"start":"2027-01-07T00:00:00.000Z","min_length":300}]},`
        + `{"kind":"still_short","pattern":"col --site=north","expected":1,"fewest":0,`
        + `"outages":[{"start":"2027-01-07T00:01:40.000Z","min_length":200}]},`
        + `{"kind":"was_short","pattern":"col --site=south","expected":1,"fewest":0,`
        + `"outages":[{"start":"2027-01-07T00:00:30.000Z","min_length":19.8},`
        + `{"start":"2027-01-07T00:02:30.000Z","min_length":34.8}]},`
        + `{"kind":"fixed_age","role":"col --site=east",`
        + `"deaths":{"count":5,"youngest":54.8,"oldest":55,"latest":"2027-01-07T00:04:42.000Z"}}]}`
        + "\n",
    }
  })
}

test "a pool has an outage if it's short for just the grace, and not for less" with scenarios {
  with_supervisor(() => {
    workers = [
      Worker { command: "col", from: 0, age: 5000 },
      Worker { command: "col", from: 0, until: 40_000, age: 5000 },
      Worker { command: "col", from: 50_000, until: 140_000 },
      Worker { command: "col", from: 150_200, until: 296_000, age: 100 },
    ]

    expect report_on(workers, 5m, "--expect 2:col --expect col") == CommandResult {
      exit_code: 1,
      stdout: """
        Watched sup (pid 1) for 5m00s from 2027-01-07T00:00:00Z.
        Counts are minimums. Samples were up to 0.20s apart, and a shorter life can go unseen.

        ALIVE  RESTARTS  PLANNED      UP  THIS RUN  LONGEST  ROLE
            1       >=2      >=0  100.0%     5m05s    5m05s  col

        Suspicious patterns:
        - Was short: col
          Short for at least 10.0s in 1 outage, with as few as 1 of 2 alive. The latest began at 2027-01-07T00:02:20Z.

        """,
    }
  })
}

test "an upgrade that overruns is an outage from the period's end" with scenarios {
  with_supervisor(() => {
    workers = List.filled(3, Worker { command: "col", from: 0, until: 70_000, age: 5000 }) + [
      Worker { command: "broker", from: 0, until: 55_000, age: 5000 },
      Worker { command: "col", from: 100_000 },
      Worker { command: "col", from: 100_000 },
      Worker { command: "broker", from: 128_000 },
      Worker { command: "col", from: 165_000 },
    ]

    options = "--expect 3:col --expect broker --maintenance 2027-01-07T00:01:00Z/1m"
    expect report_on(workers, 5m, options) == CommandResult {
      exit_code: 1,
      stdout: """
        Watched sup (pid 1) for 5m00s from 2027-01-07T00:00:00Z.
        Counts are minimums. Samples were up to 0.20s apart, and a shorter life can go unseen.

        ALIVE  RESTARTS  PLANNED     UP  THIS RUN  LONGEST  ROLE
            1       >=1      >=1  75.6%     2m52s    2m52s  broker
            3       >=3      >=3  89.9%     2m15s    3m20s  col

        Suspicious patterns:
        - Was short: col
          Short for at least 44.8s in 1 outage, with as few as 2 of 3 alive. The latest began at 2027-01-07T00:02:00Z.

        """,
    }

    expect report_on(workers, 5m, "{options} --grace 45s") == CommandResult {
      stdout: """
        Watched sup (pid 1) for 5m00s from 2027-01-07T00:00:00Z.
        Counts are minimums. Samples were up to 0.20s apart, and a shorter life can go unseen.

        ALIVE  RESTARTS  PLANNED     UP  THIS RUN  LONGEST  ROLE
            1       >=1      >=1  75.6%     2m52s    2m52s  broker
            3       >=3      >=3  89.9%     2m15s    3m20s  col

        No suspicious patterns.

        """,
    }
  })
}

test "a roster isn't met by a wrapper, a parent's forks or an ignored process" with scenarios {
  with_supervisor(() => {
    workers = [
      Worker { command: "/opt/bin/up --token=a1", from: 0, until: 60_000, age: 5000 },
      Worker { command: "web", from: 0, until: 90_000, age: 5000 },
      Worker {
        command: "sh -c sleep 35; exec col --site=north",
        from: 0,
        age: 5000,
        exec: (30_000, "col --site=north"),
      },
      Worker { command: "col --check", from: 0, age: 5000 },
      Worker { command: "web", from: 0, age: 4000, is_fork: true },
      Worker { command: "web", from: 0, age: 4000, is_fork: true },
      Worker { command: "/opt/bin/up --token=b2", from: 61_000 },
    ]

    write_file("fleet.roster", "# The roof\nup\n\n  2:web (fork)  \r\nweb\ncol\n")
    options = "--roster fleet.roster --expect 2:up --ignore 'col --check'"
    expect report_on(workers, 2m, options) == CommandResult {
      exit_code: 1,
      stdout: """
        Watched sup (pid 1) for 2m00s from 2027-01-07T00:00:00Z.
        Counts are minimums. Samples were up to 0.20s apart, and a shorter life can go unseen.

        ALIVE  RESTARTS  PLANNED      UP  THIS RUN  LONGEST  ROLE
            0       >=0      >=0   49.8%      down    1m04s  /opt/bin/up --token=a1
            1       >=0      >=0   49.1%     59.0s    59.0s  /opt/bin/up --token=b2
            1       >=0      >=0   75.0%     1m30s    1m30s  col --site=north
            0       >=0      >=0   74.8%      down    1m34s  web
            2       >=0      >=0  100.0%     2m04s    2m04s  web (fork)

        Suspicious patterns:
        - Still short: up
          Short for at least 2m00s in 1 outage, with as few as 0 of 2 alive. The latest began at 2027-01-07T00:00:00Z.
        - Still short: web
          Short for at least 30.0s in 1 outage, with as few as 0 of 1 alive. The latest began at 2027-01-07T00:01:30Z.
        - Was short: col
          Short for at least 29.8s in 1 outage, with as few as 0 of 1 alive. The latest began at 2027-01-07T00:00:00Z.

        """,
    }
  })
}

test "a short watch can't hide a mistyped pattern" with scenarios {
  with_supervisor(() => {
    expect report_on([], 5s, "--expect col") == CommandResult {
      exit_code: 1,
      stdout: """
        Watched sup (pid 1) for 5.00s from 2027-01-07T00:00:00Z.
        Counts are minimums. Samples were up to 0.20s apart, and a shorter life can go unseen.

        No descendants were seen.

        Suspicious patterns:
        - Never seen: col
          Short for at least 5.00s in 1 outage, with as few as 0 of 1 alive. The latest began at 2027-01-07T00:00:00Z.

        """,
    }
  })
}

test "a watch and its journal find the same outage, with each roster in its turn" with scenarios {
  with_supervisor(() => {
    write_file("first", "collector south")
    write_file("second", "collector east\n2:collector")
    options = "--roster first --roster second --expect \u{1b}[2J --repeats 99"
    spawn(11, "collector north")
    spawn(12, "collector west")
    recorder = start_command("record 10 journal --for 40s")
    watcher = start_command("watch 10 --for 40s {options}")
    wait(7100ms)
    end(12)
    wait(21s)
    spawn(13, "collector west")
    expect watcher.wait_for_exit(1m) == 1 and recorder.wait_for_exit(1m) == 0
    expect run_command("report journal {options}")
      == CommandResult { exit_code: 1, stdout: watcher.stdout() }

    whole_watch = "  Short for at least 40.0s in 1 outage, with as few as 0 of 1 alive. "
      + "The latest began at 2027-03-01T09:00:00Z."
    expect watcher.stdout().cut_text("patterns:\n").1 == """
      - Never seen: \u{fffd}[2J
      {whole_watch}
      - Never seen: collector south
      {whole_watch}
      - Never seen: collector east
      {whole_watch}
      - Was short: collector
        Short for at least 20.8s in 1 outage, with as few as 1 of 2 alive. The latest began at 2027-03-01T09:00:07Z.

      """
  })
}

test "a bad expectation gives no report, and is refused before any sampling" with scenarios {
  (options, message) = each(
    ("--roster bad.roster", "line 3 of the roster bad.roster must be"),
    ("--expect col --roster empty.roster", "the roster empty.roster expects nothing"),
    ("--roster absent.roster", "absent.roster"),
    ("--expect 0:col", "a count of at least 1"),
    ("--expect ''", "a pattern that isn't empty"),
    ("--expect col --grace 0s", "more than 0s"),
  )
  with_supervisor(() => {
    write_file("bad.roster", "col\n# spare\n0:broker\n")
    write_file("empty.roster", "# col\n")
    for result in [report_on([], 5s, options), run_command("watch 77 {options}")] {
      expect result.exit_code == 2 and result.stdout == "" and result.stderr.contains(message)
    }
  })
}

// A collector that crashed five times, and was mended after 3m20s.
fn mended() -> List<Worker> {
  var workers: List<Worker> = [
    Worker { command: "broker", from: 0, age: 5000 },
    Worker { command: "migrate", from: 0, until: 20_000, age: 1000 },
    Worker { command: "col --site=a", from: 0, until: 40_200 },
  ]

  for n in 1..=5 {
    until: Int? = if n < 5 { n * 40_000 + 40_200 } else { none }
    workers.push(Worker { command: "col --site=a", from: n * 40_000 + 600, until, age: 100 })
  }

  workers
}

test "a crash loop that was mended before the window raises no finding" with scenarios {
  with_supervisor(() => {
    expect report_on(mended(), 10m, "--last 5m") == CommandResult {
      stdout: """
        Watched sup (pid 1) for 5m00s from 2027-01-07T00:05:00Z.
        Counts are minimums. Samples were up to 0.20s apart, and a shorter life can go unseen.

        ALIVE  RESTARTS  PLANNED      UP  THIS RUN  LONGEST  ROLE
            1       >=0      >=0  100.0%    10m05s   10m05s  broker
            1       >=0      >=0  100.0%     6m39s    6m39s  col --site=a

        No suspicious patterns.

        """,
    }
  })
}

test "a restart counts only if the process that died was last seen in the window" with scenarios {
  with_supervisor(() => {
    expect report_on(mended(), 10m, "--last 8m") == CommandResult {
      exit_code: 1,
      stdout: """
        Watched sup (pid 1) for 8m00s from 2027-01-07T00:02:00Z.
        Counts are minimums. Samples were up to 0.20s apart, and a shorter life can go unseen.

        ALIVE  RESTARTS  PLANNED      UP  THIS RUN  LONGEST  ROLE
            1       >=0      >=0  100.0%    10m05s   10m05s  broker
            1       >=3      >=0   99.6%     6m39s    6m39s  col --site=a

        Suspicious patterns:
        - Dies at a fixed age: col --site=a
          At least 3 deaths at ages from 39.5s to 39.7s, the latest at 2027-01-07T00:03:20Z.

        """,
    }

    expect report_on(mended(), 10m, "--last 479800ms") == CommandResult {
      stdout: """
        Watched sup (pid 1) for 7m59s from 2027-01-07T00:02:00Z.
        Counts are minimums. Samples were up to 0.20s apart, and a shorter life can go unseen.

        ALIVE  RESTARTS  PLANNED      UP  THIS RUN  LONGEST  ROLE
            1       >=0      >=0  100.0%    10m05s   10m05s  broker
            1       >=2      >=0   99.7%     6m39s    6m39s  col --site=a

        No suspicious patterns.

        """,
    }
  })
}

test "a window that's no shorter than the watch changes nothing" with scenarios {
  with_supervisor(() => {
    expect report_on(mended(), 10m, "--last 1h") == CommandResult {
      exit_code: 1,
      stdout: """
        Watched sup (pid 1) for 10m00s from 2027-01-07T00:00:00Z.
        Counts are minimums. Samples were up to 0.20s apart, and a shorter life can go unseen.

        ALIVE  RESTARTS  PLANNED      UP  THIS RUN  LONGEST  ROLE
            1       >=0      >=0  100.0%    10m05s   10m05s  broker
            1       >=5      >=0   99.5%     6m39s    6m39s  col --site=a
            0       >=0      >=0    3.3%      down    20.8s  migrate

        Suspicious patterns:
        - Dies at a fixed age: col --site=a
          At least 5 deaths at ages from 39.5s to 40.2s, the latest at 2027-01-07T00:03:20Z.

        """,
    }

    (last, layout) = (each("10m", "600001ms", "999999h"), each("", "--json"))
    expect report_on(mended(), 10m, "--last {last} {layout}") == report_on(mended(), 10m, layout)
  })
}

test "an outage that ends in the window is reported in full, and an earlier one isn't"
    with scenarios {
  with_supervisor(() => {
    workers = [
      Worker { command: "broker", from: 0, until: 100_000, age: 5000 },
      Worker { command: "col", from: 0, until: 30_000, age: 4000 },
      Worker { command: "col", from: 60_000, until: 235_000 },
      Worker { command: "col", from: 244_000 },
      Worker { command: "col", from: 0, until: 40_000, age: 3000 },
      Worker { command: "col", from: 55_000, until: 170_000 },
      Worker { command: "col", from: 185_000 },
      Worker { command: "up", from: 0, until: 20_000, age: 2000 },
      Worker { command: "up", from: 50_000 },
    ]

    options = "--expect 2:col --expect broker --expect up --last 2m"
    expect report_on(workers, 5m, options) == CommandResult {
      exit_code: 1,
      stdout: """
        Watched sup (pid 1) for 2m00s from 2027-01-07T00:03:00Z.
        Counts are minimums. Samples were up to 0.20s apart, and a shorter life can go unseen.

        ALIVE  RESTARTS  PLANNED      UP  THIS RUN  LONGEST  ROLE
            2       >=1      >=0  100.0%     56.0s    2m54s  col
            1       >=0      >=0  100.0%     4m10s    4m10s  up

        Suspicious patterns:
        - Still short: broker
          Short for at least 3m20s in 1 outage, with as few as 0 of 1 alive. The latest began at 2027-01-07T00:01:40Z.
        - Was short: col
          Short for at least 14.8s in 1 outage, with as few as 1 of 2 alive. The latest began at 2027-01-07T00:02:50Z.

        """,
    }

    expect report_on(workers, 5m, "{options} --json") == CommandResult {
      exit_code: 1,
      stdout: `{"supervisor_pid":1,"supervisor_name":"sup","start":"2027-01-07T00:03:00.000Z",`
        + `"watched":120,"longest_gap":0.2,"roles":[`
        + `{"role":"col","alive":2,"min_restarts":1,"min_planned":0,`
        + `"min_uptime":120,"this_run":56,"longest_run":174.8,"lines":[[103,104],[107]]},`
        + `{"role":"up","alive":1,"min_restarts":0,"min_planned":0,`
        + `"min_uptime":120,"this_run":250,"longest_run":250,"lines":[[109]]}],`
        + `"findings":[{"kind":"still_short","pattern":"broker","expected":1,"fewest":0,`
        + `"outages":[{"start":"2027-01-07T00:01:40.000Z","min_length":200}]},`
        + `{"kind":"was_short","pattern":"col","expected":2,"fewest":1,`
        + `"outages":[{"start":"2027-01-07T00:02:50.000Z","min_length":14.8}]}]}`
        + "\n",
    }
  })
}

test "PLANNED and LONGEST cover only the window's processes" with scenarios {
  with_supervisor(() => {
    workers = [
      Worker { command: "col", from: 0, until: 30_000, age: 1000 },
      Worker { command: "col", from: 30_600, until: 70_000, age: 100 },
      Worker { command: "col", from: 70_600, until: 130_000, age: 100 },
      Worker { command: "col", from: 130_600, until: 131_600, age: 100 },
      Worker { command: "col", from: 132_000, until: 133_000 },
      Worker { command: "col", from: 133_600, until: 134_600, age: 100 },
      Worker { command: "col", from: 135_000, until: 200_000 },
      Worker { command: "col", from: 200_600, age: 100 },
    ]

    periods = "--maintenance 2027-01-07T00:00:20Z/20s --maintenance 2027-01-07T00:03:10Z/20s"
    expect report_on(workers, 4m, "{periods} --last 2m") == CommandResult {
      exit_code: 1,
      stdout: """
        Watched sup (pid 1) for 2m00s from 2027-01-07T00:02:00Z.
        Counts are minimums. Samples were up to 0.20s apart, and a shorter life can go unseen.

        ALIVE  RESTARTS  PLANNED     UP  THIS RUN  LONGEST  ROLE
            1       >=5      >=1  97.2%     39.5s    1m04s  col

        Suspicious patterns:
        - Crashes at startup: col
          At least 3 deaths at ages from 0.80s to 1.10s, the latest at 2027-01-07T00:02:14Z.

        """,
    }

    expect report_on(workers, 4m, "--last 30s").stdout.contains("100.0%     39.5s    39.5s  col\n")
  })
}

test "a window can be empty, or shorter than a millisecond, but not 0s" with scenarios {
  with_supervisor(() => {
    expect report_on(mended()[1..3], 10m, "--last 1m").stdout.contains("No descendants were seen.")
    expect report_on(mended(), 10m, "--last 500us").stdout.contains("-    10m05s   10m05s  broker")
    for result in [report_on([], 5s, "--last 0s"), run_command("watch 77 --last 0s")] {
      expect result.exit_code == 2
        and result.stdout == ""
        and result.stderr.contains("more than 0s")
    }
  })
}

test "a watch has the same window as its journal" with scenarios {
  with_supervisor(() => {
    spawn(11, "collector --site north")
    spawn(20, "collector --site south --run-id 20")
    recorder = start_command("record 10 journal --for 130s")
    watcher = play_crash_loop("watch 10 --for 130s --last 1m --json")
    expect watcher.wait_for_exit(1s) == 0 and recorder.wait_for_exit(1s) == 0
    expect watcher.stdout().contains(`"watched":60,`)
    expect watcher.stdout().contains(`"lines":[[21,22,23]]`)
    expect run_command("report journal --last 1m --json").stdout.cut_text("watched").1
      == watcher.stdout().cut_text("watched").1
  })
}

test "a worker can't put escape codes in a report" with scenarios {
  with_supervisor(() => {
    observer = start_command("watch 10 --for 5s")
    for pid in 20..24 {
      if pid > 20 { end(pid - 1) }
      spawn(pid, "uploader \u{1b}[2J")
      wait(1050ms)
    }

    expect observer.wait_for_exit(5s) == 1
    expect observer.stdout().count("uploader \u{fffd}[2J") == 2
  })
}

test "a watch says how many processes it isn't allowed to see" with scenarios {
  with_supervisor(() => {
    spawn(11, "collector")
    main_host().edit_disk(disk => disk.denied = ["/proc/11/stat"])
    result = run_command("watch 10 --for 1s")
    expect result.stderr == "greenlight: this user can't see 1 of the machine's processes\n"
  })
}

test "a watch ends by itself when its time is up" with scenarios {
  with_supervisor(() => {
    result = run_command("watch 10 --for 3s --interval 2s")
    expect result.exit_code == 0 and result.stdout.contains("for 3.00s")
    expect result.stdout.contains("No descendants were seen.")
  })
}

test "a watch ends when the supervisor does, even if its ID is used again" with scenarios {
  with_supervisor(() => {
    observer = start_command("watch 10")
    wait(1100ms)
    spawn(supervisor, "stranger", parent: 1)
    spawn(11, "helper")
    expect observer.wait_for_exit(1s) == 0
    expect observer.stderr() == "greenlight: the supervisor has exited, so the watch is over\n"
    expect observer.stdout().contains("No descendants were seen.")
  })
}

test "samples that fail are skipped, and the gap is reported" with scenarios {
  with_supervisor(() => {
    spawn(11, "collector")
    observer = start_command("watch 10 --for 5s")
    wait(1100ms)
    write_file("/proc/12/stat", "nonsense")
    wait(2s)
    end(12)
    expect observer.wait_for_exit(5s) == 0
    expect observer.stderr().count("skipping samples") == 1
    expect observer.stdout().contains("up to 2.20s apart")
  })
}

test "mistakes on the command line are refused" with scenarios {
  with_supervisor(() => {
    expect run_command("watch 77")
      == CommandResult { exit_code: 2, stderr: "greenlight: no running process has the ID 77\n" }
    expect run_command("watch 10 --maintenance tonight").stderr.contains("START/END")
    for arguments in ["", "watch", "watch 0", "watch 10 --interval 1ms", "watch 10 --for 0s"] {
      expect run_command(arguments).exit_code == 2
    }
  })
}
