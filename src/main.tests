// These tests run the real main on a simulated machine, whose /proc they write. This file has the
// helpers for that, and the tests of watching. Each other subject has a main_*.tests of its own.
import json
import unix { Process }
import server/scenarios {
  CommandResult, HostProcess, main_host, run_command, start_command, wait, write_file,
}
import ./helpers { Worker, sampled, stat_line, succession }

const supervisor = 10

fn now() -> Int {
  main_host().run_function(() => Process.read_clock(:since_boot) / 1_000_000)
}

pub fn spawn(pid: Int, command: Str, parent: Int = supervisor) { show(pid, command, now(), parent) }

fn show(pid: Int, command: Str, started: Int, parent: Int = supervisor, stack: Int = 0x7000) {
  write_file("/proc/{pid}/cmdline", command.replace(" ", "\u{0}") + "\u{0}")
  write_file("/proc/{pid}/stat", stat_line(pid, command.cut(' ').0, parent, started, stack: stack))
}

pub fn end(pid: Int) { scenarios.remove_file("/proc/{pid}/stat") }

pub fn with_supervisor(scene: fn()) {
  scenarios.run(main, autostart: false, () => {
    spawn(supervisor, "supervisord", parent: 1)
    scene()
  })
}

// Two collectors, of which one is reborn every forty seconds, three times.
pub fn play_crash_loop(arguments: Str) -> HostProcess {
  spawn(11, "collector --site north")
  spawn(20, "collector --site south --run-id 20")
  observer = start_command(arguments)
  wait(100ms)
  for pid in 20..23 {
    wait(40s)
    end(pid)
    spawn(pid + 1, "collector --site south --run-id {pid + 1}")
  }

  wait(10s)
  observer
}

// Four uploaders follow one another, a second apart. `words_of` gives each one's arguments.
pub fn play_uploaders(arguments: Str, words_of: fn(Int) -> Text) -> HostProcess {
  observer = start_command(arguments)
  for pid in 20..24 {
    if pid > 20 { end(pid - 1) }
    spawn(pid, "uploader {words_of(pid)}")
    wait(1050ms)
  }

  observer
}

// It has no checksums, as in an earlier version, so that it can be written without the code that
// reads it.
pub fn journal_of(workers: [Worker], length: Duration) -> Text {
  (session, changes) = sampled(workers, length.ms())
  "{json.encode(session)}\n\{\"changes\":{json.encode(changes)}}\n"
}

pub fn report_on(workers: [Worker], length: Duration, options: Str = "") -> CommandResult {
  write_file("journal", journal_of(workers, length))
  run_command("report journal {options}".trim())
}

// A bash script, which has a subshell for 0.4 s in every 1.4 s.
pub fn shell_worker(subshells: Size) -> List<Worker> {
  script = Worker { command: "/bin/bash ./sub", from: 0, age: 500 }
  [script] + List.filled_by(subshells, n => {
    from = (n + 1) * 1400
    Worker { command: script.command, from, until: from + 400, is_fork: true }
  })
}

test "a watch that's ended by a signal reports a crash loop" with scenarios {
  with_supervisor(() => {
    observer = play_crash_loop("watch 10")
    observer.signal(each(:int, :term, :hup))
    expect observer.wait_for_exit(1s) == 1
    expect observer.stderr() == ""
    expect observer.stdout() == """
      Watched supervisord (pid 10) for 2m10s from 2027-03-01T09:00:00Z.
      Counts are minimums. Samples were up to 0.20s apart, and a shorter life can go unseen.

      ALIVE  RESTARTS  PLANNED      UP  THIS RUN  LONGEST  ROLE
          1       >=0      >=0  100.0%     2m10s    2m10s  collector --site north
          1       >=3      >=0   99.7%     9.90s    40.0s  collector --site south --run-id *

      Suspicious patterns:
      - Dies at a fixed age: collector --site south --run-id *
        At least 3 deaths at ages from 39.9s to 40.2s, the latest at 2027-03-01T09:02:00Z.

      """
  })
}

test "a wrapper's wait isn't its program's uptime, or a part of its age" with scenarios {
  with_supervisor(() => {
    observer = start_command("watch 10 --for 44s")
    wait(100ms)
    for pid in 20..24 {
      started = now()
      spawn(pid, "wait-for broker")
      wait(10s)
      show(pid, "collector north", started, stack: 0x8000)
      wait(1s)
      end(pid)
    }

    expect observer.wait_for_exit(1s) == 1
    expect observer.stdout().cut_text("ROLE\n").1 == """
          1       >=3      >=0  7.2%     0.80s    0.80s  collector north

      Suspicious patterns:
      - Crashes at startup: collector north
        At least 3 deaths at ages from 0.80s to 1.20s, the latest at 2027-03-01T09:00:33Z.

      """
  })
}

test "--json gives a watch's roles and findings as JSON" with scenarios {
  with_supervisor(() => {
    observer = play_crash_loop("watch 10 --for 130s --json")
    expect observer.wait_for_exit(1s) == 1
    expect observer.stdout()
      == `{"supervisor_pid":10,"supervisor_name":"supervisord","start":"2027-03-01T09:00:00.005302Z",`
        + `"watched":130,"longest_gap":0.2,"roles":[`
        + `{"role":"collector --site north","alive":1,"min_restarts":0,"min_planned":0,`
        + `"min_uptime":130,"this_run":130,"longest_run":130,"lines":[[11]]},`
        + `{"role":"collector --site south --run-id *","alive":1,"min_restarts":3,"min_planned":0,`
        + `"min_uptime":129.7,"this_run":9.9,"longest_run":40,"lines":[[20,21,22,23]]}],`
        + `"findings":[{"kind":"fixed_age","role":"collector --site south --run-id *",`
        + `"deaths":{"count":3,"youngest":39.9,"oldest":40.2,"latest":"2027-03-01T09:02:00.205302Z"}}]}`
        + "\n"
  })
}

test "restarts in a maintenance period are counted, but raise no finding" with scenarios {
  with_supervisor(() => {
    observer = play_crash_loop("watch 10 --for 130s --maintenance 2027-03-01T09:01:00Z/2m")
    expect observer.wait_for_exit(1s) == 0
    expect observer.stdout().contains(">=3      >=2")
    expect observer.stdout().ends_with("No suspicious patterns.\n")
  })
}

test "--depth leaves out a worker's helpers" with scenarios {
  with_supervisor(() => {
    spawn(11, "collector")
    spawn(12, "curl", parent: 11)
    expect run_command("watch 10 --for 1s").stdout.contains("curl")
    shallow = run_command("watch 10 --for 1s --depth 1").stdout
    expect shallow.contains("collector") and not shallow.contains("curl")
  })
}

test "the operator can say what's volatile, and what to leave out" with scenarios {
  with_supervisor(() => {
    observer =
      start_command("watch 10 --for 3s --volatile --port --volatile-word job* --ignore sleep")
    spawn(11, "sleep 5")
    spawn(12, "uploader --port 41000 job81")
    wait(1100ms)
    end(12)
    spawn(13, "uploader --port 39000 job17")
    expect observer.wait_for_exit(5s) == 0
    expect observer.stdout().contains(">=1") and not observer.stdout().contains("sleep")
    expect observer.stdout().contains("uploader --port * job*\n")
  })
}

test "a role can crash at startup and keep restarting at other ages too" with scenarios {
  with_supervisor(() => {
    jobs = ["Qk3x", "b7Tw", "Zp0c", "m2Lw", "xY41", "aa9R", "Hn5e"]
    deaths = [3000, 23_000, 27_000, 74_000, 77_000, 88_000]
    workers = succession(n => "up /tmp/job.{jobs[n]}", deaths, delay: 50, age: 500)
    expect report_on(workers, 2m, "--volatile-word /tmp/job.* --startup 5s") == CommandResult {
      exit_code: 1,
      stdout: """
        Watched sup (pid 1) for 2m00s from 2027-01-07T00:00:00Z.
        Counts are minimums. Samples were up to 0.20s apart, and a shorter life can go unseen.

        ALIVE  RESTARTS  PLANNED     UP  THIS RUN  LONGEST  ROLE
            1       >=6      >=0  98.7%     31.9s    46.7s  up /tmp/job.*

        Suspicious patterns:
        - Crashes at startup: up /tmp/job.*
          At least 3 deaths at ages from 2.75s to 3.95s, the latest at 2027-01-07T00:01:17Z.
        - Keeps restarting: up /tmp/job.*
          At least 3 deaths at ages from 10.7s to 46.9s, the latest at 2027-01-07T00:01:28Z.

        """,
    }
  })
}

test "a shell worker's subshells can be left out without the worker" with scenarios {
  with_supervisor(() => {
    workers = shell_worker(subshells: 4)
    expect report_on(workers, 10s, "--ignore '/bin/bash ./sub (fork)'") == CommandResult {
      stdout: """
        Watched sup (pid 1) for 10.0s from 2027-01-07T00:00:00Z.
        Counts are minimums. Samples were up to 0.20s apart, and a shorter life can go unseen.

        ALIVE  RESTARTS  PLANNED      UP  THIS RUN  LONGEST  ROLE
            1       >=0      >=0  100.0%     10.5s    10.5s  /bin/bash ./sub

        No suspicious patterns.

        """,
    }
  })
}

test "a worker can't put escape codes in a report" with scenarios {
  with_supervisor(() => {
    observer = play_uploaders("watch 10 --for 5s", _ => "\u{1b}[2J")
    expect observer.wait_for_exit(5s) == 1
    expect observer.stdout().count("uploader \u{fffd}[2J") == 2
  })
}

test "a watch says how many processes it isn't allowed to see" with scenarios {
  with_supervisor(() => {
    spawn(11, "collector")
    main_host().edit_disk(disk => disk.denied = ["/proc/11/stat"])
    result = run_command("watch 10 --for 1s")
    expect result.stderr == "greenlight: this user can't see 1 of the machine's processes\n"
  })
}

test "a watch ends by itself when its time is up" with scenarios {
  with_supervisor(() => {
    result = run_command("watch 10 --for 3s --interval 2s")
    expect result.exit_code == 0 and result.stdout.contains("for 3.00s")
    expect result.stdout.contains("No descendants were seen.")
  })
}

test "a watch ends when the supervisor does, even if its ID is used again" with scenarios {
  with_supervisor(() => {
    observer = start_command("watch 10")
    wait(1100ms)
    spawn(supervisor, "stranger", parent: 1)
    spawn(11, "helper")
    expect observer.wait_for_exit(1s) == 0
    expect observer.stderr() == "greenlight: the supervisor has exited, so the watch is over\n"
    expect observer.stdout().contains("No descendants were seen.")
  })
}

test "samples that fail are skipped, and the gap is reported" with scenarios {
  with_supervisor(() => {
    spawn(11, "collector")
    observer = start_command("watch 10 --for 5s")
    wait(1100ms)
    write_file("/proc/12/stat", "nonsense")
    wait(2s)
    end(12)
    expect observer.wait_for_exit(5s) == 0
    expect observer.stderr().count("skipping samples") == 1
    expect observer.stdout().contains("up to 2.20s apart")
  })
}

test "mistakes on the command line are refused" with scenarios {
  with_supervisor(() => {
    expect run_command("watch 77")
      == CommandResult { exit_code: 2, stderr: "greenlight: no running process has the ID 77\n" }
    expect run_command("watch 10 --maintenance tonight").stderr.contains("START/END")
    for arguments in ["", "watch", "watch 0", "watch 10 --interval 1ms", "watch 10 --for 0s"] {
      expect run_command(arguments).exit_code == 2
    }
  })
}
