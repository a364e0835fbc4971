// Records journals with the real main, and reports on them.
import server/scenarios { CommandResult, main_host, run_command, start_command, wait, write_file }
import ./helpers { crashing }
import ./main { end, journal_of, play_crash_loop, spawn, with_supervisor }

test "a journal's report is the same as a watch's, and can be had while it's recorded"
    with scenarios {
  with_supervisor(() => {
    spawn(11, "collector --site north")
    spawn(20, "collector --site south --run-id 20")
    recorder = start_command("record 10 journal")
    watcher = play_crash_loop("watch 10")
    expect run_command("report journal").stdout.contains("Dies at a fixed age")

    watcher.signal(:term)
    recorder.signal(:term)
    expect watcher.wait_for_exit(1s) == 1 and recorder.wait_for_exit(1s) == 0
    expect run_command("report journal") == CommandResult { exit_code: 1, stdout: watcher.stdout() }

    // Maintenance can be declared after the fact.
    expect run_command("report journal --maintenance 2027-03-01T09:00:00Z/1h").exit_code == 0
  })
}

test "whatever fails while recording, the journal never shows a restart that didn't happen"
    with scenarios {
  with_supervisor(() => {
    spawn(11, "collector")
    simulate(() => {
      recorder = start_command("record 10 journal --interval 1s --for 12s")
      wait(2500ms)
      end(11)
      spawn(12, "collector")
      _ = recorder.wait_for_exit(1m)
    })

    if scenarios.read_file("journal") is not none {
      result = run_command("report journal")
      expect result.exit_code == 0 and not result.stdout.contains(">=2")
    }
  })
}

test "a slow disk doesn't hold up sampling" with scenarios {
  with_supervisor(() => {
    recorder = start_command("record 10 journal --for 20s")
    wait(1s)
    scenarios.set_disk_fault(:stalled("journal"))
    wait(10s)
    scenarios.set_disk_fault(:ok)
    expect recorder.wait_for_exit(1m) == 0
    expect run_command("report journal").stdout.contains("up to 0.20s apart")
  })
}

test "a full disk ends the recording" with scenarios {
  with_supervisor(() => {
    recorder = start_command("record 10 journal")
    wait(1s)
    main_host().edit_disk(disk => disk.free_bytes = 0)
    expect recorder.wait_for_exit(1h) == 2 and recorder.stderr().contains("full")
    expect run_command("report journal").exit_code == 0
  })
}

test "a journal that's rotated ends the recording, and its successor is left alone" with scenarios {
  with_supervisor(() => {
    recorder = start_command("record 10 journal")
    wait(1s)
    scenarios.remove_file("journal")
    write_file("journal", "")
    expect recorder.wait_for_exit(10s) == 2 and recorder.stderr().contains("changed")
    expect scenarios.read_file("journal") == ""
  })
}

test "a journal that already exists, is missing or is damaged gives an error" with scenarios {
  with_supervisor(() => {
    expect run_command("record 10 journal --for 1s") == CommandResult {}
    expect run_command("record 10 journal").stderr.contains("exists")
    expect run_command("report absent").exit_code == 2

    write_file("journal", (scenarios.read_file("journal") else "").replace("previous", "?"))
    damaged = run_command("report journal")
    expect damaged.exit_code == 2 and damaged.stdout.starts_with("Watched supervisord")
    expect damaged.stderr.contains("line 2 of the journal is damaged")
  })
}

test "a death in a torn last line is left out, with no error" with scenarios {
  with_supervisor(() => {
    torn = `{"changes":[{"previous":{"boot":518406000,"wall":"2027-01-07T00:00:06.000Z"},`
      + `"at":{"boot":518406200,"wall":"2027-01-07T00:00:06.200Z"},`
      + `"seen":[],"gone":[{"pid":102,"started":518403050}`
    write_file("journal", journal_of(crashing("col", [3000]), 5s) + torn)
    expect run_command("report journal") == CommandResult {
      stdout: """
        Watched sup (pid 1) for 5.00s from 2027-01-07T00:00:00Z.
        Counts are minimums. Samples were up to 0.20s apart, and a shorter life can go unseen.

        ALIVE  RESTARTS  PLANNED     UP  THIS RUN  LONGEST  ROLE
            1       >=1      >=0  95.0%     1.95s    3.30s  col

        No suspicious patterns.

        """,
    }
  })
}

test "losing the line with a death in it doesn't leave the worker alive" with scenarios {
  with_supervisor(() => {
    spawn(11, "sleep 7")
    recorder = start_command("record 10 journal --for 20s")
    wait(7100ms)
    end(11)
    expect recorder.wait_for_exit(1m) == 0
    expect run_command("report journal").stdout.contains("35.0%      down")

    lines = (scenarios.read_file("journal") else "").lines().map(line => copy line)
    write_file("journal", lines.filter(line => not line.contains(`"gone":[{`)).join("\n"))
    damaged = run_command("report journal")
    expect damaged.exit_code == 2 and damaged.stdout.contains("for 5.00s from")
    expect damaged.stderr.contains("line 4 of the journal is damaged")
  })
}

test "a journal that has its first batch twice is damaged there" with scenarios {
  with_supervisor(() => {
    spawn(11, "col")
    wait(5s)
    expect run_command("record 10 journal --for 10s") == CommandResult {}
    lines = (scenarios.read_file("journal") else "").lines().map(line => "{line}\n")
    write_file("journal", (lines[..2] + lines[1..]).join(""))
    expect run_command("report journal") == CommandResult {
      exit_code: 2,
      stdout: """
        Watched supervisord (pid 10) for 0.00s from 2027-03-01T09:00:05Z.
        Counts are minimums. Samples were up to 0.00s apart, and a shorter life can go unseen.

        ALIVE  RESTARTS  PLANNED  UP  THIS RUN  LONGEST  ROLE
            1       >=0      >=0   -     5.00s    5.00s  col

        No suspicious patterns.

        """,
      stderr: "greenlight: line 3 of the journal is damaged, so the report stops there\n",
    }
  })
}
