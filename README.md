# greenlight

greenlight finds the crash loops that an eager supervisor hides. A supervisor that restarts its workers
at once always says that they're running, even if one dies every forty seconds. greenlight samples that
supervisor's descendants from Linux's /proc, links each replacement to its predecessor, and reports each
role's real uptime with a list of suspicious patterns. It only looks, and it needs no root unless /proc is
mounted with `hidepid`.

## Try it

Build the program, start a shell that stands in for a supervisor, and watch it for 13 seconds:

    stet release -o out/greenlight
    sh -c 'for i in 1 2 3 4 5; do sleep 3; done' &
    out/greenlight watch $! --for 13s

The report looks like this, though your process ID and times will differ:

    Watched sh (pid 4799) for 13.0s from 2027-01-07T07:44:50Z.
    Counts are minimums. Samples were up to 0.21s apart, and a shorter life can go unseen.

    ALIVE  RESTARTS  PLANNED     UP  THIS RUN  LONGEST  ROLE
        1       >=4      >=0  94.1%     0.99s    2.81s  sleep 3

    Suspicious patterns:
    - Dies at a fixed age: sleep 3
      At least 4 deaths at ages from 2.80s to 3.01s, the latest at 2027-01-07T07:45:02Z.

A watch ends at Ctrl-C, after `--for`, or when the supervisor exits. The exit code is 0 if there are no
findings, 1 if there are some, and 2 if there was trouble. `--json` prints the report as JSON, and
`out/greenlight watch --help` lists all of the options.

For a long watch, record a journal. You can report on it at any time, even while it's being recorded, and
with different options each time:

    sh -c 'for i in 1 2 3 4 5; do sleep 1; done' &
    out/greenlight record $! today.journal
    out/greenlight report today.journal

Exit code 0 doesn't promise that all is well. In particular, a worker that dies and stays down raises no
finding unless you expect it. Read "Limits" before you rely on a green light.

## Reading a report

The table has a row for each *role*, which is a program with its stable arguments. Identical workers
that run side by side are one role, with a *line of succession* each. Each step along a line is a
restart, and a restart outside maintenance is a *crash*. A graceful reload, in which each new worker
starts beside the old one, is no restart.

| Column | What it shows |
|-|-|
| ALIVE | How many of the role's processes the last sample had |
| RESTARTS | How many restarts were seen. There may have been more |
| PLANNED | How many of those fell in maintenance |
| UP | The share of the watch in which the role was known to have a live process |
| THIS RUN | The age of the role's youngest live process, or "down" if it has none |
| LONGEST | The longest that one of its processes was known to run |

Each restart costs UP as much as one interval more than it really did. The last three columns leave out
the time that a process was seen to spend in a wrapper, as in `sh -c 'sleep 5; exec collector'`.

The findings come after the table:

| Pattern | What was seen at least 3 times (`--repeats`) |
|-|-|
| Crashes at startup | A death within 2s of starting (`--startup`) |
| Dies at a fixed age | A death at the same age, give or take 5% and the sampling |
| Waves that begin with | Roles dying within 2s of each other (`--wave-window`), too often for chance at a steady rate, with one role first |
| Roles that fail together | The same, with no role clearly first. A shorter `--interval` may show one |
| Keeps restarting | A crash that fits none of those |
| May be a crash loop | A *series* of processes that follow one another, with arguments or a title that change every run, or every few |

## Telling it about your fleet

### Planned restarts

Declare each maintenance period by its start, and its end or its length. Restarts in a period are
counted as PLANNED, and raise no finding. With a journal, you can declare one after the fact:

    out/greenlight report today.journal --maintenance 2027-01-07T02:00:00+01:00/30m

### Arguments that change

If an argument changes from run to run, name its option with `--volatile token`, or give its form with
`--volatile-word '/tmp/job.*'`. Until you do, each value makes a role of its own. These options are always
volatile: attempt, fd, nonce, parent-pid, pid, ppid, run-id, session-id, started-at and timestamp. An
option's value can begin with a dash only after an `=`.

### Helpers to leave out

A helper that a worker runs over and over looks like a crash loop, and so does a scheduled job. Leave it
out with `--ignore curl`, or give `watch` or `record` the option `--depth 1` to follow only the
supervisor's own children. A pattern is a program's name or a whole command, with `*` for any text.

A fork that runs no program of its own, such as a subshell, is a role apart that's marked `(fork)`. A
pattern that ends in ` (fork)` ignores just the forks that it matches, so
`--ignore '/bin/bash ./sub (fork)'` leaves out a shell worker's subshells and keeps the worker. Any other
pattern ignores forks and the rest alike.

### What should be running

`--expect 2:collector` wants at least two collectors alive, and `--expect broker` one broker. A roster
has one such expectation on each line:

    # The roof
    broker
    2:collector
    *collector --site=north*
    4:web (fork)

Give it to `watch` or `report` with `--roster roof.roster`. Its patterns are like those of `--ignore`,
except that one that ends in ` (fork)` counts only forks, and any other counts none. A process counts
whatever its role, and toward every expectation that it matches, but not if it's ignored. Once a wrapper
is seen to run its program, the time before that doesn't count.

Samples in a row that each had too few are a *shortfall*, which lasts from the first of them to the
last. Maintenance is cut out of it, and each piece that's left is an *outage* if it lasts 10s or more
(`--grace`). One outage is enough for a finding, which comes before the others:

    - Was short: collector
      Short for at least 39.6s in 2 outages, with as few as 1 of 2 alive. The latest began at 2027-01-07T00:01:40Z.

| Title | Kind in JSON | When |
|-|-|-|
| Never seen | `never_seen` | No process ever counted. There's no grace for that, so a mistyped pattern shows at once |
| Still short | `still_short` | No sample since the latest outage has had enough |
| Was short | `was_short` | One has |

With `--json`, the finding lists every outage's `start`, and its `min_length` in seconds.

## Asking whether anything is wrong now

A crash loop that was mended yesterday still gives exit code 1. To report on only the end of a watch,
give `report` or `watch` a length:

    out/greenlight report today.journal --last 15m

This *window* runs from 15 minutes before the last sample to that sample, and includes both ends.
A watch that's no longer than the window is reported whole.

- The first line gives the window's length and start, as do `watched` and `start` in JSON. The longest
  gap between samples is still the whole watch's.
- The roles have only the processes that were last seen in the window, and a role with none is left
  out. UP is a share of the window, while THIS RUN and LONGEST include those processes' earlier time.
- A restart counts, in the table and toward `--repeats`, only if the process that died was last seen in
  the window.
- An outage is reported if it ends in the window, and then in full. The sum and the fewest alive come
  from those outages alone. A worker that died before the window is "Still short", not "Never seen".

## Limits

These are the known ways in which a report can be wrong or incomplete.

### What a green light can miss

- A role that dies and stays down shows "down" in the table, but gives exit code 0 unless it's
  expected, since a finished job looks the same.
- A life between two samples goes unseen. A worker that's only ever sampled as a zombie is never seen
  either, so it gives exit code 0 unless it's expected.
- **A window ends at the last sample, however old that is.** If the recorder has stopped, the report
  stays the same, so check the start in its first line.
- A journal ends when the supervisor exits, and its report goes on showing the workers as they last were,
  with nothing to say that they're gone.
- A journal can end early without warning, if it has lost its end or its recorder was killed. It
  reads as a shorter watch, so check the length in the report's first line.
- A loop that's too slow to crash `--repeats` times within a short `--last` gets no finding.
- A loop's crashes can be split among roles that each have too few, if an undeclared value or a folder
  comes back, as in a rollback or a port that alternates. So they can if a volatile value sometimes begins
  with a dash, as in `--token -9fA`, and that splits the uptime too.
- A loop with an undeclared value gets no finding if that's joined to a long option without an `=`, unless
  only its numbers change.
- A program whose path has a space, and doesn't begin with `/` or `.`, is taken for a title. A loop in
  which its folder changes by more than a number gets no finding.
- A pool whose supervisor waits long before each restart can look like graceful reloads, which aren't
  restarts. Two workers that each ran for 40 seconds and waited for 20, half a minute out of step,
  crashed 60 times with no finding. Any crashes in the rhythm of a reload go uncounted, and that
  includes a reload that either end of the watch cuts short.
- One sample with enough workers ends a shortfall, so a worker that's seen briefly more often than
  the grace has no outage, however little it runs. Its restarts still count.
- An expectation can be met by the wrong process. `broker` matches the title `tail: /var/log/broker`,
  and `*collector --site=north*` matches `sh -c 'sleep 15; exec collector --site=north'` while that
  still waits.

### Where roles and restarts can mislead

- Sites are one role if they differ only in their working folder, or in an option that's always volatile.
  That role is up while any of them is, and their crashes are added up.
- Workers that set a title and keep their name can be split in two roles, by whether a sample came first.
  A restart between those isn't counted, and an expectation of the title can be short.
- With address randomization off, a wrapper's exec of the same interpreter can go unnoticed. The process
  keeps the wrapper's role, and its program is "Never seen".
- A process that runs a new program in place, with a different command, counts only from the change. A
  live upgrade can't be told from a wrapper, so its earlier time isn't uptime, and can be an outage.
- A helper that's sampled before it runs its own program counts as a fork of its parent. Ignoring the
  helper by name doesn't leave that out.
- A reload that the first or last sample cuts short counts as restarts if the pool had its extra worker
  for over a minute at a stretch, or wasn't seen at its usual size on the reload's other side for longer
  than the part took. So a slow reload can count as restarts until it's over, and so can one that fills
  most of a short watch.

### Where "May be a crash loop" can mislead

- Separate jobs that look alike and follow one another can raise it. In an argument with one leading
  dash, all after the first letter may differ, as in `col -l*`, so `-listen` and `-log` look alike too.
- Sites that look alike can be taken for one another if they're down together outside maintenance.
- If two or more of them are down together in maintenance, as in an upgrade to a new folder, a site's
  crashes before and after that aren't added up. They are if the sites are upgraded one at a time, with a
  sample in between.
- If sites are upgraded one at a time, and two have findings of their own, their other crashes can add up
  to a false "May be a crash loop", or can hide a third site's. The exit code is 1 either way.

### Where waves can mislead

- Roles that crash independently can be reported as waves, with a leader, if their crashes are bunched in
  a small part of the watch. That includes roles that are brief because an undeclared value changes.
- A collector can be blamed for a broker's waves if the broker isn't in the group of roles that fail
  together, as under a short `--last` or with an undeclared value that changes. So it can if the
  collectors' retries come more than the wave window apart, since those are waves of their own.
- A broker can be outvoted by collectors that loop together, if they're more than half of the group, or
  if fewer than `--repeats` of its own waves were large, as "Who begins a wave" explains.
- A pool's crashes that follow each other within the wave window are one failure. So a few old waves can
  be the only finding about a pool that's looping now, though RESTARTS has the count.

### Where expectations can mislead

- A pattern gives "Never seen" if it's a script's name while the program is its interpreter, if it has the
  table's quotes, or if it has a backslash that's meant as itself.
- An outage is what the samples showed, so a worker that crashes too fast to be sampled is short too.

### Time and memory

- Each sample reads the status of every process on the machine. At the default 200ms, recording took
  under 1% of a core and 3 MB with about 100 processes, and 30% and 10 MB with 5,000.
- `record` keeps only what's alive, while `watch` and `report` keep every process that was seen.
  Reporting on 250,000 restarts took 0.4 s and 150 MB, and on 2 million, 6 s and 1.2 GB. `--last` reads
  and keeps the whole watch too, and took up to a quarter more memory.
- A roster of 500 lines added 1 to 4 s to 250,000 restarts, with a different command for each.
- The search for waves is slow if many sites each have an undeclared value that changes every few
  crashes. A day of 200 sites with a log that's named for the minute took 4 minutes, and 5 s with
  `--volatile log`.

## Who begins a wave

Roles that fail together are a *group*. A role doesn't begin a wave if another role had a death within
the wave window, and that was seen before its own or in the same sample. Any crash in the group counts,
and so does a death in any role that was planned or had no replacement. With `--last`, those count even
from just before the window, and so does a crash from then in any role that had `--repeats` in the whole
watch. Otherwise, these can't take the lead from a role:

- the death of an ignored process
- a planned or unreplaced death within `--startup` of starting, such as a brief helper's
- a crash of a role outside the group

A wave is *large* if it took more than half of its group's roles. If a group has `--repeats` large
waves, its leader is found from those alone. That can give it a different leader, a leader where it had
none, or none where it had one. Then the finding is about just those waves and the roles that were in
them, and the other crashes are each role's own.

## What's proved

Stet's compiler proves the rules below for every report, whether it's from a watch or a journal. Most
of the claims are in src/report.stet. The *window* is the whole watch unless you give `--last`. The
proofs rule out wrong answers of these kinds. **They don't say that every crash loop is noticed**,
since finding a dead worker's replacement is only tested.

These are proved about processes and restarts:

- Each process that was seen, and isn't ignored, is in exactly one line of one role. None is made up,
  and no two roles have the same stable command.
- If every `--ignore` pattern ends in ` (fork)`, no process is ignored unless it's a fork. Telling which
  processes are forks is only tested.
- A process is taken for dead just when a scan of /proc no longer has it. Its death is put between
  that sample and the one before.
- Two processes that were seen alive together are never in one line. Every restart is a death that was
  seen, with a replacement that was never seen beside it.
- A restart is planned if any part of it may have been in a maintenance period. Every other restart is
  one crash.
- A process is in the window just if it was last seen within `--last` of the last sample. The JSON's
  lines have just those processes.
- The window doesn't change which process replaced which, so it counts no restart that the whole report
  lacks.
- RESTARTS is the number of a role's processes in the window that have a successor in their line.
  PLANNED is how many of those restarts were planned.
- A role's uptime is exactly the time in the window for which one of its processes was known to run.
  When each began to run its program is taken as given.

These are proved about findings, apart from those about expectations:

- A role with `--repeats` crashes or more in the window is named in some finding, if only as one of a
  wave's roles.
- If every process that died was last seen in maintenance or before the window, there's no finding.
- A finding about one role counts at least `--repeats` deaths, and no more than the role had crashes in
  the window.
- A finding about waves counts at least `--repeats` waves, and its roles had at least two crashes in
  the window for each.
- "May be a crash loop" rests on at least `--repeats` steps from a dead process to a later one, in the
  window and outside maintenance. Those needn't be restarts, since they can go from one role to another.
  It counts no process twice, and none from before the window.
- If a role is said to have gone first in N waves, that's most of the finding's waves, and at least N of
  its crashes went first. That means that another of the group's roles crashed within `--wave-window`,
  and that no death that counts was seen earlier or in the same sample. "Who begins a wave" says which
  deaths count. A crash in a role outside the group usually doesn't, so the role that's named may itself
  have followed another.

These are proved about outages, in src/outages.stet, given how many processes counted toward an
expectation in each sample:

- An outage lies within one shortfall, has no time in maintenance, and ends in the window.
- It lasts at least the grace, unless no process ever counted. Only then is it "Never seen".
- If a shortfall has a whole grace with no maintenance in it, and that grace ends in the window, an
  outage is found.

If the date was set during a shortfall, less is proved: an outage is no longer than the shortfall, the
shortfall reaches the window, and the rule about "Never seen" and the grace still holds.

Those rules are about the search for outages. Running it for each expectation with your options, and
putting its answer in the report, are only tested. So is getting a finding for a mistyped pattern in a
watch that's shorter than the grace. It's proved that with no expectations, there's no such finding.

The compiler also checks that the program can't start or signal a process, and that it prints nothing
to standard output but its help and a report.

### Where the proofs stop

- They begin at a scan of /proc, or at the changes that were read from a journal. They take a
  command's stable arguments, its label and whether a pattern matches it as given.
- They end at the values in the JSON report, and at the RESTARTS, PLANNED and ROLE cells of a row in
  the table. **The exit code is only tested**, and so is the text of a finding. The table leaves out the
  ended roles that a "May be a crash loop" finding lists.
- They don't say that a graceful reload is never counted as restarts, that a real wave is found, or
  that a reported wave is more than chance. "Limits" has cases where these go wrong.
- They're about runs that finish, and don't rule out a panic.

## What's checked as it runs

The program may read /proc, and may use the files on its command line, but no others. Each journal line
is checked against its checksum, for a gap where a line was lost, and for changes that can't follow
those before. Before adding a line, the recorder checks the journal's size and header.

## What's only tested

These parts have tests, but no proof:

- **Sampling.** The tests cover reading /proc, which processes are descendants, and which program each
  last ran and since when.
- **Roles.** They cover naming roles, recognizing reloads, picking which predecessor to link, THIS RUN
  and LONGEST.
- **Patterns.** They cover telling the patterns apart, and the ages and times in a finding.
- **Waves.** They cover grouping deaths into waves, which waves are large, which ones a finding is about,
  and whether waves explain a role's crashes.
- **"May be a crash loop".** They check that a lone worker gets the finding, that a role's lines stay
  whole in a series, that sites, reloads and upgrades of several at once make none, and the commands that
  it lists.
- **Expectations.** They cover reading rosters, which processes count in which samples, noticing that the
  date was set and cutting out maintenance when it was, listing every outage in order and in full, the
  fewest alive, and telling "Still short" from "Was short". Whole reports are compared with a slow model,
  to check that each expectation with an outage gets its finding, in order, with nothing else changed.
- **`--last`.** They cover the window's length and start as they're printed, which roles have a row in
  the table, and that a window that takes in the whole watch gives the whole report.
- **The rest.** They cover the options, the journal and its checks, and the layout of reports.

The tests use generated and simulated machines, with power cuts and failing disks, and the scripts in
test/ use real processes and large journals.

## Working on it

`stet prove --thorough` proves the claims, and `stet test --thorough --scripts` runs the tests. NOTES.md
has the rules that a change has to keep. A report passes through the modules in src/ in this order:

| Step | Modules |
|-|-|
| Take samples, and keep them in a journal | procfs, tracker, observer, journal |
| Add them up into one life for each process | history, lives |
| Sort the lives into roles | naming, roles, uptime |
| Link each role's lives into lines | segments, reloads, chains, lines, restarts, maintenance |
| Find patterns in the ages at death | ages |
| Find waves, and who begins them | coupling, rivals, waves |
| Find series of lookalikes | shapes, upgrades, lookalikes |
| Find outages | roster, shortlist, census, pieces, outages |
| Put the report together, and print it | findings, report, text_report, json_report |

A module's tests are beside it. Those in main.tests and main_*.tests run the whole program on a simulated
machine, and expectations_model.tests has the slow model.
