# greenlight

A supervisor that restarts its workers at once always says that they're running. greenlight samples
that supervisor's descendants from Linux's /proc, links each replacement to its predecessor, and
reports each role's real uptime with a list of suspicious patterns. It only looks, and needs no root
unless /proc is mounted with `hidepid`.

## Try it

    stet release -o out/greenlight
    sh -c 'for i in 1 2 3 4 5; do sleep 3; done' &
    out/greenlight watch $! --for 13s

The report looks like this:

    Watched sh (pid 4799) for 13.0s from 2027-01-07T07:44:50Z.
    Counts are minimums. Samples were up to 0.21s apart, and a shorter life can go unseen.

    ALIVE  RESTARTS  PLANNED     UP  THIS RUN  LONGEST  ROLE
        1       >=4      >=0  94.1%     0.99s    2.81s  sleep 3

    Suspicious patterns:
    - Dies at a fixed age: sleep 3
      At least 4 deaths at ages from 2.80s to 3.01s, the latest at 2027-01-07T07:45:02Z.

A watch ends at Ctrl-C, after `--for`, or when the supervisor exits. For a long one, record a journal.
You can report on it at any time, and with different options each time:

    sh -c 'for i in 1 2 3 4 5; do sleep 1; done' &
    out/greenlight record $! today.journal
    out/greenlight report today.journal --maintenance 2027-01-07T02:00:00+01:00/30m --json

The exit code is 0 for no findings, 1 for some, and 2 for trouble. `out/greenlight watch --help` lists
the options.

### Asking whether anything is wrong now

A crash loop that was mended yesterday still gives exit code 1. To report on only the end of a watch,
give `report` or `watch` a length:

    out/greenlight report today.journal --last 15m

This *window* runs from 15 minutes before the last sample to that sample, and includes both ends.
**It ends at the last sample, however old that is.** If the recorder has stopped, the report stays the
same, so check the start in its first line. A watch that's no longer than the window is reported whole.

- The first line gives the window's length and start, as do `watched` and `start` in JSON. The longest
  gap between samples is still the whole watch's.
- The roles have only the processes that were last seen in the window, and a role with none is left
  out. UP is a share of the window, while THIS RUN and LONGEST include those processes' earlier time.
- A restart counts, in the table and toward `--repeats`, only if the process that died was last seen in
  the window. So a loop that's too slow to crash that often in the window gets no finding.
- An outage is reported if it ends in the window, and then in full. The sum and the fewest alive come
  from those outages alone. A worker that died before the window is "Still short", not "Never seen".

## Reading a report

A *role* is a program with its stable arguments. Identical workers that run side by side are one role,
with a *line of succession* each. PLANNED counts the restarts that fell in maintenance. UP is the share
of the watch in which the role was known to have a live process, so each restart costs up to one
interval more than it really did. THIS RUN is the age of the role's youngest process. Neither has the
time that a process was seen to spend in a wrapper, as in `sh -c 'sleep 5; exec collector'`.

| Pattern | What was seen at least 3 times (`--repeats`) |
|-|-|
| Crashes at startup | A death within 2s of starting (`--startup`) |
| Dies at a fixed age | A death at the same age, give or take 5% and the sampling |
| Waves that begin with | Roles dying within 2s of each other (`--wave-window`), too often for chance at a steady rate, with one role first |
| Roles that fail together | The same, with no role clearly first. A shorter `--interval` may show one |
| Keeps restarting | A restart that fits none of those |
| May be a crash loop | One process following another, with arguments or a title that change every run, or every few |

- If an argument changes from run to run, name its option with `--volatile token`, or give its form
  with `--volatile-word '/tmp/job.*'`. One that comes back to its old values can hide a crash loop
  until you do. These options are always volatile: attempt, fd, nonce, parent-pid, pid, ppid, run-id,
  session-id, started-at and timestamp. An option's value can begin with a dash only after an `=`.
- For "May be a crash loop", all after the first letter may differ in an argument with one leading dash,
  as in `col -l*`. So `-listen` and `-log` look alike too, and separate jobs that follow one another can
  raise it. A value that's joined to a long option needs its `=`, unless only its numbers change.
- Where two or more workers that look alike are down together in maintenance, as in an upgrade to a new
  folder, no such run goes on from one role to another there. So a site's crashes before and after it
  aren't added up. They are if the sites are upgraded one at a time, with a sample in between. Sites can
  still be taken for one another if they're down together outside maintenance. If they're upgraded one at
  a time, and two have findings of their own, that can also make a false run or hide a third site's.
- A graceful reload, with each new worker beside the old, is no restart. That goes for one that the
  first or last sample cuts short too, if the pool never had its extra worker for over a minute at a
  stretch, and on the reload's other side was seen at its usual size for longer than the part took. So a
  slow reload can count as restarts until it's over, and so can one that fills most of a short watch.
  Crashes in that very rhythm, at either end of a watch, go uncounted.
- A helper that a worker runs over and over looks like a crash loop. Leave it out with
  `--ignore curl`, or follow only the supervisor's own children with `--depth 1`. A pattern that ends in
  ` (fork)` ignores just the forks that it matches, so `--ignore '/bin/bash ./sub (fork)'` leaves out a
  shell worker's subshells and keeps the worker. Any other pattern ignores forks and the rest alike.
- A role doesn't begin a wave if another role had a death within the wave window, and that was seen
  before its own or in the same sample. Any crash in the wave's group counts, and so does a death in
  any role that was planned or had no replacement. With `--last`, those count even from just before the
  window, and so does a crash from then in any role that had `--repeats` in the whole watch. Otherwise,
  these can't take the lead from a role:
  - the death of an ignored process
  - a planned or unreplaced death within `--startup` of starting, such as a brief helper's
  - a crash of a role outside the group
- A wave is *large* if it took more than half of its group's roles. If a group has `--repeats` large
  waves, its leader is found from those alone. Where that changes the answer, to another role or to none,
  the finding is about just those waves, and the other crashes are each role's own. So a broker can still
  be outvoted by collectors that loop together, if they're more than half of the group, or if fewer than
  `--repeats` of its own waves were large.

### Saying what should be running

`--expect 2:collector` wants at least two collectors alive, and `--expect broker` one broker. A roster
has one such expectation on each line:

    # The roof
    broker
    2:collector
    *collector --site=north*
    4:web (fork)

Give it to `watch` or `report` with `--roster roof.roster`. As with `--ignore`, a pattern is a program's
name or a whole command, with `*` for any text. A process counts whatever its role, and toward every
expectation that it matches, but not if it's ignored. Once a wrapper is seen to run its program, the time
before that doesn't count. A pattern that ends in ` (fork)` counts only forks, and any other counts none.

A run of samples that each had too few lasts from the first of them to the last. Maintenance is cut out
of it, and each piece that's left is an *outage* if it lasts 10s or more (`--grace`). One outage is enough
for a finding, which comes before the others:

    - Was short: collector
      Short for at least 39.6s in 2 outages, with as few as 1 of 2 alive. The latest began at 2027-01-07T00:01:40Z.

| Title | Kind in JSON | When |
|-|-|-|
| Never seen | `never_seen` | No process ever counted. There's no grace for that, so a mistyped pattern shows at once |
| Still short | `still_short` | No sample since the latest outage has had enough |
| Was short | `was_short` | One has |

With `--json`, it lists every outage's `start` and `min_length` in seconds. An outage is what the
samples showed, since a life between two samples goes unseen. So a worker that crashes too fast to be
sampled is short too.

One limit: a process that runs a new program in place, with a different command, counts only from the
change. A live upgrade can't be told from a wrapper, so its earlier time isn't uptime, and can be an
outage.

### What a green light can miss

- A role that dies and stays down shows "down" in the table, but gives exit code 0 unless it's
  expected, since a finished job looks the same.
- One sample with enough workers ends a shortfall, so a worker that's seen briefly more often than
  the grace has no outage, however little it runs. Its restarts still count.
- A journal can end early without warning, if it has lost its end or its recorder was killed. It
  reads as a shorter watch, so check the length in the report's first line.
- A pool whose supervisor waits long before each restart can look like graceful reloads, which aren't
  restarts. Two workers that each ran for 40 seconds and waited for 20, half a minute out of step,
  crashed 60 times with no finding.
- A journal ends when the supervisor exits, and its report goes on showing the workers as they last were,
  with nothing to say that they're gone.
- A loop's crashes can be split among roles that each have too few, if a value or a folder comes back, as
  in a rollback. So they can if a volatile value sometimes begins with a dash, as in `--token -9fA`, and
  that splits the uptime too. A slow loop can have too few in a short `--last`.
- A program whose path has a space, and doesn't begin with `/` or `.`, is taken for a title. A loop in
  which its folder changes by more than a number gets no finding.
- A worker that's only ever sampled as a zombie is never seen, so it gives exit code 0 unless it's
  expected.
- An expectation can be met by the wrong process. `broker` matches the title `tail: /var/log/broker`,
  and `*collector --site=north*` matches `sh -c 'sleep 15; exec collector --site=north'` while that
  still waits.

### Where a report can mislead

- Roles that crash independently can be reported as waves, with a leader, if their crashes are bunched in
  a small part of the watch. That includes roles that are brief because an undeclared value changes.
- A collector can be blamed for a broker's waves if the broker isn't in the group, as under a short
  `--last` or with an undeclared value that changes. So it can if the collectors' retries come more than
  the wave window apart, since those are waves of their own.
- A pool's crashes that follow each other within the wave window are one failure. So a few old waves can
  be the only finding about a pool that's looping now, though RESTARTS has the count.
- Sites are one role if they differ only in their working folder, or in an option that's always volatile.
  That role is up while any of them is, and their crashes are added up.
- Workers that set a title and keep their name can be split in two roles, by whether a sample came first.
  A restart between those isn't counted, and an expectation of the title can be short.
- With address randomization off, a wrapper's exec of the same interpreter can go unnoticed. The process
  keeps the wrapper's role, and its program is "Never seen".
- A pattern gives "Never seen" if it's a script's name while the program is its interpreter, if it has the
  table's quotes, or if it has a backslash that's meant as itself.

## What's proved

These hold for every report, whether it's from a watch or a journal. Most of the claims are in
src/report.stet. A *crash* is a restart outside maintenance, and the *window* is the whole watch unless
you give `--last`. The proofs rule out wrong answers of the kinds below. **They don't say that every
crash loop is noticed**, since finding a dead worker's replacement is only tested.

Processes and restarts:

- Each process that was seen, and isn't ignored, is in exactly one line of one role. None is made up,
  and no two roles have the same stable command.
- If every `--ignore` pattern ends in ` (fork)`, no process is ignored unless it's a fork. Telling which
  processes are forks is only tested.
- A process is taken for dead just when a scan of /proc no longer has it. Its death is put between
  that sample and the one before.
- Two processes that were seen alive together are never in one line. Every restart is a death that was
  seen, with a replacement that was never seen beside it.
- A restart is planned if any part of it may have been in a maintenance period. Every other restart is
  one crash.
- A process is in the window just if it was last seen within `--last` of the last sample. The JSON's
  lines have just those processes.
- The window doesn't change which process replaced which, so it counts no restart that the whole report
  lacks.
- RESTARTS is the number of a role's processes in the window that have a successor in their line.
  PLANNED is how many of those restarts were planned.
- A role's uptime is exactly the time in the window for which one of its processes was known to run.
  When each began to run its program is taken as given.

Findings, apart from those about expectations:

- A role with `--repeats` crashes or more in the window is named in some finding, if only as one of a
  wave's roles.
- If every process that died was last seen in maintenance or before the window, there's no finding.
- A finding about one role counts at least `--repeats` deaths, and no more than the role had crashes in
  the window.
- A finding about waves counts at least `--repeats` waves, and its roles had at least two crashes in
  the window for each.
- "May be a crash loop" rests on at least `--repeats` steps from a dead process to a later one, in the
  window and outside maintenance. Those needn't be restarts, since they can go from one role to another.
  It counts no process twice, and none from before the window.
- If a role is said to have gone first in N waves, that's most of the finding's waves, and at least N of
  its crashes went first. That means that another of the group's roles crashed within `--wave-window`,
  and that no death that counts was seen earlier or in the same sample. "Reading a report" says which
  deaths count. A crash in a role outside the group usually doesn't, so the role that's named may itself
  have followed another.

Outages, given how many processes counted toward an expectation in each sample (src/outages.stet):

- An outage lies within one run of samples that each had too few, has no time in maintenance, and ends
  in the window.
- It lasts at least the grace, unless no process ever counted. Only then is it "Never seen".
- If such a run has a whole grace with no maintenance in it, and that grace ends in the window, an
  outage is found.

If the date was set during a run, less is proved: an outage is no longer than the run, the run reaches
the window, and the rule about "Never seen" and the grace still holds.

Those rules are about the search for outages. Running it for each expectation with your options, and
putting its answer in the report, are only tested. So is getting a finding for a mistyped pattern in a
watch that's shorter than the grace. It's proved that with no expectations, there's no such finding.

The compiler also checks that the program can't start or signal a process, and that it prints nothing
to standard output but its help and a report.

### Where the proofs stop

- They begin at a scan of /proc, or at the changes that were read from a journal. They take a
  command's stable arguments, its label and whether a pattern matches it as given.
- They end at the values in the JSON report, and at the RESTARTS, PLANNED and ROLE cells of a row in
  the table. **The exit code is only tested**, and so is the text of a finding. The table leaves out the
  ended roles that a "May be a crash loop" finding lists.
- They don't say that a graceful reload is never counted as restarts, that a real wave is found, or
  that a reported wave is more than chance. The limits above have cases where these go wrong.
- They're about runs that finish, and don't rule out a panic.

## What's checked as it runs

The files that it may use are /proc, to read, and those on the command line. Each journal line is
checked against its checksum, for a gap where a line was lost, and for changes that can't follow
those before. Before adding a line, the recorder checks the journal's size and header.

## What's only tested

Reading /proc, which processes are descendants, which program each last ran and since when, naming
roles, recognizing reloads, picking which predecessor to link, telling the patterns apart, grouping
deaths into waves, which waves are large and which a finding is about, whether waves explain a role's
crashes, the ages and times in a finding, THIS RUN and LONGEST, the options, the journal and its checks,
and the rest of the layout of reports. So is finding the runs of "May be a crash loop": that a lone
worker gets one, that a role's lines stay whole in it, that sites, reloads and upgrades of several at
once make none, and the commands that it lists.

For expectations, it's reading rosters, which processes count in which samples, noticing that the date
was set and cutting out maintenance when it was, listing every outage in order and in full, the fewest
alive, telling "Still short" from "Was short", and giving each expectation with an outage its finding,
in order, with nothing else changed. Whole reports are compared with a slow model.

For `--last`, it's the window's length and start as they're printed, which roles have a row in the
table, and that a report without it is as it was before the option.

The tests use generated and simulated machines, with power cuts and failing disks, and the scripts in
test/ use real processes.

## Cost

Each sample reads the status of every process on the machine. At the default 200ms, recording took
under 1% of a core and 3 MB with about 100 processes, and 30% and 10 MB with 5,000. `record` keeps only
what's alive, while `watch` and `report` keep every process that was seen. Reporting on 250,000
restarts took 0.4 s and 150 MB, and on 2 million, 6 s and 1.2 GB. A roster of 500 lines added 1 to 4 s
to 250,000 restarts, with a different command for each. `--last` still reads and keeps the whole watch,
and took up to a quarter more memory. The search for waves is slow if many sites each have an undeclared
value that changes every few crashes: a day of 200 with a log that's named for the minute took 4 minutes,
and 5 s with `--volatile log`.
