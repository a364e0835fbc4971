# greenlight

A supervisor that restarts its workers at once always says that they're running. greenlight samples
that supervisor's descendants from Linux's /proc, links each replacement to its predecessor, and
reports each role's real uptime with a list of suspicious patterns. It only looks, and needs no root
unless /proc is mounted with `hidepid`.

## Try it

    stet release -o out/greenlight
    sh -c 'for i in 1 2 3 4 5; do sleep 3; done' &
    out/greenlight watch $! --for 13s

The report looks like this:

    Watched sh (pid 4799) for 13.0s from 2027-01-07T07:44:50Z.
    Counts are minimums. Samples were up to 0.21s apart, and a shorter life can go unseen.

    ALIVE  RESTARTS  PLANNED     UP  THIS RUN  LONGEST  ROLE
        1       >=4      >=0  94.1%     0.99s    2.81s  sleep 3

    Suspicious patterns:
    - Dies at a fixed age: sleep 3
      At least 4 deaths at ages from 2.80s to 3.01s, the latest at 2027-01-07T07:45:02Z.

A watch ends at Ctrl-C, after `--for`, or when the supervisor exits. For a long one, record a journal.
You can report on it at any time, and with different options each time:

    sh -c 'for i in 1 2 3 4 5; do sleep 1; done' &
    out/greenlight record $! today.journal
    out/greenlight report today.journal --maintenance 2027-01-07T02:00:00+01:00/30m --json

The exit code is 0 for no findings, 1 for some, and 2 for trouble. `out/greenlight watch --help` lists
the options.

## Reading a report

A *role* is a program with its stable arguments. Identical workers that run side by side are one role,
with a *line of succession* each. PLANNED counts the restarts that fell in maintenance. UP is the share
of the watch in which the role was known to have a live process, so each restart costs up to one
interval more than it really did. THIS RUN is the age of the role's youngest process.

| Pattern | What was seen at least 3 times (`--repeats`) |
|-|-|
| Crashes at startup | A death within 2s of starting (`--startup`) |
| Dies at a fixed age | A death at the same age, give or take 5% and the sampling |
| Waves that begin with | Roles dying within 2s of each other (`--wave-window`), too often for chance, with one role first |
| Roles that fail together | The same, with no role clearly first. A shorter `--interval` may show one |
| Keeps restarting | A restart that fits none of those |
| May be a crash loop | One process following another, with different arguments each time |

- If an argument changes with each run, name its option with `--volatile token`, or give its form
  with `--volatile-word '/tmp/job.*'`. These options are volatile already: attempt, fd, nonce,
  parent-pid, pid, ppid, run-id, session-id, started-at and timestamp.
- A helper that a worker runs over and over looks like a crash loop. Leave it out with
  `--ignore curl`, or follow only the supervisor's own children with `--depth 1`.

## What's proved

- Linking puts each of a role's processes in exactly one line of succession.
- Two processes whose sightings overlap are never in one line, and every restart is a death that was
  seen, with a replacement that was never seen beside it.
- A restart counts as a crash only if no part of it can have been in a maintenance period, and every
  other restart does count.
- Given its processes' starts and last sightings, a role's uptime is exactly the time for which at
  least one was known to be alive.
- A role is named as beginning waves only if, in most of them, its death had been seen before the
  wave's other failures can have begun.

The compiler also checks that the program can't start or signal a process.

## What's only tested

Reading /proc, keeping the sightings, sorting processes into roles, picking which predecessor to link,
making findings from the crashes alone, telling the patterns apart, grouping deaths into waves, the
journal and the layout of reports. The tests use generated and simulated machines, with power cuts and
failing disks, and the scripts in test/ use real processes.

## Cost

Each sample reads the status of every process on the machine. At the default 200ms, recording took
under 1% of a core and 3 MB with about 100 processes, and 30% and 10 MB with 5,000. `record` keeps only
what's alive, while `watch` and `report` keep every process that was seen. Reporting on 250,000
restarts took 0.5 s and 150 MB, and on 2 million, 7 to 18 s and 1.2 GB.
