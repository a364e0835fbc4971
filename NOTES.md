# Notes

## Rules that must always hold
1. A process belongs to exactly one line of succession, even if its process ID is used again.
2. Two workers that were seen alive together are never counted as a crash and a restart.
3. A restart within a declared maintenance period raises no finding. An outage that runs on past the
   period does, from the period's end.
4. No count is higher than what was observed, and no role gets uptime that it wasn't known to have,
   to within the kernel's 10 ms.
5. A role is only said to begin a wave if it was seen to go first: never if a death that counts was
   seen before its own, or in the same sample, even if that was before the window. README.md says which
   deaths count.
6. Watching does nothing to the watched: no process is signaled, traced or started.
7. A lone worker that crashes `--repeats` times outside maintenance gets a finding, even if an option
   takes a new value every few runs, joined to it or not, or its program moves to a new folder in
   maintenance. It's lone if no process with a command like its own ever runs beside it, and a value or a
   folder is new if it hasn't had it before. With `--last`, the crashes are the window's. This doesn't
   cover a value that's a word of its own and begins with a dash, or a program that's taken for a title.
8. An outage never takes in a sample that had enough processes, or time in maintenance.
9. Too few workers in every sample for the whole grace, outside maintenance, always gives a finding,
   unless that outage ended before the window. A worker is any process that matches the pattern, even a
   wrapper that's still waiting, or another program with a title that does.
10. Expectations and `--grace` affect nothing in a report but the expectations' own findings.
11. A window never counts a restart that the whole report lacks, and crashes and outages that were over
    before it raise no finding. Without `--last`, or if the watch is no longer than its time, the window
    is the whole watch.

## Other rules
These are the ones that neither SPEC.md nor README.md gives.

### Processes and roles
- A zombie is dead. A stopped process is alive, and so is one whose main thread alone has ended. One that
  this user can no longer see counts as ended, unless it comes back into sight.
- An orphan is still followed. One that leaves the family before it's ever sampled is not.
- A process counts under the last program that it was noticed to run. If it was seen to run another
  first, its age, its uptime and expectations count from the change. Wrapper time that no sample showed
  counts as the program's.
- A title that a process gives itself becomes its command only if its name changes too, which is
  usually the title's first 15 bytes, or if it was set before the process was first seen. That doesn't
  reset its age. In another user's process, a new program with no arguments is taken for a title, and one
  with the same name as the last isn't noticed.
- A role doesn't depend on its parent or its environment. An argument is stable unless it's volatile, and
  nothing is guessed from its looks.
- UP is a share of the whole window, even for a role that came partway, and planned downtime lowers it.
  THIS RUN and LONGEST include a process's time before the watch.

### Restarts
- A replacement continues the line that fell vacant most recently, however long ago that was. Any exit
  that's replaced is a restart, and a death with no replacement is none.
- A maintenance period is one stretch of time, for every role, and has to give its offset, or Z. A restart
  is planned if any moment from the last sighting to the replacement's first is in one, counting both
  ends.
- A graceful reload is when an extra worker comes and then an older one stops, once or all through a pool.
  It has to stop at least one, take less time than those had run, and take less than the pool then keeps
  its size. If the pool has ever really been larger, it has to keep its size for ten times the reload's
  length, before and after. If the first or last sample cuts a reload short, the part that was seen has to
  pass those tests and the two in README.md's limits. There, the minute includes time before the watch,
  and the time at the usual size is added up around any crashes. One that the last sample cuts short also
  has to take less time than had passed since the pool's last extra worker.
- Sampling only bounds a death's time. It's within the wave window of another, or within `--startup`
  of its own start, only if that's certain.
- A fixed age has to cover most of a role's crashes after startup, and be at least about 5 intervals.

### "May be a crash loop"
- A series is made of whole lines, from roles that look alike and have fewer than `--repeats` crashes
  each. It takes `--repeats` steps outside maintenance, whether within roles or between them, but then
  counts all of its processes, planned ones too. The JSON has a command for each, in order. A pool's
  series are one finding, and are listed one after another. No role's own counts change.
- Commands look alike if they differ only in values, in the program's folder and in any number, and not
  otherwise in the program's name, its title or the names of its options. After one leading dash, the name
  is just the first letter or number, and the finding shows `-l*` unless only numbers or what follows `=`
  differ.
- A series goes on from one role's ended line to another's, but not where a graceful reload, within a role
  or between roles, stopped the one or started the other. So a worker that crashes twice between reloads,
  each with a new value, gets no finding. Nor does it go on where workers were down together in
  maintenance. That's when their commands look alike, each has left its role, and at some moment of a
  period each was between its last sighting and the first of what followed it. One that has a finding of
  its own counts, and one that nothing followed counts only in the period that stopped it.

### Waves
- Two roles fail together if they meet in at least half of one's failures, and chance would explain
  that in under 1 report in 20, if each role's failures were spread evenly over the window. So a larger
  fleet or a shorter watch takes more waves.
- A role's crashes that follow each other within the wave window are one failure, so a role that crashes
  faster than that is in no wave. Each of those crashes can still take the lead from another role, even as
  a late retry, and even if the finding is about just the large waves. The wave window has to be two
  intervals or more to show an order.
- A death that's planned or has no replacement makes no wave, begins none, and changes no wave's count or
  times. A worker that a reload stops is such a death.
- A wave takes any two of a group's roles, so a role that's listed needn't have been in every one. A
  finding's waves stand in for its "Keeps restarting" only if most of its own failures were in them.
- Roles that each die at a fixed age can't be told from a wave. The finding says that they may only be
  in step.

### Expectations
- An expectation is matched against a process's last command, as it was and not as its role shows it.
  The process counts from the first sample that showed it running that program, and through any time
  that it was out of sight.
- Only a roster's lines are trimmed, so the pattern of `2: col` begins with a space. A line that isn't
  UTF-8 is at fault unless it's skipped, and so is a count too large to hold.
- A sample at either end of a maintenance period is in it, and so in no outage. If no outage has a
  sample of its own, the fewest alive comes from the samples just before them. One that lies between two
  samples with no change counts as having a sample, since a journal leaves out the times of such samples.
- An expectation that's never met gives no finding if the whole watch was in maintenance.

### Windows and dates
- Lines of succession, graceful reloads and series come from the whole watch, and are then cut to the
  window, so a series lists just the window's processes. A role with `--repeats` crashes in the whole
  watch is in a series only if it was seen in the window, and has fewer there. So a window can have that
  finding where the whole report has the role's.
- Waves are made of the window's crashes. An earlier crash can take the lead even if its role isn't in
  the window's group, since that very crash may have put it there.
- A window's length is rounded down to a millisecond, and its start is dated back from the last sample. An
  outage that maintenance ends just as the window starts has ended in the window.
- Setting the date doesn't change the length of an outage or a window. For outages, periods follow the
  date as the samples showed it, to within 20 ms. Where it was set between two samples, a time is in
  maintenance if it is by either date, and in a journal those samples can be 5 seconds apart.
- Times are printed in UTC.

### Watches and journals
- A sample that can't be read whole is skipped, with a message, and shows as a longer gap.
- SIGINT, SIGTERM and SIGHUP end a watch or a recording normally.
- A journal holds one watch, is never overwritten, and is readable by its owner alone. It lags by about
  5 seconds. Recording stops with exit code 2 if the journal is moved, replaced, cut or added to, or
  can't be written. One with no samples is a watch of no length, in which nothing was seen.
- A journal's last line is ignored if it's torn, which means that it's cut short or has zeros in it. At
  any other damage, such as a lost or repeated line or a changed byte, the report covers what came
  before, and the exit code is 2. If the first line is damaged, there's no report.
- Journals in earlier formats are read too. In one without checksums, lost lines are noticed, but a change
  that leaves a line valid may not be. One that doesn't mark new programs shows a wrapper as a title, so
  there the wrapper's time counts.
