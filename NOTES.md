# Notes

## Rules that must always hold
1. A process belongs to exactly one line of succession, even if its process ID is used again.
2. Two workers that were seen alive together are never counted as a crash and a restart.
3. A restart within a declared maintenance period raises no finding. An outage that runs on past the
   period does, from the period's end.
4. No count is higher than what was observed, and no role gets uptime that it wasn't known to have,
   to within the kernel's 10 ms.
5. A role is only said to begin a wave if it was seen to go first: never if a death that counts was
   seen before its own, or in the same sample, even if that was before the window. README.md says which
   deaths count.
6. Watching does nothing to the watched: no process is signaled, traced or started.
7. A lone worker that crashes `--repeats` times outside maintenance gets a finding, even if an option
   takes a new value every few runs, joined to it or not, or its program moves to a new folder in
   maintenance. It's lone if no process with a command like its own ever runs beside it, and a value or a
   folder is new if it hasn't had it before. With `--last`, the crashes are the window's. This doesn't
   cover a value that's a word of its own and begins with a dash, or a program that's taken for a title.
8. An outage never takes in a sample that had enough processes, or time in maintenance.
9. Too few workers in every sample for the whole grace, outside maintenance, always gives a finding,
   unless that outage ended before the window. A worker is any process that matches the pattern, even a
   wrapper that's still waiting, or another program with a title that does.
10. With no expectations, a report has nothing about them, and `--grace` changes nothing. With some,
    its table and its other findings are the same as with none.
11. Crashes and outages that were over before the window raise no finding.
12. A window never counts a restart that the whole report lacks.
13. Without `--last`, or if the watch is no longer than its time, the window is the whole watch.

## Other rules
- Every exit that's replaced outside maintenance is a crash, apart from a graceful reload. That goes
  for a scheduled job and a worker's helper too, until they're left out with `--ignore` or `--depth`.
- An argument is stable unless it's declared volatile or is on the built-in list, which is always on.
  Nothing is guessed from its looks, and `--timestamp north` and `--timestamp south` are one role. A word
  that begins with a dash is never the value of the option before it.
- An undeclared value that comes back, such as a port that alternates, has to be declared. Until then,
  its loop can go without a finding unless one of the values has `--repeats` crashes.
- A maintenance period is one stretch of time, for every role.
- A zombie is dead, so a process that's only ever sampled as one was never seen. A stopped process is
  alive, and so is one whose main thread alone has ended.
- A process that this user can no longer see counts as ended, unless it comes back into sight.
- An orphan is still followed. One that leaves the family before it's ever sampled is not.
- A process counts under the last program that it was noticed to run. A fork that runs no program of its
  own is a role apart, marked "(fork)".
- If a process was seen to run something else first, such as a wrapper that waits, its age and its
  role's uptime count from the change. Wrapper time that no sample showed counts as the program's.
- A process that runs a new program in place, with a different command, counts from the change, as in
  a live upgrade. That goes for its age, its uptime and expectations, so its earlier time can be an
  outage.
- A title that a process gives itself becomes its command only if its name changes too, which is
  usually the title's first 15 bytes, or if it was set before the process was first seen. That doesn't
  reset its age.
- In another user's process, a new program with no arguments is taken for a title, and one with the
  same name as the last isn't noticed. That can go unnoticed too where addresses aren't randomized.
- A role doesn't depend on its parent, its environment or its folder.
- A replacement continues the line that fell vacant most recently, however long ago that was.
- A graceful reload is no restart. That's when an extra worker comes and then an older one stops, once
  or all through a pool. It has to take less time than those had run, and less than the pool then
  keeps its size. If the pool has ever really been larger, it has to keep its size for ten times the
  reload's length, before and after. A pool that crashes in that very rhythm is undercounted.
- A reload that the first or last sample cuts short is still one if the part that was seen passes those
  tests, the pool never had its extra worker for over a minute at a stretch, and on the other side it was
  seen at its usual size for longer than that part took. The minute includes time before the watch. The
  time at the usual size is added up, around any crashes. An older worker has to be seen to stop.
- "May be a crash loop" takes in any role with fewer than `--repeats` crashes. Its lines stay whole,
  and each can follow another role's ended line, but not where a graceful reload, within a role or
  between roles, stopped the one or started the other. Each role's own counts stay as they are.
- So a graceful reload ends a run, and a worker that crashes twice between reloads, each with a new
  value, gets no such finding.
- Workers are down together in maintenance if their commands look alike, each has left its role, and at
  some moment of a period each was between its last sighting and the first of what followed it. One that
  has a finding of its own counts, and one that comes back in the same role doesn't. One that nothing
  followed counts only in the period that stopped it. No run goes on from one role to another there.
- It takes `--repeats` steps outside maintenance in one such run, whether within roles or between
  them, but then counts all of the run's processes, planned ones too. The JSON has a command for each,
  in order. A pool's runs are one finding, and are listed one after another.
- A run's commands may differ in values, in the program's folder and in any number, but not otherwise
  in the program's name, its title or the names of its options. After one leading dash, the name is just
  the first letter or number. The finding shows `-l*` unless only numbers or what follows `=` differ.
- A program that has a space in it is taken for a title there, unless it begins with `/` or `.`.
- A death with no replacement is no restart. A role that stays down shows "down", and raises no
  finding unless it's expected, since a finished job looks the same.
- A restart is planned if any moment from the last sighting to the replacement's first is in a period,
  counting both ends. Planned downtime still lowers UP.
- UP is a share of the whole window, even for a role that came partway. THIS RUN and LONGEST include a
  process's time before the window, and before the watch.
- A fixed age has to cover most of a role's crashes after startup, and be at least about 5 intervals.
- A role's crashes that follow each other within the wave window are one failure, so a role that
  crashes faster than that is in no wave. The window has to be two intervals or more to show an order.
- A death doesn't begin a wave if another of the group's roles crashed up to a wave window before it,
  even as a late retry in an earlier failure.
- A death that's planned or has no replacement can take the lead from another role, but it makes no
  wave, begins none, and changes no wave's count or times. A worker that a reload stops is such a death.
- Sampling only bounds a death's time. It's within the wave window of another, or within `--startup`
  of its own start, only if that's certain.
- Two roles fail together if they meet in at least half of one's failures, and chance would explain
  that in under 1 report in 20, if each role's failures were spread evenly over the window. So a larger
  fleet or a shorter watch takes more waves, and failures that are bunched in time make false ones.
- A wave takes any two of a group's roles, so a role that's listed needn't have been in every one. Waves
  stand in for its "Keeps restarting" only if most of its own failures were in them.
- Large waves also change a group's answer if they give it a leader where it had none. A finding that's
  about just those lists only the roles that were in one, and no other wave stands in for a role's "Keeps
  restarting". Any crash in the group can still take the lead.
- Roles that each die at a fixed age can't be told from a wave. The finding says that they may only be
  in step.
- An expectation is matched against a process's last command, as it was and not as its role shows it.
  The process counts from the first sample that showed it running that program, and through any time
  that it was out of sight. A journal from before new programs were marked shows a wrapper as a title,
  so there its time counts.
- Only a roster's lines are trimmed, so the pattern of `2: col` begins with a space. A line that isn't
  UTF-8 is at fault unless it's skipped, and so is a count too large to hold.
- A sample at either end of a maintenance period is in it, and so in no outage. If no outage has a
  sample of its own, the fewest alive comes from the samples just before them. One that lies between two
  samples with no change counts as having a sample, since a journal leaves out the times of such samples.
- An expectation that's never met gives no finding if the whole watch was in maintenance. A journal
  with no samples is a watch of no length, in which nothing was seen.
- Setting the date doesn't change an outage's length. Periods follow the date as the samples showed
  it, to within 20 ms. Where it was set between two samples, a time is in maintenance if it is by
  either date, and in a journal those samples can be 5 seconds apart.
- A window's length is rounded down to a millisecond, and setting the date doesn't change it. Its start
  is dated back from the last sample.
- Lines of succession and graceful reloads come from the whole watch, and are then cut to the window.
  So are the runs of "May be a crash loop", which lists just the window's processes.
- A role with `--repeats` crashes in the whole watch is in such a run only if it was seen in the
  window, and has fewer there. So a window can have that finding where the whole report has the role's.
- Waves are made of the window's crashes, and chance is judged by the window's length. A crash just
  before the window can take the lead from another role, if its own role had `--repeats` crashes in the
  whole watch. It needn't be in the window's group, since that very crash may have put it there.
- An outage that maintenance ends just as the window starts has ended in the window.
- A sample that can't be read whole is skipped, with a message, and shows as a longer gap.
- SIGINT, SIGTERM and SIGHUP end a watch or a recording normally.
- A journal holds one watch, is never overwritten, and is readable by its owner alone. It lags by about
  5 seconds. Recording stops with exit code 2 if the journal is moved, replaced, cut or added to, or
  can't be written.
- A journal's last line is ignored if it's torn, which means that it's cut short or has zeros in it. At
  any other damage, such as a lost or repeated line or a changed byte, the report covers what came
  before, and the exit code is 2. If the first line is damaged, there's no report.
- A journal that has lost its end, or whose recorder was killed, reads as a shorter watch.
- A journal from before lines had checksums is still read. Its lost lines are noticed, but a change
  that leaves a line valid may not be.
- Times are printed in UTC. A period has to give its offset, or Z.
