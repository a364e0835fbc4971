# Reviews

## 2027-01-07, at 7cc2455

I read the code and ran the built program on real processes and on generated journals. These were
fine: odd commands (not UTF-8, empty, 120 KB, escape codes, a name with `) (` and a newline), a journal
that's doubled, cut, piped or reached through a link, recording onto a link, `nohup` with SIGHUP, a
roster with a byte-order mark and CR LF, and extreme values of the options. I didn't try another user's
processes, or setting the date. Options are the defaults unless they're given.

### Bugs, worst first

**1. A crash loop gets a green light if its changing value is joined to a short option.**
- Input: a lone worker dies every 40s for an hour, and each run has six new random letters, as in
  `col -l/tmp/col.GGWOSN`. Also seen on real processes, with `-l$(mktemp -u)`.
- Right: a finding and exit code 1, by rule 7 of NOTES.md. With a space after `-l`, it gets one.
- Got: 91 roles with no restarts, "No suspicious patterns" and exit code 0.

**2. Another program's title can stand in for a dead worker.**
- Input: a supervisor runs `./broker`, which exits after 1s, and
  `perl -e '$0=q(tail: /var/log/broker); sleep 15'`. Watch it with `--for 13s --expect broker`.
- Right: "Still short: broker" and exit code 1, by rule 9. `broker` is neither the other program's name
  nor its whole command.
- Got: the table shows the broker down, but it says "No suspicious patterns", with exit code 0.

**3. A graceful reload counts as crashes if the watch ends or begins partway through it.**
- Input: a pool of six `sleep 60` has run for 20s. For each in turn, start a new one, wait 1.5s, stop the
  old one and wait 0.5s. End one watch while the fifth pair overlaps, and begin another while the first
  does. A journal that ends there does the same, so a `report` every few minutes can meet this.
- Right: no restarts and exit code 0, as a watch of the whole reload gives. Each worker was seen alive
  beside its replacement, a reload is no restart, and counts are minimums.
- Got: `>=4` restarts from the first watch and `>=5` from the second, each with "Keeps restarting".
  The first count goes back to 0 once the reload is over.

**4. Roles that crash independently are reported as waves, and one is blamed.**
- Input: ten collectors each die at an age drawn independently from 8s to 20s, and are replaced at
  once. (a) They do so for five minutes of a 24-hour watch. (b) They do so for a whole one-hour watch,
  with a `--log` that's named for the minute.
- Right: no waves. NOTES.md allows chance under 1 report in 20. The same deaths gave none in 20 seeds as
  a five-minute watch (a), or with `--volatile log` (b).
- Got: (a) waves for 16 of 20 seeds, and a leader for 10, as in "Waves that begin with: col --site=4. It
  went first in 7 of 11 waves". (b) Leaders for all 20 seeds. One report had 54 groups, 10 with a leader.

**5. A worker's role depends on whether a sample came before it set its title.**
- Input: a master's forks overwrite their arguments with `web: worker` after 0.5s, and keep their name.
  Start watching after the first has done so, with `--expect 'web: worker (fork)'`. It exits, and is
  replaced at once by one that lives on.
- Right: one role with one restart, and no outage. NOTES.md says that such a title doesn't become the
  command, but whichever is used, two identical workers should be named alike.
- Got: two roles, `'web: worker' (fork)` and `./web --config=… (fork)`, with no restart. It also said
  "Still short", with 0 of 1 alive for 12.3s, while `ps` showed `web: worker`.

**6. A report takes minutes when many collectors have a log that's named for the minute.**
- Input: a day's journal of collectors as in 4(b).
- Right: seconds. README.md gives 6s for 2 million restarts, and with `--volatile log` these take 1s,
  2s and 5s.
- Got: 14s for 50 collectors (307,000 restarts), 63s for 100, and 242s for 200 (1.2 million).

### For the owner to decide

README.md or NOTES.md allows each of these, but they could hurt. I saw each one.

- **Should `--last` be able to move the blame to a collector?** A broker dies three times in the last
  five minutes of a day. Each time, one collector follows after 1.2s, and 99 more after 1.4s. The whole
  report says that the waves begin with the broker. `--last 5m` has all the same crashes, but leaves the
  broker out of the group, and says "Waves that begin with: col 1", in 3 of 3. Without `--last`, a
  collector is blamed too if the broker's `--log` changes at every third start.
- **Should a journal that has stopped give exit code 0?** After the supervisor exits, `record` exits
  with 0, and `report --last 1s --expect …` goes on showing the workers alive, with exit code 0. Nothing
  in that report says that the supervisor is gone. A journal cut in its first batch gives 0 too.
- **Should these crash loops give exit code 0?** A worker that dies every 8 minutes, under `--last 15m`.
  A worker with 8 crashes whose `--port` goes round three values. README.md's slow pool, with 60 crashes
  and `>=0` restarts.
- **Should a role that stays down give exit code 0** when it isn't expected? It does.
- **Should the built-in volatile options merge sites?** `col --timestamp north` and `col --timestamp
  south` are one role, which shows 100% up after south has died.
- **Should an upgrade in place be an outage?** A worker that ran throughout, as `col1` for 12s and then
  as `col2`, was "Was short" for those 12s under `--expect 'col?'`.

README.md doesn't say that these patterns fail to match, though each does so loudly, as "Never seen":
`collector` for a script that runs as `python3 /opt/collector`, a role copied from the table with its
quotes, and a whole command that has a backslash in it.

## 2027-01-07, at f3ab215

The code is the same as in the review above, so I looked elsewhere: at the spec's patterns in one fleet
at once, upgrades in maintenance, the advice that README.md gives, and how programs are launched. I used
real processes and generated journals. These were fine:

- 1,500 random journals that mixed dates being set, periods, expectations and `--last`. None gave a
  panic or exit code 2. I didn't compare their reports with a model.
- A pool of 5,000, 5,000 roles, 200,000 separate jobs, 365 periods, and a day's loop of a 100 KB command.
  Each report took under a second, and the 5,000 roles, which crashed at random, made no waves.
- A full or closed standard output, which gives exit code 2.

I didn't try another user's processes, or setting the real date. Options are the defaults unless they're
given.

### Bugs, worst first

**7. The broker's waves are blamed on a collector, or on nobody, if a few collectors also loop.**
- Input: in an hour, a broker crashes 10 times, and each time all ten collectors follow within 1s. Besides
  that, (a) site 0 dies at an age of 40s and site 1 at 40.5s, or (b) three sites die at independent ages
  from 20s to 60s. This is the fleet that SPEC.md describes.
- Right: 10 waves that begin with the broker, and a finding for each looping site. The broker was seen to
  go first whenever it or the other sites died. With one looping site, it's named for 20 of 20 seeds.
- Got: (a) a collector is named for 20 of 20 seeds, with the broker listed among its followers. On real
  processes, with 4 crashes of the broker, it said that site 0 "went first in 9 of 13 waves". (b) No leader
  for 20 of 20 seeds, as in "No one role went first in enough of 29 waves", nor with 20 such sites in 100.

**8. An upgrade within maintenance raises a finding, by joining one site's crashes to another's.**
- Input: `/opt/v1/col --site=north` crashes twice. Then, within a declared period, north and south are
  both stopped, and both are started as `/opt/v2/col`, in that order. Later, south crashes once. Also seen
  on real processes.
- Right: no finding and exit code 0, by rule 3. Neither site crashed three times, and the two ran side by
  side. The same deaths give exit code 0 if the folder stays `v1`.
- Got: "May be a crash loop: */col --site=*" of 5 processes, and exit code 1. North's old row, with its
  two real crashes, is gone from the table. With 30 sites that each crashed at most twice, this happened
  for 10 of 10 seeds, and for none when the sites were upgraded one at a time.

**9. A volatile option's value is taken as stable if it begins with a dash.**
- Input: (a) a lone worker crashes three times, and its runs are `col --token Qk3x`, `col --token -9fA`,
  `col --token Zp0c` and `col --token m2Lw`. Report with `--volatile token`. One base64url token in 64 begins
  so. (b) `col --nonce N` dies every 40s for an hour, and N is a random signed number.
- Right: one role. (a) Three restarts and exit code 1, by rule 7 of NOTES.md. (b) 89 restarts and nearly
  100% up, since README.md says that `nonce` is always volatile.
- Got: (a) two roles, `>=2` restarts, "No suspicious patterns" and exit code 0. (b) `>=45` restarts and
  50.7% up. A second finding says to use `--volatile` for `col --nonce -*`, which is volatile already.

**10. `--ignore` can't leave out a shell worker's helper without leaving out the worker.**
- Input: ten healthy bash workers, `./sub`, each loop over `reading=$(curl -s file:///dev/null | wc -c);
  sleep 1`. Record for a minute, and report with `--ignore curl --ignore wc --ignore sleep`. Then add
  `--ignore '* (fork)'`, or `--ignore '/bin/bash ./sub (fork)'`.
- Right: exit code 0, at least once the fork is named. README.md says to leave a helper out with
  `--ignore`, and that its patterns are like those of `--expect`, where ` (fork)` picks the forks.
- Got: "Crashes at startup: /bin/bash ./sub (fork)", with 16 deaths and exit code 1. The patterns for the
  fork do nothing, with no message, and `--ignore '*sub'` hides the workers too. `--depth` can't be given
  to `report`. A plain `curl` with no subshell adds to that role too, when it's sampled before its exec,
  though that came only twice in nine minutes of 12 busy workers.

**11. A crash loop gets a green light if its program's changing folder has a space in its path.**
- Input: real processes, each run from a new folder, as in `/tmp/Solar Hub/tmpeh_tcjyy/col 1`. Eight
  follow one another, a second apart.
- Right: "May be a crash loop" and exit code 1, as under `SolarHub`. NOTES.md says that a run's commands
  may differ in the program's folder.
- Got: eight roles with no restarts, "No suspicious patterns" and exit code 0.

**12. With address randomization off, a wrapper's exec can go unnoticed for good.**
- Input: `setarch -R perl wait.pl`, which sleeps for 2s and then execs `perl coll.pl`. Watch it as the same
  user for 14s, with `--expect '*coll.pl'`.
- Right: the role `perl coll.pl`, 87% up, and exit code 0, as without `setarch -R`. A process counts under
  its last program, and NOTES.md excepts only another user's.
- Got: the role `perl wait.pl`, 100% up, and "Never seen: *coll.pl" with exit code 1.

### For the owner to decide

README.md or NOTES.md allows each of these, or is unclear about it, but they could hurt. I saw each one.

- **Should retries take the lead from the broker?** A broker is down for 10s, five times. Three collectors
  follow it, 0.4s apart, and are retried after 3s, so each fails twice more at startup. The retries count
  as waves of their own: "Waves that begin with: col north", in 10 of 15, with the broker as a follower.
- **Should a few old waves hide a pool's crash loop?** A broker takes down a pool of 100 four times. Later
  the pool crashes some 7,900 times on its own, up to the last sample. Crashes that close together are one
  failure, so the only finding is the broker's 4 waves, the latest 38 minutes old. The table has the count.
- **Should a wrapper that's still waiting meet an expectation?** README.md's own roster line,
  `*collector --site=north*`, is met by `sh -c 'sleep 15; exec ./collector --site=north'`. A 13s watch, in
  which the collector never ran, gave exit code 0. README.md says that a process doesn't count "while it was
  seen in a wrapper", but that's so only once the exec has been seen.
- **Should a worker that's only ever seen as a zombie give exit code 0?** One exits at once, and its
  supervisor reaps and replaces it every second. /proc had a new zombie each second, but the report says
  "No descendants were seen" and "No suspicious patterns". That's the worst crash at startup.
- **Should services that differ only in their folder be one role?** Three sites that each run `./run` in
  their own folder, and crash once each, are one role that "Keeps restarting". Nothing names a site.
