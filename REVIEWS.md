# Reviews

## 2027-01-07, at 7cc2455

I read the code and ran the built program on real processes and on generated journals. These were
fine: odd commands (not UTF-8, empty, 120 KB, escape codes, a name with `) (` and a newline), a journal
that's doubled, cut, piped or reached through a link, recording onto a link, `nohup` with SIGHUP, a
roster with a byte-order mark and CR LF, and extreme values of the options. I didn't try another user's
processes, or setting the date. Options are the defaults unless they're given.

### Bugs, worst first

**1. A crash loop gets a green light if its changing value is joined to a short option.**
- Input: a lone worker dies every 40s for an hour, and each run has six new random letters, as in
  `col -l/tmp/col.GGWOSN`. Also seen on real processes, with `-l$(mktemp -u)`.
- Right: a finding and exit code 1, by rule 7 of NOTES.md. With a space after `-l`, it gets one.
- Got: 91 roles with no restarts, "No suspicious patterns" and exit code 0.

**2. Another program's title can stand in for a dead worker.**
- Input: a supervisor runs `./broker`, which exits after 1s, and
  `perl -e '$0=q(tail: /var/log/broker); sleep 15'`. Watch it with `--for 13s --expect broker`.
- Right: "Still short: broker" and exit code 1, by rule 9. `broker` is neither the other program's name
  nor its whole command.
- Got: the table shows the broker down, but it says "No suspicious patterns", with exit code 0.

**3. A graceful reload counts as crashes if the watch ends or begins partway through it.**
- Input: a pool of six `sleep 60` has run for 20s. For each in turn, start a new one, wait 1.5s, stop the
  old one and wait 0.5s. End one watch while the fifth pair overlaps, and begin another while the first
  does. A journal that ends there does the same, so a `report` every few minutes can meet this.
- Right: no restarts and exit code 0, as a watch of the whole reload gives. Each worker was seen alive
  beside its replacement, a reload is no restart, and counts are minimums.
- Got: `>=4` restarts from the first watch and `>=5` from the second, each with "Keeps restarting".
  The first count goes back to 0 once the reload is over.

**4. Roles that crash independently are reported as waves, and one is blamed.**
- Input: ten collectors each die at an age drawn independently from 8s to 20s, and are replaced at
  once. (a) They do so for five minutes of a 24-hour watch. (b) They do so for a whole one-hour watch,
  with a `--log` that's named for the minute.
- Right: no waves. NOTES.md allows chance under 1 report in 20. The same deaths gave none in 20 seeds as
  a five-minute watch (a), or with `--volatile log` (b).
- Got: (a) waves for 16 of 20 seeds, and a leader for 10, as in "Waves that begin with: col --site=4. It
  went first in 7 of 11 waves". (b) Leaders for all 20 seeds. One report had 54 groups, 10 with a leader.

**5. A worker's role depends on whether a sample came before it set its title.**
- Input: a master's forks overwrite their arguments with `web: worker` after 0.5s, and keep their name.
  Start watching after the first has done so, with `--expect 'web: worker (fork)'`. It exits, and is
  replaced at once by one that lives on.
- Right: one role with one restart, and no outage. NOTES.md says that such a title doesn't become the
  command, but whichever is used, two identical workers should be named alike.
- Got: two roles, `'web: worker' (fork)` and `./web --config=… (fork)`, with no restart. It also said
  "Still short", with 0 of 1 alive for 12.3s, while `ps` showed `web: worker`.

**6. A report takes minutes when many collectors have a log that's named for the minute.**
- Input: a day's journal of collectors as in 4(b).
- Right: seconds. README.md gives 6s for 2 million restarts, and with `--volatile log` these take 1s,
  2s and 5s.
- Got: 14s for 50 collectors (307,000 restarts), 63s for 100, and 242s for 200 (1.2 million).

### For the owner to decide

README.md or NOTES.md allows each of these, but they could hurt. I saw each one.

- **Should `--last` be able to move the blame to a collector?** A broker dies three times in the last
  five minutes of a day. Each time, one collector follows after 1.2s, and 99 more after 1.4s. The whole
  report says that the waves begin with the broker. `--last 5m` has all the same crashes, but leaves the
  broker out of the group, and says "Waves that begin with: col 1", in 3 of 3. Without `--last`, a
  collector is blamed too if the broker's `--log` changes at every third start.
- **Should a journal that has stopped give exit code 0?** After the supervisor exits, `record` exits
  with 0, and `report --last 1s --expect …` goes on showing the workers alive, with exit code 0. Nothing
  in that report says that the supervisor is gone. A journal cut in its first batch gives 0 too.
- **Should these crash loops give exit code 0?** A worker that dies every 8 minutes, under `--last 15m`.
  A worker with 8 crashes whose `--port` goes round three values. README.md's slow pool, with 60 crashes
  and `>=0` restarts.
- **Should a role that stays down give exit code 0** when it isn't expected? It does.
- **Should the built-in volatile options merge sites?** `col --timestamp north` and `col --timestamp
  south` are one role, which shows 100% up after south has died.
- **Should an upgrade in place be an outage?** A worker that ran throughout, as `col1` for 12s and then
  as `col2`, was "Was short" for those 12s under `--expect 'col?'`.

README.md doesn't say that these patterns fail to match, though each does so loudly, as "Never seen":
`collector` for a script that runs as `python3 /opt/collector`, a role copied from the table with its
quotes, and a whole command that has a backslash in it.
