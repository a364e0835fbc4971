#!/usr/bin/env python3
"""Reports on a whole day of a large fleet in deep trouble. Of 1,000 collectors, 100 crash at random,
about every forty seconds, and 100 are taken down by their broker every few minutes."""
import json
import os
import random
import subprocess
import time

from journals import INTERVAL, change, write_batch, write_header

PROGRAM = os.environ["PROGRAM"]
DAY = 86_400_000
random.seed(1)


def times(least, mean):
    now = 0
    while (now := now + least + int(random.expovariate(INTERVAL / mean)) * INTERVAL) < DAY - 1000:
        yield now


roles = ["broker"] + [f"collector {site}" for site in range(1000)]
outages = list(times(10_000, 200_000))
deaths = {"broker": outages}
deaths.update({role: [when + 600 for when in outages] for role in roles[1:101]})
deaths.update({role: list(times(INTERVAL, 40_000)) for role in roles[101:201]})

births = {0: roles}
for role, all_times in deaths.items():
    for when in all_times:
        births.setdefault(when, []).append(role)

with open("journal", "w") as journal:
    write_header(journal)
    alive, pid = {}, 0
    for now, born in sorted(births.items()):
        gone = [alive[role] for role in born if role in alive]
        for role in born:
            pid = pid % 32_000 + 1
            alive[role] = {"pid": pid, "started": now}
        seen = [{"id": alive[role], "command": {"words": role.split()}} for role in born]
        write_batch(journal, [change(now, seen, gone)])

began = time.monotonic()
result = subprocess.run([PROGRAM, "report", "journal", "--json"], stdout=subprocess.PIPE)
print(f"{sum(map(len, deaths.values()))} restarts took {time.monotonic() - began:.1f} s")
assert result.returncode == 1
report = json.loads(result.stdout)

counted = {role["role"]: role["min_restarts"] for role in report["roles"]}
assert counted == {role: len(deaths.get(role, [])) for role in roles}

[waves] = [finding for finding in report["findings"] if finding["kind"] == "waves"]
assert sorted(waves["roles"]) == sorted(roles[:101])
assert waves["leader"] == {"role": "broker", "waves_begun": len(outages)}
assert not any(finding["kind"] == "fixed_age" for finding in report["findings"])

result = subprocess.run([PROGRAM, "report", "journal", "--json", "--last", "1h"], stdout=subprocess.PIPE)
report, since = json.loads(result.stdout), max(births) - 3_600_000
assert result.returncode == 1 and report["watched"] == 3600
counted = {role["role"]: role["min_restarts"] for role in report["roles"]}
assert counted == {role: sum(when - INTERVAL >= since for when in deaths.get(role, [])) for role in roles}
[waves] = [finding for finding in report["findings"] if finding["kind"] == "waves"]
assert waves["leader"] == {"role": "broker", "waves_begun": counted["broker"]}
