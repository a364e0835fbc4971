#!/usr/bin/env python3
"""Checks rosters of 500 lines against 250,000 restarts, where no two processes share a command."""
import json
import os
import subprocess

from journals import INTERVAL, change, write_batch, write_header

PROGRAM = os.environ["PROGRAM"]
SITES, RESTARTS = 500, 250_000
GRACE = 10_000

# The sites take turns to restart, and a few are slow to come back.
with open("journal", "w") as journal:
    write_header(journal)
    alive, outages, now = {}, [0] * SITES, 0

    def start(site):
        alive[site] = {"pid": 2 + site, "started": now}
        words = ["/opt/solar/bin/collector", f"--run-id={now}", f"--site={site}", "--push"]
        return {"id": alive[site], "command": {"words": words}}

    write_batch(journal, [change(now, seen=[start(site) for site in range(SITES)])])
    for turn in range(RESTARTS):
        site, is_slow = turn % SITES, turn % 1001 == 0
        now += INTERVAL
        death = change(now, gone=[alive[site]])
        now += INTERVAL + GRACE * is_slow
        outages[site] += is_slow
        write_batch(journal, [death, change(now, seen=[start(site)])])


def time_used():
    """The processor's time, since other scripts run beside this one."""
    return os.times().children_user


def report(name, roster):
    with open("roster", "w") as file:
        file.write("\n".join(roster))
    options = ["--roster", "roster"] if roster else []
    began = time_used()
    result = subprocess.run([PROGRAM, "report", "journal", "--json", *options], stdout=subprocess.PIPE)
    took = time_used() - began
    print(f"{name} took {took:.1f} s")
    assert result.returncode == 1
    findings = json.loads(result.stdout)["findings"]
    return took, [(each["pattern"], len(each["outages"])) for each in findings if "outages" in each]


usual, _ = report("no roster", [])


def check(name, roster, expected):
    took, found = report(name, roster)
    assert found == expected, name
    assert took < 10 * usual, name


for form in ["/opt/solar/bin/collector * --site={} *", "*--site={} --p?sh"]:
    roster = [form.format(site) for site in range(SITES)]
    check(form, roster, [(pattern, count) for pattern, count in zip(roster, outages) if count])

roster = [f"{count + 1}:collector" for count in range(SITES)]
check("one pool", roster, [("collector", sum(outages))])

roster = [f"colector-{site}" for site in range(SITES)]
check("mistyped", roster, [(pattern, 1) for pattern in roster])
