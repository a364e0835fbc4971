#!/usr/bin/env python3
"""A report's time goes by how many restarts there were, and not by how many roles are in each wave."""
import json
import os
import resource
import subprocess

from journals import INTERVAL, change, write_batch, write_header

PROGRAM = os.environ["PROGRAM"]
RESTARTS = 300_000


def seconds_to_report(roles, groups):
    """Every role is reborn every forty seconds, together with the rest of its group."""
    step = 40_000 // groups
    with open("journal", "w") as journal:
        write_header(journal)
        alive = {}
        for turn in range((RESTARTS // roles + 1) * groups):
            now, group = turn * step, turn % groups
            gone = alive.get(group, [])
            alive[group] = [{"pid": role, "started": now} for role in range(group, roles, groups)]
            seen = [{"id": id, "command": {"words": ["collector", str(id["pid"])]}} for id in alive[group]]
            # A batch that began long after the one before would look as if another had been lost.
            quiet = [change(now - step + INTERVAL)] if now > 0 else []
            write_batch(journal, quiet + [change(now, seen, gone)])

    before = resource.getrusage(resource.RUSAGE_CHILDREN).ru_utime
    result = subprocess.run([PROGRAM, "report", "journal", "--json"], stdout=subprocess.PIPE)
    seconds = resource.getrusage(resource.RUSAGE_CHILDREN).ru_utime - before
    print(f"{roles} roles in {groups} groups took {seconds:.1f} s")
    assert result.returncode == 1
    waves = [found for found in json.loads(result.stdout)["findings"] if found["kind"] == "waves"]
    sizes = [(len(found["roles"]), found["count"]) for found in waves]
    assert sizes == [(roles // groups, RESTARTS // roles)] * groups
    return seconds


small = seconds_to_report(50, 1)
large = [seconds_to_report(5000, groups) for groups in [1, 2, 5]]
assert max(large) < 5 * small
