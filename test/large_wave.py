#!/usr/bin/env python3
"""A report's time goes by how many restarts there were, and not by how many roles are in each wave."""
import datetime
import json
import os
import resource
import subprocess

PROGRAM = os.environ["PROGRAM"]
RESTARTS = 300_000


def stamp(boot):
    wall = datetime.datetime(2027, 1, 1) + datetime.timedelta(milliseconds=boot)
    return {"boot": boot, "wall": wall.isoformat() + "Z"}


def seconds_to_report(roles, groups):
    """Every role is reborn every forty seconds, together with the rest of its group."""
    step = 40_000 // groups
    with open("journal", "w") as journal:
        print(json.dumps({"pid": 1, "name": "init", "interval": 200, "start": stamp(0)}), file=journal)
        alive = {}
        for turn in range((RESTARTS // roles + 1) * groups):
            now, group = turn * step, turn % groups
            gone = alive.get(group, [])
            alive[group] = [{"pid": role, "started": now} for role in range(group, roles, groups)]
            seen = [{"id": id, "command": {"words": ["collector", str(id["pid"])]}} for id in alive[group]]
            changes = [{"previous": stamp(max(now - 200, 0)), "at": stamp(now), "seen": seen, "gone": gone}]
            if now > 0:
                changes.insert(0, {"previous": stamp(now - step), "at": stamp(now - step + 200)})
            print(json.dumps({"changes": changes}), file=journal)

    before = resource.getrusage(resource.RUSAGE_CHILDREN).ru_utime
    result = subprocess.run([PROGRAM, "report", "journal", "--json"], stdout=subprocess.PIPE)
    seconds = resource.getrusage(resource.RUSAGE_CHILDREN).ru_utime - before
    print(f"{roles} roles in {groups} groups took {seconds:.1f} s")
    assert result.returncode == 1
    waves = [found for found in json.loads(result.stdout)["findings"] if found["kind"] == "waves"]
    sizes = [(len(found["roles"]), found["count"]) for found in waves]
    assert sizes == [(roles // groups, RESTARTS // roles)] * groups
    return seconds


small = seconds_to_report(50, 1)
large = [seconds_to_report(5000, groups) for groups in [1, 2, 5]]
assert max(large) < 5 * small
