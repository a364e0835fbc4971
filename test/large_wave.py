#!/usr/bin/env python3
"""A report's time goes by how many restarts there were, and not by how many roles are in each wave."""
import datetime
import json
import os
import resource
import subprocess

PROGRAM = os.environ["PROGRAM"]
RESTARTS = 300_000


def stamp(boot):
    wall = datetime.datetime(2027, 1, 1) + datetime.timedelta(milliseconds=boot)
    return {"boot": boot, "wall": wall.isoformat() + "Z"}


def seconds_to_report(roles):
    """Every role is reborn every forty seconds."""
    with open("journal", "w") as journal:
        print(json.dumps({"pid": 1, "name": "init", "interval": 200, "start": stamp(0)}), file=journal)
        alive = []
        for now in range(0, (RESTARTS // roles + 1) * 40_000, 40_000):
            gone, alive = alive, [{"pid": role, "started": now} for role in range(roles)]
            seen = [{"id": id, "command": {"words": ["collector", str(id["pid"])]}} for id in alive]
            changes = [{"previous": stamp(max(now - 200, 0)), "at": stamp(now), "seen": seen, "gone": gone}]
            if now > 0:
                changes.insert(0, {"previous": stamp(now - 40_000), "at": stamp(now - 39_800)})
            print(json.dumps({"changes": changes}), file=journal)

    before = resource.getrusage(resource.RUSAGE_CHILDREN).ru_utime
    result = subprocess.run([PROGRAM, "report", "journal", "--json"], stdout=subprocess.PIPE)
    seconds = resource.getrusage(resource.RUSAGE_CHILDREN).ru_utime - before
    print(f"{roles} roles took {seconds:.1f} s")
    assert result.returncode == 1
    [waves] = [found for found in json.loads(result.stdout)["findings"] if found["kind"] == "waves"]
    assert (len(waves["roles"]), waves["count"]) == (roles, RESTARTS // roles)
    return seconds


assert seconds_to_report(5000) < 5 * seconds_to_report(50)
