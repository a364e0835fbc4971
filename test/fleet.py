#!/usr/bin/env python3
"""Supervises real processes on a schedule, and compares the reports with what it did to them."""
import json
import os
import signal
import subprocess
import time

PROGRAM = os.environ["PROGRAM"]

# Each worker waits on a pipe, so none outlives this script.
with open("run", "w") as script:
    script.write("read _\n")

truth = {}  # each role's processes, in order


def spawn(role, *volatile):
    name, *arguments = role.split()
    worker = subprocess.Popen(
        [name, "run", *arguments, *volatile], executable="/bin/sh", stdin=subprocess.PIPE
    )
    truth.setdefault(role, []).append(worker)


def kill(role, which=-1):
    truth[role][which].kill()
    truth[role][which].wait()


def restart(role, *volatile):
    kill(role)
    spawn(role, *volatile)


schedule = []


def at(times, action):
    schedule.extend((when, action) for when in times)


at([0], lambda: [spawn(role) for role in ["steady", "broker", "north", "south", "zombie"]])
at([0, 0], lambda: spawn("pool"))
at([0], lambda: spawn("leaky", "--run-id=0"))
at([6, 12, 18], lambda: restart("leaky", f"--run-id={time.time()}"))
at([0.2], lambda: spawn("broken"))
at([0.8, 1.4, 2.0], lambda: restart("broken"))
for outage in [3.5, 7.5, 14, 16.5, 20]:
    at([outage], lambda: restart("broker"))
    at([outage + 0.3], lambda: [restart("north"), restart("south")])
at([0, 4, 8, 12], lambda: spawn("reloaded"))
at([4.6, 8.6, 12.6], lambda: kill("reloaded", -2))
at([10], lambda: truth["zombie"][0].kill())  # and nobody reaps it
at([21], lambda: None)

common = [str(os.getpid()), "--interval", "20ms"]
rules = ["--json", "--wave-window", "800ms", "--ignore", os.path.basename(PROGRAM)]
recorder = subprocess.Popen([PROGRAM, "record", *common, "journal"])
watcher = subprocess.Popen([PROGRAM, "watch", *common, *rules], stdout=subprocess.PIPE)
try:
    while not os.path.exists("journal"):
        assert recorder.poll() is None
        time.sleep(0.05)
    time.sleep(0.5)
    start = time.monotonic()
    for when, action in sorted(schedule, key=lambda step: step[0]):
        time.sleep(max(0, start + when - time.monotonic()))
        action()
finally:
    recorder.send_signal(signal.SIGTERM)
    watcher.send_signal(signal.SIGINT)

watched = watcher.communicate()[0]
assert (watcher.returncode, recorder.wait()) == (1, 0)
assert os.stat("journal").st_mode & 0o777 == 0o600
replayed = subprocess.run([PROGRAM, "report", "journal", *rules], stdout=subprocess.PIPE).stdout


def name(label):
    return label.split()[0]


for output in [watched, replayed]:
    print(output.decode())
    report = json.loads(output)
    roles = {name(role["role"]): role for role in report["roles"]}
    assert sorted(roles) == sorted(truth)
    for role, workers in truth.items():
        pids = [worker.pid for worker in workers]
        lines = [[pid] for pid in pids] if role in ["pool", "reloaded"] else [pids]
        assert sorted(roles[role]["lines"]) == sorted(lines), role
        assert roles[role]["alive"] == {"zombie": 0, "pool": 2}.get(role, 1), role

    waves, *loops = report["findings"]
    assert [(loop["kind"], name(loop["role"])) for loop in loops] == [
        ("startup", "broken"),
        ("fixed_age", "leaky"),
    ]
    assert [name(role) for role in waves["roles"]] == ["broker", "north", "south"]
    assert (name(waves["leader"]["role"]), waves["count"]) == ("broker", 5)
