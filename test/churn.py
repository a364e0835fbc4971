#!/usr/bin/env python3
"""Watches families in which processes come and go so fast that many end in the middle of a scan."""
import json
import os
import subprocess

PROGRAM = os.environ["PROGRAM"]
LIFETIMES = ["0.001", "0.003", "0.01", "0.3"]

# Each loop runs one process at a time, and logs its ID. Everything ends when the input is closed.
SUPERVISOR = """
exec 3<&0
for _ in $(seq $IDLE); do cat <&3 & done
for lifetime in "$@"; do
  while kill -0 $$ 2> /dev/null; do sleep $lifetime & echo $!; wait $!; done > log$lifetime &
done
echo ready
read _
"""


def check(idle):
    with subprocess.Popen(
        ["sh", "-c", SUPERVISOR, "supervisor", *LIFETIMES],
        stdin=subprocess.PIPE,
        stdout=subprocess.PIPE,
        env={**os.environ, "IDLE": str(idle)},
    ) as supervisor:
        supervisor.stdout.readline()
        watch = subprocess.run(
            [PROGRAM, "watch", str(supervisor.pid), "--interval", "10ms", "--for", "5s", "--json"],
            capture_output=True,
        )
        supervisor.communicate()

    assert (watch.returncode, watch.stderr) == (1, b""), watch.stderr
    report = json.loads(watch.stdout)
    roles = {role["role"]: role for role in report["roles"]}
    print(f"{idle} idle: samples were up to {report['longest_gap']} s apart")
    assert (roles["cat"]["alive"], roles["cat"]["min_restarts"]) == (idle, 0)
    assert roles["sleep 0.3"]["min_restarts"] >= 3

    for lifetime in LIFETIMES:
        if role := roles.get(f"sleep {lifetime}"):
            # No two were ever alive together, so there's one line. It may skip, but never invents.
            [line] = role["lines"]
            with open(f"log{lifetime}") as log:
                started = map(int, log)
                assert all(pid in started for pid in line)
            print(f"  saw {len(line)} that lived for {lifetime} s")


check(idle=1)
check(idle=1000)
