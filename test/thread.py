#!/usr/bin/env python3
"""A thread's ID has a status in /proc, though it isn't listed there. It can't be watched."""
import os
import subprocess
import threading

done = threading.Event()
thread = threading.Thread(target=done.wait, daemon=True)
thread.start()
assert os.path.exists(f"/proc/{thread.native_id}/stat")
watch = subprocess.run(
    [os.environ["PROGRAM"], "watch", str(thread.native_id), "--for", "1s"], capture_output=True, text=True
)
done.set()
assert (watch.returncode, watch.stdout) == (2, "")
assert watch.stderr == f"greenlight: no running process has the ID {thread.native_id}\n"
