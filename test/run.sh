#!/bin/sh
# Watches a real shell that restarts one child and leaves another alone.
set -eu

sh -c 'sleep 2.5 & for _ in 1 2 3 4; do sleep 0.5; done; wait' &
code=0
"$PROGRAM" watch $! --interval 20ms > report || code=$?
wait
cat report
[ $code = 1 ]
grep -q 'Crashes at startup: sleep 0.5$' report
grep -q '>=3 .*sleep 0.5$' report
grep -q '>=0 .*sleep 2.5$' report
