#!/bin/sh
# Watches a real shell whose one child ends early, and whose other waits in a wrapper.
set -eu

printf '# The roof\nsleep 1.5\n' > roster
sh -c 'sleep 1.5 & sh -c "sleep 2; exec sleep 2.1" & wait' &
code=0
"$PROGRAM" watch $! --interval 20ms --grace 500ms --roster roster \
  --expect '*sleep 2.1' --expect slep --expect sleep > report || code=$?
wait
cat report
[ $code = 1 ]
[ "$(grep '^- ' report)" = "- Never seen: slep
- Still short: sleep 1.5
- Was short: *sleep 2.1" ]
