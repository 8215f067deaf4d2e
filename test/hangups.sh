#!/bin/sh
# A pause doesn't get a worker hung up.
set -eu
. "$(dirname "$0")/helpers.sh"

# The launcher takes a while to free its memory, and the worker's crest comes meanwhile.
cat > launch.py <<'PYTHON'
import os, time
os.setsid()
ready, tell = os.pipe()
if os.fork() == 0:
    os.setpgid(0, 0); time.sleep(0.5); mesh = b"m" * (1500 << 20)
    os.write(tell, b"."); time.sleep(0.5); print("finished", flush=True)
else:
    index = b"i" * (300 << 20); os.read(ready, 1)
os._exit(0)
PYTHON

for run in $(seq "${RUNS-3}"); do
  expect_exit 0 "$PROGRAM" --no-history -o report sh -c 'python3 launch.py | cat'
  [ "$(cat out)" = finished ] || fail "the worker was lost in run $run"
done
