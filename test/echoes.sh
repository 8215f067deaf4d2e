#!/bin/sh
# A parent that stops itself when its child is stopped, as script does, isn't left stopped by a pause.
set -eu
. "$(dirname "$0")/helpers.sh"

if ! script --version > /dev/null; then
  echo "this needs script" > "$SKIP_FILE"
  exit 0
fi

cat > busy.py <<'PYTHON'
import time
mesh = b"m" * (200 << 20)
end = time.time() + 0.7
while time.time() < end: pass
print("done")
PYTHON

# expect_done LINE [LOW HIGH]: it prints "done", and the block is a region of the report. On a busy
# machine, each stall on the way up takes a pause.
expect_done() {
  expect_exit 0 "$PROGRAM" --no-history --pauses 30 timeout -s KILL 20 sh -c "$1"
  [ "$(tr -d '\r' < out | tail -n 1)" = done ] || fail "$1 printed: $(tail -c 200 out)"
  grep -A 1 'Regions$' err > first_region
  expect_size first_region 'anonymous at 0x' "${2-200}" "${3-204}"
}

expect_done "script -qec 'sleep 0.7; python3 busy.py' log < /dev/null"
