#!/bin/sh
# A pause leaves a traced process alone, and counts it with its total.
set -eu
. "$(dirname "$0")/helpers.sh"

if ! strace -o trace true || ! gdb --version > /dev/null; then
  echo "this needs gdb, strace and the right to trace" > "$SKIP_FILE"
  exit 0
fi

expect_exit 0 "$PROGRAM" --no-history sh -c \
  "gdb -q -batch -ex run --args sh -c 'sleep 1; echo finished' 2>&1 | grep -x finished"
[ "$(cat out)" = finished ] || fail "wrong output under gdb: $(cat out)"
expect_text err Highest

expect_exit 0 "$PROGRAM" --no-history strace -o trace sh -c 'sleep 1; echo finished'
[ "$(cat out)" = finished ] || fail "wrong output under strace: $(cat out)"
expect_text err readable
if grep -E '^--- SIG(STOP|CONT)' trace; then fail "the traced shell was paused"; fi

# A traced process counts with its total, and its untraced child is paused and read as usual. This is
# about the reading and not the aim. On a busy machine, each stall on the way up takes a pause.
expect_exit 0 "$PROGRAM" --no-history --pauses 30 strace -o trace python3 -c '
import subprocess, sys
block = b"x" * (100 << 20)
subprocess.run([sys.executable, "-c", "import time; block = b\"x\" * (200 << 20); time.sleep(1)"])'
expect_text err '^ *1[01][0-9]\.. MiB .* not readable'
expect_text err '^ *2[01][0-9]\.. MiB .* anonymous'
