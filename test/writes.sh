#!/bin/sh
# A pause doesn't cut short a write that's waiting, and the writer is still captured.
set -eu
. "$(dirname "$0")/helpers.sh"

cat > writer.py <<'PYTHON'
mesh = b"m" * (200 << 20)
print("x" * 1000000)
PYTHON

# On a busy machine, each stall on the way up takes a pause.
expect_exit 0 "$PROGRAM" --no-history --pauses 30 sh -c 'python3 -u writer.py | (sleep 1; wc -c)'
[ "$(cat out)" = 1000001 ] || fail "$(cat out) bytes arrived, of 1000001"
expect_text err '^ *20[0-3]\.. MiB .* anonymous at 0x'
