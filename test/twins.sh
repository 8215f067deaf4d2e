#!/bin/sh
# Two processes that have the very same memory count once, unless --count resident is given.
set -eu
. "$(dirname "$0")/helpers.sh"

cat > twin.py <<'PYTHON'
import ctypes, os
libc = ctypes.CDLL(None)
grid = b"g" * (300 << 20)
stack = ctypes.create_string_buffer(65536)
CLONE_VM, SIGCHLD = 0x100, 17
libc.clone(libc.sleep, ctypes.c_void_p(ctypes.addressof(stack) + 65536), CLONE_VM | SIGCHLD, ctypes.c_void_p(1))
os.wait()
print("done")
PYTHON

# expect_total LOW HIGH ARGUMENT...: on a busy machine, each stall on the way up takes a pause.
expect_total() {
  low=$1 high=$2
  shift 2
  expect_exit 0 "$PROGRAM" --no-history --pauses 30 "$@"
  expect_size err '^Highest capture' "$low" "$high"
  expect_no_size_above err "$high"
}

expect_total 300 335 python3 twin.py
