#!/bin/sh
# The command runs as it would by itself: its arguments, streams, signals and exit status.
set -eu
. "$(dirname "$0")/helpers.sh"

echo input > in
expect_exit 7 "$PROGRAM" sh -c 'cat; printf "[%s]" "$@"; echo third >&3; exit 7' - --help '' 'a b' \
  < in 3> third
[ "$(cat out)" = "$(printf 'input\n[--help][][a b]')" ] || fail "wrong output: $(cat out)"
expect_text third third

expect_exit 0 "$PROGRAM" printf %s "$(printf 'caf\351')"
printf 'caf\351' | cmp - out

expect_exit 137 "$PROGRAM" sh -c 'kill -KILL $$'
expect_exit 127 "$PROGRAM" ./missing
expect_text err 'no such program'
expect_exit 126 "$PROGRAM" ./in
expect_exit 2 "$PROGRAM"

# A request to stop is passed on, and the command decides what to do about it.
"$PROGRAM" sh -c 'trap "exit 9" TERM; touch ready; for _ in $(seq 300); do sleep 0.1; done' 2> err &
eventually test -e ready
kill -TERM $!
code=0
wait $! || code=$?
[ "$code" = 9 ] || fail "exit code $code after SIGTERM"
expect_text err 'high-water mark'

# Ctrl-C at a terminal reaches the command once, and not again through this program.
python3 - <<'PYTHON'
import os, pty
counter = """
import signal, sys, time
seen = []
signal.signal(signal.SIGINT, lambda *_: seen.append(1))
print('ready', flush=True)
while not seen: time.sleep(0.01)
time.sleep(0.3)
sys.exit(len(seen))
"""
pid, terminal = pty.fork()
if pid == 0:
    os.execv(os.environ["PROGRAM"], ["peak", "python3", "-c", counter])
assert b"ready" in os.read(terminal, 100)
os.write(terminal, b"\x03")
assert os.waitstatus_to_exitcode(os.waitpid(pid, 0)[1]) == 1
PYTHON
