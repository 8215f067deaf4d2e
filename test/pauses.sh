#!/bin/sh
# The command itself counts its resumes, and checks what a pause must leave alone.
set -eu
. "$(dirname "$0")/helpers.sh"

cat > stairs <<'PYTHON'
import os, signal, time
reader, writer = os.pipe()
os.set_blocking(writer, False)
signal.signal(signal.SIGCONT, lambda *_: None)
signal.set_wakeup_fd(writer)
blocks = []
for size in (40, 40, 80, 160):
    blocks.append(b"x" * (size << 20))
    time.sleep(0.4)
signal.set_wakeup_fd(-1)
os.close(writer)
print(len(os.read(reader, 1000)))
PYTHON

# These are first runs, which want more pauses than they have. An aimed one may need fewer.
for allowance in 0 1 3; do
  expect_exit 0 "$PROGRAM" --no-history --pauses $allowance python3 stairs
  expect_text err "Pauses: $allowance of $allowance"
  # A slow start may be paused before the counting begins.
  [ "$(cat out)" -le $allowance ] || fail "$(cat out) resumes, where $allowance were allowed"
done
[ "$(cat out)" -gt 0 ] || fail "the command was never paused"

expect_exit 0 "$PROGRAM" --count resident --no-history --pauses 1 python3 stairs
expect_text err "Pauses: 1 of 1"
[ "$(cat out)" -le 1 ] || fail "$(cat out) resumes, where 1 was allowed"

expect_exit 2 "$PROGRAM" --pauses -1 true

# A process that the command has stopped stays stopped.
expect_exit 0 "$PROGRAM" sh -c '
  sleep 30 & kill -STOP $!
  python3 stairs
  grep State /proc/$!/status
  kill -KILL $!'
expect_text out 'T \(stopped\)'

# So does one that was paused and resumed before that, even once the guardian has ended.
expect_exit 0 "$PROGRAM" sh -c 'setsid sleep 30 & python3 stairs >&2; kill -STOP $!; echo $!'
sleeper=$(cat out)
grep State "/proc/$sleeper/status" > state_after
kill -KILL "$sleeper"
expect_text err 'Highest capture'
expect_text state_after 'T \(stopped\)'

# A shell with job control doesn't take a pause for Ctrl-Z.
expect_exit 0 "$PROGRAM" bash -m -c 'python3 stairs; exit $?'
