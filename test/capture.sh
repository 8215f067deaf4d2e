#!/bin/sh
# The example converter's peak is caught, and a peak that isn't caught is reported as missed.
set -eu
. "$(dirname "$0")/helpers.sh"
terrain="$(dirname "$0")/../examples/terrain.py"
head -c 1000000 /dev/zero > north.dem

expect_exit 0 "$PROGRAM" --input north.dem --report report python3 "$terrain" north.dem
[ ! -s err ] || fail "the report should only be in its file: $(cat err)"
expect_text report 'Highest capture \(H\): 4[45][0-9]\.. MiB at .* s, 60% through the input'
expect_text report 'Typical capture \(T\): [45][0-9]\.. MiB'
expect_text report '\+(39[6-9]|400)\.. MiB  anonymous at 0x'

# The mark is known without a pause, even if it's an orphan's.
spike='python3 -c "b\"x\" * (300 << 20)"'
expect_exit 0 "$PROGRAM" --pauses 0 sh -c "$spike"
expect_text err 'Missed: 3[01][0-9]\.. MiB \(100\.0%\)'
expect_exit 0 "$PROGRAM" --pauses 0 sh -c "($spike &) | cat"
expect_text err 'Missed: 3[01][0-9]\.. MiB \(100\.0%\)'

# A peak after the last sample shows in the mark that the kernel gives at the end. The program is
# frozen from before the peak until the command has ended, so that no sample can see it.
cat > unseen <<'PYTHON'
import os, signal, subprocess, sys
from jobs import *

command = [os.environ["PROGRAM"], "--pauses", "0", "sh", "-c", "echo $$; read _; " + sys.argv[1]]
peak = subprocess.Popen(command, stdin=subprocess.PIPE, stdout=subprocess.PIPE)
try:
    shell = int(peak.stdout.readline())
    peak.send_signal(signal.SIGSTOP)
    eventually(lambda: state(peak.pid) == "T", "the program is frozen")
    peak.stdin.close()
    eventually(lambda: state(shell) == "Z", "the command has ended")
finally:
    peak.send_signal(signal.SIGCONT)
sys.exit(peak.wait())
PYTHON

# It may be in the first process, in a child, or in one that nobody has waited for.
unwaited="python3 -c 'import os, sys; os.waitid(os.P_PID, int(sys.argv[1]), os.WEXITED | os.WNOWAIT)'"
for work in "exec $spike" "$spike; true" "(sleep 0.2; exec $spike) & exec $unwaited \$!"; do
  expect_exit 0 python_with_jobs unseen "$work"
  expect_text err 'high-water mark: 3[01][0-9]\.. MiB\. Missed: 3[01][0-9]\.. MiB'
done

expect_exit 125 "$PROGRAM" --input missing touch ran
expect_exit 125 "$PROGRAM" --input . touch ran
expect_text err folder
expect_exit 2 "$PROGRAM" --input north.dem --report ./north.dem touch ran
[ ! -e ran ] || fail "the command ran despite a mistake in the options"
expect_exit 0 "$PROGRAM" --input north.dem --report report true
expect_text err 'never seen with its input open'

# A report that can't be saved is printed.
expect_exit 125 "$PROGRAM" --report missing/report true
expect_text err 'Pauses: 0 of 10'
expect_text err 'missing/report'
