#!/bin/sh
# A surveyor's day, from end to end: a first run, an aimed one, and the usual mistakes.
set -eu
. "$(dirname "$0")/helpers.sh"

expect_output() { [ "$(cat out)" = "$1" ] || fail "wrong output: $(cat out)"; }

# Its mesh is in proportion to its input, and comes six tenths of the way through.
cat > convert.py <<'PYTHON'
import os, sys, time
source = os.open(sys.argv[1], os.O_RDONLY)
length = os.fstat(source).st_size
os.read(source, length // 10); time.sleep(0.6)
os.read(source, length // 2); time.sleep(0.1)
mesh = b"m" * (length * 100_000); time.sleep(0.4); del mesh
time.sleep(0.1); os.read(source, length); time.sleep(0.6)
print("done")
PYTHON
yes '412 418 7' | head -n 100 > north.dem
yes '398 401 5' | head -n 200 > south.dem

expect_exit 0 "$PROGRAM" --history h --input north.dem python3 convert.py north.dem
expect_output done
expect_text err '60%'

# One pause catches the larger input's mesh.
expect_exit 0 "$PROGRAM" -n 1 --history h --input south.dem -o report python3 convert.py south.dem
expect_output done
expect_text report '^Aimed by .*an input of another size'
expect_text report '^Highest capture .* 60% through the input'
expect_size report '^Highest capture' 180 225

cat > stairs.py <<'PYTHON'
import os, signal, subprocess, time
resumes = []
signal.signal(signal.SIGCONT, lambda *_: resumes.append(1))
sleeper = subprocess.Popen(["sleep", "8"])
sleeper.send_signal(signal.SIGSTOP)
blocks = []
for size in 40, 40, 80, 160:
    blocks.append(b"x" * (size << 20)); time.sleep(0.4)
state = open(f"/proc/{sleeper.pid}/stat").read().split()[2]
sleeper.kill(); sleeper.wait()
print("within the allowance" if 1 <= len(resumes) <= 3 else f"{len(resumes)} resumes")
print("still stopped" if state == "T" else f"in state {state}")
PYTHON
expect_exit 0 "$PROGRAM" --no-history -n 3 python3 stairs.py
expect_output "$(printf 'within the allowance\nstill stopped')"
expect_text err Highest

# The command still runs if its history is some other file, or its report can't be saved.
echo 'bench 4 is at 412 m' > notes
expect_exit 3 "$PROGRAM" --history notes sh -c 'cat notes; exit 3'
expect_output 'bench 4 is at 412 m'
expect_text err "aren't"
expect_exit 125 "$PROGRAM" --no-history -o missing/report sh -c 'cat notes; exit 3'
expect_output 'bench 4 is at 412 m'
expect_text err 'Pauses:'

expect_exit 2 "$PROGRAM" --no-history --input north.dem --report ./north.dem sh -c 'echo ran'
expect_output ''
expect_text err overwrite
expect_exit 127 "$PROGRAM" --no-history ./convert north.dem
expect_output ''
expect_text err convert
