#!/bin/sh
# A page that several processes share counts once, unless --count resident is given.
set -eu
. "$(dirname "$0")/helpers.sh"

expect_exit 2 "$PROGRAM" --count twice --no-history sh -c 'echo ran'
expect_text err --count
[ ! -s out ] || fail "the command ran despite a mistake in the options"

# The mesh is the peak, and not the pool that shares a smaller grid.
cat > pool.py <<'PYTHON'
import os, time
time.sleep(0.3)
mesh = b'm' * (400 << 20); time.sleep(0.3); del mesh
grid = b'g' * (150 << 20); time.sleep(0.3)
for _ in range(5):
    if os.fork() == 0:
        time.sleep(0.8); os._exit(0)
for _ in range(5): os.wait()
time.sleep(0.3); print('done')
PYTHON

# An earlier version saved this, so it's a resident run.
cat > runs <<'JSON'
{"runs":[{"input_bytes":0,"usual_bytes":358612992,"plateau_bytes":996147200,"curve":[
{"time_ms":0,"bytes":1048576,"position":0,"dwell_ms":0},
{"time_ms":100,"bytes":13631488,"position":0,"dwell_ms":100},
{"time_ms":400,"bytes":13631488,"position":0,"dwell_ms":400},
{"time_ms":550,"bytes":433061888,"position":0,"dwell_ms":550},
{"time_ms":850,"bytes":433061888,"position":0,"dwell_ms":850},
{"time_ms":870,"bytes":13631488,"position":0,"dwell_ms":870},
{"time_ms":920,"bytes":170917888,"position":0,"dwell_ms":920},
{"time_ms":1220,"bytes":170917888,"position":0,"dwell_ms":1220},
{"time_ms":1240,"bytes":996147200,"position":0,"dwell_ms":1240},
{"time_ms":2040,"bytes":996147200,"position":0,"dwell_ms":2040},
{"time_ms":2060,"bytes":170917888,"position":0,"dwell_ms":2060},
{"time_ms":2360,"bytes":170917888,"position":0,"dwell_ms":2360}]}]}
JSON

expect_exit 0 "$PROGRAM" --history runs -o report python3 pool.py
[ "$(cat out)" = done ] && [ ! -s err ] || fail "wrong output: $(cat out err)"
expect_text report '^There was no earlier run to aim by'
expect_size report '^Highest capture' 300 440
expect_size report '│' 400 440

expect_exit 0 "$PROGRAM" --count once -n 1 --history runs -o report python3 pool.py
expect_size report '^Aimed by' 400 440
expect_size report '^Highest capture' 365 440

expect_exit 0 "$PROGRAM" --count resident --history runs python3 pool.py
expect_size err '^Aimed by' 950 950
expect_text err 'total, dividing each shared page among its users$'

# Workers that overwrite the grid make a climb, and their copies are in its row.
cat > copies.py <<'PYTHON'
import os, time
grid = bytearray(b'g') * (150 << 20); time.sleep(1.5)
for _ in range(3):
    if os.fork() == 0:
        time.sleep(0.5)
        for at in range(0, 75 << 20, 4096): grid[at] = 0
        time.sleep(0.8); os._exit(0)
for _ in range(3): os.wait()
time.sleep(0.3); print('done')
PYTHON

expect_exit 0 "$PROGRAM" --no-history -o report python3 copies.py
expect_size report '^Highest capture' 345 420
expect_size report 'total, counting shared pages in every process$' 600 700
if grep 'another moment' report; then fail "sharing was taken for another moment"; fi
grep -A 1 'Regions$' report > first_region
expect_size first_region ' 4 processes: anonymous at 0x' 335 390

# Sharing alone is no climb, however workers come and go, map a file or free what they take. The file
# counts whole, though a program outside the command has it too.
head -c $((100 << 20)) /dev/urandom > north.dem
cat > sharing.py <<'PYTHON'
import mmap, os, time
def read():
    with open("north.dem") as file: terrain = mmap.mmap(file.fileno(), 0, prot=mmap.PROT_READ)
    terrain[::4096]
    return terrain
grid, terrain = b"g" * (100 << 20), read()
time.sleep(0.3)
for worker in range(40):
    if os.fork() == 0:
        again, end = (read() if worker % 2 else terrain[::4096]), time.monotonic() + 0.1
        while time.monotonic() < end:
            with mmap.mmap(-1, 1 << 20, flags=mmap.MAP_PRIVATE) as spare: spare[::4096] = bytes(256)
        os._exit(0)
    if worker >= 2: os.wait()
PYTHON

expect_exit 0 python3 -c '
import mmap, subprocess, sys
with open("north.dem") as file: terrain = mmap.mmap(file.fileno(), 0, prot=mmap.PROT_READ)
terrain[::4096]
sys.exit(subprocess.call(sys.argv[1:]))' "$PROGRAM" --no-history --pauses 30 sh -c 'python3 sharing.py; true'
expect_size err '│' 200 250
expect_size err '^Highest capture' 200 250
expect_size err 'north.dem$' 100 100
