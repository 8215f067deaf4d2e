#!/bin/sh
# Workers that go back and forth between their own mapped files and a shared one show no peak that
# never happened.
set -eu
. "$(dirname "$0")/helpers.sh"

for tile in 0 1 2 3 4; do head -c $((100 << 20)) /dev/zero > "tile$tile"; done

# Counted once, they never pass 518 MiB.
cat > tiles.py <<'PYTHON'
import mmap, os, time
def read(name):
    with open(name, "rb") as f: m = mmap.mmap(f.fileno(), 0, prot=mmap.PROT_READ)
    m[::4096]
    return m
base = read("tile0")
for n in 1, 2, 3, 4:
    if os.fork() == 0:
        for _ in range(3):
            tile = read(f"tile{n}"); time.sleep(0.7); del tile
            tile = read("tile0"); mesh = b"m" * (50 << 20); time.sleep(0.3); del mesh, tile
        os._exit(0)
for n in range(4): os.wait()
print("done")
PYTHON

for pauses in 10 1; do
  expect_exit 0 "$PROGRAM" --history runs -n $pauses python3 tiles.py
  expect_size err '^Highest capture' 465 545
  expect_no_size_above err 545
done
expect_size err '^Aimed by' 465 545
