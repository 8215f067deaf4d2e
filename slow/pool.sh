#!/bin/sh
# A pool of 8 workers that share 300 MiB is cheap to watch, and one pause catches a peak of 100 ms.
# This needs a quiet machine, so run it alone: PROGRAM=$PWD/peak slow/pool.sh
set -eu
. "$(dirname "$0")/../test/helpers.sh"
cd "$(mktemp -d)"
trap 'rm -r "$PWD"' EXIT

# pool GROWTH PASTIME SECONDS: each worker passes that time, adds 100 MiB, and holds it for 100 ms.
# It prints the processor time that the watcher has taken.
cat > pool <<'PYTHON'
import mmap, multiprocessing, os, sys, time
growth, pastime, seconds = sys.argv[1:]
size = 100 << 20
grid, output = bytearray(b"g") * (300 << 20), mmap.mmap(-1, 8 * size)
barrier = multiprocessing.Barrier(8)

def pass_time(seconds):
    end = time.monotonic() + seconds
    while time.monotonic() < end:
        if pastime == "sleep": time.sleep(0.005)
        if pastime == "churn":
            with mmap.mmap(-1, 1 << 20, flags=mmap.MAP_PRIVATE) as spare: spare[::4096] = bytes(256)

for worker in range(8):
    if os.fork() == 0:
        pass_time(float(seconds))
        if growth == "overwrite": grid[:size:4096] = bytes(size // 4096)
        if growth == "fill": output[worker * size:(worker + 1) * size:4096] = bytes(size // 4096)
        if growth == "allocate": tile = b"t" * size
        barrier.wait()
        pass_time(0.1)
        os._exit(0)
for _ in range(8): os.wait()

stat = open(f"/proc/{os.environ['WATCHER']}/stat").read().rpartition(")")[2].split()
print((int(stat[11]) + int(stat[12])) / os.sysconf("SC_CLK_TCK"))
PYTHON

watch() { expect_exit 0 sh -c 'WATCHER=$$ exec "$PROGRAM" --history runs "$@"' - "$@"; }

for growth in overwrite fill allocate; do
  for pastime in sleep spin churn; do
    rm -f runs
    watch -n 1 python3 pool $growth $pastime 0.5
    watch -n 1 python3 pool $growth $pastime 0.5
    expect_text err '^Aimed by .* 1\.1 GiB'
    expect_text err '^Highest capture \(H\): (1\.[01] GiB|10[0-2][0-9]\.. MiB)'
  done
done

# The workers lose whatever processor time the watcher takes. An aimed run samples the most.
for pastime in spin churn; do
  rm -f runs
  for _ in first aimed; do
    watch -n 0 python3 pool overwrite $pastime 10
    awk -v cores="$(nproc)" '{ exit !($1 <= 10 * cores * 0.05) }' out ||
      fail "watching for 10 s took $(cat out) s of processor time"
  done
done
