#!/bin/sh
# With one pause, a first run misses the example converter's peak, and later runs catch it.
set -eu
. "$(dirname "$0")/helpers.sh"
terrain="$(dirname "$0")/../examples/terrain.py"
head -c 1000000 /dev/zero > north.dem
head -c 3000000 /dev/zero > south.dem

convert() { expect_exit 0 "$PROGRAM" --pauses 1 --input "$1" python3 "$terrain" "$1"; }

convert north.dem
expect_text err 'no earlier run'
expect_text err 'Missed: [0-9.]+ MiB'

convert north.dem
expect_text err 'Aimed by an earlier run, at a peak of 4[45][0-9]\.. MiB'
expect_text err 'Highest capture \(H\): 4[0-5][0-9]\.. MiB'

convert south.dem
expect_text err 'an input of another size'
expect_text err 'Highest capture \(H\): .* 60% through the input'
[ "$(ls state/peak | wc -l)" = 1 ] || fail "the runs should share one history: $(ls state/peak)"

expect_exit 0 "$PROGRAM" --history runs sleep 0.2
expect_exit 0 "$PROGRAM" --history runs sleep 0.2
expect_text err 'Aimed by'
expect_exit 0 "$PROGRAM" --no-history sleep 0.2
[ "$(ls state/peak | wc -l)" = 1 ] || fail "no history should be added: $(ls state/peak)"

# A file that isn't a history is left alone, and the command still runs.
echo elevations > other
expect_exit 3 "$PROGRAM" --history other sh -c 'exit 3'
expect_text err "earlier runs aren't used"
expect_text other elevations

# A report doesn't replace the history, and a history doesn't replace an empty input.
expect_exit 2 "$PROGRAM" --history runs --report runs true
expect_text runs input_bytes
: > empty.dem
expect_exit 2 "$PROGRAM" --history empty.dem --input empty.dem true
[ ! -s empty.dem ] || fail "the input was overwritten"

# No two options can name one file, however it's spelled, and whether or not it exists yet.
cp runs kept
ln -s runs symbolic
ln runs hard
for pair in "--input --report" "--input --history" "--report --history"; do
  for other in runs ./runs "$PWD/runs" symbolic hard; do
    expect_exit 2 "$PROGRAM" "${pair% *}" runs "${pair#* }" "$other" touch ran
    cmp runs kept
  done
done
expect_exit 2 "$PROGRAM" --report new --history ./new touch ran
[ ! -e ran ] || fail "the command ran despite a mistake in the options"

# A history that can't even be looked for is still only a warning.
ln -s loop loop
expect_exit 3 "$PROGRAM" --history loop/runs --input north.dem --report report sh -c 'exit 3'
expect_text err "earlier runs aren't used"

# A history goes by the real working folder. A caller that isn't a shell leaves PWD as it was.
mkdir quarry pit
(cd quarry && expect_exit 0 env PWD=/ "$PROGRAM" sleep 0.1)
(cd pit && expect_exit 0 env PWD=/ "$PROGRAM" sleep 0.1)
expect_text pit/err 'no earlier run'
(cd quarry && expect_exit 0 "$PROGRAM" sleep 0.1)
expect_text quarry/err 'Aimed by'

# One pause is enough for a known peak that holds for 100 ms, even if forked workers make it.
cat > tiles <<'PYTHON'
import os, sys, time
grid = b"g" * (int(sys.argv[1]) << 20)
time.sleep(0.25)
for size in sys.argv[2:]:
    if os.fork() == 0:
        tile = b"t" * (int(size) << 20)
        time.sleep(0.1)
        os._exit(0)
    os.wait()
    time.sleep(0.05)
PYTHON

for sizes in "0 62 79 41" "100 120 200 80"; do
  for options in "-n 1" "-n 2" "-n 1 --count resident" "-n 2 --count resident"; do
    rm -f tile_runs
    expect_exit 0 "$PROGRAM" $options --history tile_runs python3 tiles $sizes
    expect_exit 0 "$PROGRAM" $options --history tile_runs python3 tiles $sizes
    awk '/^Aimed/ { aim = $(NF - 1) } /^Highest capture/ { got = $4 }
      END { exit !(aim > 79 && got >= 0.9 * aim) }' err || fail "the peak was missed: $(cat err)"
  done
done

# A run keeps the level that lasted, for the next one to wait for.
expect_exit 0 "$PROGRAM" --count resident --history tile_runs python3 tiles 100 200
expect_text tile_runs '"plateau_bytes":4[0-9]{8},'
expect_exit 0 "$PROGRAM" --history tile_runs python3 tiles 100 200
expect_text tile_runs '"count":"once",[^[]*"plateau_bytes":3[0-9]{8},'
