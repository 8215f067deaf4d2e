#!/bin/sh
# The example converter's peak is caught, and a peak that isn't caught is reported as missed.
set -eu
. "$(dirname "$0")/helpers.sh"
terrain="$(dirname "$0")/../examples/terrain.py"
head -c 1000000 /dev/zero > north.dem

expect_exit 0 "$PROGRAM" --input north.dem --report report python3 "$terrain" north.dem
[ ! -s err ] || fail "the report should only be in its file: $(cat err)"
expect_text report 'Highest capture \(H\): 4[45][0-9]\.. MiB at .* s, 60% through the input'
expect_text report 'Typical capture \(T\): [45][0-9]\.. MiB'
expect_text report '\+(39[6-9]|400)\.. MiB  anonymous at 0x'

# The mark is known without a pause, even if it's an orphan's.
spike='python3 -c "b\"x\" * (300 << 20)"'
expect_exit 0 "$PROGRAM" --pauses 0 sh -c "$spike"
expect_text err 'Missed: 3[01][0-9]\.. MiB \(100\.0%\)'
expect_exit 0 "$PROGRAM" --pauses 0 sh -c "($spike &) | cat"
expect_text err 'Missed: 3[01][0-9]\.. MiB \(100\.0%\)'

expect_exit 125 "$PROGRAM" --input missing touch ran
expect_exit 125 "$PROGRAM" --input . touch ran
expect_text err folder
expect_exit 2 "$PROGRAM" --input north.dem --report ./north.dem touch ran
[ ! -e ran ] || fail "the command ran despite a mistake in the options"
expect_exit 0 "$PROGRAM" --input north.dem --report report true
expect_text err 'never seen with its input open'

# A report that can't be saved is printed.
expect_exit 125 "$PROGRAM" --report missing/report true
expect_text err 'Pauses: 0 of 10'
expect_text err 'missing/report'
