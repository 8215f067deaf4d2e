#!/bin/sh
# A command with many processes, and one with nearly as many regions as Linux allows.
set -eu
. "$(dirname "$0")/helpers.sh"

expect_exit 0 "$PROGRAM" --top 0 sh -c 'for _ in $(seq 300); do sleep 4 & done; wait'
expect_text err ' (2[0-9][0-9]|30[0-9]) others'

# A process is named after the link that it was started by, so these are as many programs.
for at in $(seq 300); do ln -s "$(command -v sleep)" "tile$at"; done
expect_exit 0 "$PROGRAM" --programs --top 1 --no-history sh -c 'for tile in ./tile*; do $tile 4 & done; wait'
expect_text err '^300 others peaked at ([0-9.]+ KiB|[0-9]\.. MiB)\.$'

# This is about the reading and not the aim. On a busy machine, each stall on the way up takes a pause.
expect_exit 0 "$PROGRAM" --pauses 30 python3 -c '
import mmap, time
regions = [mmap.mmap(-1, 4096) for _ in range(60000)]
for region in regions: region[0] = 1
time.sleep(3)'
expect_text err '^ *2[0-3][0-9]\.. MiB .* shared memory'
