#!/bin/sh
# With --programs, the report ends with each program's own peak.
set -eu
. "$(dirname "$0")/helpers.sh"

# expect_list FILE WORDS: saves the report's last part in the file list, and checks its lines' first
# words against a pattern. No figure may be above the kernel's mark.
expect_list() {
  awk -v RS= '{ last = $0 } END { print last }' "$1" > list
  if grep -vE '^(.+ \([0-9]+\)|1 other|[0-9]+ others) peaked at [0-9.]+ ([KMG]i)?B\.$' list; then
    fail "the report doesn't end with the list: $(cat "$1")"
  fi
  cut -d ' ' -f 1 list | paste -s -d ' ' > names
  expect_text names "$2"
  { grep -o 'high-water mark: .*' "$1" | cut -d ' ' -f 3,4; grep -oE '[^ ]+ [^ ]+$' list; } |
    tr -d ' ,' | sed 's/i\?B\.\?$//' | LC_ALL=C sort -c -s -h -r || fail "out of order: $(cat "$1")"
}

cat > stages.sh <<'SH'
dd if=/dev/zero bs=200M count=1 iflag=fullblock 2>/dev/null | sleep 0.8
python3 -c 'import time; mesh = b"m" * (400 << 20); time.sleep(0.5)'
echo done
SH
expect_exit 0 "$PROGRAM" --programs --top 50 --no-history -o report sh stages.sh
[ "$(cat out)" = done ] && [ ! -s err ] || fail "wrong output: $(cat out err)"
expect_list report '^python3 dd '
expect_size list '^python3 ' 400 440
expect_size list '^dd ' 199 210

# It needs no capture, and a program's processes aren't added up.
cat > tiles.sh <<'SH'
dd if=/dev/zero bs=100M count=1 iflag=fullblock 2>/dev/null | sleep 0.8
dd if=/dev/zero bs=250M count=1 iflag=fullblock 2>/dev/null | sleep 0.8
dd if=/dev/zero bs=50M count=1 iflag=fullblock 2>/dev/null | sleep 0.8
echo done; exit 7
SH
expect_exit 7 "$PROGRAM" --programs --pauses 0 --count resident --no-history -o report sh tiles.sh
[ "$(cat out)" = done ] || fail "wrong output: $(cat out)"
expect_text report '^Nothing was captured\.$'
expect_list report '^dd (sh sleep|sleep sh)$'
expect_size list '^dd ' 249 260

cat > one.sh <<'SH'
dd if=/dev/zero bs=120M count=1 iflag=fullblock 2>/dev/null | sleep 0.8
echo done
SH
expect_exit 0 "$PROGRAM" --programs --top 2 --history runs -o report sh one.sh
expect_list report '^dd (sh|sleep) 1$'
expect_text list '^1 other peaked at [0-9.]+ [KM]iB\.$'

# There's no list unless it's asked for, and the two runs share a history.
expect_exit 0 "$PROGRAM" --history runs -o report sh one.sh
expect_text report '^Aimed by an earlier run'
if grep -E ' peaked at [0-9]|No program was sampled' report; then fail "the list wasn't asked for"; fi

# One process runs two programs, and is then killed.
expect_exit 137 "$PROGRAM" --programs --no-history python3 -c '
import os, time
print(os.getpid(), flush=True)
mesh = b"m" * (100 << 20); time.sleep(0.5)
os.execvp("sh", ["sh", "-c", "sleep 0.5; kill -KILL $$"])'
expect_list err '^python3 '
expect_size list "^python3 \($(cat out)\)" 100 130
expect_text list "^sh \($(cat out)\) peaked at ([0-9.]+ KiB|[0-9]\.. MiB)"

# The helpers aren't listed, even if one is killed. In a job of its own, it has the most of them.
for action in : 'kill -KILL $PPID' 'read _ _ _ anchor _ < /proc/$PPID/stat; kill -KILL $anchor'; do
  expect_exit 0 as_job --programs --no-history sh -c "sleep 0.5; $action; sleep 0.5"
  expect_list err '^(sh sleep|sleep sh)$'
done
