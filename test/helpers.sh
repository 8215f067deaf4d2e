# Shared by the scripts in this folder, which start in an empty one.
export XDG_STATE_HOME="$PWD/state"

fail() {
  echo "$*"
  exit 1
}

# Runs a command, saves what it prints in the files out and err, and checks its exit code.
expect_exit() {
  expected_code=$1
  shift
  code=0
  "$@" > out 2> err || code=$?
  [ "$code" = "$expected_code" ] || fail "$*: exit code $code, not $expected_code: $(cat err)"
}

expect_text() {
  grep -qE -- "$2" "$1" || fail "expected '$2' in $1, but got: $(cat "$1")"
}

# expect_size FILE PATTERN LOW HIGH: the first size on the first line that matches, in MiB.
expect_size() {
  size=$(grep -E -m 1 -- "$2" "$1" | grep -oE '[0-9.]+ [KMG]iB' | head -n 1)
  echo "$size" | awk -v low="$3" -v high="$4" '{ exit !($2 == "MiB" && low <= $1 && $1 <= high) }' ||
    fail "expected $3 to $4 MiB on the line with '$2', but got: $(cat "$1")"
}

# Runs Python, which can then import jobs.py.
python_with_jobs() { PYTHONPATH="$(dirname "$0")" python3 -B "$@"; }

# Runs the program as the leader of a job, so that it has an anchor.
as_job() { python3 -c 'import os, sys; os.setpgrp(); os.execv(sys.argv[1], sys.argv[1:])' "$PROGRAM" "$@"; }

# Waits for up to 20 seconds until a command succeeds.
eventually() {
  for _ in $(seq 400); do
    "$@" && return
    sleep 0.05
  done
  fail "this never came true: $*"
}

# expect_no_size_above REPORT MOST: in the chart, the aim, the captures or "Between captures", in MiB.
expect_no_size_above() {
  grep -E '│|^(Aimed by|Highest capture|Between captures)' "$1" | grep -oE '[0-9.]+ [MG]iB' |
    awk -v most="$2" '$2 == "GiB" || $1 > most { exit 1 }' ||
    fail "expected no figure above $2 MiB, but got: $(cat "$1")"
}
