#!/bin/sh
# A hangup depends on timing, so this tries 20 times in a row: PROGRAM=$PWD/peak slow/hangups.sh
set -eu
script="$(cd "$(dirname "$0")/../test" && pwd)/hangups.sh"
cd "$(mktemp -d)"
trap 'rm -r "$PWD"' EXIT
RUNS=20 "$script"
