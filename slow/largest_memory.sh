#!/bin/sh
# Checks that the memory limit which README.md names, or the one that's given as an argument, is enough
# for the largest data. Run it from the project's top, with PORT set if 8091 isn't free.
set -e
limit=${1:-$(grep -o -m 1 'STET_MEMORY=[0-9]*[MG]' README.md | cut -d = -f 2)}
[ -n "$limit" ] || { echo "README.md names no memory limit" >&2; exit 1; }

work=$(mktemp -d)
trap 'rm -rf "$work"' EXIT
stet build
stet build slow/largest_memory.stet -o "$work/largest_memory"

export PROGRAM="$PWD/tmp/main" PORT="${PORT:-8091}"
cd "$work"
SERVER_MEMORY=$limit URL="http://127.0.0.1:$PORT" ./largest_memory
echo "$limit is enough"
