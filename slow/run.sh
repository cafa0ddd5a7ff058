#!/bin/sh
# Runs one of the scripts in slow/, which take too long for the gate, as in
#
#     slow/run.sh slow/largest_memory.stet
#
# The server gets the memory limit that README.md names, or the one that's given as a second argument.
# Run this from the project's top, with PORT set if 8091 isn't free.
set -e
script=${1:?name a script in slow/}
limit=${2:-$(grep -o -m 1 'STET_MEMORY=[0-9]*[MG]' README.md | cut -d = -f 2)}
[ -n "$limit" ] || { echo "README.md names no memory limit" >&2; exit 1; }

work=$(mktemp -d)
trap 'rm -rf "$work"' EXIT
stet build
stet build "$script" -o "$work/script"

export PROGRAM="$PWD/tmp/main" PORT="${PORT:-8091}"
cd "$work"
SERVER_MEMORY=$limit URL="http://127.0.0.1:$PORT" ./script
echo "$script passed, with $limit of memory"
