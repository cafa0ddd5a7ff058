#!/bin/sh
# Runs the largest index with the most donors and with the most estimates, which is too slow for the
# gate. Run it from the project's top, with PORT set if 8091 isn't free.
set -e
work=$(mktemp -d)
trap 'rm -rf "$work"' EXIT
stet build
stet build test/largest.stet -o "$work/largest"

export PROGRAM="$PWD/tmp/main" PORT="${PORT:-8091}"
cd "$work"
URL="http://127.0.0.1:$PORT" ./largest estimates
