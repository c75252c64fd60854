#!/bin/sh
# Runs test/many_cases.mjs with 4,500 cases, which takes over a minute. Run `stet build` first.
top=$(cd "$(dirname "$0")/.." && pwd) && scratch=$(mktemp -d) && cd "$scratch" || exit
trap 'rm -rf "$scratch"' EXIT
export PORT="${PORT:-8099}"
CASES=4500 PROGRAM="$top/tmp/main" URL="http://127.0.0.1:$PORT" SKIP_FILE=/dev/stderr "$top/test/many_cases.mjs"
