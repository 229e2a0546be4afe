#!/bin/sh
# Checks that an admin can't keep from being disabled by sending so many invitations that
# withdrawing them runs out of CPU time. This takes a few minutes. Run `stet build` first.
set -e
top=$(cd "$(dirname "$0")/.." && pwd)
folder=$(mktemp -d)
trap 'rm -r "$folder"' EXIT
cd "$folder"
export PORT="${PORT:-8137}"
export URL="http://127.0.0.1:$PORT" PROGRAM="$top/tmp/main" INVITATIONS=20000
"$top/test/large_team.py"
