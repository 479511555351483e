#!/bin/sh
# Runs test/moved_scans.py on more seeds than the gate has time for. Run `stet build` first.
set -e
top=$(cd "$(dirname "$0")/.." && pwd)
folder=$(mktemp -d)
trap 'rm -rf "$folder"' EXIT
cd "$folder"
PROGRAM="$top/tmp/main" python3 "$top/test/moved_scans.py" 60 300
