#!/bin/sh
# Time is simulated in a test, so only a built program shows how long a ranking takes.
set -e

work=$(mktemp -d)
trap 'rm -rf "$work"' EXIT
stet build tests/many_ties.stet -o "$work/many_ties"
"$work/many_ties"
