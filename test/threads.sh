#!/bin/sh
# Tests run parallel loops in order, so only a built program shows what threads do. One run is
# checked against the model, and the others have to give exactly its answers.
set -e

work=$(mktemp -d)
trap 'rm -rf "$work"' EXIT
stet build tests/national_day.stet -o "$work/national"

STET_CORES=1 "$work/national" check > "$work/expected"
test "$(wc -l < "$work/expected")" -eq 18
for threads in 2 3 4 8; do
  STET_CORES=$threads "$work/national" > "$work/actual"
  diff "$work/expected" "$work/actual"
done
