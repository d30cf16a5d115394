#!/bin/sh
# Compares whole reports with those in test/reports/, for the sample skies and the skies in there.
set -eu
here=$(dirname "$0")

status=0
for sky in "$here"/../skies/*.sky "$here"/reports/*.sky; do
  "$PROGRAM" "$sky" > out
  diff -u "$here/reports/$(basename "$sky" .sky).txt" out || status=1
done

exit $status
