#!/bin/sh
# Compares whole reports with those in test/reports/, for the sample skies and the skies in there.
# A report that needs options has them in a file beside it.
set -eu
here=$(dirname "$0")

status=0
for sky in "$here"/../skies/*.sky "$here"/reports/*.sky; do
  saved="$here/reports/$(basename "$sky" .sky)"
  options=$(if [ -f "$saved.options" ]; then cat "$saved.options"; fi)
  code=0
  "$PROGRAM" "$sky" $options > out || code=$?
  diff -u "$saved.txt" out || status=1

  expected_code=$(if grep -q "^Stopped early" "$saved.txt"; then echo 1; else echo 0; fi)
  [ "$code" = "$expected_code" ] || { echo "$sky: exit code $code"; status=1; }
done

exit $status
