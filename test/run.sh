#!/bin/sh
# Runs the built program, $PROGRAM, on the examples.
set -e

example=$(dirname "$0")/../example
"$PROGRAM" --territory "$example/territory.geojson" --areas "$example/areas.geojson" \
  --clearing "$example/clearing.geojson" --regrowth "$example/regrowth.geojson" \
  --gardens "$example/gardens.geojson" > out
diff "$example/ledger.txt" out

"$PROGRAM" --territory "$example/territory.geojson" --areas "$example/areas.geojson" \
  --clearing "$example/clearing.geojson" --regrowth "$example/regrowth.geojson" \
  --gardens "$example/gardens.geojson" --by-area 2023 > out
diff "$example/by-area.txt" out

"$PROGRAM" --territory "$example/territory.geojson" \
  --clearing "$example/clearing.geojson" --regrowth "$example/regrowth.geojson" \
  --gardens "$example/shifting-gardens.geojson" --rotation > out
diff "$example/rotation.txt" out

# A ledger that can't be written mustn't pass for one that was.
if [ -c /dev/full ]; then
  status=0
  "$PROGRAM" --territory "$example/territory.geojson" > /dev/full 2> errors || status=$?
  test "$status" = 3
  grep -q "the output is incomplete" errors
fi
