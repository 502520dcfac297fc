#!/bin/sh
# Runs the built program, $PROGRAM, on the example.
set -e

example=$(dirname "$0")/../example
"$PROGRAM" --territory "$example/territory.geojson" --areas "$example/areas.geojson" \
  --clearing "$example/clearing.geojson" --regrowth "$example/regrowth.geojson" \
  --gardens "$example/gardens.geojson" > out
diff "$example/ledger.txt" out
