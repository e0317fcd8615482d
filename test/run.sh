#!/bin/sh
# Runs the built program, $PROGRAM, in an empty folder. The summaries are those that README.md shows.
set -eu

project="$(dirname "$0")/.."

"$PROGRAM" "$project/examples/la-esperanza.json" -o sheet.svg 2> summary
grep -qx '20 flights, 143 passes, 709 570 g of seed' summary
grep -q '</svg>' sheet.svg

"$PROGRAM" "$project/examples/la-esperanza.json" --heading 75 > across.svg 2> summary
grep -qx '19 flights, 116 passes, 702 981 g of seed' summary

sed -n '/^{$/,/^}$/p' "$project/README.md" > field.json
"$PROGRAM" field.json -o sheet.svg 2> summary
grep -qx '5 flights, 46 passes, 146 500 g of seed' summary

"$PROGRAM" --help | grep -q usage
