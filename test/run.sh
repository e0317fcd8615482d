#!/bin/sh
# Runs the built program, $PROGRAM, in an empty folder.
set -eu

"$PROGRAM" "$(dirname "$0")/../examples/la-esperanza.json" -o sheet.svg
grep -q '</svg>' sheet.svg
"$PROGRAM" --help | grep -q usage
