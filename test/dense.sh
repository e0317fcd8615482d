#!/bin/sh
# Plans 100 ha with a creek of 3,000 points, and with an orchard of 2,500 named trees.
set -eu

drone='"spread_width_m": 7, "seed_rate_kg_per_ha": 25, "hopper_kg": 30, "range_m": 4000'
one_stop='"refill": [500, -15]'
two_stops='"refills": [[500, -15], [500, 1015]]'

creek=$(awk 'BEGIN {
  for (x = -1000; x < 2000; x++) printf "%s[%d, %.2f]", (x > -1000 ? "," : ""), x, 600 + 60 * sin(x / 70)
}')

trees=$(awk 'BEGIN {
  for (x = 10; x < 1000; x += 20) {
    for (y = 10; y < 1000; y += 20) {
      printf "%s{\"name\": \"Nogal %d\", ", (count ? "," : ""), count + 1
      printf "\"points\": [[%d, %d]], \"radius_m\": 2}", x, y
      count++
    }
  }
}')

# Takes a name, the rest of the field's file and the summary to expect. A plan may take 30 s on four
# cores. That's counted as processor time, so that a busy machine doesn't fail it.
plan() {
  echo "$1"
  echo "{\"boundary\": [[0, 0], [1000, 0], [1000, 1000], [0, 1000]], $drone, $2}" > field.json
  (ulimit -t 120 && "$PROGRAM" field.json -o sheet.svg)
  grep -q ">$3 of seed\. " sheet.svg
}

plan "A creek" "$two_stops, \"ponds\": [{\"points\": [$creek], \"line\": true, \"radius_m\": 10}]" \
  "82 flights, 283 passes, 2 398 258 g"
plan "An orchard" "$one_stop, \"trees\": [$trees]" "58 flights, 4 948 passes, 1 492 620 g"
