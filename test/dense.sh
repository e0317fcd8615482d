#!/bin/sh
# Plans 100 ha with a creek of 3,000 points, and with an orchard of 2,500 named trees.
set -eu

drone='"spread_width_m": 7, "seed_rate_kg_per_ha": 25, "hopper_kg": 30, "range_m": 4000'
one_stop='"refill": [500, -15]'
two_stops='"refills": [[500, -15], [500, 1015]]'

# Takes the metres between its points.
creek() {
  awk -v step="$1" 'BEGIN {
    printf "\"ponds\": [{\"line\": true, \"radius_m\": 10, \"points\": ["
    for (x = -1000; x < 2000; x += step) {
      printf "%s[%d, %.2f]", (x > -1000 ? "," : ""), x, 600 + 60 * sin(x / 70)
    }
    print "]}]"
  }'
}

# Takes the metres along its side.
orchard() {
  awk -v side="$1" 'BEGIN {
    printf "\"trees\": ["
    for (x = 10; x < side; x += 20) {
      for (y = 10; y < side; y += 20) {
        printf "%s{\"name\": \"Nogal %d\", ", (count ? "," : ""), count + 1
        printf "\"points\": [[%d, %d]], \"radius_m\": 2}", x, y
        count++
      }
    }
    print "]"
  }'
}

# Takes a name, the stops and areas of a square field, and the summary to expect. A plan may take 30 s
# on four cores. That's counted as processor time, so that a busy machine doesn't fail it.
plan() {
  echo "$1"
  echo "{\"boundary\": [[0, 0], [$side, 0], [$side, $side], [0, $side]], $drone, $2}" > field.json
  (ulimit -t 120 && "$PROGRAM" field.json -o sheet.svg)
  grep -q ">$3 of seed\. " sheet.svg
}

side=400
plan "A small orchard" "\"refill\": [200, -15], $(orchard 400)" "8 flights, 741 passes, 237 495 g"

side=1000
plan "An orchard" "$one_stop, $(orchard 1000)" "58 flights, 4 948 passes, 1 492 620 g"
plan "A creek with fewer points" "$two_stops, $(creek 6)" "82 flights, 283 passes, 2 398 262 g"
plan "A creek" "$two_stops, $(creek 1)" "82 flights, 283 passes, 2 398 258 g"

# Any ground that's surveyed as closely has to be as quick. Each of these is drawn from a seed.
survey() {
  awk -v kind="$1" -v seed="$2" '
    function draw(most) { seed = seed * 16807 % 2147483647; return most * seed / 2147483647 }
    BEGIN {
      for (i = 0; i < 2500; i++) {
        printf "%s", (i ? "," : "")
        if (kind == "wood") {
          printf "{\"points\": [[%.2f, %.2f]], \"radius_m\": %.2f}", draw(1000), draw(1000), 1 + draw(2)
        } else if (kind == "track") {
          printf "[%.2f, %.2f]", 100 + i / 3 + draw(0.3), 500 + 150 * sin(i / 130) + draw(1)
        } else {
          angle = i * 6.283185 / 2500
          radius = 300 + 80 * sin(7 * angle) + draw(2)
          printf "[%.2f, %.2f]", 500 + radius * cos(angle), 500 + radius * sin(angle)
        }
      }
    }'
}

plan "A wood" "$two_stops, \"trees\": [$(survey wood 1)]" ".*"
plan "A wobbly track that flights go round" \
  "$one_stop, \"off_limits\": [{\"points\": [$(survey track 2)], \"line\": true, \"radius_m\": 5}]" ".*"
plan "A ragged shore" "$one_stop, \"ponds\": [{\"points\": [$(survey shore 3)]}]" ".*"
