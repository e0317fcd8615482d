#!/bin/sh
# Plans a field of about 1,000 ha, with 2,000 corners and 400 trees, and adds up its sheet's loads.
# It does so from one refill point, from 12 stops, and with a load step that doesn't fill the hopper.
set -eu

awk 'BEGIN {
  printf "{\"boundary\": ["
  for (i = 0; i < 2000; i++) {
    angle = i * 6.283185 / 2000
    radius = 1800 * (1 + 0.15 * sin(5 * angle) + 0.05 * sin(23 * angle))
    printf "%s[%d, %d]", (i ? "," : ""), radius * cos(angle), radius * sin(angle)
  }

  printf "], \"trees\": ["
  for (i = 1; i <= 400; i++) {
    radius = 90 * sqrt(i)
    printf "%s{\"points\": [[%d, %d]], \"radius_m\": %d}", (i > 1 ? "," : ""),
      radius * cos(2.4 * i), radius * sin(2.4 * i), 3 + i % 7
  }

  print "], \"refill\": [0, 0], \"spread_width_m\": 6, \"seed_rate_kg_per_ha\": 25,"
  print "\"hopper_kg\": 40, \"range_m\": 6000}"
}' > field.json

stops=
for north in -1100 0 1100; do
  for east in -1350 -450 450 1350; do stops="$stops${stops:+, }[$east, $north]"; done
done
sed "s/\"refill\": \[0, 0\]/\"refills\": [$stops]/" field.json > stops.json
sed 's/"hopper_kg": 40/&, "load_step_kg": 1.5/' field.json > steps.json

"$PROGRAM" field.json -o sheet.svg
"$PROGRAM" stops.json -o stops.svg
"$PROGRAM" steps.json -o steps.svg

# Each text is on a line of its own. A row's are its number, passes, metres and grams.
check='
  /class="load"/ { cells_left = 4 }
  /out of range/ { is_wrong = 1 }
  />R[0-9]+: / {
    if (grams_left != 0) is_wrong = 1
    grams_left = $0
    sub(/.*flights?/, "", grams_left)
    gsub(/[^0-9]/, "", grams_left)
    grams_left += 0
    stops++
  }
  /<text/ {
    value = $0
    gsub(/<[^>]*>/, "", value)
    gsub(/[^0-9]/, "", value)
    value += 0
    if (cells_left == 4 && value != ++flights) is_wrong = 1
    if (cells_left == 2 && value > 6000) is_wrong = 1
    if (cells_left == 1 && (value > 40000 || value % step != 0)) is_wrong = 1
    if (cells_left == 1) sum += value
    if (cells_left == 1 && stops) grams_left -= value
    if (/Total load/) total = value
    cells_left--
  }
  END {
    print flights " rows add up to " sum " g, and the total is " total " g"
    exit is_wrong || sum != total || total < 1000 * 25000 || grams_left != 0 || stops != stop_lines
  }
'
awk -v stop_lines=0 -v step=1 "$check" sheet.svg
awk -v stop_lines=12 -v step=1 "$check" stops.svg
awk -v stop_lines=0 -v step=1500 "$check" steps.svg
