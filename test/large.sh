#!/bin/sh
# Runs each command on a job with many cabinets, on one with many revisions, and on the tallest
# cabinet that a job file can hold, with and without fit.
set -eu
. "$(dirname "$0")/helpers.sh"

doors='"overlay": 16, "hinged": "both"'
pantry="$doors"', "shelves": [{"from": 300, "to": 960}, {"from": 1140, "to": 1800}]'

# A pantry has 4 rows of 42 pins, 12 screws and 6 cups. A new depth moves its 2 back rows.
pantries 5000 "$pantry, \"depth\": 560" > first.json
pantries 5000 "$pantry, \"depth\": 600" > second.json
"$PROGRAM" save hotel first.json
"$PROGRAM" save hotel second.json
"$PROGRAM" print hotel 1 > printed
expect_count $((5000 * 186)) '^HOLE' printed
"$PROGRAM" diff hotel 1 2 > changes
expect_count $((5000 * 84)) '^+ HOLE' changes
"$PROGRAM" show hotel 1 > shown.json
"$PROGRAM" preview shown.json > previewed
tail -n +2 printed | cmp - previewed

for depth in $(seq 401 600); do
  pantries 20 "$pantry, \"depth\": $depth" > next.json
  "$PROGRAM" save house next.json > /dev/null
done
"$PROGRAM" history house > listed
expect_count 200 '20 cabinets' listed
"$PROGRAM" print house 7 > printed
expect_count 20 'left-side 2100.0 407.0' printed

# The journal loses its end twice. Going on from a loss copies the log to its other file, so one of
# the two is within a copy. The file in use is the larger.
for _ in 1 2; do
  log=$(ls -S jobs/house.job/revisions.[01] | head -n 1)
  head -c $(($(wc -c < "$log") * 3 / 4)) "$log" > shortened
  cat shortened > "$log"
  code=0
  "$PROGRAM" print house 7 > /dev/null 2> refusal || code=$?
  [ "$code" = 3 ]
  expect_count 1 'has lost its end' refusal
  rm jobs/house.job/revisions.end jobs/house.job/last-saved
  "$PROGRAM" print house 7 | cmp - printed
  left=$("$PROGRAM" history house | wc -l)
  [ "$left" -gt 100 ]
  [ "$("$PROGRAM" save house next.json)" = "saved house revision $((left + 1))" ]
done
"$PROGRAM" print house 7 | cmp - printed

# Every one of 150 hinges is in the pin row, so each door's cups and screws are all named.
cat > tall.json <<END
{"cabinets": {"tall": {"height": 10000, "depth": 10000, "overlay": 16, "hinges": 150,
  "hinged": "both", "shelves": [{"from": 10, "to": 9990}]}}}
END
code=0
"$PROGRAM" save tower tall.json 2> refusal || code=$?
[ "$code" = 1 ]
expect_count 900 'is closer than' refusal

# With fit, each pantry's shelf moves its middle hinge, and its one range loses 8 levels.
shelves='"shelves": [{"from": 0, "to": 2100}], "shelves_at": [1030]'
pantries 5000 "$doors, $shelves, \"depth\": 560" '"fit": true' > fitted.json
"$PROGRAM" explain fitted.json > explained
expect_count 5000 'hinge 2 moved from 1040.0 to 1072.0$' explained
expect_count 5000 'left out 0.0, 64.0, 96.0, 1056.0, 1088.0, 2016.0, 2048.0, 2080.0$' explained
"$PROGRAM" save hotel fitted.json
"$PROGRAM" print hotel 3 > printed
expect_count $((5000 * 4 * 58)) '^HOLE pin' printed

# A shelf is asked for at every tenth of a millimetre, so none of the 150 hinges has anywhere to go.
every_tenth=$(seq 500 99600 | sed 's/.$/.&/' | paste -sd, -)
cat > tall.json <<END
{"settings": {"fit": true}, "cabinets": {"tall": {"height": 10000, "depth": 10000, "overlay": 16,
  "hinges": 150, "hinged": "both", "shelves": [], "shelves_at": [$every_tenth]}}}
END
code=0
"$PROGRAM" explain tall.json 2> refusal || code=$?
[ "$code" = 1 ]
expect_count 900 'is closer than' refusal
