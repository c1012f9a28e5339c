#!/bin/sh
# Runs each command that reads a cabinet's own thickness on a job with many cabinets.
set -eu
. "$(dirname "$0")/helpers.sh"

pantry='"depth": 560, "overlay": 10, "shelves": [{"from": 0, "to": 2100}]'
fit='"fit": true'

# The thick board's bottom panel takes the level at 32.
pantries 2000 "$pantry" "$fit" > plain.json
pantries 2000 "$pantry"', "thickness": 29.5' "$fit" > thick.json
"$PROGRAM" explain thick.json > explained
expect_count 2000 'left out 0.0, 32.0, 64.0,' explained
"$PROGRAM" save larders plain.json
"$PROGRAM" save larders thick.json
"$PROGRAM" diff larders 1 2 > changes
expect_count 2000 'thickness unset -> 29.5$' changes
expect_count 2000 '^+ PART .* left-door 2061.0 -$' changes
"$PROGRAM" show larders > shown
expect_count 2000 '"thickness": 29.5$' shown

pantries 2000 "$pantry"', "thickness": 12' "$fit" > thin.json
code=0
"$PROGRAM" preview thin.json 2> refusal || code=$?
[ "$code" = 1 ]
expect_count 2000 'would go through the thickness 12.0$' refusal
