#!/bin/sh
# Runs each command that reads a cabinet's own thickness on a job with many cabinets.
set -eu

# Prints a fitted job of 2,000 pantries, each of which ends with the fields in $1.
pantries() {
  awk -v fields="$1" 'BEGIN {
    printf "{\"settings\": {\"fit\": true}, \"cabinets\": {"
    for (i = 1; i <= 2000; i++) {
      printf "%s\"p%d\": {\"height\": 2100, \"depth\": 560, ", (i > 1 ? "," : ""), i
      printf "\"overlay\": 10, \"hinges\": 3, \"shelves\": [{\"from\": 0, \"to\": 2100}]%s}\n", fields
    }
    print "}}"
  }'
}

expect_each() {
  found=$(grep -c -- "$1" "$2")
  [ "$found" = 2000 ] || { echo "expected 2000 of '$1' in $2, but found $found"; exit 1; }
}

# The thick board's bottom panel takes the level at 32.
pantries '' > plain.json
pantries ', "thickness": 29.5' > thick.json
"$PROGRAM" explain thick.json > explained
expect_each 'left out 0.0, 32.0, 64.0,' explained
"$PROGRAM" save larders plain.json
"$PROGRAM" save larders thick.json
"$PROGRAM" diff larders 1 2 > changes
expect_each 'thickness unset -> 29.5$' changes
expect_each '^+ PART .* left-door 2061.0 -$' changes
"$PROGRAM" show larders > shown
expect_each '"thickness": 29.5$' shown

pantries ', "thickness": 12' > thin.json
code=0
"$PROGRAM" preview thin.json 2> refusal || code=$?
[ "$code" = 1 ]
expect_each 'would go through the thickness 12.0$' refusal
