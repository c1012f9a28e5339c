#!/bin/sh
# Saves one job from many real processes at once, kills some of them, and checks what's left.
set -eu

# Each depth makes a different job.
for depth in $(seq 501 540); do
  cat > "$depth.json" <<END
{"cabinets": {"base": {
  "height": 720, "depth": $depth, "overlay": 16, "hinges": 2, "shelves": [{"from": 300, "to": 420}]
}}}
END
done

for depth in $(seq 501 540); do
  "$PROGRAM" save kitchen "$depth.json" > "$depth.out" 2> "$depth.err" &
  if [ $((depth % 4)) = 0 ]; then
    sleep "0.00$((depth % 7))"
    kill -9 $! 2> /dev/null || true
  fi
done
wait

# The numbers have no gaps, and each is a different one of the jobs.
"$PROGRAM" history kitchen | cut -d' ' -f1 > numbers
seq "$(wc -l < numbers)" | diff - numbers
for number in $(cat numbers); do "$PROGRAM" print kitchen "$number" | sed -n 2p; done > parts
[ "$(sort -u parts | wc -l)" = "$(wc -l < numbers)" ]

# Each save that wasn't killed was confirmed, and each that was confirmed reads back.
for depth in $(seq 501 540); do
  if [ $((depth % 4)) = 0 ] && [ ! -s "$depth.out" ]; then continue; fi
  number=$(sed 's/^saved kitchen revision //' "$depth.out")
  { echo "JOB kitchen $number"; "$PROGRAM" preview "$depth.json"; } > expected
  "$PROGRAM" print kitchen "$number" | diff expected -
done
