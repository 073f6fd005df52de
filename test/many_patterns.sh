#!/bin/sh
# Times the commands on 500 steps, each with its own ** pattern over the same 50,000 files.
set -eu
. "$(dirname "$0")/helpers.sh"

mkdir out
for day in $(seq 0 99); do
  mkdir -p "raw/day$day"
  seq 0 499 | sed "s|.*|raw/day$day/site&.csv|" | xargs touch
done
seq 0 499 | sed 's|.*|out/site&.txt|' | xargs touch
for n in $(seq 0 499); do
  echo "site$n out/site$n.txt --match raw/**/site$n.csv" $(seq -f "raw/day%g/site$n.csv" 0 99)
done | write_records

# Each takes about a second. The limit leaves room for a slow or busy machine.
quickly() { timeout 20 "$PROGRAM" "$@" > printed || { echo "$* failed or was too slow"; exit 1; }; }

quickly status
[ "$(tail -n 1 printed)" = "500 current." ]
mkdir raw/day7/late
touch raw/day7/late/site499.csv
quickly next
printf '%s\n' 'site499 (stale)' \
  '   why   raw/day7/late/site499.csv is new, and matches raw/**/site499.csv' \
  '   then  stale record site499' | cmp - printed
quickly record site499
[ "$(grep -c '^  in ' printed)" = 101 ]
quickly status --check
