#!/bin/sh
# Times the commands on 500 steps, each with its own ** pattern over the same 50,000 files.
set -eu

# The records are written directly. Every file is empty.
empty=e3b0c44298fc1c149afbf4c8996fb92427ae41e4649b934ca495991b7852b855
mkdir out
for day in $(seq 0 99); do
  mkdir -p "raw/day$day"
  seq 0 499 | sed "s|.*|raw/day$day/site&.csv|" | xargs touch
done
seq 0 499 | sed 's|.*|out/site&.txt|' | xargs touch
awk -v empty="$empty" '
  function file(name) { return "{\"name\":\"" name "\",\"fingerprint\":\"" empty "\"}" }
  BEGIN {
    print "{\"steps\":["
    for (n = 0; n < 500; n++) {
      print "{\"name\":\"site" n "\",\"outputs\":[" file("out/site" n ".txt") "],\"matched\":100,"
      print "\"patterns\":[{\"folder\":\"raw\",\"parts\":[\"**\",\"site" n ".csv\"]}],\"inputs\":["
      for (day = 0; day < 100; day++) {
        print file("raw/day" day "/site" n ".csv") (day < 99 ? "," : "")
      }
      print "]}" (n < 499 ? "," : "")
    }
    print "]}"
  }' > .stale.json

# Each takes about a second. The limit leaves room for a slow or busy machine.
quickly() { timeout 20 "$PROGRAM" "$@" > printed || { echo "$* failed or was too slow"; exit 1; }; }

quickly status
[ "$(tail -n 1 printed)" = "500 current." ]
mkdir raw/day7/late
touch raw/day7/late/site499.csv
quickly next
printf '%s\n' 'site499 (stale)' \
  '   why   raw/day7/late/site499.csv is new, and matches raw/**/site499.csv' \
  '   then  stale record site499' | cmp - printed
quickly record site499
[ "$(grep -c '^  in ' printed)" = 101 ]
quickly status --check
