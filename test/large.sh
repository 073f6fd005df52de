#!/bin/sh
# Runs each command on a chain of 20,000 steps, on 50,000 matches, and on a file of 1 GB.
set -eu
. "$(dirname "$0")/helpers.sh"

# The last step is recorded first.
steps=20000
seq 0 "$steps" | sed 's/^/f/' | xargs touch
for n in $(seq "$steps" -1 1); do echo "s$n f$n --in f$((n - 1))"; done | write_records

"$PROGRAM" status --check > out
echo changed > f0
"$PROGRAM" status > out
[ "$(tail -n 1 out)" = "1 stale, $((steps - 1)) possibly stale." ]
"$PROGRAM" plan "f$steps" > out
seq "$steps" | sed 's/^/s/' > expected
awk '$1 == "then" { print $4 }' out | cmp - expected
grep -q '^   why   f0 has changed -> s1 -> (19993 more) -> s19995 .* -> f19999 may change$' out
"$PROGRAM" next "f$steps" > out
printf '%s\n' 's1 (stale)' '   why   f0 has changed' '   then  stale record s1' '' \
  '19,999 more steps after that.' | cmp - out
"$PROGRAM" show > out
"$PROGRAM" record s1 --setting n=1 > out
"$PROGRAM" set n=1 > out
[ "$("$PROGRAM" plan)" = "Nothing to redo." ]
"$PROGRAM" forget s1 > out

# One step with very many inputs.
"$PROGRAM" record wide --in f* --out expected > out
"$PROGRAM" status --check > out

# A pattern with very many matches, and then one more.
mkdir raw
seq 50000 | sed 's|.*|raw/&.csv|' | xargs touch
"$PROGRAM" record wide --in --match 'raw/**/*.csv' > out
[ "$(grep -c ' added$' out)" = 50000 ]
"$PROGRAM" status --check > out
touch raw/late.csv
"$PROGRAM" plan > out
[ "$(grep why out)" = '   why   raw/late.csv is new, and matches raw/**/*.csv' ]
"$PROGRAM" next > first
sed '1,2d; s/^1\. //' out | cmp - first

# A change in the last byte of a large file is seen.
dd if=/dev/null of=big bs=1 seek=1000000000 2> /dev/null
"$PROGRAM" record wide --in big --no-match > out
printf x | dd of=big bs=1 seek=999999999 conv=notrunc 2> /dev/null
"$PROGRAM" plan expected > out
grep -q 'big has changed' out
