#!/bin/sh
# Tests symbolic links, files outside the project, and names that aren't UTF-8.
set -eu

# Checks that `status` gives an output this label.
expect_label() {
  "$PROGRAM" status | grep -a -q "^$2  *$1 " || {
    echo "expected $1 to be $2, but got:"
    "$PROGRAM" status
    exit 1
  }
}

mkdir -p project/results/deep data/v1 data/v2
ln -s project shortcut
start=$PWD
cd project
"$PROGRAM" init
echo 1 > ../data/v1/raw
echo 2 > ../data/v2/raw
ln -s ../data/v1 data
ln -s results/clean latest
ln -s results/deep deep
for file in results/clean chart table; do echo "$file" > "$file"; done

# Three spellings of one output: through a link to the project, a link to it, and a link's parent.
"$PROGRAM" record cleaning --in data/raw --out "$start/shortcut/results/clean"
"$PROGRAM" record plotting --in latest --out chart
"$PROGRAM" record tabling --in deep/../clean ../data/v2/raw --out table
expect_label results/clean current
"$PROGRAM" show latest | grep -q '^cleaning$'

# A link that now leads to other data is a change.
rm data
ln -s ../data/v2 data
expect_label results/clean stale
expect_label chart 'possibly stale'
expect_label table 'possibly stale'
"$PROGRAM" record cleaning
"$PROGRAM" status --check

# A link to a deleted output still leads to that output's step.
mv results/clean saved
expect_label chart 'possibly stale'
mv saved results/clean

# Moving a folder to another place, and leaving a link, keeps the steps connected.
mv results ../elsewhere
ln -s ../elsewhere results
"$PROGRAM" record plotting
"$PROGRAM" status --check
echo 3 > ../data/v2/raw
expect_label chart 'possibly stale'
expect_label table stale
"$PROGRAM" record cleaning
"$PROGRAM" record tabling

# However a link is spelled, it still leads to its step once the output's whole folder is deleted.
for target in built/./page built/parts/../page built//page ./built/page; do
  mkdir -p built/parts
  touch built/page book
  ln -sf "$target" page
  "$PROGRAM" record binding --in page --out book
  "$PROGRAM" record paging --out built/page
  rm -r built
  expect_label book 'possibly stale'
  [ "$("$PROGRAM" plan book | awk '$1 == "then" { printf "%s ", $4 }')" = "paging binding " ]
done
"$PROGRAM" forget binding
"$PROGRAM" forget paging

# The project can be moved.
cd ..
mv project renamed
cd renamed
"$PROGRAM" status --check

odd=$(printf 'caf\351')
echo 1 > "$odd"
"$PROGRAM" record plotting --in "$odd"
expect_label chart current
echo 2 > "$odd"
expect_label chart stale

# A named pipe, a loop of links and a link to the records are refused, and don't hang the program.
ln -s .stale.json records
mkfifo pipe
ln -s loop loop
ln -s nowhere/../dangling dangling
ln -s nowhere/../twice/../twice twice
for input in pipe loop dangling twice records; do
  code=0
  "$PROGRAM" record plotting --in "$input" || code=$?
  [ "$code" = 2 ]
done
rm "$odd"
ln -s "nowhere/../$odd" "$odd"
expect_label chart stale
