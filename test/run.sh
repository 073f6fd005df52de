#!/bin/sh
# Tests the output and exit codes of the built program, $PROGRAM. It runs in an empty folder.
set -eu

# Runs a command, saves what it prints in the files out and err, and checks its exit code.
expect_exit() {
  expected_code=$1
  shift
  code=0
  "$@" > out 2> err || code=$?
  if [ "$code" != "$expected_code" ]; then
    echo "$*: expected exit code $expected_code, but got $code: $(cat err)"
    exit 1
  fi
}

expect_text() {
  grep -qF -- "$2" "$1" || { echo "expected '$2' in $1, but got: $(cat "$1")"; exit 1; }
}

expect_exit 0 "$PROGRAM" --help
expect_text out usage

mkdir -p project/figures
echo 1 > project/raw.csv
echo 2 > project/figures/chart.svg
cd project
expect_exit 0 "$PROGRAM" init

# Files are named from the project's top, wherever the command is run.
cd figures
expect_exit 0 "$PROGRAM" record plot --in ../*.csv --out chart.svg
expect_text out 'in   raw.csv'
expect_text out 'out  figures/chart.svg'

# Only contents count: a touch changes nothing, and an edit that keeps the size and time is seen.
touch -d 2001-01-01 chart.svg
touch -d 2002-01-01 ../raw.csv
expect_exit 0 "$PROGRAM" status --check
echo 9 > ../raw.csv
touch -d 2002-01-01 ../raw.csv
expect_exit 1 "$PROGRAM" status --check
expect_text out 'stale  figures/chart.svg'

# The plan says where a command was run, unless that's where it's asked.
expect_exit 0 "$PROGRAM" record plot --command 'Rscript plot.R'
rm chart.svg
expect_exit 0 "$PROGRAM" plan
[ "$(grep -c '^   cd ' out)" = 0 ]
cd ..
expect_exit 0 "$PROGRAM" plan
expect_text out 'cd    figures'
cd figures

# next takes an output's name from the working folder too.
expect_exit 0 "$PROGRAM" next chart.svg
expect_text out 'why   figures/chart.svg is missing'
[ "$(grep -c '^   cd ' out)" = 0 ]
expect_exit 2 "$PROGRAM" next figures/chart.svg

# cd would take a folder's leading dash for an option.
touch chart.svg
mkdir ../-old
cd ../-old
expect_exit 0 "$PROGRAM" record plot --command 'Rscript plot.R'
expect_exit 0 "$PROGRAM" show
expect_text out 'cd    ./-old'
