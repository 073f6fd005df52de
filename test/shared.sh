#!/bin/sh
# Records steps at once from two folders that share their records through a link.
set -eu

mkdir first second
(cd first && "$PROGRAM" init)
ln -s ../first/.stale.json second/.stale.json

runs=
for n in $(seq 20); do
  for folder in first second; do
    output=$PWD/$folder$n
    touch "$output"
    (cd "$folder" && "$PROGRAM" record "$folder$n" --out "$output" > /dev/null) &
    runs="$runs $!"
  done
done
for run in $runs; do wait "$run"; done

cd first
kept=$("$PROGRAM" status | tail -n 1)
[ "$kept" = "40 current." ] || { echo "expected 40 current, but got: $kept"; exit 1; }
