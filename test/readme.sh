#!/usr/bin/env bash
# Types README.md's examples in order, and checks that they print just what it shows.
set -eu

stale() { "$PROGRAM" "$@"; }

sed -n '/^```console$/,/^```$/p' "$(dirname "$0")/../README.md" | grep -v '^```' > shown
mkdir project
(
  cd project
  sed -n 's/^\$ //p' ../shown | while IFS= read -r typed; do
    printf '$ %s\n' "$typed"
    eval "$typed" < /dev/null
  done
) > printed
diff shown printed
