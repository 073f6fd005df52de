#!/bin/sh
# Tests patterns on a real disk: odd names and files, links, and a project that moves.
set -eu

# Checks that the plan gives just these causes, in this order.
expect_causes() {
  plan=$("$PROGRAM" plan)
  causes=$(printf '%s\n' "$plan" | LC_ALL=C sed -n 's/^   why   //p')
  [ "$causes" = "$(printf '%s\n' "$@")" ] || { echo "expected '$*', but got: $plan"; exit 1; }
}

mkdir -p 'project/why?' project/whys outside
cd project
"$PROGRAM" init
touch all first.md 'why?/a' whys/a ../outside/a

# The working folder's name is literal, and stays so once the project has moved.
(cd 'why?' && "$PROGRAM" record merge --match '*' --match '../*.md' --out ../all)
cd ..
mv project moved
cd moved
expect_causes
touch 'why?/b' whys/b top.md
expect_causes 'top.md is new, and matches *.md' 'why?/b is new, and matches why?/*'

# None of these is a match, and none hangs or stops the search.
"$PROGRAM" record merge --match '**'
mkfifo pipe
ln -s loop loop
ln -s nowhere broken
ln -s nowhere/../twice/../twice twice
ln -s nowhere/../loop indirect
ln -s all/below below
ln -s . again
ln -s ../outside outside
ln -s .stale.json records
ln -s all latest
expect_causes

# An output may be a link to a file that its pattern doesn't match, but not to one that it does.
ln -s ../outside/a away
ln -s away alias
ln -s first.md newest
"$PROGRAM" record merge --out all away
expect_causes
"$PROGRAM" record merge --out all away newest 2>&1 | grep -q '^stale: newest leads to first.md, '
"$PROGRAM" record merge --out all

# A byte that isn't UTF-8 is one character.
"$PROGRAM" record merge --match 'outside/?'
touch "../outside/$(printf '\351')"
"$PROGRAM" status | grep -q '^stale  all '
"$PROGRAM" record merge
expect_causes

# Another step's output matches through a link, even once its whole folder is gone.
mkdir built
touch built/page
ln -s built site
"$PROGRAM" record merge --match 'site/*'
rm built/page
"$PROGRAM" record merge
touch built/page
"$PROGRAM" record paging --out built/page | grep -q '^Now stale: merge$'
rm -r built
expect_causes 'built/page is missing' 'site/page is new, and matches site/*'
