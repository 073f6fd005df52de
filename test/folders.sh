#!/usr/bin/env bash
# Types the plan into a shell. From each folder it asks about commands that belong in each folder.
set -eu

stale() { "$PROGRAM" "$@"; }

expect_same() { [ "$2" = "$3" ] || { echo "in $PWD, expected $1 '$3', but got '$2'"; exit 1; }; }

# Types each entry just as it's printed, and checks that it comes back.
type_entries() {
  local asked=$PWD entries entry
  entries=$(LC_ALL=C awk '
    /^   cd /            { entry = entry "cd " substr($0, 10) "; " }
    /^   (run|then) /    { entry = entry substr($0, 10) "; " }
    /^$/ && entry != ""  { print entry; entry = "" }
    END                  { if (entry != "") print entry }' <<< "$1")
  while IFS= read -r entry; do
    eval "$entry" > /dev/null
    expect_same "to be left in" "$PWD" "$asked"
  done <<< "$entries"
}

mkdir "it's mine"
ln -s "it's mine" shortcut
shortcut=$PWD/shortcut
cd "it's mine"
top=$(pwd -P)
stale init

# Each step's output says where it was run. The last step has no command.
folders=("" /prep /prep/prep "/a b" /- "/~" /$'tab\t' /$'caf\351')
for at in "${!folders[@]}"; do
  mkdir -p "$top${folders[at]}"
  cd "$top${folders[at]}"
  touch "$top/raw" "$top/out$at"
  stale record "s$at" --in "$top/raw" --out "$top/out$at" --command "pwd -P > \"\$top/out$at\""
done
touch "$top/manual"
stale record manual --in "$top/raw" --out "$top/manual"

make_stale() {
  echo more >> "$top/raw"
  rm "$top"/out*
}

expect_redone() {
  for at in "${!folders[@]}"; do
    expect_same "s$at to run in" "$(cat "$top/out$at")" "$top${folders[at]}"
  done
  expect_same "the plan" "$(stale plan)" "Nothing to redo."
}

for folder in "${folders[@]}"; do
  for way_in in "$top" "$shortcut"; do
    cd "$way_in$folder"
    make_stale
    plan=$(stale plan)
    type_entries "$plan"
    expect_redone

    # Only the commands of the other folders have cd rows.
    expect_same "cd rows" "$(grep -ac '^   cd ' <<< "$plan")" $((2 * (${#folders[@]} - 1)))

    make_stale
    for _ in "${folders[@]}" manual; do type_entries "$(stale next)"; done
    expect_redone
  done
done

cd_rows() { stale "$@" | sed -n 's/^   cd    //p' | xargs; }

# Away from the top, the plan's folders are absolute, though show's aren't.
make_stale
cd "$top/prep"
expect_same "the way" "$(cd_rows next ../out0)" "$top -"
expect_same "the way" "$(cd_rows next ../out2)" "$top/prep/prep -"
expect_same "show's folder" "$(cd_rows show ../out1)" prep

# A recorded folder may become a link to the working folder, or a loop of links.
cd "$top"
mv prep moved
ln -s moved prep
expect_same "the way" "$(cd moved && cd_rows next ../out1)" ""
ln -sfn prep prep
expect_same "the way" "$(cd_rows next out1)" "prep -"
