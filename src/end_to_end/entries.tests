// An entry of the plan can be typed as it's printed: its `cd` rows, its command and its record.
import shlex
import server/scenarios { read_file, remove_file, write_file }
import /src/main { in_project, record_as_planned, stale }

test "an entry goes to its command's folder and comes back, and show only names the folder"
    with scenarios {
  in_project(() => {
    _ = stale("record clean -i raw -o clean -c 'sh run.sh'")
    _ = stale("record top -i clean -o summary -c 'sh run.sh'")

    // Every command here is run in /here, so this stands in for a record that was made in prep.
    records = read_file(".stale.json") else panic("the project was started")
    (start, rest) = records.cut_text(`"sh run.sh"`)
    write_file(
      ".stale.json",
      start + `"sh run.sh", "folder": "prep"` + (rest else panic("it's saved")),
    )
    write_file("raw", "new")
    expect stale("plan") == """
      2 steps to redo, of which 1 may turn out not to need it.

      1. clean (stale)
         why   raw has changed
         cd    prep
         run   sh run.sh
         then  stale record clean
         cd    -

      2. top (possibly stale)
         why   raw has changed -> clean -> clean may change
         run   sh run.sh
         then  stale record top
      """
    expect stale("next") == """
      clean (stale)
         why   raw has changed
         cd    prep
         run   sh run.sh
         then  stale record clean
         cd    -

      1 more step after that.
      """
    expect stale("show clean") == """
      clean
         cd    prep
         run   sh run.sh
         in    6b86b273ff34  raw
         out   d4735e3a265e  clean
      """
  })
}

test "odd names and commands can't forge a line of the plan" with scenarios {
  in_project(() => {
    write_file("a\nb", "1")
    _ = stale("record 'my step' -o 'a\nb' -c 'one\ntwo'")
    remove_file("a\nb")
    expect stale("plan") == """
      1 step to redo.

      1. my step (stale)
         why   a\u{fffd}b is missing
         run   one
               two
         then  stale record 'my step'
      """
  })
}

test "the plan keeps a tab in a step's command" with scenarios {
  in_project(() => {
    _ = stale("record cutting -o clean -c \"awk -F '\t' -f cut.awk\"")
    remove_file("clean")
    expect stale("plan").contains("\n   run   awk -F '\t' -f cut.awk\n")
  })
}

test "the plan's record works for a setting with a dash or a tab" with scenarios {
  (name, value) = each(("-x", "2"), ("separator", "\t"))
  in_project(() => {
    _ = stale("record cutting -o clean --setting={name}=1")
    _ = stale("set -- '{name}={value}'")
    record_as_planned()
    expect stale("plan") == "Nothing to redo."
  })
}

// No argument can hold a NUL, and `record` takes no names but these.
type Typed = Text where not it.contains("\u{0}")
type TypedStep = Typed where not it.is_blank() and not it.starts_with("-")
type TypedName = Typed where not it.is_empty() and not it.contains("=")

test "the plan's record settles its step, whatever the names and the value" (
  step: TypedStep,
  name: TypedName,
  value: Typed,
  is_dashed: Bool,
) with scenarios {
  setting = if is_dashed { "-{name}" } else { "{name}" }
  in_project(() => {
    _ = stale(shlex.join(["record", step, "-o", "clean", "--setting={setting}=not {value}"]))
    _ = stale(shlex.join(["set", "--", "{setting}={value}"]))
    expect stale("plan").char_list().filter(char => char.is_unsafe_to_print()) == ['\n'; 4]
    record_as_planned()
    expect stale("plan") == "Nothing to redo."
  })
}
