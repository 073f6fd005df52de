// Which steps `plan` and `next` list, with which causes and warnings.
import server/scenarios { CommandResult, remove_file, run_command, write_file }
import /src/main { expect_refusal, in_analysis, in_project, stale }

test "the plan gives each step's causes, and flags a hand edit before its step" with scenarios {
  in_analysis(() => {
    expect stale("plan") == "Nothing to redo."
    write_file("raw", "new")
    write_file("chart", "retouched")
    expect stale("plan") == """
      3 steps to redo, of which 2 may turn out not to need it.

      1. cleaning (stale)
         why   raw has changed
         run   python clean.py
         then  stale record cleaning

      2. summing (possibly stale)
         why   raw has changed -> cleaning -> clean may change
         then  stale record summing

      !  chart was edited by hand. Copy it somewhere safe first: redoing plotting will overwrite it.

      3. plotting (possibly stale)
         why   raw has changed -> cleaning -> summing -> summary may change
         run   Rscript plot.R
         then  stale record plotting
      """
  })
}

test "a step that read a hand edit is stale once that's undone, though nothing was made since"
    with scenarios {
  in_analysis(() => {
    write_file("summary", "fixed a typo")
    _ = stale("record plotting")
    write_file("summary", "3")
    expect stale("plan").contains("""
      1. plotting (stale)
         why   summing last made a different summary
      """)
  })
}

test "the plan flags a hand edit even if its step needn't be redone" with scenarios {
  in_analysis(() => {
    write_file("summary", "fixed a typo")
    remove_file("style")
    remove_file("chart")
    expect stale("plan") == """
      1 step to redo.

      !  summary was edited by hand. Redo summing only if you want to discard the edit.

      1. plotting (stale)
         why   summary was edited by hand
         why   style is missing, and no step makes it
         why   chart is missing
         run   Rscript plot.R
         then  stale record plotting
      """
  })
}

test "next gives the first step's entry, and counts the steps after it" with scenarios {
  in_project(() => {
    for name in ["table", "index", "docs/a.md"] { write_file(name, "1") }
    _ = stale("record chart -i clean -o chart -s rows=2 -c 'python chart.py --rows 2'")
    _ = stale("record table -i clean -o table")
    _ = stale("record clean -i raw -o clean -c 'python clean.py'")
    _ = stale("record index --match 'docs/*.md' -o index")
    expect run_command("next") == CommandResult { exit_code: 0, stdout: "Nothing to redo.\n" }

    write_file("raw", "new")
    expect stale("next") == """
      clean (stale)
         why   raw has changed
         run   python clean.py
         then  stale record clean

      2 more steps after that.
      """

    for name in ["docs/b.md", "docs/c.md"] { write_file(name, "2") }
    expect stale("next index") == """
      index (stale)
         why   docs/b.md is new, and matches docs/*.md
         why   docs/c.md is new, and matches docs/*.md
         then  stale record index
      """

    expect stale("record clean").ends_with("No change for: chart, table")
    _ = stale("set rows=3")
    expect stale("next") == """
      chart (stale)
         why   rows has changed from 2 to 3
         adapt python chart.py --rows 2
         then  stale record chart --setting rows=3

      1 more step after that.
      """
    expect stale("next table") == "Nothing to redo."
    expect_refusal("next raw", "no step makes raw")
  })
}

test "next flags each hand edit that its step would overwrite" with scenarios {
  in_analysis(() => {
    _ = stale("record cleaning -o clean style")
    for name in ["raw", "clean", "style", "chart"] { write_file(name, "new") }
    expect stale("next") == """
      !  clean was edited by hand. Copy it somewhere safe first: redoing cleaning will overwrite it.

      !  style was edited by hand. Copy it somewhere safe first: redoing cleaning will overwrite it.

      cleaning (stale)
         why   raw has changed
         run   python clean.py
         then  stale record cleaning

      2 more steps after that.
      """
  })
}

test "next leaves out a hand edit whose step it doesn't recommend" with scenarios {
  in_analysis(() => {
    write_file("chart", "retouched")
    expect stale("next") == "Nothing to redo."
    write_file("clean", "fixed a typo")
    expect stale("next") == """
      summing (stale)
         why   clean was edited by hand
         then  stale record summing

      1 more step after that.
      """
  })
}

test "a chain names up to six steps, and a longer one counts those that it skips" with scenarios {
  in_project(() => {
    for n in 0..=8 { write_file("f{n}", "x\n") }
    for n in reverse 1..=8 { _ = stale("record s{n} --in f{n - 1} --out f{n}") }
    for name in ["f0", "f8"] { remove_file(name) }
    start = "f0 is missing, and no step makes it"
    expect stale("plan") == """
      8 steps to redo, of which 6 may turn out not to need it.

      1. s1 (stale)
         why   {start}
         then  stale record s1

      2. s2 (possibly stale)
         why   {start} -> s1 -> f1 may change
         then  stale record s2

      3. s3 (possibly stale)
         why   {start} -> s1 -> s2 -> f2 may change
         then  stale record s3

      4. s4 (possibly stale)
         why   {start} -> s1 -> s2 -> s3 -> f3 may change
         then  stale record s4

      5. s5 (possibly stale)
         why   {start} -> s1 -> s2 -> s3 -> s4 -> f4 may change
         then  stale record s5

      6. s6 (possibly stale)
         why   {start} -> s1 -> s2 -> s3 -> s4 -> s5 -> f5 may change
         then  stale record s6

      7. s7 (possibly stale)
         why   {start} -> s1 -> s2 -> s3 -> s4 -> s5 -> s6 -> f6 may change
         then  stale record s7

      8. s8 (stale)
         why   {start} -> s1 -> (1 more) -> s3 -> s4 -> s5 -> s6 -> s7 -> f7 may change
         why   f8 is missing
         then  stale record s8
      """
  })
}
