// How patterns are recorded, and what their matches mean for the steps.
import file_details
import server/scenarios { main_host, remove_file, run_command, write_file }
import /src/main {
  expect_refusal, in_monthly, in_project, make_link, record_as_planned, shown_files, stale,
  stray_message,
}

test "matches follow the listed files, sorted, and each name appears once" with scenarios {
  in_project(() => {
    for name in ["a.md", "ab.md"] { write_file(name, "") }
    for name in "z.txt b.md deep/c.txt .cache/d.md index.txt".words() {
      write_file("docs/{name}", "")
    }

    patterns = "--match 'docs/**' --match '**/?.md' --match '/here/./docs//**'"
    expect stale("record index --in docs/z.txt {patterns} --out docs/index.txt") == """
      Recorded index.
        match  docs/**
        match  **/?.md
        in     docs/z.txt
        in     a.md
        in     docs/b.md
        in     docs/deep/c.txt
        out    docs/index.txt
      """
    _ = stale("record index --no-match")
    expect shown_files("in") == ["docs/z.txt"] and not stale("show").contains("match")
  })
}

test "a later record matches its patterns afresh, even if nothing matches now" with scenarios {
  in_monthly(() => {
    write_file("raw/feb.csv", "feb")
    expect stale("record merge") == """
      Recorded merge.
        match  raw/*.csv
        in     merge.py     identical
        in     raw/feb.csv  added
        in     raw/jan.csv  identical
        out    all.csv      identical
      No change for: chart
      """
    for month in ["jan", "feb"] { remove_file("raw/{month}.csv") }
    expect_refusal("record merge --match 'raw/*.csv'", "raw/*.csv matches nothing")
    expect stale("record merge") == """
      Recorded merge.
        match  raw/*.csv
        in     merge.py     identical
        in     raw/feb.csv  no longer listed
        in     raw/jan.csv  no longer listed
        out    all.csv      identical
      No change for: chart
      """
  })
}

test "--in replaces only the listed files, and --match all the patterns" with scenarios {
  in_monthly(() => {
    _ = stale("record merge --in url.txt")
    expect shown_files("in", "all.csv") == ["url.txt", "raw/jan.csv"]
    _ = stale("record merge --match 'raw/old/*' --match 'raw/*.txt' -c make")
    expect stale("show all.csv") == """
      merge
         run   make
         match raw/old/*
         match raw/*.txt
         in    6b86b273ff34  url.txt
         in    d4735e3a265e  raw/notes.txt
         in    d4735e3a265e  raw/old/dec.csv
         out   6b86b273ff34  all.csv
      """
  })
}

test "a pattern that makes no sense is refused" with scenarios {
  in_monthly(() => {
    expect_refusal(
      "record merge --match raw/jan.csv",
      "raw/jan.csv has no wildcard: quote the pattern, since the shell probably expanded it",
    )
    expect_refusal("record merge --match raw/feb.csv raw/jan.csv", stray_message("raw/jan.csv"))
    expect_refusal(
      "record merge --match 'r*/../*.py'",
      "r*/../*.py has .. after a wildcard, which a pattern can't",
    )
    expect_refusal("record merge --match 'raw/*' --match '*.csv'", "*.csv matches nothing")
  })
}

test "a new match makes its step stale, until it's read or removed" with scenarios {
  in_monthly(() => {
    write_file("raw/feb.csv", "feb")
    expect stale("plan") == """
      2 steps to redo, of which 1 may turn out not to need it.

      1. merge (stale)
         why   raw/feb.csv is new, and matches raw/*.csv
         then  stale record merge

      2. chart (possibly stale)
         why   raw/feb.csv is new, and matches raw/*.csv -> merge -> all.csv may change
         then  stale record chart
      """
    expect stale("plan chart.txt") == stale("plan")
    if each(true, false) { record_as_planned() } else { remove_file("raw/feb.csv") }
    expect stale("plan") == "Nothing to redo."
  })
}

test "new matches follow the changed inputs, sorted, each with its first pattern" with scenarios {
  in_monthly(() => {
    _ = stale("record merge --match 'raw/j*' --match 'raw/*.csv' -s n=1")
    _ = stale("set n=2")
    remove_file("raw/jan.csv")
    for name in ["raw/jun.csv", "raw/apr.csv", "merge.py"] { write_file(name, "new") }
    expect stale("plan all.csv") == """
      1 step to redo.

      1. merge (stale)
         why   merge.py has changed
         why   raw/jan.csv is missing, and no step makes it
         why   raw/apr.csv is new, and matches raw/*.csv
         why   raw/jun.csv is new, and matches raw/j*
         why   n has changed from 1 to 2
         then  stale record merge --setting n=2
      """
  })
}

test "a folder that can't be read stops the command, if it has to be searched" with scenarios {
  in_monthly(() => {
    _ = stale("record chart --match 'raw/**/*.txt'")
    main_host().edit_disk((edit disk) => {
      with Fs, Disk, FileInfo, FileControl = edit disk { file_details.chmod("raw/old", 0) }
    })

    for command in ["status", "plan", "record chart"] {
      expect_refusal(command, "/here/raw/old: access is denied")
    }

    write_file("docs/a.md", "")
    make_link("../raw/old/deeper", "docs/private")
    _ = stale("record chart --match 'raw/*' --match 'docs/**/*.md'")
    expect stale("plan") == "Nothing to redo."
  })
}

test "a pattern's step depends at once on a step that makes a match" with scenarios {
  in_monthly(() => {
    write_file("raw/mar.csv", "mar")
    expect stale("record fetch --in url.txt --out raw/mar.csv") == """
      Recorded fetch.
        in   url.txt
        out  raw/mar.csv
      Now stale: merge
      """
    write_file("url.txt", "two")
    ran = run_command("status --check chart.txt")
    expect ran.exit_code == 1 and ran.stdout.trim_suffix("\n") == """
      stale           raw/mar.csv  from fetch
      stale           all.csv      from merge
      possibly stale  chart.txt    from chart

      2 stale, 1 possibly stale.
      """
    expect stale("plan").contains("""
      2. merge (stale)
         why   raw/mar.csv is new, and matches raw/*.csv
         then  stale record merge
      """)
    _ = stale("record merge")
    expect stale("plan").contains("why   url.txt has changed -> fetch -> raw/mar.csv may change\n")
  })
}

test "a pattern can't make steps depend on each other, whichever is recorded" with scenarios {
  in_monthly(() => {
    write_file("raw/sum.csv", "sum")
    make_link("raw", "via")
    expect_refusal(
      "record sum --in all.csv --out {each("raw", "via")}/sum.csv",
      "steps can't depend on each other: merge needs sum needs merge",
    )
    expect_refusal(
      "record merge --match '*.txt'",
      "steps can't depend on each other: merge needs chart needs merge",
    )
  })
}

test "another step's output is a match while it's deleted, and can't be recorded" with scenarios {
  in_monthly(() => {
    write_file("raw/mar.csv", "mar")
    _ = stale("record fetch --out raw/mar.csv")
    is_read = each(false, true)
    if is_read { _ = stale("record merge") }
    remove_file("raw/mar.csv")
    counts = if is_read { "1 stale, 1 possibly stale." } else { "2 stale." }
    expect stale("status all.csv").ends_with("\n{counts}")
    expect_refusal("record merge", "raw/mar.csv doesn't exist")
    _ = stale("forget fetch")
    _ = stale("record merge")
    expect stale("plan") == "Nothing to redo."
  })
}

test "a step's old output is no match once it's deleted and dropped" with scenarios {
  in_monthly(() => {
    for name in ["raw/a.txt", "raw/b.txt"] { write_file(name, "") }
    _ = stale("record index --match 'raw/*.txt' --out raw/a.txt")
    remove_file("raw/a.txt")
    _ = stale("record index --out raw/b.txt")
    expect shown_files("in", "raw/b.txt") == ["raw/notes.txt"]
  })
}
