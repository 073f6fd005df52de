// These tests run the real main on a simulated machine, in the folder /here.
import file_details
import io
import server/scenarios {
  CommandResult, check_all_or_nothing, check_concurrent, main_host, read_file, remove_file,
  run_command, start_command, write_file,
}
import system

// Runs a test in a new project, whose files are there but not yet recorded.
pub fn in_project(scene: fn()) {
  files: List<(Str, [u8])> = [
    ("raw", "1"),
    ("clean", "2"),
    ("summary", "3"),
    ("style", "4"),
    ("chart", "5"),
  ]
  scenarios.run(main, autostart: false, files: files, () => {
    _ = stale("init")
    scene()
  })
}

// The same, once three steps have been recorded: raw -> clean -> summary -> chart.
pub fn in_analysis(scene: fn()) {
  in_project(() => {
    _ = stale("record plotting -i summary style -o chart -c 'Rscript plot.R'")
    _ = stale("record cleaning -i raw -o clean -c 'python clean.py'")
    _ = stale("record summing -i clean -o summary")
    scene()
  })
}

// Runs a test once merge has read raw/*.csv, which is only raw/jan.csv, and chart its output.
pub fn in_monthly(scene: fn()) {
  in_project(() => {
    remove_file("raw")
    for name in "merge.py all.csv chart.txt url.txt".words() { write_file(name, "1") }
    for name in "jan.csv .lock.csv notes.txt old/dec.csv".words() { write_file("raw/{name}", "2") }
    _ = stale("record merge --in merge.py raw/jan.csv --out all.csv")
    _ = stale("record chart --in all.csv --out chart.txt")
    expect stale("record merge --in merge.py --match 'raw/*.csv'") == """
      Recorded merge.
        match  raw/*.csv
        in     merge.py     identical
        in     raw/jan.csv  identical
        out    all.csv      identical
      No change for: chart
      """
    scene()
  })
}

// Runs a command that has to succeed, and returns what it printed, less the last line break.
pub fn stale(arguments: Str) -> Text {
  ran = run_command(arguments)
  expect ran.stderr == "" and ran.exit_code == 0
  ran.stdout.trim_suffix("\n")
}

pub fn expect_refusal(arguments: Str, message: Str) {
  before = read_file(".stale.json")
  expect run_command(arguments) == CommandResult { exit_code: 2, stderr: "stale: {message}\n" }
  expect read_file(".stale.json") == before
}

pub fn make_link(target: Path, at: Path) {
  main_host().edit_disk((edit disk) => {
    with Fs, Disk, FileInfo, FileControl = edit disk { file_details.make_symlink(target, at) }
  })
}

// The refusal of a bare word that follows an option's value.
pub fn stray_message(word: Str) -> Text {
  advice = "quote a value of several words, or put --in or --out before a file"
  "{word} follows an option's value: {advice}"
}

// The names in the rows of `show` that have this heading.
pub fn shown_files(heading: Str, output: Str = "") -> List<Text> {
  rows = stale("show {output}").lines().map(row => row.words().map(word => "{word}"))
  rows.filter(row => row[0] == heading).map(row => row[2])
}

// Types the plan's first `stale record` just as it's printed.
pub fn record_as_planned() {
  arguments = stale("plan").cut_text("\n   then  stale ").1 else panic("a step is listed")
  _ = stale(arguments.cut('\n').0)
}

test "a project is started once, before anything is recorded" with scenarios {
  scenarios.run(main, autostart: false, () => {
    expect_refusal(
      "record a -o x",
      "not in a project. Run `stale init` in your project's top folder",
    )
    expect stale("init") == "Started a project. Its records are kept in .stale.json."
    expect_refusal("init", "this folder is a project already")
  })
}

fn expect_untrackable(name: Str) {
  message = "{name} is .stale.json, which changes with every record, so it can't be tracked"
  expect_refusal("record g --out {name}", message)
  expect_refusal("record g --in raw {name} --out chart", message)
}

test "the records can't be tracked through a link" with scenarios {
  in_project(() => {
    make_link(".stale.json", "lk")
    make_link("lk", "second")
    make_link("/here", "folder")
    make_link("/here/.stale.json", "/tmp/outside")
    for name in ["lk", "second", "folder/.stale.json", "/tmp/outside"] { expect_untrackable(name) }
  })
}

test "records that are kept behind a link can't be tracked by their real name" with scenarios {
  in_project(() => {
    write_file("kept.json", read_file(".stale.json") else panic("the project was started"))
    remove_file(".stale.json")
    make_link("kept.json", ".stale.json")
    expect_untrackable("kept.json")
  })
}

test "a tracked name that now leads to the records is refused until it's dropped" with scenarios {
  in_analysis(() => {
    remove_file("style")
    make_link(".stale.json", "style")
    expect_refusal(
      "record plotting",
      "style is .stale.json, which changes with every record, so it can't be tracked",
    )
    _ = stale("record cleaning")
    _ = stale("record plotting --in summary")
    expect stale("plan") == "Nothing to redo."
  })
}

test "matches follow the listed files, sorted, and each name appears once" with scenarios {
  in_project(() => {
    for name in ["a.md", "ab.md"] { write_file(name, "") }
    for name in "z.txt b.md deep/c.txt .cache/d.md index.txt".words() {
      write_file("docs/{name}", "")
    }

    patterns = "--match 'docs/**' --match '**/?.md' --match '/here/./docs//**'"
    expect stale("record index --in docs/z.txt {patterns} --out docs/index.txt") == """
      Recorded index.
        match  docs/**
        match  **/?.md
        in     docs/z.txt
        in     a.md
        in     docs/b.md
        in     docs/deep/c.txt
        out    docs/index.txt
      """
    _ = stale("record index --no-match")
    expect shown_files("in") == ["docs/z.txt"] and not stale("show").contains("match")
  })
}

test "a later record matches its patterns afresh, even if nothing matches now" with scenarios {
  in_monthly(() => {
    write_file("raw/feb.csv", "feb")
    expect stale("record merge") == """
      Recorded merge.
        match  raw/*.csv
        in     merge.py     identical
        in     raw/feb.csv  added
        in     raw/jan.csv  identical
        out    all.csv      identical
      No change for: chart
      """
    for month in ["jan", "feb"] { remove_file("raw/{month}.csv") }
    expect_refusal("record merge --match 'raw/*.csv'", "raw/*.csv matches nothing")
    expect stale("record merge") == """
      Recorded merge.
        match  raw/*.csv
        in     merge.py     identical
        in     raw/feb.csv  no longer listed
        in     raw/jan.csv  no longer listed
        out    all.csv      identical
      No change for: chart
      """
  })
}

test "--in replaces only the listed files, and --match all the patterns" with scenarios {
  in_monthly(() => {
    _ = stale("record merge --in url.txt")
    expect shown_files("in", "all.csv") == ["url.txt", "raw/jan.csv"]
    _ = stale("record merge --match 'raw/old/*' --match 'raw/*.txt' -c make")
    expect stale("show all.csv") == """
      merge
         run   make
         match raw/old/*
         match raw/*.txt
         in    6b86b273ff34  url.txt
         in    d4735e3a265e  raw/notes.txt
         in    d4735e3a265e  raw/old/dec.csv
         out   6b86b273ff34  all.csv
      """
  })
}

test "a pattern that makes no sense is refused" with scenarios {
  in_monthly(() => {
    expect_refusal(
      "record merge --match raw/jan.csv",
      "raw/jan.csv has no wildcard: quote the pattern, since the shell probably expanded it",
    )
    expect_refusal("record merge --match raw/feb.csv raw/jan.csv", stray_message("raw/jan.csv"))
    expect_refusal(
      "record merge --match 'r*/../*.py'",
      "r*/../*.py has .. after a wildcard, which a pattern can't",
    )
    expect_refusal("record merge --match 'raw/*' --match '*.csv'", "*.csv matches nothing")
  })
}

test "a new match makes its step stale, until it's read or removed" with scenarios {
  in_monthly(() => {
    write_file("raw/feb.csv", "feb")
    expect stale("plan") == """
      2 steps to redo, of which 1 may turn out not to need it.

      1. merge (stale)
         why   raw/feb.csv is new, and matches raw/*.csv
         then  stale record merge

      2. chart (possibly stale)
         why   raw/feb.csv is new, and matches raw/*.csv -> merge -> all.csv may change
         then  stale record chart
      """
    expect stale("plan chart.txt") == stale("plan")
    if each(true, false) { record_as_planned() } else { remove_file("raw/feb.csv") }
    expect stale("plan") == "Nothing to redo."
  })
}

test "new matches follow the changed inputs, sorted, each with its first pattern" with scenarios {
  in_monthly(() => {
    _ = stale("record merge --match 'raw/j*' --match 'raw/*.csv' -s n=1")
    _ = stale("set n=2")
    remove_file("raw/jan.csv")
    for name in ["raw/jun.csv", "raw/apr.csv", "merge.py"] { write_file(name, "new") }
    expect stale("plan all.csv") == """
      1 step to redo.

      1. merge (stale)
         why   merge.py has changed
         why   raw/jan.csv is missing, and no step makes it
         why   raw/apr.csv is new, and matches raw/*.csv
         why   raw/jun.csv is new, and matches raw/j*
         why   n has changed from 1 to 2
         then  stale record merge --setting n=2
      """
  })
}

test "a folder that can't be read stops the command, if it has to be searched" with scenarios {
  in_monthly(() => {
    _ = stale("record chart --match 'raw/**/*.txt'")
    main_host().edit_disk((edit disk) => {
      with Fs, Disk, FileInfo, FileControl = edit disk { file_details.chmod("raw/old", 0) }
    })

    for command in ["status", "plan", "record chart"] {
      expect_refusal(command, "/here/raw/old: access is denied")
    }

    write_file("docs/a.md", "")
    make_link("../raw/old/deeper", "docs/private")
    _ = stale("record chart --match 'raw/*' --match 'docs/**/*.md'")
    expect stale("plan") == "Nothing to redo."
  })
}

test "a pattern's step depends at once on a step that makes a match" with scenarios {
  in_monthly(() => {
    write_file("raw/mar.csv", "mar")
    expect stale("record fetch --in url.txt --out raw/mar.csv") == """
      Recorded fetch.
        in   url.txt
        out  raw/mar.csv
      Now stale: merge
      """
    write_file("url.txt", "two")
    ran = run_command("status --check chart.txt")
    expect ran.exit_code == 1 and ran.stdout.trim_suffix("\n") == """
      stale           raw/mar.csv  from fetch
      stale           all.csv      from merge
      possibly stale  chart.txt    from chart

      2 stale, 1 possibly stale.
      """
    expect stale("plan").contains("""
      2. merge (stale)
         why   raw/mar.csv is new, and matches raw/*.csv
         then  stale record merge
      """)
    _ = stale("record merge")
    expect stale("plan").contains("why   url.txt has changed -> fetch -> raw/mar.csv may change\n")
  })
}

test "a pattern can't make steps depend on each other, whichever is recorded" with scenarios {
  in_monthly(() => {
    write_file("raw/sum.csv", "sum")
    make_link("raw", "via")
    expect_refusal(
      "record sum --in all.csv --out {each("raw", "via")}/sum.csv",
      "steps can't depend on each other: merge needs sum needs merge",
    )
    expect_refusal(
      "record merge --match '*.txt'",
      "steps can't depend on each other: merge needs chart needs merge",
    )
  })
}

test "another step's output is a match while it's deleted, and can't be recorded" with scenarios {
  in_monthly(() => {
    write_file("raw/mar.csv", "mar")
    _ = stale("record fetch --out raw/mar.csv")
    is_read = each(false, true)
    if is_read { _ = stale("record merge") }
    remove_file("raw/mar.csv")
    counts = if is_read { "1 stale, 1 possibly stale." } else { "2 stale." }
    expect stale("status all.csv").ends_with("\n{counts}")
    expect_refusal("record merge", "raw/mar.csv doesn't exist")
    _ = stale("forget fetch")
    _ = stale("record merge")
    expect stale("plan") == "Nothing to redo."
  })
}

test "a step's old output is no match once it's deleted and dropped" with scenarios {
  in_monthly(() => {
    for name in ["raw/a.txt", "raw/b.txt"] { write_file(name, "") }
    _ = stale("record index --match 'raw/*.txt' --out raw/a.txt")
    remove_file("raw/a.txt")
    _ = stale("record index --out raw/b.txt")
    expect shown_files("in", "raw/b.txt") == ["raw/notes.txt"]
  })
}

fn linked_message(link: Str, file: Str) -> Text {
  "{link} leads to {file}, so merge reads its own output. Have it write to a new file"
}

test "a record is refused if an output is a link to a source that its pattern matches"
    with scenarios {
  in_monthly(() => {
    write_file("raw/feb.csv", "feb")
    make_link("raw/feb.csv", "latest.csv")
    inputs = each("--match 'raw/*.csv'", "--match 'raw/f*'", "", "--no-match --in raw/feb.csv")
    expect_refusal(
      "record merge {inputs} --out all.csv latest.csv",
      linked_message("latest.csv", "raw/feb.csv"),
    )
  })
}

test "the refusal names the link and the file, however the file is reached" with scenarios {
  in_monthly(() => {
    make_link("raw/jan.csv", "latest.csv")
    make_link("raw", "via")
    expect_refusal(
      "record merge --match 'via/*.csv' --out all.csv latest.csv",
      "latest.csv and via/jan.csv both lead to raw/jan.csv, so merge reads its own output. "
        + "Have it write to a new file",
    )

    // The link would also make merge and chart depend on each other.
    _ = stale("record chart --in raw/jan.csv")
    expect_refusal(
      "record merge --in chart.txt --out all.csv latest.csv",
      linked_message("latest.csv", "raw/jan.csv"),
    )
  })
}

test "reports stop while an output is a link to a match, whether or not the step read it"
    with scenarios {
  in_monthly(() => {
    write_file("latest.csv", "2")
    _ = stale("record merge --out all.csv latest.csv")
    remove_file("latest.csv")
    write_file("raw/feb.csv", "2")
    source = each("raw/jan.csv", "raw/feb.csv")
    make_link(system.any_path(source), "latest.csv")
    for command in ["status", "plan", "next", "show", "record chart"] {
      expect_refusal(command, linked_message("latest.csv", source))
    }

    _ = stale("record merge --out all.csv")
    expect stale("plan") == "Nothing to redo."
  })
}

// What an output may be: a file of its own, or a link to a source, directly or not.
table Target | path: Str? {
  own_file   | none
  source     | "raw/a"
  by_folder  | "via/b"
  by_link    | "alias"
  unmatched  | "style"
}

fn make_latest(target: Target) {
  main_host().run_function(() => io.remove("latest"))
  path = target.path else return write_file("latest", "1")
  make_link(system.any_path(path), "latest")
}

// This doesn't ask which links are refused, so it would catch a rule that's wrong.
test "no output is current once a source that its pattern reaches has changed" (
  at_first: Target,
  later: Target,
) with scenarios {
  in_project(() => {
    remove_file("raw")
    write_file("raw/a", "1")
    make_link("raw", "via")
    make_link("raw/a", "alias")
    write_file("raw/b", "1")
    make_latest(at_first)
    _ = run_command("record merge --match '{each("raw/*", "via/*", "**/?")}' --out chart latest")
    make_latest(later)
    for source in ["raw/a", "raw/b"] {
      write_file(source, "new")
      expect not run_command("status").stdout.contains("current  ")
      write_file(source, "1")
    }
  })
}

const sample_records: [u8] = embed "sample_records.json"

// This was saved before there were patterns. With the next two samples, it has every part of the
// format, so that a thorough run can damage each.
test "records that were saved earlier are read" with scenarios {
  files: List<(Str, [u8])> = [(".stale.json", sample_records), ("raw", "1"), ("clean", "2")]
  scenarios.run(main, autostart: false, files: files, () => {
    expect stale("plan") == """
      2 steps to redo.

      1. cleaning (stale)
         why   year has changed from 2025 to 2026
         cd    scripts
         adapt python clean.py
         then  stale record cleaning --setting year=2026
         cd    -

      2. summing (stale)
         why   year has changed from 2025 to 2026 -> cleaning -> clean may change
         why   tables/summary is missing
         then  stale record summing
      """
  })
}

const sample_old_command: [u8] = embed "sample_old_command.json"

test "a command that was saved as needing to be adapted still does" with scenarios {
  files: List<(Str, [u8])> = [(".stale.json", sample_old_command)]
  scenarios.run(main, autostart: false, files: files, () => {
    expect stale("next") == """
      top (stale)
         why   top.txt is missing
         adapt head -n 2 raw.txt > top.txt
         then  stale record top --setting rows=3
      """
  })
}

const sample_patterns: [u8] = embed "sample_patterns.json"

test "patterns that were saved earlier are matched afresh" with scenarios {
  files: List<(Str, [u8])> = [
    (".stale.json", sample_patterns),
    ("raw/new/feb.csv", "1"),
    ("all.csv", "2"),
  ]
  scenarios.run(main, autostart: false, files: files, () => {
    expect stale("record merge") == """
      Recorded merge.
        match  raw/**/*.csv
        in     raw/new/feb.csv  added
        in     raw/jan.csv      no longer listed
        out    all.csv          identical
      """
  })
}

test "damaged records are reported, and never overwritten" with scenarios {
  in_project(() => {
    write_file(".stale.json", "\{}")
    expect_refusal("record a -o clean", `/here/.stale.json is damaged: "steps": is needed`)
  })
}

test "a reader that goes away ends the tool with 141" with scenarios {
  in_project(() => {
    process = start_command("record a -o clean")
    process.close_output()
    expect process.wait_for_exit(1m) == 141
  })
}

// Every command that changes the records, one that clashes with another, and one that only reads.
table Concurrent | arguments: Str {
  record_new     | "record extra -i chart -o extra"
  record_clash   | "record rival -o extra"
  record_again   | "record cleaning -s year=2024"
  set            | "set year=2026"
  forget         | "forget cleaning"
  status         | "status"
}

fn in_busy_analysis(scene: fn()) {
  in_analysis(() => {
    write_file("extra", "6")
    _ = stale("record cleaning -s year=2025")
    scene()
  })
}

test "two commands at once act as if one ran after the other" (
  first: Concurrent,
  second: Concurrent,
) with scenarios {
  set_time_limit(120s)
  in_busy_analysis(() => check_concurrent(first.arguments, second.arguments, reads: ["show"]))
}

test "whatever fails, the records are the old ones or the new ones" with scenarios {
  command = each("record extra -i chart -o extra", "set year=2026", "forget cleaning")
  in_busy_analysis(() => check_all_or_nothing(command, reads: ["show"]))
}

test "whatever fails, a project is started or it isn't" with scenarios {
  scenarios.run(main, autostart: false, () => check_all_or_nothing("init", reads: ["show"]))
}
