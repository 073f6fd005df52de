// The records' file: starting it, reading old or damaged ones, and saving it whatever happens.
import server/scenarios { check_all_or_nothing, check_concurrent, write_file }
import /src/main { expect_refusal, in_analysis, in_folder, in_project, stale }

test "a project is started once, before anything is recorded" with scenarios {
  in_folder([], () => {
    expect_refusal(
      "record a -o x",
      "not in a project. Run `stale init` in your project's top folder",
    )
    expect stale("init") == "Started a project. Its records are kept in .stale.json."
    expect_refusal("init", "this folder is a project already")
  })
}

const sample_records: [u8] = embed "sample_records.json"

// This was saved before there were patterns. With the next two samples, it has every part of the
// format, so that a thorough run can damage each.
test "records that were saved earlier are read" with scenarios {
  files: List<(Str, [u8])> = [(".stale.json", sample_records), ("raw", "1"), ("clean", "2")]
  in_folder(files, () => {
    expect stale("plan") == """
      2 steps to redo.

      1. cleaning (stale)
         why   year has changed from 2025 to 2026
         cd    scripts
         adapt python clean.py
         then  stale record cleaning --setting year=2026
         cd    -

      2. summing (stale)
         why   year has changed from 2025 to 2026 -> cleaning -> clean may change
         why   tables/summary is missing
         then  stale record summing
      """
  })
}

const sample_old_command: [u8] = embed "sample_old_command.json"

test "a command that was saved as needing to be adapted still does" with scenarios {
  files: List<(Str, [u8])> = [(".stale.json", sample_old_command)]
  in_folder(files, () => {
    expect stale("next") == """
      top (stale)
         why   top.txt is missing
         adapt head -n 2 raw.txt > top.txt
         then  stale record top --setting rows=3
      """
  })
}

const sample_patterns: [u8] = embed "sample_patterns.json"

test "patterns that were saved earlier are matched afresh" with scenarios {
  files: List<(Str, [u8])> = [
    (".stale.json", sample_patterns),
    ("raw/new/feb.csv", "1"),
    ("all.csv", "2"),
  ]
  in_folder(files, () => {
    expect stale("record merge") == """
      Recorded merge.
        match  raw/**/*.csv
        in     raw/new/feb.csv  added
        in     raw/jan.csv      no longer listed
        out    all.csv          identical
      """
  })
}

test "damaged records are reported, and never overwritten" with scenarios {
  in_project(() => {
    write_file(".stale.json", "\{}")
    expect_refusal("record a -o clean", `/here/.stale.json is damaged: "steps": is needed`)
  })
}

// Every command that changes the records, one that clashes with another, and one that only reads.
table Concurrent | arguments: Str {
  record_new     | "record extra -i chart -o extra"
  record_clash   | "record rival -o extra"
  record_again   | "record cleaning -s year=2024"
  set            | "set year=2026"
  forget         | "forget cleaning"
  status         | "status"
}

fn in_busy_analysis(scene: fn()) {
  in_analysis(() => {
    write_file("extra", "6")
    _ = stale("record cleaning -s year=2025")
    scene()
  })
}

test "two commands at once act as if one ran after the other" (
  first: Concurrent,
  second: Concurrent,
) with scenarios {
  set_time_limit(120s)
  in_busy_analysis(() => check_concurrent(first.arguments, second.arguments, reads: ["show"]))
}

test "whatever fails, the records are the old ones or the new ones" with scenarios {
  command = each("record extra -i chart -o extra", "set year=2026", "forget cleaning")
  in_busy_analysis(() => check_all_or_nothing(command, reads: ["show"]))
}

test "whatever fails, a project is started or it isn't" with scenarios {
  in_folder([], () => check_all_or_nothing("init", reads: ["show"]))
}
