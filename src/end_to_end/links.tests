// Symbolic links that lead to the records, or from an output to a source.
import io
import system
import server/scenarios { main_host, read_file, remove_file, run_command, write_file }
import /src/main { expect_refusal, in_analysis, in_monthly, in_project, make_link, stale }

fn expect_untrackable(name: Str) {
  message = "{name} is .stale.json, which changes with every record, so it can't be tracked"
  expect_refusal("record g --out {name}", message)
  expect_refusal("record g --in raw {name} --out chart", message)
}

test "the records can't be tracked through a link" with scenarios {
  in_project(() => {
    make_link(".stale.json", "lk")
    make_link("lk", "second")
    make_link("/here", "folder")
    make_link("/here/.stale.json", "/tmp/outside")
    for name in ["lk", "second", "folder/.stale.json", "/tmp/outside"] { expect_untrackable(name) }
  })
}

test "records that are kept behind a link can't be tracked by their real name" with scenarios {
  in_project(() => {
    write_file("kept.json", read_file(".stale.json") else panic("the project was started"))
    remove_file(".stale.json")
    make_link("kept.json", ".stale.json")
    expect_untrackable("kept.json")
  })
}

test "a tracked name that now leads to the records is refused until it's dropped" with scenarios {
  in_analysis(() => {
    remove_file("style")
    make_link(".stale.json", "style")
    expect_refusal(
      "record plotting",
      "style is .stale.json, which changes with every record, so it can't be tracked",
    )
    _ = stale("record cleaning")
    _ = stale("record plotting --in summary")
    expect stale("plan") == "Nothing to redo."
  })
}

fn linked_message(link: Str, file: Str) -> Text {
  "{link} leads to {file}, so merge reads its own output. Have it write to a new file"
}

test "a record is refused if an output is a link to a source that its pattern matches"
    with scenarios {
  in_monthly(() => {
    write_file("raw/feb.csv", "feb")
    make_link("raw/feb.csv", "latest.csv")
    inputs = each("--match 'raw/*.csv'", "--match 'raw/f*'", "", "--no-match --in raw/feb.csv")
    expect_refusal(
      "record merge {inputs} --out all.csv latest.csv",
      linked_message("latest.csv", "raw/feb.csv"),
    )
  })
}

test "the refusal names the link and the file, however the file is reached" with scenarios {
  in_monthly(() => {
    make_link("raw/jan.csv", "latest.csv")
    make_link("raw", "via")
    expect_refusal(
      "record merge --match 'via/*.csv' --out all.csv latest.csv",
      "latest.csv and via/jan.csv both lead to raw/jan.csv, so merge reads its own output. "
        + "Have it write to a new file",
    )

    // The link would also make merge and chart depend on each other.
    _ = stale("record chart --in raw/jan.csv")
    expect_refusal(
      "record merge --in chart.txt --out all.csv latest.csv",
      linked_message("latest.csv", "raw/jan.csv"),
    )
  })
}

test "reports stop while an output is a link to a match, whether or not the step read it"
    with scenarios {
  in_monthly(() => {
    write_file("latest.csv", "2")
    _ = stale("record merge --out all.csv latest.csv")
    remove_file("latest.csv")
    write_file("raw/feb.csv", "2")
    source = each("raw/jan.csv", "raw/feb.csv")
    make_link(system.any_path(source), "latest.csv")
    for command in ["status", "plan", "next", "show", "record chart"] {
      expect_refusal(command, linked_message("latest.csv", source))
    }

    _ = stale("record merge --out all.csv")
    expect stale("plan") == "Nothing to redo."
  })
}

// What an output may be: a file of its own, or a link to a source, directly or not.
table Target | path: Str? {
  own_file   | none
  source     | "raw/a"
  by_folder  | "via/b"
  by_link    | "alias"
  unmatched  | "style"
}

fn make_latest(target: Target) {
  main_host().run_function(() => io.remove("latest"))
  path = target.path else return write_file("latest", "1")
  make_link(system.any_path(path), "latest")
}

// This doesn't ask which links are refused, so it would catch a rule that's wrong.
test "no output is current once a source that its pattern reaches has changed" (
  at_first: Target,
  later: Target,
) with scenarios {
  in_project(() => {
    remove_file("raw")
    write_file("raw/a", "1")
    make_link("raw", "via")
    make_link("raw/a", "alias")
    write_file("raw/b", "1")
    make_latest(at_first)
    _ = run_command("record merge --match '{each("raw/*", "via/*", "**/?")}' --out chart latest")
    make_latest(later)
    for source in ["raw/a", "raw/b"] {
      write_file(source, "new")
      expect not run_command("status").stdout.contains("current  ")
      write_file(source, "1")
    }
  })
}
