// The helpers that run the real main on a simulated machine, in the folder /here. The tests that
// use them are in end_to_end/, by subject, and in model/.
import file_details
import server/scenarios {
  CommandResult, main_host, read_file, remove_file, run_command, start_command, write_file,
}

// Runs a test in a folder that holds just these files.
pub fn in_folder(files: [(Str, [u8])], scene: fn()) {
  scenarios.run(main, autostart: false, files: files, scene)
}

// Runs a test in a new project, whose files are there but not yet recorded.
pub fn in_project(scene: fn()) {
  files: List<(Str, [u8])> = [
    ("raw", "1"),
    ("clean", "2"),
    ("summary", "3"),
    ("style", "4"),
    ("chart", "5"),
  ]
  in_folder(files, () => {
    _ = stale("init")
    scene()
  })
}

// The same, once three steps have been recorded: raw -> clean -> summary -> chart.
pub fn in_analysis(scene: fn()) {
  in_project(() => {
    _ = stale("record plotting -i summary style -o chart -c 'Rscript plot.R'")
    _ = stale("record cleaning -i raw -o clean -c 'python clean.py'")
    _ = stale("record summing -i clean -o summary")
    scene()
  })
}

// Runs a test once merge has read raw/*.csv, which is only raw/jan.csv, and chart its output.
pub fn in_monthly(scene: fn()) {
  in_project(() => {
    remove_file("raw")
    for name in "merge.py all.csv chart.txt url.txt".words() { write_file(name, "1") }
    for name in "jan.csv .lock.csv notes.txt old/dec.csv".words() { write_file("raw/{name}", "2") }
    _ = stale("record merge --in merge.py raw/jan.csv --out all.csv")
    _ = stale("record chart --in all.csv --out chart.txt")
    expect stale("record merge --in merge.py --match 'raw/*.csv'") == """
      Recorded merge.
        match  raw/*.csv
        in     merge.py     identical
        in     raw/jan.csv  identical
        out    all.csv      identical
      No change for: chart
      """
    scene()
  })
}

// Runs a command that has to succeed, and returns what it printed, less the last line break.
pub fn stale(arguments: Str) -> Text {
  ran = run_command(arguments)
  expect ran.stderr == "" and ran.exit_code == 0
  ran.stdout.trim_suffix("\n")
}

pub fn expect_refusal(arguments: Str, message: Str) {
  before = read_file(".stale.json")
  expect run_command(arguments) == CommandResult { exit_code: 2, stderr: "stale: {message}\n" }
  expect read_file(".stale.json") == before
}

pub fn make_link(target: Path, at: Path) {
  main_host().edit_disk((edit disk) => {
    with Fs, Disk, FileInfo, FileControl = edit disk { file_details.make_symlink(target, at) }
  })
}

// The refusal of a bare word that follows an option's value.
pub fn stray_message(word: Str) -> Text {
  advice = "quote a value of several words, or put --in or --out before a file"
  "{word} follows an option's value: {advice}"
}

// The names in the rows of `show` that have this heading.
pub fn shown_files(heading: Str, output: Str = "") -> List<Text> {
  rows = stale("show {output}").lines().map(row => row.words().map(word => "{word}"))
  rows.filter(row => row[0] == heading).map(row => row[2])
}

// Types the plan's first `stale record` just as it's printed.
pub fn record_as_planned() {
  arguments = stale("plan").cut_text("\n   then  stale ").1 else panic("a step is listed")
  _ = stale(arguments.cut('\n').0)
}

test "a reader that goes away ends the tool with 141" with scenarios {
  in_project(() => {
    process = start_command("record a -o clean")
    process.close_output()
    expect process.wait_for_exit(1m) == 141
  })
}
