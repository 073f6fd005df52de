// What `set` changes, and when a command is to be run or adapted.
import server/scenarios { write_file }
import /src/main { expect_refusal, in_analysis, in_project, stale }
import /src/model/analyst { Value }

test "a changed setting makes its step stale until the new value is recorded" with scenarios {
  in_analysis(() => {
    _ = stale("record plotting -s width=7 -s 'title=A = B'")
    expect stale("set width=9 'title=A = B'") == """
      Set width=9 for plotting.
      Set title='A = B' for plotting.
      """
    expected = """
      1 step to redo.

      1. plotting (stale)
         why   width has changed from 7 to 9
         adapt Rscript plot.R
         then  stale record plotting --setting width=9
      """
    expect stale("plan") == expected

    for with_old_value in ["record plotting", "record plotting -s width=7"] {
      expect stale(with_old_value).contains("  set  width=7        should be 9\n")
      expect stale("plan") == expected
    }

    _ = stale("record plotting --setting width=9")
    expect stale("plan") == "Nothing to redo."

    // With no change waiting, she may simply run a step with another value.
    _ = stale("record plotting --setting width=12")
    expect stale("plan") == "Nothing to redo."
  })
}

test "a setting is changed for all of its steps or for one, and can be changed back"
    with scenarios {
  in_analysis(() => {
    _ = stale("record cleaning -s year=2025")
    _ = stale("record plotting -s year=2025")
    expect stale("set year=2026") == "Set year=2026 for plotting, cleaning."
    expect stale("status").ends_with("\n2 stale, 1 possibly stale.")
    expect stale("set year=2025 --step cleaning") == "Set year=2025 for cleaning."
    expect stale("status").ends_with("\n2 current, 1 stale.")

    expect_refusal("set year=1 yaer=2", "no step was recorded with the setting yaer")
    expect_refusal(
      "set year=1 --step summing",
      "no step called summing was recorded with the setting year",
    )
    expect_refusal("set year", "write a setting as NAME=VALUE, and not as year")
  })
}

test "a command is to be adapted from when a setting changes without it, until it's given again"
    with scenarios {
  in_project(() => {
    _ = stale("record top -i raw -o clean -s rows=2 -s year=2026 -c 'head -n 2 raw > clean'")
    _ = stale("set rows=3")
    _ = stale("record top --setting rows=3")
    write_file("raw", "new")
    entry = """
      top (stale)
         why   raw has changed
         adapt head -n 2 raw > clean
         then  stale record top --setting rows=3 --setting year=2026
      """
    expect stale("next") == entry and stale("plan") == "1 step to redo.\n\n1. {entry}"
    expect stale("show") == """
      top
         adapt head -n 2 raw > clean
         in    6b86b273ff34  raw
         set   rows=3
         set   year=2026
         out   d4735e3a265e  clean
      """

    // Repeating a value or adding a setting is no change.
    _ = stale("record top --command 'head -n 3 raw > clean'")
    _ = stale("record top --setting rows=3 --setting zone=north")
    write_file("raw", "newer")
    expect stale("next") == """
      top (stale)
         why   raw has changed
         run   head -n 3 raw > clean
         then  stale record top
      """
  })
}

// Something that the analyst does with the settings a and b. A value that's none is left out.
type Tweak = set(is_a: Bool, value: Value) | record(a: Value?, b: Value?, gives_command: Bool)

// Her commands spell out the values that they run with, so this needs no rule for when to adapt.
test "a command that's offered to be run has the values that its result is recorded under" (
  tweaks: [Tweak; 5],
) with scenarios {
  in_project(() => {
    var a = 0, b = 0
    _ = stale("record s -i raw -o clean -s a=0 -s b=0 -c 'make a=0 b=0'")
    for at, tweak in tweaks {
      match tweak {
        :set(is_a, value) => _ = stale("set {if is_a { "a" } else { "b" }}={value}")
        :record(new_a, new_b, gives_command) => {
          var line = "record s"
          if new_a is some(value) { line += " -s a={value}" }
          if new_b is some(value) { line += " -s b={value}" }
          a = new_a else a
          b = new_b else b
          if gives_command { line += " -c 'make a={a} b={b}'" }
          _ = stale(line)
        }
      }

      write_file("raw", "edit {at}")
      for printed in [stale("plan"), stale("next"), stale("show")] {
        if printed.contains("   run ") {
          expect printed.contains("   run   make a={a} b={b}\n")
            and not printed.contains("--setting")
        }
      }
    }
  })
}

test "a command is still to be adapted after its step's edit, pattern and maker have gone"
    with scenarios {
  in_project(() => {
    for name in "raw.txt clean.txt notes/a.md chart.txt".words() { write_file(name, name) }
    _ = stale("record clean -i raw.txt -o clean.txt -s year=2025")
    lists = "-i clean.txt --match 'notes/*.md' -o chart.txt"
    _ = stale("record chart {lists} -s year=2025 -c 'sh chart.sh 2025'")
    write_file("chart.txt", "retouched\n")
    expect stale("plan") == """
      Nothing to redo.

      !  chart.txt was edited by hand. Redo chart only if you want to discard the edit.
      """

    expect stale("set year=2026 --step chart") == "Set year=2026 for chart."
    advice = "Copy it somewhere safe first: redoing chart will overwrite it."
    expect stale("next") == """
      !  chart.txt was edited by hand. {advice}

      chart (stale)
         why   year has changed from 2025 to 2026
         adapt sh chart.sh 2025
         then  stale record chart --setting year=2026
      """

    expect stale("record chart") == """
      Recorded chart.
        match  notes/*.md
        in     clean.txt   identical
        in     notes/a.md  identical
        set    year=2025   should be 2026
        out    chart.txt   changed
      !  An output changed, but no input or setting did. Either this step has an
         input that isn't listed, or a hand edit has just been recorded as its result.
      """
    expect stale("record chart --no-match --setting year=2026") == """
      Recorded chart.
        in   clean.txt   identical
        in   notes/a.md  no longer listed
        set  year=2026
        out  chart.txt   identical
      """

    expect stale("forget clean") == "Forgot clean. Its files are still there."
    for name in ["clean.txt", "notes/b.md"] { write_file(name, "new") }
    expect stale("next") == """
      chart (stale)
         why   clean.txt has changed
         adapt sh chart.sh 2025
         then  stale record chart --setting year=2026
      """
  })
}
