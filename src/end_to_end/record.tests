// What `record` saves, prints and refuses, and what `forget` drops.
import server/scenarios { write_file }
import /src/main { expect_refusal, in_analysis, in_project, stale }

test "a step is recorded again by its name alone, and is compared with last time" with scenarios {
  in_project(() => {
    expect stale("record cleaning --in raw ./style /here/raw --out x/../clean") == """
      Recorded cleaning.
        in   raw
        in   style
        out  clean
      """
    write_file("raw", "new")
    expect stale("record cleaning") == """
      Recorded cleaning.
        in   raw    changed
        in   style  identical
        out  clean  identical
      """
    expect stale("record cleaning -i raw -i chart") == """
      Recorded cleaning.
        in   raw    identical
        in   chart  added
        in   style  no longer listed
        out  clean  identical
      """
  })
}

test "a record warns of a result that changed for no recorded reason" with scenarios {
  in_analysis(() => {
    write_file("chart", "retouched")
    expect stale("record plotting").contains("\n!  An output changed, but no input or setting did.")
    write_file("chart", "wider")
    expect not stale("record plotting -s width=9").contains("!")
    expect not stale("record plotting").contains("!")
  })
}

test "listing the same inputs in another order doesn't explain a changed result" with scenarios {
  in_analysis(() => {
    write_file("chart", "retouched")
    expect stale("record plotting --in style summary").contains("\n!  An output changed")
  })
}

test "a record that makes no sense is refused, and changes nothing" with scenarios {
  in_project(() => {
    _ = stale("record a -i raw -o clean")
    expect_refusal("record b -i raw", "say which files b wrote, with --out FILE...")
    expect_refusal("record b raw -o chart", "put --in or --out before the names of files")
    expect_refusal("record b -i nothing -o chart", "nothing doesn't exist")
    expect_refusal(
      "record b -i . -o chart",
      "/here: it's a folder. To track its files, give --match a pattern",
    )
    expect_refusal("record b -o .", "/here: it's a folder")
    expect_refusal("record b -i 'ra?' -o chart", "ra? doesn't exist")
    expect_refusal(
      "record b -i .stale.json -o chart",
      ".stale.json changes with every record, so it can't be tracked",
    )
    expect_refusal(
      "record b -o ./clean",
      "a and b can't both make clean. Rename one's output, or forget one of them",
    )
    expect_refusal(
      "record b -i chart -o chart",
      "b reads its own output. Have it write to a new file",
    )
    expect_refusal(
      "record b -i clean -o raw",
      "steps can't depend on each other: a needs b needs a",
    )
    for arguments in ["record ' ' -o chart", "record -- -b"] {
      expect_refusal(arguments, "a step's name can't be blank or start with a dash")
    }
  })
}

test "a forgotten step's outputs become sources" with scenarios {
  in_analysis(() => {
    write_file("raw", "new")
    expect stale("forget cleaning") == "Forgot cleaning. Its files are still there."
    expect stale("status").ends_with("\n2 current.")
    write_file("clean", "new")
    expect stale("plan").contains("why   clean has changed\n")
    expect_refusal("forget cleaning", "no step is called cleaning")
  })
}
