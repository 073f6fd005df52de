// What a record says of the other steps, in "Now stale" and "No change for".
import server/scenarios { main_host, remove_file, write_file }
import /src/main { expect_refusal, in_analysis, in_project, make_link, stale }

test "a change spreads one step at a time, and stops where a result is identical" with scenarios {
  in_analysis(() => {
    write_file("raw", "new")
    write_file("clean", "different")
    expect stale("record cleaning").ends_with("  out  clean  changed\nNow stale: summing")
    expect stale("plan").contains("""
      1. summing (stale)
         why   cleaning last made a different clean
      """)
    expect stale("record summing").ends_with("  out  summary  identical\nNo change for: plotting")
    expect stale("plan") == "Nothing to redo."
  })
}

// Runs a test once split has made two parts. merge has read both, peek the first and tail the last.
fn in_parts(scene: fn()) {
  in_project(() => {
    for name in "parts/a parts/b all first last".words() { write_file(name, "1") }
    _ = stale("record split --in raw --out parts/a parts/b")
    _ = stale("record merge --in parts/a parts/b --out all")
    _ = stale("record peek --in parts/a --out first")
    _ = stale("record tail --in parts/b --out last")
    write_file("raw", "new")
    scene()
  })
}

const one_part_less = """
  Recorded split.
    in   raw      changed
    out  parts/a  identical
    out  parts/b  no longer listed
  """

test "a dropped output that's missing or different makes its readers stale" with scenarios {
  in_parts(() => {
    if each(true, false) { remove_file("parts/b") } else { write_file("parts/b", "2") }
    expect stale("record split --out parts/a")
      == "{one_part_less}\nNo change for: peek\nNow stale: merge, tail"
  })
}

test "a step that read a dropped output through a link is stale too" with scenarios {
  in_parts(() => {
    make_link("parts/b", "alias")
    _ = stale("record tail --in alias")
    remove_file("parts/b")
    expect stale("record split --out parts/a").ends_with("\nNow stale: merge, tail")
  })
}

test "an output can be dropped once it's a folder, or a loop of links that no step reads"
    with scenarios {
  in_parts(() => {
    remove_file("parts/b")
    write_file("parts/b/1", "1")
    expect stale("record split --out parts/a parts/b/1").ends_with("\nNow stale: merge, tail")
    remove_file("all")
    make_link("all", "all")
    _ = stale("record merge --in parts/a --out chart")
  })
}

test "a dropped output that can't be read stops the record, but only if a step read it"
    with scenarios {
  in_parts(() => {
    main_host().edit_disk((edit disk) => disk.denied = ["parts/b"])
    expect_refusal("record split --out parts/a", "/here/parts/b: access is denied")
    for step in ["merge", "tail"] { _ = stale("forget {step}") }
    expect stale("record split --out parts/a") == "{one_part_less}\nNo change for: peek"
  })
}

test "a dropped output that's still as it was read makes nothing stale" with scenarios {
  in_parts(() => {
    expect stale("record split --out parts/a") == "{one_part_less}\nNo change for: merge, peek"
  })
}
