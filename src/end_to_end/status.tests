// What `status` and `show` print, for the whole project or for some outputs.
import server/scenarios { main_host, run_command, write_file }
import /src/main { expect_refusal, in_analysis, in_project, stale }

test "status labels every output, and --check says whether all are current" with scenarios {
  in_analysis(() => {
    expect stale("status --check") == """
      current  clean    from cleaning
      current  summary  from summing
      current  chart    from plotting

      3 current.
      """
    write_file("raw", "new")
    write_file("chart", "retouched")
    expect stale("status") == """
      stale           clean    from cleaning
      possibly stale  summary  from summing
      edited by hand  chart    from plotting

      1 stale, 1 possibly stale, 1 edited by hand.
      """
    expect run_command("status --check").exit_code == 1
  })
}

test "writing the same contents again makes nothing stale" with scenarios {
  in_analysis(() => {
    write_file("raw", "new")
    write_file("raw", "1")
    write_file("summary", "3")
    expect stale("status").ends_with("\n3 current.")
  })
}

test "a file that can't be read is an error, and isn't taken for missing" with scenarios {
  in_analysis(() => {
    main_host().edit_disk((edit disk) => disk.denied = ["chart"])
    expect_refusal("status", "/here/chart: access is denied")
  })
}

test "naming an output narrows status and plan to what it depends on" with scenarios {
  in_analysis(() => {
    write_file("style", "new")
    expect stale("status --check ./summary") == """
      current  clean    from cleaning
      current  summary  from summing

      2 current.
      """
    expect stale("plan summary") == "Nothing to redo."
    expect stale("plan chart clean") == stale("plan")
    expect_refusal("plan raw", "no step makes raw")
  })
}

test "show says what produced an output" with scenarios {
  in_analysis(() => {
    _ = stale("record cleaning -s year=2025")
    _ = stale("set year=2026")

    // These are the SHA-256 digests of "1" and "2".
    expect stale("show clean") == """
      cleaning
         run   python clean.py
         in    6b86b273ff34  raw
         set   year=2025 (should be 2026)
         out   d4735e3a265e  clean
      """
    expect stale("show") == stale("show clean summary chart clean")
  })
}

test "an empty project says how to begin" with scenarios {
  in_project(() => {
    expect stale(each("status", "plan", "next", "show")).starts_with("Nothing is recorded yet.")
  })
}
