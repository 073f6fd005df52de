// What each word of a command line means, which words are refused, and what the help says.
import server/scenarios { run_command, write_file }
import /src/main { expect_refusal, in_analysis, in_project, shown_files, stale, stray_message }

test "a record with no step's name is refused, and isn't named after its input" with scenarios {
  in_project(() => {
    ran = run_command("record --in raw --out clean")
    expect ran.exit_code == 2 and ran.stderr.contains("put the step's name before --in and --out")
    expect stale("show").starts_with("Nothing is recorded yet.")
  })
}

// The parts of a record's command line, in the order in which `show` gives them back.
table Phrase | typed: Str       | shown: Str {
  step       | "cleaning"       | "cleaning"
  command    | "--command make" | "run make"
  inputs     | "--in raw style" | "in 6b86b273ff34 raw in 4b227777d4dd style"
  setting    | "--setting k=1"  | "set k=1"
  outputs    | "--out clean"    | "out d4735e3a265e clean"
}

test "in any order, each word of a record means what it was typed as, or the record is refused" (
  drawn: [Phrase; 8],
) with scenarios {
  phrases = Set.of(drawn).keys()
  is_named = phrases.first_where(phrase => phrase is :step | :inputs | :outputs) is some(:step)
  in_project(() => {
    ran = run_command("record {phrases.map(phrase => phrase.typed).join(" ")}")
    if is_named and phrases.has(:outputs) {
      expected = Phrase.all.filter(phrase => phrases.has(phrase)).map(phrase => phrase.shown)
      expect ran.exit_code == 0 and stale("show").words().list().join(" ") == expected.join(" ")
    } else {
      expect ran.exit_code == 2 and stale("show").starts_with("Nothing is recorded yet.")
    }
  })
}

test "the rest of an unquoted command or setting is refused, and isn't taken for files"
    with scenarios {
  in_project(() => {
    write_file("raw.csv", "b\na\n")
    write_file("clean.csv", "a\nb\n")
    write_file("clean.py", "print(1)\n")
    write_file("notes", "to do\n")
    expect_refusal(
      "record clean --in raw.csv --out clean.csv --command python clean.py",
      stray_message("clean.py"),
    )
    expect stale("status").starts_with("Nothing is recorded yet.")

    rest = "--in raw.csv --setting year=2026 --in clean.py --out clean.csv"
    expect stale("record --command 'python clean.py' clean {rest}") == """
      Recorded clean.
        in   raw.csv
        in   clean.py
        set  year=2026
        out  clean.csv
      """

    expect_refusal("record clean -o clean.csv -s title=Sales notes", stray_message("notes"))
    expect_refusal("record clean --in raw.csv --command=python clean.py", stray_message("clean.py"))
    expect_refusal("record clean --setting year=2027 region=north", stray_message("region=north"))
    expect stale("show") == """
      clean
         run   python clean.py
         in    aea8a04c2f29  raw.csv
         in    cc42155088fc  clean.py
         set   year=2026
         out   911169ddaaf1  clean.csv
      """
  })
}

// The ways to type each of a record's options.
table Option | spellings: [Str; 4] {
  inputs     | ["--in", "-i", "--in", "-i"]
  outputs    | ["--out", "-o", "--out", "-o"]
  setting    | ["--setting k=1", "-s k=1", "--setting=k=1", "-sk=1"]
  command    | ["--command make", "-c make", "--command=make", "-cmake"]
  pattern    | ["--match 'styl?'", "--match 'st*'", "'--match=styl?'", "'--match=st*'"]
  no_match   | ["--no-match", "--no-match", "--no-match", "--no-match"]
}

type Spelling = Int where 0 <= it < 4
type WordCount = Int where 0 <= it <= 2

// An option, and the bare words that come straight after it.
data Clause { option: Option, spelling: Spelling, words: WordCount }
data BareWord { text: Text, follows: Option? }

// Returns a record's command line and its bare words, which are w0, w1 and so on.
fn typed_record(leading: WordCount, clauses: [Clause]) -> (Text, List<BareWord>) {
  var line = "record", bare = List<BareWord>()
  for at in 0..=clauses.size {
    clause = clauses.get(at - 1)
    if clause is some(given) { line += " {given.option.spellings[given.spelling]}" }
    for _ in 0..(clause?.words else leading) {
      text = "w{bare.size}"
      line += " {text}"
      bare.push(BareWord { text, follows: clause?.option })
    }
  }

  (line, bare)
}

test "a word is a file just if it's in an unbroken list, and any other but the name is refused" (
  leading: WordCount,
  drawn: [Clause?; 4],
  is_every_word_a_file: Bool,
) with scenarios {
  clauses = drawn.filter_map(clause => clause)
  (line, bare) = typed_record(leading, clauses)
  first = clauses.first_where(clause => clause.words > 0 or clause.option is :inputs | :outputs)
  is_named = leading > 0 or first?.option is some(:setting | :command | :pattern | :no_match)
  has_pattern = clauses.any(clause => clause.option is :pattern)
  in_project(() => {
    _ = stale("record w0 --in raw --out clean")
    for word in bare {
      if is_every_word_a_file or word.is_listed() { write_file(word.text, "") }
    }

    if clauses.count(clause => clause.option is :command) > 1 {
      expect_refusal(line, "--command was given twice (see --help)")
    } else if has_pattern and clauses.any(clause => clause.option is :no_match) {
      expect_refusal(line, "--match and --no-match can't both be given (see --help)")
    } else if not is_named {
      expect_refusal(line, "put the step's name before --in and --out")
    } else if bare[1..].first_where(word => not word.is_listed()) is some(stray) {
      expect_refusal(line, match stray.follows {
        none => "put --in or --out before the names of files"
        some(:no_match) => "{stray.text} follows --no-match: put --in or --out before a file"
        some(_) => stray_message(stray.text)
      })
    } else {
      var inputs = listed_after(:inputs, clauses, bare) else ["raw"]
      if has_pattern { inputs.push("style") }
      outputs = listed_after(:outputs, clauses, bare) else ["clean"]
      if outputs.is_empty() {
        expect_refusal(line, "say which files w0 wrote, with --out FILE...")
      } else {
        _ = stale(line)
        expect shown_files("in") == inputs and shown_files("out") == outputs
      }
    }
  })
}

fn BareWord.is_listed(self) -> Bool { @follows is some(:inputs | :outputs) }

// Returns none if the option wasn't given.
fn listed_after(option: Option, clauses: [Clause], bare: [BareWord]) -> List<Text>? {
  if not clauses.any(clause => clause.option == option) { return none }
  bare.filter(word => word.follows == option).map(word => word.text)
}

test "a second --step or --command is refused, and doesn't replace the first" with scenarios {
  in_analysis(() => {
    for step in ["cleaning", "plotting"] { _ = stale("record {step} -s year=2025") }
    expect_refusal(
      "set year=2026 --step cleaning --step plotting",
      "--step was given twice (see --help)",
    )
    expect_refusal("record cleaning -c one -c two", "--command was given twice (see --help)")
  })
}

test "the help says that a setting can be repeated, but not a command" with scenarios {
  in_project(() => {
    help = stale("record --help")
    expect help.contains("a value that the step ran with (can be repeated)\n")
    expect help.contains("how you ran the step, as a reminder\n")
  })
}

test "the help lists next just after plan" with scenarios {
  in_project(() => {
    expect stale("--help").contains("in order, and say why\n  next [FILE...] ")
  })
}
