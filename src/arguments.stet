// The command line.
import cli
import ./project { Refusal }

// Remembers what produced each generated file, and says what needs redoing.
pub type Request =
  | init                               // start a project in this folder
  | record(Recording)                  // record a step that you've just run
  | set(settings: Assignments, Scope)  // change settings, so that the steps that use them are stale
  // label each output current, stale, possibly stale or edited by hand
  | status(file: List<cli.File>, Checking)
  | plan(file: List<cli.File>)  // list the steps to redo, in order, and say why
  | next(file: List<cli.File>)  // print just the first step to redo, and say why
  | show(file: List<cli.File>)  // print the inputs and settings that produced each output
  | forget(step: Text)          // drop a step's record, and leave its files alone

pub data Recording { words: List<Word> }
  where words.count(word => word is :command(_)) <= 1, "--command was given twice",
    not (words.any(word => word is :pattern(_)) and words.any(word => word is :no_patterns)),
    "--match and --no-match can't both be given"

type Assignments = List<Text> where it.size > 0

pub data Scope {
  step: Text?,  // change them for this step alone
}

pub data Checking {
  check: Bool,  // exit with 1 unless every output is current
}

// The first bare word names the step. After it, each of --in and --out applies to all the names up
// to the next option, so that a shell pattern can be used.
type Word =
  | inputs                 // the files that follow were read, including the script itself
  | pattern(Text)          // every file that fits was read; quote it, as in 'raw/*.csv'
  | no_patterns            // drop the step's patterns, and their matches
  | outputs                // the files that follow were written
  | setting((Text, Text))  // a value that the step ran with
  | command(Text)          // how you ran the step, as a reminder
  | name(cli.File)

pub Request is cli.Cli
Checking is cli.Cli
Scope is cli.Cli { step as "--step STEP" }
Recording is cli.Cli

Word is cli.Cli {
  inputs as "-i --in",
  pattern as "--match PATTERN",
  no_patterns as "--no-match",
  outputs as "-o --out",
  setting as "-s --setting NAME=VALUE",
  command as "-c --command TEXT",
  name as "STEP FILE"
}

// Returns none if no name comes before --in and --out.
pub fn Recording.step(self) -> Str? {
  some(:name(first)) =
    @words.first_where(word => word is :name(_) | :inputs | :outputs) else return none
  first.text()
}

pub fn Recording.settings(self) -> List<(Text, Text)> {
  @words.filter_map(word => if word is :setting(pair) { some(pair) } else { none })
}

pub fn Recording.command(self) -> Str? {
  some(:command(line)) = @words.first_where(word => word is :command(_)) else return none
  line
}

// The patterns as they were typed. Returns none if neither --match nor --no-match was given.
pub fn Recording.patterns(self) -> List<Text>? {
  if not @words.any(word => word is :pattern(_) | :no_patterns) { return none }
  @words.filter_map(word => if word is :pattern(typed) { some(typed) } else { none })
}

// The paths as they were typed. A list is none if its option wasn't given.
pub data FileLists { inputs: List<Text>? = none, outputs: List<Text>? = none }

// Where a bare word stands, which the last option before it decides.
type Place = start | in_inputs | in_outputs | after_value | after_no_match

// The nearest option before this position, so only bare words stand between the two.
spec fn option_before(words: [Word], at: Int) -> Word? {
  word = try words.get(at - 1)
  if word is :name(_) { option_before(words, at - 1) } else { word }
}

// The bare words before `end` whose nearest option is this one.
spec fn listed(words: [Word], option: Word, end: Int) -> [Text] {
  word = words.get(end - 1) else return []
  earlier = listed(words, option, end - 1)
  if word is :name(file) and option_before(words, end - 1) == option {
    earlier + [file.text()]
  } else {
    earlier
  }
}

// A bare word that's neither the first, which names the step, nor in a list.
spec fn is_stray(words: [Word], at: Int) -> Bool {
  words.get(at) is some(:name(_))
    and (any earlier in 0..at { words[earlier] is :name(_) })
    and option_before(words, at) is not some(:inputs | :outputs)
}

// Refuses the first bare word that's neither the step's name nor in a list.
pub fn Recording.file_lists(self) -> FileLists {
  require @step() is not none
  claim fails == any at in 0..@words.size { is_stray(@words, at) }
  claim if succeeds {
    (result.inputs else []) == listed(@words, :inputs, @words.size)
      and (result.outputs else []) == listed(@words, :outputs, @words.size)
  }

  step_at = @words.find_where(word => word is :name(_))
  var inputs = List<Text>(), outputs = List<Text>(), place = Place.start
  for at, word in @words {
    invariant (place is :in_inputs) == (option_before(@words, at) is some(:inputs))
    invariant (place is :in_outputs) == (option_before(@words, at) is some(:outputs))
    invariant inputs == listed(@words, :inputs, at) and outputs == listed(@words, :outputs, at)
    invariant every done in 0..at { not is_stray(@words, done) }

    match word {
      :inputs => place = :in_inputs
      :outputs => place = :in_outputs
      :setting(_) | :command(_) | :pattern(_) => place = :after_value
      :no_patterns => place = :after_no_match
      :name(_) if step_at == at => {}
      :name(file) => match place {
        :in_inputs => inputs.push(file.text())
        :in_outputs => outputs.push(file.text())
        :start => fail Refusal { message: "put --in or --out before the names of files" }
        :after_value => {
          advice = "quote a value of several words, or put --in or --out before a file"
          fail Refusal { message: "{file.text()} follows an option's value: {advice}" }
        }
        :after_no_match => {
          advice = "put --in or --out before a file"
          fail Refusal { message: "{file.text()} follows --no-match: {advice}" }
        }
      }
    }
  }

  FileLists {
    inputs: if @words.any(word => word is :inputs) { inputs } else { none },
    outputs: if @words.any(word => word is :outputs) { outputs } else { none },
  }
}

// cli says that every option in a list of words can be repeated, which --command can't.
pub fn corrected_help(line: Str) -> Str {
  if line.contains("-c, --command") { line.trim_suffix(" (can be repeated)") } else { line }
}
