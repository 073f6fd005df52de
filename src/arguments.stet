// The command line.
import cli

// Remembers what produced each generated file, and says what needs redoing.
pub type Request =
  | init                               // start a project in this folder
  | record(Recording)                  // record a step that you've just run
  | set(settings: Assignments, Scope)  // change settings, so that the steps that use them are stale
  // label each output current, stale, possibly stale or edited by hand
  | status(file: List<cli.File>, Checking)
  | plan(file: List<cli.File>)  // list the steps to redo, in order, and say why
  | show(file: List<cli.File>)  // print the inputs and settings that produced each output
  | forget(step: Text)          // drop a step's record, and leave its files alone

pub data Recording {
  words: List<Word>,
  settings: List<(Text, Text)>,  // a value that the step ran with
  command: Text?,                // how you ran the step, as a reminder
}

type Assignments = List<Text> where it.size > 0

pub data Scope {
  step: Text?,  // change them for this step alone
}

pub data Checking {
  check: Bool,  // exit with 1 unless every output is current
}

// The first word names the step. After it, each of --in and --out applies to all the names that
// follow, so that a shell pattern can be used.
type Word =
  | inputs   // the files that follow were read, including the script itself
  | outputs  // the files that follow were written
  | name(cli.File)

pub Request is cli.Cli
Checking is cli.Cli
Scope is cli.Cli { step as "--step STEP" }

Recording is cli.Cli {
  settings as "-s --setting NAME=VALUE", command as "-c --command TEXT"
}

Word is cli.Cli {
  inputs as "-i --in", outputs as "-o --out", name as "STEP FILE"
}

// Returns none if no name comes before --in and --out.
pub fn Recording.step(self) -> Str? {
  [:name(first), ..] = @words else return none
  first.text()
}

// The paths as they were typed. A list is none if its option wasn't given.
pub data FileLists { inputs: List<Text>? = none, outputs: List<Text>? = none }

// Returns none if a file's name comes before both --in and --out.
pub fn Recording.file_lists(self) -> FileLists? {
  require @step() is not none

  var lists = FileLists {}, is_output = false
  for word in @words[1..] {
    if word is :inputs | :outputs { is_output = word is :outputs }
    edit list = if is_output { lists.outputs } else { lists.inputs }
    match word {
      :inputs | :outputs => if list is none { list = [] }
      :name(file) => {
        edit names = list else return none
        names.push(file.text())
      }
    }
  }

  lists
}
