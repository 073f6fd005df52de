// Makes a step's new record from a command line and the files as they are now.
import io
import ./arguments { Recording }
import ./patterns { Match, Pattern, by_file }
import ./present { Snapshot }
import ./project { Project, Refusal, Search, records_name }
import ./steps { Command, File, Step, keeps_track_of_command }

// Whatever the command line leaves out is as it was last time.
pub fn observe(project: Project, steps: [Step], last: Step, recording: Recording) -> Step {
  claim if succeeds { result.name == last.name }
  claim if succeeds and recording.command() is none { keeps_track_of_command(last, result) }

  lists = choose_lists(project, last, recording)
  matches = find_matches(project, steps, last.name, lists)
  if recording.patterns() is not none { refuse_unmatched(lists.patterns, matches) }

  (listed, matched) = read_inputs(project, lists.inputs, matches)
  outputs = files_in(read_files(project, lists.outputs), lists.outputs)
  var step = last.with_files(lists.patterns, listed, matched, outputs)
  apply_settings_and_command(edit step, recording, project.working_folder())
  step
}

// What a record lists, as the records name it. `inputs` leaves out the patterns' matches.
data Lists { patterns: List<Pattern>, inputs: List<Text>, outputs: List<Text> }

fn choose_lists(project: Project, last: Step, recording: Recording) -> Lists {
  typed = recording.file_lists()
  patterns = chosen_patterns(project, recording.patterns(), last.patterns)
  inputs = chosen_names(project, typed.inputs, last.listed_inputs())
  outputs = chosen_names(project, typed.outputs, last.outputs)
  if outputs.is_empty() {
    fail Refusal { message: "say which files {last.name} wrote, with --out FILE..." }
  }

  Lists { patterns, inputs, outputs }
}

fn chosen_patterns(project: Project, typed: List<Text>?, last: [Pattern]) -> List<Pattern> {
  texts = typed else return last
  Set.of(texts.map(text => project.pattern_of(text))).keys()
}

fn chosen_names(project: Project, typed: List<Text>?, last: [File]) -> List<Text> {
  paths = typed else return last.map(file => file.name)
  Set.of(paths.map(path => project.name_of(path))).keys()
}

// Searches for the patterns of just the step that's being recorded.
fn find_matches(project: Project, steps: [Step], name: Str, lists: Lists) -> List<Match> {
  if lists.patterns.is_empty() { return [] }

  // An output that this step no longer lists won't be made again, so its last record is left out.
  var search = Search(project, steps.filter(other => other.name != name))
  search.matches(lists.patterns, lists.outputs)
}

fn refuse_unmatched(patterns: [Pattern], matches: [Match]) {
  fruitful = Set.of(matches.map(found => found.pattern))
  pattern = patterns.first_where(each => not fruitful.has(each)) else return
  fail Refusal { message: "{pattern.text()} matches nothing" }
}

// Returns the listed inputs and the matched ones. A file that's both counts as listed.
fn read_inputs(project: Project, listed: [Text], matches: [Match]) -> (List<File>, List<File>) {
  already = Set.of(listed)
  matched = by_file(matches).map(found => found.file).filter(name => not already.has(name))
  snapshot = read_files(project, listed + matched) catch io.Error(error) {
    if error.reason is not :is_folder { fail error }
    fail Refusal { message: "{error.unquoted()}. To track its files, give --match a pattern" }
  }

  (files_in(snapshot, listed), files_in(snapshot, matched))
}

fn read_files(project: Project, names: [Text]) -> Snapshot {
  refuse_records(project, names)
  project.snapshot(names)
}

// A name may be a link to the records, and the records' own name may be a link too.
fn refuse_records(project: Project, names: [Text]) {
  links = project.links(names + [records_name])
  name = names.first_where(each => links.resolve(each) == links.resolve(records_name)) else return
  subject = if name == records_name { name } else { "{name} is {records_name}, which" }
  fail Refusal { message: "{subject} changes with every record, so it can't be tracked" }
}

// Pairs each name with its fingerprint, and refuses one that's missing.
fn files_in(snapshot: Snapshot, names: [Text]) -> List<File> {
  names.map(name => {
    fingerprint = snapshot.get(name) else fail Refusal { message: "{name} doesn't exist" }
    File { name, fingerprint }
  })
}

fn apply_settings_and_command(edit step: Step, recording: Recording, folder: Str) {
  claim if recording.command() is none { keeps_track_of_command(old step, step) }

  for name, value in Map.of_pairs(recording.settings()) { step.use_setting(name, value) }

  // This comes after the settings, since a command that's given with them has their values.
  if recording.command() is some(line) { step.command = Command { line, folder } }
}
