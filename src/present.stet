// What a command finds on the disk now, to compare with the records. None of it is saved.
import ./patterns { Match }
import ./steps { Fingerprint, Step }

// Where names lead once symbolic links are followed. A name that has no link in it has no entry.
pub data Links { targets: Map<Text, Text> = Map() }

// Two names are of the same file if they resolve to the same text.
pub fn Links.resolve(self, name: Str) -> Str { @targets.get(name) else name }

// How to get from the working folder to another.
pub type Way = stay | cd(path: Text)

// The way to each folder that a step's command was recorded in.
pub data Ways { by_folder: Map<Text, Way> = Map() }

// A step that has no command can be redone from anywhere.
pub fn Ways.to_command(self, step: Step) -> Way {
  command = step.command else return :stay
  @by_folder.get(command.folder) else panic("the way to every command's folder was found")
}

// What the steps' patterns match now, by step name. A step's list is sorted, with each file once.
pub data Matches { by_step: Map<Text, List<Match>> = Map() }

pub fn Matches.of_step(self, step: Step) -> [Match] { @by_step.get(step.name) else return [] }

// The matches that the step didn't read.
pub fn Matches.new_to(self, step: Step) -> List<Match> {
  claim every found in @of_step(step) { result.has(found) or has_read(step, found.file) }
  claim every found in result { @of_step(step).has(found) and not has_read(step, found.file) }

  if @of_step(step).is_empty() { return [] }
  names = Set.of(step.inputs.map(input => input.name))
  @of_step(step).filter(found => not names.has(found.file))
}

// The files that the step depends on: those that it read, and those that it would read now.
pub fn Matches.needed_by(self, step: Step) -> List<Text> {
  claim result == needs(step, self)

  step.inputs.map(input => input.name) + @of_step(step).map(found => found.file)
}

pub spec fn needs(step: Step, matches: Matches) -> [Text] {
  claim every input in step.inputs { result.has(input.name) }
  claim every found in matches.of_step(step) { result.has(found.file) }

  step.inputs.map(input => input.name) + matches.of_step(step).map(found => found.file)
}

pub spec fn has_read(step: Step, file: Str) -> Bool {
  any input in step.inputs { input.name == file }
}

// The fingerprints that the files have now, by name. A missing file has no entry. It has no times,
// so nothing that's worked out from it can tell that a file was touched.
pub type Snapshot = Map<Text, Fingerprint>
