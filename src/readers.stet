// Works out what a step's new record means for the steps that read its outputs.
import ./pipeline { Pipeline }
import ./project { Project }
import ./steps { File, Fingerprint, Step }

pub type Effect =
  | now_stale  // It needs a file from the recorded step, and didn't read what that file now holds.
  | no_change  // It read some of the recorded step's outputs, just as they are now.

pub data Affected { step: Text, effect: Effect }

// What the outputs that a record drops hold now, by each name under which a step read one. That's
// none for one that's missing or is no longer a file.
type Dropped = Map<Text, Fingerprint?>

// `step` is the new record, which the pipeline already has, and `before` is the one it replaces.
pub fn affected_by_record(
  project: Project,
  pipeline: Pipeline,
  before: Step?,
  step: Step,
) -> List<Affected> {
  dropped = read_dropped(project, pipeline, dropped_outputs(before, step))
  pipeline.steps.filter_map(reader => {
    Affected { step: reader.name, effect: try effect_on(reader, pipeline, step.name, dropped) }
  })
}

// Returns none for a step that the maker's record says nothing about. That includes one that read
// only dropped outputs, if they're still as it read them.
fn effect_on(reader: Step, pipeline: Pipeline, maker: Str, dropped: Dropped) -> Effect? {
  for found in pipeline.matches.new_to(reader) {
    if made_by(pipeline, maker, found.file) is not none { return :now_stale }
  }

  var effect: Effect? = none
  for input in reader.inputs {
    if dropped.get(input.name) is some(now) and now != input.fingerprint { return :now_stale }
    output = made_by(pipeline, maker, input.name) else continue
    if output.fingerprint != input.fingerprint { return :now_stale }
    effect = :no_change
  }

  effect
}

// Returns what the step recorded of this file, if it makes it.
fn made_by(pipeline: Pipeline, maker: Str, file: Str) -> read File? {
  origin = try pipeline.origin_of(file)
  if pipeline.steps[origin.step].name == maker { origin.output } else { none }
}

fn dropped_outputs(before: Step?, step: Step) -> List<File> {
  last = before else return []
  kept = Set.of(step.outputs.map(output => output.name))
  last.outputs.filter(output => not kept.has(output.name))
}

// The new record has no fingerprints for these outputs, so this opens those that some step read.
fn read_dropped(project: Project, pipeline: Pipeline, outputs: [File]) -> Dropped {
  if outputs.is_empty() { return Map() }
  real_names = Set.of(outputs.filter_map(output => project.real_name(output.name)))
  inputs = pipeline.steps.flat_map(reader => {
    reader.inputs.filter(input => real_names.has(pipeline.links.resolve(input.name)))
  })

  names = Set.of(inputs.map(input => input.name)).keys()

  // An output may have given way to a folder, which would stop the snapshot.
  now = project.snapshot(names.filter(name => project.has_file(name)))
  Map.of(names, name => (name, now.get(name)))
}
