// A model of an analyst's project, written from SPEC.md and NOTES.md. It shares no code with the
// program, and main.tests and assessment.tests compare the two.
//
// Files are numbered. 0 and 1 are sources, and step s writes 2s + 2 and 2s + 3. Each holds a small
// number, so that a redone step often gives identical results.

pub const step_count = 4
pub const file_count = 10

pub type StepNumber = Int where 0 <= it < step_count
pub type FileNumber = Int where 0 <= it < file_count
pub type Value = Int where 0 <= it <= 2

pub type Event =
  | write(FileNumber, Value)  // an edit, or a touch if the value is the same
  | delete(FileNumber)
  | set(StepNumber, Value)
  | run(StepNumber)

// All the files and the step's setting, just after a step ran.
pub data Run { files: List<Int?>, setting: Int }

pub type World {
  pub readonly inputs: List<List<Int>>,
  pub readonly files: List<Int?> = List.filled(file_count, some(0)),
  pub readonly settings: List<Int> = List.filled(step_count, 0),
  pub readonly last_runs: List<Run>,
}

// For each step, whether it reads each file. Only the files before its own outputs count.
pub type Reads = [[Bool; file_count]; step_count]

pub fn World.new(reads: Reads) -> World {
  inputs = List.filled_by(step_count, step => {
    List.filled_by(2 * step + 2, file => file).filter(file => reads[step][file])
  })

  first_run = Run { files: List.filled(file_count, some(0)), setting: 0 }
  World { inputs, last_runs: List.filled(step_count, first_run) }
}

pub fn outputs(step: Int) -> List<Int> { [2 * step + 2, 2 * step + 3] }

pub fn maker(file: Int) -> Int { file / 2 - 1 }

// Returns false, and does nothing, if a step can't run for lack of an input.
pub fn World.apply(edit self, event: Event) -> Bool {
  match event {
    :write(file, value) => @files[file] = value
    :delete(file) => @files[file] = none
    :set(step, value) => @settings[step] = value
    :run(step) => {
      var total = @settings[step]
      for file in @inputs[step] { total += @files[file] else return false }
      @files[2 * step + 2] = total % 2
      @files[2 * step + 3] = total % 3
      @last_runs[step] = Run { files: @files, setting: @settings[step] }
    }
  }

  true
}

fn World.as_made(self, file: Int) -> Int? { @last_runs[maker(file)].files[file] }

fn World.is_outdated(self, step: Int) -> Bool {
  last = @last_runs[step]
  last.setting != @settings[step] or @inputs[step].any(file => {
    will_come_back = file >= 2 and @files[file] is none
    last.files[file] != if will_come_back { @as_made(file) } else { @files[file] }
  })
}

fn World.is_doubted(self, step: Int) -> Bool {
  @inputs[step].any(file => file >= 2 and @label(file) != "current" and @is_due(maker(file)))
}

pub fn World.is_due(self, step: Int) -> Bool {
  @is_outdated(step) or @is_doubted(step) or outputs(step).any(file => @files[file] is none)
}

pub fn World.label(self, file: Int) -> Text {
  if @files[file] is none { return "stale" }
  if @files[file] != @as_made(file) { return "edited by hand" }
  if @is_outdated(maker(file)) { return "stale" }
  if @is_doubted(maker(file)) { "possibly stale" } else { "current" }
}

// Whether a step reads another's outputs, directly or through other steps.
pub fn World.depends(self, step: Int, on: Int) -> Bool {
  @inputs[step].any(file => file >= 2 and (maker(file) == on or @depends(maker(file), on)))
}

// What the files would hold if every step were run again, with no regard to any record.
pub fn World.rebuilt(self) -> List<Int?> {
  var fresh = copy self
  for step in 0..step_count { _ = fresh.apply(:run(step)) }
  fresh.files
}
