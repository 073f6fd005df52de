// A model of an analyst's project, written from SPEC.md and NOTES.md. It shares no code with the
// program, and several tests compare the two.
//
// Files are numbered. At first 0 and 1 are sources, and step s writes 2s + 2 and 2s + 3. Each holds
// a small number, so that a redone step often gives identical results. Files 10 and 11 may arrive
// later, and the pattern f1* fits them.

pub const step_count = 4
pub const file_count = 12

const fitting_files: List<Int> = [1, 10, 11]

pub type StepNumber = Int where 0 <= it < step_count
pub type FileNumber = Int where 0 <= it < file_count
pub type Value = Int where 0 <= it <= 2

// Step 3 is called s3, and file 3 is called f3, or via/f3 through a link to the project's folder.
pub fn number(name: Str) -> Int {
  name.trim_prefix("via/")[1..].to_int() else panic("{name} isn't in the model")
}

// The odd steps read their inputs through the link.
pub fn input_name(step: Int, file: Int) -> Text {
  if step % 2 == 1 { "via/f{file}" } else { "f{file}" }
}

pub fn pattern_text(step: Int) -> Text { "{input_name(step, 1)}*" }

pub type Event =
  | write(FileNumber, Value)  // an edit, or a touch if the value is the same
  | delete(FileNumber)
  | set(StepNumber?, Value)  // for one step, or for all
  | run(StepNumber)          // as the plan would have it, which also brings back a forgotten step
  | vary(StepNumber, Variation)
  | forget(StepNumber)

// Another way to run a step. A toggled file is added to the list, or dropped if it's there already.
pub type Variation =
  | toggle_input(FileNumber)
  | toggle_output(FileNumber)
  | toggle_pattern
  | with_value(Value)  // whatever was asked for
  | as_last_time       // with the old value, which the record doesn't mention
  | with_command       // which the record gives again

// How a step is run.
pub data Script { inputs: List<Int>, has_pattern: Bool, outputs: List<Int>, setting: Int }

// `files` is what all the files held just after the step's last recorded run, and `inputs` are the
// script's own, followed by its pattern's matches.
pub data Run {
  script: Script,
  inputs: List<Int>,
  files: List<Int?>,
  needs_adapting: Bool = false,  // A record has changed the setting since one gave the command.
  is_forgotten: Bool = false,
}

pub type World {
  pub readonly files: List<Int?>,
  pub readonly asked: List<Int?> = List.filled(step_count, none),  // values not yet recorded
  pub readonly last_runs: List<Run>,
}

// For each step, whether it reads each file at first. Only the files before its own outputs count,
// and the last file, which stands for the pattern.
pub type Reads = [[Bool; file_count]; step_count]

pub fn World.new(reads: Reads) -> World {
  files = List.filled_by(file_count, file => if file < 10 { some(0) } else { none })
  last_runs = List.filled_by(step_count, step => {
    inputs = List.filled_by(2 * step + 2, file => file).filter(file => reads[step][file])
    has_pattern = reads[step][file_count - 1]
    script = Script { inputs, has_pattern, outputs: [2 * step + 2, 2 * step + 3], setting: 0 }
    Run {
      script,
      inputs: if has_pattern and not inputs.has(1) { inputs + [1] } else { inputs },
      files,
    }
  })

  World { files, last_runs }
}

// The steps that haven't been forgotten.
pub fn World.steps(self) -> List<Int> {
  List.filled_by(step_count, step => step).filter(step => not @last_runs[step].is_forgotten)
}

pub fn World.inputs(self, step: Int) -> List<Int> { @last_runs[step].inputs }

fn World.matches(self, step: Int, script: Script) -> List<Int> {
  fitting_files.filter(file => {
    is_there = @files[file] is not none or (@maker(file) is some(maker) and maker != step)
    script.has_pattern and is_there and not script.outputs.has(file)
  })
}

pub fn World.new_matches(self, step: Int) -> List<Int> {
  @matches(step, @last_runs[step].script).filter(file => not @inputs(step).has(file))
}

pub fn World.outputs(self, step: Int) -> List<Int> { @last_runs[step].script.outputs }

// Returns none for a source.
pub fn World.maker(self, file: Int) -> Int? {
  @steps().first_where(step => @outputs(step).has(file))
}

pub fn World.script(self, step: Int, variation: Variation? = none) -> Script {
  last = @last_runs[step].script
  planned = Script { ..last, setting: @asked[step] else last.setting }
  match variation else return planned {
    :toggle_input(file) => Script { ..planned, inputs: toggled(planned.inputs, file) }
    :toggle_output(file) => Script { ..planned, outputs: toggled(planned.outputs, file) }
    :toggle_pattern => Script { ..planned, has_pattern: not planned.has_pattern }
    :with_value(value) => Script { ..planned, setting: value }
    :as_last_time => last
    :with_command => planned
  }
}

fn toggled(files: [Int], file: Int) -> List<Int> {
  if files.has(file) { files.filter(each => each != file) } else { files + [file] }
}

// Returns false if the command that goes with the event has to be refused.
pub fn World.apply(edit self, event: Event) -> Bool {
  match event {
    :write(file, value) => @files[file] = value
    :delete(file) => @files[file] = none
    :set(only, value) => {
      chosen = @steps().filter(step => only is none or only == step)
      if chosen.is_empty() { return false }
      for step in chosen {
        @asked[step] = if value == @last_runs[step].script.setting { none } else { some(value) }
      }
    }
    :run(step) => return @run(step, @script(step))
    :vary(step, variation) =>
      return @run(step, @script(step, variation), variation is :with_command)
    :forget(step) => {
      if not @steps().has(step) { return false }
      @last_runs[step].is_forgotten = true
      @asked[step] = none
    }
  }

  true
}

// A script that has its inputs writes its outputs, even if its record is then refused.
fn World.run(edit self, step: Int, script: Script, gives_command: Bool = false) -> Bool {
  inputs = script.inputs + @matches(step, script).filter(file => not script.inputs.has(file))
  var total = script.setting
  for file in inputs { total += @files[file] else return false }
  for file in script.outputs { @files[file] = total % (2 + file % 2) }

  // A pattern needs a match only when it's typed, and not when it's kept from the last record.
  is_kept = @steps().has(step) and @last_runs[step].script.has_pattern
  if script.has_pattern and not is_kept and @matches(step, script).is_empty() { return false }

  // A forgotten step is recorded in full, with its command.
  last = @last_runs[step]
  needs_adapting = not gives_command
    and not last.is_forgotten
    and (last.needs_adapting or script.setting != last.script.setting)

  var after = copy self
  after.last_runs[step] = Run { script, inputs, files: @files, needs_adapting }
  if @asked[step] == script.setting { after.asked[step] = none }
  clashes = @steps().any(other => {
    other != step and @outputs(other).any(file => script.outputs.has(file))
  })

  if script.outputs.is_empty() or clashes or after.depends(step, step) { return false }
  self = after
  true
}

fn World.is_outdated(self, step: Int) -> Bool {
  last = @last_runs[step]
  @asked[step] is not none or not @new_matches(step).is_empty() or @inputs(step).any(file => {
    will_come_back = @maker(file) is not none and @files[file] is none
    last.files[file] != if will_come_back { @as_made(file) } else { @files[file] }
  })
}

fn World.as_made(self, file: Int) -> Int? { @last_runs[try @maker(file)].files[file] }

fn World.is_doubted(self, step: Int) -> Bool {
  @inputs(step).any(file => {
    @maker(file) is some(maker) and @label(file) != "current" and @is_due(maker)
  })
}

pub fn World.is_due(self, step: Int) -> Bool {
  @is_outdated(step) or @is_doubted(step) or @outputs(step).any(file => @files[file] is none)
}

pub fn World.label(self, file: Int) -> Text {
  maker = @maker(file) else return "a source"
  if @files[file] is none { return "stale" }
  if @files[file] != @as_made(file) { return "edited by hand" }
  if @is_outdated(maker) { return "stale" }
  if @is_doubted(maker) { "possibly stale" } else { "current" }
}

// Whether a step reads or matches another's outputs, directly or through other steps.
pub fn World.depends(self, step: Int, on: Int, hops: Int = step_count) -> Bool {
  needed = @inputs(step) + @new_matches(step)
  hops > 0 and @steps().any(maker => {
    needed.any(file => @outputs(maker).has(file)) and (maker == on or @depends(maker, on, hops - 1))
  })
}

// The steps that matter to someone who asks about these outputs. With none, she asks about all.
pub fn World.behind(self, goals: [Int]) -> List<Int> {
  @steps().filter(
    step => goals.is_empty() or goals.any(goal => {
      @maker(goal) is some(maker) and (maker == step or @depends(maker, step))
    })
  )
}

// What the files would hold if every step were run again, with no regard to any record. After as
// many rounds as there are steps, their order doesn't matter.
pub fn World.rebuilt(self) -> List<Int?> {
  var fresh = copy self
  for _ in 0..step_count {
    for step in @steps() { _ = fresh.run(step, @script(step)) }
  }

  fresh.files
}
