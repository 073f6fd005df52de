// What's remembered about each step, from the last time that it was run.
import json { Json }
import ./patterns { Pattern }

// The SHA-256 of a file's contents, in hex.
pub type Fingerprint = Text

// `name` is a path from the project's top, or an absolute one for a file outside the project.
pub data File { name: Text, fingerprint: Fingerprint }

// `used` is the value that the step ran with, and `wanted` is the one that it should run with.
pub data Setting { name: Text, used: Text, wanted: Text }

pub fn Setting.has_changed(self) -> Bool { @used != @wanted }

// A reminder of how a step was run, and in which of the project's folders. It's never executed.
pub data Command {
  line: Text,
  folder: Text = "",
  has_old_values: Bool = false,  // A setting's recorded value has changed since the line was given.
}

// So a build from before `has_old_values` can read the records, as long as none needs that field.
pub Command is Json { omits_defaults = true }

pub data Step {
  name: Text,
  command: Command? = none,
  patterns: List<Pattern> = [],
  inputs: List<File> = [],
  matched: Size = 0,  // how many of the inputs, at their end, are there only because of a pattern
  settings: List<Setting> = [],
  outputs: List<File>,
} where matched <= inputs.size

// The step with other patterns and files. Both kinds of input are saved in one list, so use this to
// join them, and `listed_inputs` to tell them apart.
pub fn Step.with_files(
  self,
  take patterns: List<Pattern>,
  take listed: List<File>,
  take matched: List<File>,
  take outputs: List<File>,
) -> Step {
  Step { ..self, patterns, matched: matched.size, inputs: listed + matched, outputs }
}

// The inputs that were given with --in.
pub fn Step.listed_inputs(self) -> [File] { @inputs[..@inputs.size - @matched] }

// The names of all the inputs and outputs of these steps, each once.
pub fn file_names(steps: [Step]) -> List<Text> {
  claim every step in steps {
    (every input in step.inputs { result.has(input.name) })
      and every output in step.outputs { result.has(output.name) }
  }

  Set.of(steps.flat_map(step => (step.inputs + step.outputs).map(file => file.name))).keys()
}

pub fn Step.has_old_command(self) -> Bool { @command is some(command) and command.has_old_values }

// The step has kept its command and its settings. The command is marked as old if it was before, or
// if any of those settings has another recorded value.
pub spec fn keeps_track_of_command(was: Step, now: Step) -> Bool {
  now.command?.line == was.command?.line
    and now.command?.folder == was.command?.folder
    and now.settings.size >= was.settings.size
    and if now.command is some(command) and not command.has_old_values {
      was.command == command and every at, setting in was.settings {
        now.settings[at].name == setting.name and now.settings[at].used == setting.used
      }
    }
}

// Notes the value that the step has just run with. A value that was asked for stays wanted until
// it's used, so repeating an old command can't make the step current.
pub fn Step.use_setting(edit self, name: Str, value: Str) {
  edit setting = @settings.first_where(each => each.name == name) else {
    @settings.push(Setting { name, used: value, wanted: value })
    return
  }

  if setting.used != value and edit @command is some(command) { command.has_old_values = true }
  if not setting.has_changed() { setting.wanted = value }
  setting.used = value
}

// The two differ only in the values that are wanted. What the step ran with and made is the same.
pub spec fn is_same_run(was: Step, now: Step) -> Bool {
  now.name == was.name
    and now.command == was.command
    and now.patterns == was.patterns
    and now.inputs == was.inputs
    and now.matched == was.matched
    and now.outputs == was.outputs
    and now.settings.size == was.settings.size
    and every at, setting in now.settings {
      setting.name == was.settings[at].name and setting.used == was.settings[at].used
    }
}

// Asks for a value from now on. Returns false if the step has no such setting.
pub fn Step.want_setting(edit self, name: Str, value: Str) -> Bool {
  claim result == any setting in @settings { setting.name == name }
  claim if result {
    any setting in @settings { setting.name == name and setting.wanted == value }
  }

  claim is_same_run(old self, self)
  claim every at, setting in @settings {
    setting.wanted == (old self).settings[at].wanted
      or (setting.name == name and setting.wanted == value)
  }

  edit setting = @settings.first_where(each => each.name == name) else return false
  setting.wanted = value
  true
}
