// The words that the commands print.
import printf
import shlex
import system
import unicode
import ./assessment { Assessment, Label, Labeled, Verdict }
import ./causes { Cause, Change, explain }
import ./plan { advise, next_step }
import ./present { Way, Ways }
import ./readers { Affected, Effect }
import ./steps { File, Setting, Step }

// Says what was recorded, and how it compares with the step's last record.
pub fn recorded(before: Step?, step: Step) -> Text {
  patterns: List<List<Text>> = step.patterns.map(pattern => ["  match", pattern.text()])
  rows = patterns
    + file_rows("in", before?.inputs, step.inputs)
    + step.settings.map(setting => setting_row(setting))
    + file_rows("out", before?.outputs, step.outputs)
  var printed = line("Recorded {step.name}.") + unicode.format_table(rows, [])
  if before is some(last) and has_unexplained_change(last, step) {
    printed += line("!  An output changed, but no input or setting did. Either this step has an")
    printed += line(
      "   input that isn't listed, or a hand edit has just been recorded as its result."
    )
  }

  printed
}

fn has_unexplained_change(last: Step, step: Step) -> Bool {
  made = Map.of(last.outputs, file => (file.name, file.fingerprint))
  Set.of(last.inputs) == Set.of(step.inputs)
    and last.settings.map(setting => setting.used) == step.settings.map(setting => setting.used)
    and step.outputs.any(file => made.get(file.name) is some(was) and was != file.fingerprint)
}

// Says what a step's new results mean for the steps that read them.
pub fn effects(affected: [Affected]) -> Text {
  effect_line("No change for", :no_change, affected)
    + effect_line("Now stale", :now_stale, affected)
}

fn effect_line(heading: Str, effect: Effect, affected: [Affected]) -> Text {
  steps = affected.filter(each => each.effect == effect).map(each => each.step)
  if steps.is_empty() { "" } else { line("{heading}: {steps.join(", ")}") }
}

fn file_rows(role: Str, before: List<File>?, files: [File]) -> List<List<Text>> {
  last = before else return files.map(file => ["  {role}", file.name])
  var unseen = Map.of(last, file => (file.name, file.fingerprint)), rows = List<List<Text>>()
  for file in files {
    remark = match unseen.swap_remove(file.name) {
      none => "added"
      some(fingerprint) => if fingerprint == file.fingerprint { "identical" } else { "changed" }
    }

    rows.push(["  {role}", file.name, remark])
  }

  dropped = last.filter(file => unseen.has(file.name))
  rows + dropped.map(file => ["  {role}", file.name, "no longer listed"])
}

fn setting_row(setting: Setting) -> List<Text> {
  var row: List<Text> = ["  set", assignment(setting.name, setting.used)]
  if setting.has_changed() { row.push("should be {quoted(setting.wanted)}") }
  row
}

fn assignment(name: Str, value: Str) -> Text { "{quoted(name)}={quoted(value)}" }

pub fn setting_set(name: Str, value: Str, steps: [Text]) -> Text {
  line("Set {assignment(name, value)} for {steps.join(", ")}.")
}

const nothing_recorded = "Nothing is recorded yet. After you run a step, see `stale record --help`."

pub fn records(steps: [Step]) -> Text {
  if steps.is_empty() { return line(nothing_recorded) }
  steps.map(step => record_entry(step)).join("\n")
}

fn record_entry(step: Step) -> Text {
  var entry = line(step.name)
  if step.command?.folder is some(folder) and not folder.is_empty() { entry += cd_detail(folder) }
  entry += command_detail(step, :as_recorded)
  for pattern in step.patterns { entry += detail("match", pattern.text()) }
  for input in step.inputs { entry += detail("in", fingerprint_and_name(input)) }
  for setting in step.settings {
    wanted = if setting.has_changed() { " (should be {quoted(setting.wanted)})" } else { "" }
    entry += detail("set", assignment(setting.name, setting.used) + wanted)
  }

  for output in step.outputs { entry += detail("out", fingerprint_and_name(output)) }
  entry
}

fn fingerprint_and_name(file: File) -> Text { "{file.fingerprint.first_bytes(12)}  {file.name}" }

pub fn forgotten(step: Str) -> Text { line("Forgot {step}. Its files are still there.") }

pub fn status(outputs: [Labeled]) -> Text {
  if outputs.is_empty() { return line(nothing_recorded) }
  counts = Label.all.filter_map(label => {
    count = outputs.count(output => output.label == label)
    if count > 0 { some("{count} {label.words}") } else { none }
  })

  rows: List<List<Text>> =
    outputs.map(output => [output.label.words, output.file, "from {output.step}"])
  unicode.format_table(rows, []) + "\n" + line("{counts.join(", ")}.")
}

const nothing_to_redo = "Nothing to redo."

pub fn plan(assessment: Assessment, ways: Ways) -> Text {
  steps = assessment.pipeline.steps
  if steps.is_empty() { return line(nothing_recorded) }
  explained = explain(assessment)
  var printed = line(headline(assessment.verdicts)), number = 0
  for advice in advise(assessment) {
    printed += "\n"
    match advice {
      :flag_edit(at, file) => printed += edit_warning(file, steps[at], assessment.verdicts[at])
      :redo(at) => {
        number += 1
        printed += "{number}. "
          + redo_entry(steps[at], assessment.verdicts[at], explained[at], ways)
      }
    }
  }

  printed
}

// The plan's first entry. Its step's hand edits are still flagged, since a redo would destroy them.
pub fn next(assessment: Assessment, ways: Ways) -> Text {
  if assessment.pipeline.steps.is_empty() { return line(nothing_recorded) }
  first = next_step(assessment) else return line(nothing_to_redo)
  step = assessment.pipeline.steps[first.at]
  verdict = assessment.verdicts[first.at]
  var paragraphs = first.edited.map(file => edit_warning(file, step, verdict))
  paragraphs.push(redo_entry(step, verdict, explain(assessment)[first.at], ways))
  if first.steps_after > 0 {
    paragraphs.push(line("{first.steps_after.with_noun("more step", "more steps")} after that."))
  }

  paragraphs.join("\n")
}

fn headline(verdicts: [Verdict]) -> Text {
  due = verdicts.count(verdict => verdict.is_due())
  doubted = due - verdicts.count(verdict => verdict.must_redo())
  if due == 0 { return nothing_to_redo }
  total = "{due.with_noun("step", "steps")} to redo"
  if doubted == 0 {
    "{total}."
  } else {
    "{total}, of which {doubted.with_commas()} may turn out not to need it."
  }
}

fn edit_warning(file: Str, step: Step, verdict: Verdict) -> Text {
  consequence = if verdict.is_due() {
    "Copy it somewhere safe first: redoing {step.name} will overwrite it."
  } else {
    "Redo {step.name} only if you want to discard the edit."
  }

  line("!  {file} was edited by hand. {consequence}")
}

fn redo_entry(step: Step, verdict: Verdict, causes: [Cause], ways: Ways) -> Text {
  label = if verdict.must_redo() { Label.stale } else { Label.possibly_stale }
  var entry = line("{step.name} ({label.words})")
  for cause in causes { entry += detail("why", cause_text(cause)) }
  entry + in_folder(ways.to_command(step), instructions(step))
}

// Puts rows between a `cd` to their folder and one that comes back.
fn in_folder(way: Way, take rows: Text) -> Text {
  match way {
    :stay => rows
    :cd(path) => cd_detail(path) + rows + detail("cd", "-")
  }
}

// The rows that say what to run, and then what to record.
fn instructions(step: Step) -> Text {
  var record = "stale record {quoted(step.name)}"
  for setting in step.settings {
    if must_give(step, setting) { record += " {setting_option(setting)}" }
  }

  command_detail(step, :to_redo) + detail("then", record)
}

// Whether a redo has to give this setting, since the step's command may spell out another value.
fn must_give(step: Step, setting: Setting) -> Bool {
  setting.has_changed() or step.has_old_command()
}

// `show` prints a command to say how the outputs were made, and a plan to have them made again.
type Purpose = as_recorded | to_redo

// The two differ on purpose for a value that's only wanted. The command still fits the recorded
// outputs then, though it won't do for the next run. Once a record has changed a value without the
// command, it fits neither.
fn needs_adapting(step: Step, purpose: Purpose) -> Bool {
  match purpose {
    :as_recorded => step.has_old_command()
    :to_redo => step.settings.any(setting => must_give(step, setting))
  }
}

// A name that starts with a dash would be taken for an option, unless it's joined on.
fn setting_option(setting: Setting) -> Text {
  separator = if setting.name.starts_with("-") { "=" } else { " " }
  "--setting{separator}{assignment(setting.name, setting.wanted)}"
}

fn cause_text(cause: Cause) -> Text {
  match cause {
    :own(change) => change_text(change)
    :doubt(input, chain) => {
      var parts: List<Text> = [change_text(chain.change), chain.first]
      if chain.skipped > 0 { parts.push("({chain.skipped} more)") }
      parts.extend(chain.latest)
      "{parts.join(" -> ")} -> {input} may change"
    }
  }
}

table change_text(change: Change) -> Text {
  :source_changed(file)      => "{file} has changed"
  :source_missing(file)      => "{file} is missing, and no step makes it"
  :input_edited(file)        => "{file} was edited by hand"
  :input_remade(file, maker) => "{maker} last made a different {file}"
  :new_match(found)          => "{found.file} is new, and matches {found.pattern.text()}"
  :setting_changed(setting)  => setting_change_text(setting)
  :output_missing(file)      => "{file} is missing"
}

fn setting_change_text(setting: Setting) -> Text {
  "{setting.name} has changed from {quoted(setting.used)} to {quoted(setting.wanted)}"
}

// cd would take a leading dash for an option.
fn cd_detail(folder: Str) -> Text {
  detail("cd", quoted(if folder.starts_with("-") { "./{folder}" } else { "{folder}" }))
}

// A step that has no command has no such row.
fn command_detail(step: Step, purpose: Purpose) -> Text {
  command = step.command else return ""
  heading = if needs_adapting(step, purpose) { "adapt" } else { "run" }
  var printed = ""
  for at, part in command.line.lines() {
    // A tab may be part of what the command means, and does no harm to a terminal.
    shown = part.split('\t').map(piece => printf.replace_control_chars(piece)).join("\t")
    printed += "{margin(if at == 0 { heading } else { "" })}{shown}\n"
  }

  printed
}

fn detail(heading: Str, text: Str) -> Text { line(margin(heading) + text) }

fn margin(heading: Str) -> Text { "   {heading.pad_end(5)} " }

// Quotes a word for a shell. What can't be printed is spelled out, as in $'\t', so it's not lost.
fn quoted(word: Str) -> Text {
  chars = word.char_list()
  if not chars.any(char => char.is_unsafe_to_print()) { return shlex.quote(word) }
  "$'{chars.map(char => escaped(char)).join("")}'"
}

fn escaped(char: Char) -> Text {
  match char {
    '\t' => `\t`
    '\n' => `\n`
    '\\' | '\'' => "\\{char}"
    _ if char.is_unsafe_to_print() =>
      system.raw_name_bytes("{char}").map(byte => "\\{Int(byte).to_radix(8, 3)}").join("")
    _ => "{char}"
  }
}

// A name may hold anything, so this keeps it from adding a line or controlling the terminal.
fn line(text: Str) -> Text { printf.replace_control_chars(text) + "\n" }
