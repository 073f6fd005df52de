// The words that the commands print.
import printf
import unicode
import ./assessment { Label, Labeled }
import ./steps { File, Step }

// Says what was recorded, and how it compares with the step's last record.
pub fn recorded(before: Step?, step: Step) -> Text {
  rows =
    file_rows("in", before?.inputs, step.inputs) + file_rows("out", before?.outputs, step.outputs)
  line("Recorded {step.name}.") + unicode.format_table(rows, [])
}

fn file_rows(role: Str, before: List<File>?, files: [File]) -> List<List<Text>> {
  last = before else return files.map(file => ["  {role}", file.name])
  var unseen = Map.of(last, file => (file.name, file.fingerprint)), rows = List<List<Text>>()
  for file in files {
    remark = match unseen.swap_remove(file.name) {
      none => "added"
      some(fingerprint) => if fingerprint == file.fingerprint { "identical" } else { "changed" }
    }

    rows.push(["  {role}", file.name, remark])
  }

  dropped = last.filter(file => unseen.has(file.name))
  rows + dropped.map(file => ["  {role}", file.name, "no longer listed"])
}

const nothing_recorded = "Nothing is recorded yet. After you run a step, see `stale record --help`."

pub fn status(outputs: [Labeled]) -> Text {
  if outputs.is_empty() { return line(nothing_recorded) }
  counts = Label.all.filter_map(label => {
    count = outputs.count(output => output.label == label)
    if count > 0 { some("{count} {label.words}") } else { none }
  })

  rows: List<List<Text>> =
    outputs.map(output => [output.label.words, output.file, "from {output.step}"])
  unicode.format_table(rows, []) + "\n" + line("{counts.join(", ")}.")
}

// A name may hold anything, so this keeps it from adding a line or controlling the terminal.
fn line(text: Str) -> Text { printf.replace_control_chars(text) + "\n" }
