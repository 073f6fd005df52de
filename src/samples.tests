// Short ways to write steps in tests. Every file is recorded with the fingerprint "old".
import ./steps { File, Snapshot, Step }

pub fn step(name: Str, inputs: Str, outputs: Str) -> Step {
  Step { name, inputs: files(inputs), outputs: files(outputs) }
}

fn files(names: Str) -> List<File> { names.words().map(name => File { name, fingerprint: "old" }) }

// The files as the steps recorded them, but for those that have `changed` or are `missing`.
pub fn snapshot(steps: [Step], changed: Str = "", missing: Str = "") -> Snapshot {
  var now = Map<Text, Text>()
  for each in steps {
    for file in each.inputs + each.outputs { now[file.name] = file.fingerprint }
  }

  for name in changed.words() { now[name] = "new" }
  for name in missing.words() { _ = now.swap_remove(name) }
  now
}

// raw -> clean -> (summary, notes) -> chart, where the last step also reads style.
pub fn analysis() -> List<Step> {
  [
    step("cleaning", "raw", "clean"),
    step("summing", "clean", "summary notes"),
    step("plotting", "summary style", "chart"),
  ]
}
