// Short ways to write steps in tests.
import ./model/analyst { World, input_name, pattern_text }
import ./assessment { Assessment }
import ./patterns { Match, Pattern }
import ./pipeline { Pipeline }
import ./present { Links, Matches }
import ./steps { File, Setting, Step }

// Every file is recorded with the fingerprint "old".
pub fn step(name: Str, inputs: Str, outputs: Str) -> Step {
  Step { name, inputs: files(inputs), outputs: files(outputs) }
}

fn files(names: Str) -> List<File> { names.words().map(name => File { name, fingerprint: "old" }) }

// The files are as the steps recorded them, but for those that have `changed` or are `missing`.
pub fn assess_steps(steps: [Step], changed: Str = "", missing: Str = "") -> Assessment {
  var now = Map<Text, Text>()
  for each in steps {
    for file in each.inputs + each.outputs { now[file.name] = file.fingerprint }
  }

  for name in changed.words() { now[name] = "new" }
  for name in missing.words() { _ = now.swap_remove(name) }
  Assessment.of(Pipeline.of(steps), now)
}

// raw -> clean -> (summary, notes) -> chart, where the last step also reads style.
pub fn analysis() -> List<Step> {
  [
    step("cleaning", "raw", "clean"),
    step("summing", "clean", "summary notes"),
    step("plotting", "summary style", "chart"),
  ]
}

// What the program would find in the model's project. What a file holds serves as its fingerprint.
pub fn assess_world(world: World) -> Assessment {
  steps = world.steps().map(number => {
    run = world.last_runs[number]
    held = run.files.map(value => "{value else -1}")
    wanted = world.script(number).setting
    Step {
      name: "s{number}",
      inputs: run.inputs.map(file => {
        File { name: input_name(number, file), fingerprint: held[file] }
      }),
      settings: [Setting { name: "n", used: "{run.script.setting}", wanted: "{wanted}" }],
      outputs: run.script.outputs.map(file => File { name: "f{file}", fingerprint: held[file] }),
    }
  })

  var links = Links {}, now = Map<Text, Text>()
  for file, contents in world.files {
    links.targets["via/f{file}"] = "f{file}"
    value = contents else continue
    for name in ["f{file}", "via/f{file}"] { now[name] = "{value}" }
  }

  var matches = Matches {}
  for number in world.steps() {
    pattern = Pattern.parse(pattern_text(number))
    matches.by_step["s{number}"] =
      world.new_matches(number).map(file => Match { file: input_name(number, file), pattern })
  }

  Assessment.of(Pipeline.of(steps, links, matches), now)
}
