// Acts out the model's events in a simulated project, by the commands that the analyst would type.
import server/scenarios { read_file, remove_file, run_command, write_file }
import /src/main { in_project, make_link, stale }
import ./analyst { Event, Script, Variation, World, input_name, pattern_text, step_count }
import ./skeptic { expect_true_readers }

// Runs a test in a project that has the model's files and steps, which are recorded last first.
pub fn in_world(world: World, scene: fn()) {
  in_project(() => {
    make_link(".", "via")
    write_files(world)
    for step in reverse 0..step_count { _ = stale(first_record(step, world.script(step))) }
    scene()
  })
}

fn write_files(world: World) {
  for file, contents in world.files {
    if contents is some(value) {
      write_file("f{file}", "{value}")
    } else if read_file("f{file}") is not none {
      remove_file("f{file}")
    }
  }
}

fn names(files: [Int]) -> Text { files.map(file => "f{file}").join(" ") }

fn input_names(step: Int, script: Script) -> Text {
  script.inputs.map(file => input_name(step, file)).join(" ")
}

fn pattern_option(step: Int, script: Script) -> Text {
  if script.has_pattern { "--match '{pattern_text(step)}'" } else { "--no-match" }
}

fn first_record(step: Int, script: Script) -> Text {
  pattern = if script.has_pattern { pattern_option(step, script) } else { "" }
  lists = "--in {input_names(step, script)} {pattern} --out {names(script.outputs)}"
  "record s{step} {lists} --setting k={step} --setting n={script.setting} --command make{step}"
}

// A later record leaves out the setting k, and whatever else the variation doesn't call for.
fn record(world: World, step: Int, variation: Variation?) -> Text {
  script = world.script(step, variation)
  if not world.steps().has(step) { return first_record(step, script) }
  list = match variation {
    some(:as_last_time) => return "record s{step}"
    none | some(:with_value(_)) => ""
    some(:with_command) => "--command make{step}"
    some(:toggle_input(_)) => "--in {input_names(step, script)}"
    some(:toggle_pattern) => pattern_option(step, script)
    some(:toggle_output(_)) => "--out {names(script.outputs)}"
  }

  "record s{step} {list} --setting n={script.setting}"
}

// Has something happen both in the model and in the project.
pub fn happen(edit world: World, event: Event) {
  command: Text? = match event {
    :write(_, _) | :delete(_) => none
    :set(none, value) => "set n={value}"
    :set(some(step), value) => "set n={value} --step s{step}"
    :run(step) => record(world, step, none)
    :vary(step, variation) => record(world, step, variation)
    :forget(step) => "forget s{step}"
  }

  // Every file is written again, which is a mere touch for those that the event leaves alone.
  before = copy world
  is_accepted = world.apply(event)
  write_files(world)

  arguments = command else return
  if is_accepted {
    printed = stale(arguments)
    if event is :run(step) | :vary(step, _) { expect_true_readers(before, world, step, printed) }
  } else {
    records = read_file(".stale.json")
    expect run_command(arguments).exit_code == 2 and read_file(".stale.json") == records
  }
}
