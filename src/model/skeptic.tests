// Reads what the commands print, and checks what it says against the model's project.
import server/scenarios { read_file, run_command }
import /src/main { stale }
import ./analyst { Run, StepNumber, World, file_count, input_name, number, pattern_text }

// `goals` are the outputs that the plan was narrowed to, if any.
pub fn expect_true_causes(world: World, plan: Str, goals: [Int] = []) {
  var listed = List<Int>()
  for entry in plan.split_text("\n\n") {
    heading = entry.cut('\n').0.words().list()
    if heading.size < 3 or not heading[0].ends_with(".") { continue }  // It's no step's entry.

    step = number(heading[1])
    listed.push(step)
    causes = entry.lines().filter_map(line => line.strip_prefix("   why   ").map(why => Text(why)))
    expect not causes.is_empty()

    // Every change is given, and nothing else is. Only a change makes a step stale for certain.
    known = changes(world, step)
    expect causes.filter(cause => not cause.contains(" -> ")).sorted() == known.sorted()
    expect (heading[2] == "(stale)") == not known.is_empty()

    var doubted = List<Int>()
    for cause in causes {
      if cause.contains(" -> ") { doubted.push(expect_true_chain(world, step, cause)) }
    }

    expect doubted == world.inputs(step).filter(file => is_in_doubt(world, step, file))
  }

  expect listed.sorted() == world.behind(goals).filter(step => world.is_due(step))
}

// Checks a chain such as "f0 has changed -> s0 -> s1 -> f4 may change", and returns its last file.
// The model has too few steps for a chain to skip any.
fn expect_true_chain(world: World, reader: Int, chain: Str) -> Int {
  parts = chain.split_text(" -> ").list()
  steps = parts[1..parts.size - 1].map(name => number(name))
  expect changes(world, steps[0]).has(parts[0])
  for at in 1..steps.size {
    expect world.outputs(steps[at - 1]).any(file => is_in_doubt(world, steps[at], file))
  }

  file = number(parts[parts.size - 1].cut(' ').0)
  expect parts[parts.size - 1] == "{input_name(reader, file)} may change"
  expect world.maker(file) == steps[steps.size - 1]
  file
}

// The step reads the file, which isn't known to differ, but which a redo may change.
fn is_in_doubt(world: World, step: Int, file: Int) -> Bool {
  world.inputs(step).has(file)
    and input_change(world, step, file) is none
    and world.maker(file) is some(maker)
    and world.is_due(maker)
    and world.label(file) != "current"
}

// All the differences between a step's record and the present, in the plan's words.
fn changes(world: World, step: Int) -> List<Text> {
  var found = world.inputs(step).filter_map(file => input_change(world, step, file))
  for file in world.new_matches(step) {
    found.push("{input_name(step, file)} is new, and matches {pattern_text(step)}")
  }

  if world.asked[step] is some(value) {
    found.push("n has changed from {world.last_runs[step].script.setting} to {value}")
  }

  gone = world.outputs(step).filter(file => world.files[file] is none)
  found + gone.map(file => "f{file} is missing")
}

fn input_change(world: World, step: Int, file: Int) -> Text? {
  name = input_name(step, file)
  was = world.last_runs[step].files[file]
  now = world.files[file]
  if now == was { return none }
  maker = world.maker(file) else {
    return if now is none {
      "{name} is missing, and no step makes it"
    } else {
      "{name} has changed"
    }
  }

  made = world.last_runs[maker].files[file]
  if now is not none and now != made { return "{name} was edited by hand" }
  if made == was { none } else { "s{maker} last made a different {name}" }
}

// Checks what a step's record says of the steps that read its outputs, or those that it just
// dropped.
pub fn expect_true_readers(before: World, world: World, maker: Int, printed: Str) {
  made = world.outputs(maker)
  made_before = List.filled_by(file_count, file => file).filter(file => before.maker(file) == maker)
  stale = world.steps().filter(step => {
    world.new_matches(step).any(file => made.has(file)) or world.inputs(step).any(file => {
      (made + made_before).has(file) and world.files[file] != world.last_runs[step].files[file]
    })
  })

  readers = world.steps().filter(step => world.inputs(step).any(file => made.has(file)))
  expect named(printed, "Now stale: ") == stale
  expect named(printed, "No change for: ") == readers.filter(step => not stale.has(step))

  // The plan has to bear the record out.
  expect stale.all(step => not changes(world, step).is_empty())
}

fn named(printed: Str, heading: Str) -> List<Int> {
  line = printed.lines().first_where(each => each.starts_with(heading)) else return []
  line.trim_prefix(heading).split_text(", ").map(name => number(name)).sorted()
}

// Returns the step that a line of the plan recommends, as "2. s3 (stale)" does.
pub fn recommended(line: Str) -> StepNumber? {
  if line.starts_with(" ") { return none }
  StepNumber.of(try (try line.cut_text(". s").1).cut(' ').0.to_int())
}

// What next should print, cut from the plan's text. `listed` has that plan's steps, in order.
fn first_of_plan(world: World, plan: Str, listed: [Int]) -> Text {
  first = listed.first()
    else return if world.steps().is_empty() { plan } else { "Nothing to redo." }
  paragraphs = plan.split_text("\n\n").list()
  warnings = paragraphs.filter(paragraph => {
    world.outputs(first).any(file => paragraph.starts_with("!  f{file} "))
  })

  entry = paragraphs.first_where(each => each.starts_with("1. ")) else panic("a step is listed")
  count = match listed.size - 1 {
    0 => ""
    1 => "\n\n1 more step after that."
    more => "\n\n{more} more steps after that."
  }

  (warnings + [entry.trim_prefix("1. ")]).join("\n\n") + count
}

// The rows that end a step's entry in the plan.
fn instructions(world: World, step: Int) -> Text {
  wanted = " --setting n={world.script(step).setting}"
  (heading, options) = if world.last_runs[step].needs_adapting {
    ("adapt", " --setting k={step}{wanted}")
  } else if world.asked[step] is not none {
    ("adapt", wanted)
  } else {
    ("run  ", "")
  }

  "   {heading} make{step}\n   then  stale record s{step}{options}\n"
}

// Checks status, plan and next, when they're asked about these outputs, or about all if there are
// none. A second output is named through the link.
pub fn expect_agreement(world: World, goals: [Int] = []) {
  steps = world.behind(goals)
  outputs = steps.flat_map(step => world.outputs(step))
  named = List.filled_by(goals.size, at => input_name(at, goals[at])).join(" ")
  status = run_command("status --check {named}")
  is_current = outputs.all(file => world.label(file) == "current")
  expect status.stderr == "" and status.exit_code == if is_current { 0 } else { 1 }

  rows = status.stdout.lines().map(row => row.words().list().join(" "))
  expected = steps.flat_map(step => {
    world.outputs(step).map(file => "{world.label(file)} f{file} from s{step}")
  })

  // The rows are followed by a blank line and the counts. An empty project only says how to begin.
  expect rows.size == if expected.is_empty() { 1 } else { expected.size + 2 }
  expect rows[..expected.size].sorted() == expected.sorted()

  // No command has changed any of her files.
  for file, value in world.files { expect read_file("f{file}") == value.map(n => "{n}") }

  plan = stale("plan {named}")
  expect_true_causes(world, plan, goals)

  var listed = List<Int>(), flagged = List<Text>()
  for line in plan.lines() {
    if line.strip_prefix("!  ") is some(warning) { flagged.push(warning.cut(' ').0) }
    step = recommended(line) else continue
    expect not listed.any(earlier => world.depends(earlier, step))
    expect "{plan}\n".contains(instructions(world, step))
    for file in world.outputs(step) {
      expect flagged.has("f{file}") == (world.label(file) == "edited by hand")
    }

    listed.push(step)
  }

  expect listed.sorted() == steps.filter(step => world.is_due(step))
  edited = outputs.filter(file => world.label(file) == "edited by hand")
  expect flagged.sorted() == edited.map(file => "f{file}").sorted()
  expect stale("next {named}") == first_of_plan(world, plan, listed)
}

// How the SHA-256 digests of "0", "1" and "2" begin.
const digests = ["5feceb66ffc8", "6b86b273ff34", "d4735e3a265e"]

fn digest(run: Run, file: Int) -> Text { digests[run.files[file] else panic("it was recorded")] }

// Every step is compared after every event, so a command that touched another's record would show.
pub fn expect_same_records(world: World) {
  if world.steps().is_empty() { return }
  expected = world.steps().map(step => {
    run = world.last_runs[step]
    asked = if world.asked[step] is some(value) { " (should be {value})" } else { "" }
    pattern = if run.script.has_pattern { " match {pattern_text(step)}" } else { "" }
    rows = ["s{step} {if run.needs_adapting { "adapt" } else { "run" }} make{step}{pattern}"]
      + run.inputs.map(file => "in {digest(run, file)} {input_name(step, file)}")
      + ["set k={step} set n={run.script.setting}{asked}"]
      + run.script.outputs.map(file => "out {digest(run, file)} f{file}")
    rows.join(" ")
  })

  shown = stale("show").split_text("\n\n").map(entry => entry.words().list().join(" "))
  expect shown.sorted() == expected
}
