// Reads a printed plan or record, and checks what it says against the model's project.
import ./analyst { World, file_count, input_name, number, pattern_text }

// `goals` are the outputs that the plan was narrowed to, if any.
pub fn expect_true_causes(world: World, plan: Str, goals: [Int] = []) {
  var listed = List<Int>()
  for entry in plan.split_text("\n\n") {
    heading = entry.cut('\n').0.words().list()
    if heading.size < 3 or not heading[0].ends_with(".") { continue }  // It's no step's entry.

    step = number(heading[1])
    listed.push(step)
    causes = entry.lines().filter_map(line => line.strip_prefix("   why   ").map(why => Text(why)))
    expect not causes.is_empty()

    // Every change is given, and nothing else is. Only a change makes a step stale for certain.
    known = changes(world, step)
    expect causes.filter(cause => not cause.contains(" -> ")).sorted() == known.sorted()
    expect (heading[2] == "(stale)") == not known.is_empty()

    var doubted = List<Int>()
    for cause in causes {
      if cause.contains(" -> ") { doubted.push(expect_true_chain(world, step, cause)) }
    }

    expect doubted == world.inputs(step).filter(file => is_in_doubt(world, step, file))
  }

  expect listed.sorted() == world.behind(goals).filter(step => world.is_due(step))
}

// Checks a chain such as "f0 has changed -> s0 -> s1 -> f4 may change", and returns its last file.
// The model has too few steps for a chain to skip any.
fn expect_true_chain(world: World, reader: Int, chain: Str) -> Int {
  parts = chain.split_text(" -> ").list()
  steps = parts[1..parts.size - 1].map(name => number(name))
  expect changes(world, steps[0]).has(parts[0])
  for at in 1..steps.size {
    expect world.outputs(steps[at - 1]).any(file => is_in_doubt(world, steps[at], file))
  }

  file = number(parts[parts.size - 1].cut(' ').0)
  expect parts[parts.size - 1] == "{input_name(reader, file)} may change"
  expect world.maker(file) == steps[steps.size - 1]
  file
}

// The step reads the file, which isn't known to differ, but which a redo may change.
fn is_in_doubt(world: World, step: Int, file: Int) -> Bool {
  world.inputs(step).has(file)
    and input_change(world, step, file) is none
    and world.maker(file) is some(maker)
    and world.is_due(maker)
    and world.label(file) != "current"
}

// All the differences between a step's record and the present, in the plan's words.
fn changes(world: World, step: Int) -> List<Text> {
  var found = world.inputs(step).filter_map(file => input_change(world, step, file))
  for file in world.new_matches(step) {
    found.push("{input_name(step, file)} is new, and matches {pattern_text(step)}")
  }

  if world.asked[step] is some(value) {
    found.push("n has changed from {world.last_runs[step].script.setting} to {value}")
  }

  gone = world.outputs(step).filter(file => world.files[file] is none)
  found + gone.map(file => "f{file} is missing")
}

fn input_change(world: World, step: Int, file: Int) -> Text? {
  name = input_name(step, file)
  was = world.last_runs[step].files[file]
  now = world.files[file]
  if now == was { return none }
  maker = world.maker(file) else {
    return if now is none {
      "{name} is missing, and no step makes it"
    } else {
      "{name} has changed"
    }
  }

  made = world.last_runs[maker].files[file]
  if now is not none and now != made { return "{name} was edited by hand" }
  if made == was { none } else { "s{maker} last made a different {name}" }
}

// Checks what a step's record says of the steps that read its outputs, or those that it just
// dropped.
pub fn expect_true_readers(before: World, world: World, maker: Int, printed: Str) {
  made = world.outputs(maker)
  made_before = List.filled_by(file_count, file => file).filter(file => before.maker(file) == maker)
  stale = world.steps().filter(step => {
    world.new_matches(step).any(file => made.has(file)) or world.inputs(step).any(file => {
      (made + made_before).has(file) and world.files[file] != world.last_runs[step].files[file]
    })
  })

  readers = world.steps().filter(step => world.inputs(step).any(file => made.has(file)))
  expect named(printed, "Now stale: ") == stale
  expect named(printed, "No change for: ") == readers.filter(step => not stale.has(step))

  // The plan has to bear the record out.
  expect stale.all(step => not changes(world, step).is_empty())
}

fn named(printed: Str, heading: Str) -> List<Int> {
  line = printed.lines().first_where(each => each.starts_with(heading)) else return []
  line.trim_prefix(heading).split_text(", ").map(name => number(name)).sorted()
}
