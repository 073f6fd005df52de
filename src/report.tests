import ./model/analyst { Event, Reads, Value, World }
import ./samples { assess_world }
import ./model/skeptic { expect_true_causes }

// model/histories.tests does this through the whole program, but can afford far fewer histories.
test "each listed step has a cause, and each cause and chain is true" (
  reads: Reads,
  events: List<Event>,
) {
  var world = World.new(reads)
  for event in events {
    _ = world.apply(event)
    expect_true_causes(world, plan(assess_world(world), Ways {}))
  }
}

// A run that read these files, in this order. Each file holds what `held` has at its number.
fn run_of(inputs: [Value], held: [Bool], setting: Bool, made: Bool) -> Step {
  Step {
    name: "s",
    inputs: Set.of(inputs).map(file => File { name: "f{file}", fingerprint: "{held[file]}" }),
    settings: [Setting { name: "n", used: "{setting}", wanted: "{setting}" }],
    outputs: [File { name: "out", fingerprint: "{made}" }],
  }
}

test "a record warns exactly if an output changed, and no input or setting did" (
  first: [Value; 4],
  second: [Value; 4],
) {
  changed_file = each(0..=3)  // No run reads file 3.
  is_setting_changed = each(false, true)
  is_output_changed = each(false, true)
  last = run_of(first, [false; 3], false, false)
  held = List.filled_by(3, file => file == changed_file)
  step = run_of(second, held, is_setting_changed, is_output_changed)

  read_the_same = first.all(file => second.has(file) and file != changed_file)
    and second.all(file => first.has(file))
  expect recorded(last, step).contains("\n!  An output changed")
    == (is_output_changed and read_the_same and not is_setting_changed)
}

test "both of the headline's counts have commas" {
  doubted = Verdict { is_outdated: false, is_doubted: true, lacks_output: false }
  verdicts = List.filled(1000, doubted) + [Verdict { ..doubted, is_outdated: true }]
  expect headline(verdicts) == "1,001 steps to redo, of which 1,000 may turn out not to need it."
}
