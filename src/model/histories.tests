// Compares the whole program with the model, on generated histories.
import server/scenarios
import /src/main { expect_refusal, stale }
import ./analyst { Event, FileNumber, Reads, StepNumber, Value, World, file_count }
import ./driver { happen, in_world }
import ./skeptic { expect_agreement, expect_same_records, recommended }

test "status, plan, next and show agree with the model, whatever the analyst does" (
  reads: Reads,
  events: List<Event>,
) with scenarios {
  set_time_limit(120s)
  var world = World.new(reads)
  in_world(copy world, () => {
    for event in events {
      happen(edit world, event)
      expect_agreement(world)
      expect_same_records(world)
    }
  })
}

// Drawn histories seldom drop an output that has a reader, and has changed too.
test "a record that drops an output says just which steps are now stale" (
  reads: Reads,
  step: StepNumber,
  is_second: Bool,
  contents: Value?,
) with scenarios {
  set_time_limit(120s)
  var world = World.new(reads)
  file = world.outputs(step)[if is_second { 1 } else { 0 }]
  in_world(copy world, () => {
    happen(edit world, if contents is some(value) { :write(file, value) } else { :delete(file) })
    happen(edit world, :vary(step, :toggle_output(file)))
    expect_agreement(world)
  })
}

// The model's labels are those of the whole project, so narrowing can't change one unnoticed.
test "status, plan and next agree with the model, whichever outputs are named" (
  reads: Reads,
  events: List<Event>,
  other: FileNumber,
) with scenarios {
  set_time_limit(120s)
  var world = World.new(reads)
  in_world(copy world, () => {
    for event in events { happen(edit world, event) }
    for file in 0..file_count {
      if world.maker(file) is none {
        expect_refusal("status f{file}", "no step makes f{file}")
        expect_refusal("next f{file}", "no step makes f{file}")
        continue
      }

      expect_agreement(world, [file])
      if world.maker(other) is not none { expect_agreement(world, [other, file]) }
    }
  })
}

// This doesn't use the model's labels, so it would catch a rule that's wrong in both.
test "following the plan gives the same files as running everything again" (
  reads: Reads,
  events: List<Event>,
) with scenarios {
  set_time_limit(120s)
  var world = World.new(reads)
  in_world(copy world, () => {
    for event in events { happen(edit world, event) }
    for file in 0..file_count {
      if world.maker(file) is none and world.files[file] is none {
        happen(edit world, :write(file, 0))
      }
    }

    // She gives up her hand edits, since no run would make them again.
    for row in stale("status").lines() {
      rest = row.strip_prefix("edited by hand  f") else continue
      happen(edit world, :delete(rest.cut(' ').0.to_int() else panic("it's a file's number")))
    }

    expected = world.rebuilt()
    for step in stale("plan").lines().filter_map(line => recommended(line)) {
      // She skips a step whose doubts have been cleared in the meantime.
      if stale("plan").contains(". s{step} (") { happen(edit world, :run(step)) }
    }

    expect world.files == expected
    if not world.steps().is_empty() { expect stale("plan") == "Nothing to redo." }
  })
}
