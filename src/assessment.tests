import ./model/analyst { Event, Reads, World, number }
import ./samples { analysis, assess_steps, assess_world }

// Lists the outputs that aren't current.
fn labels(steps: [Step], changed: Str = "", missing: Str = "") -> Text {
  assessment = assess_steps(steps, changed, missing)
  found = assessment.outputs().filter(output => output.label != :current)
  found.map(output => "{output.file}={output.label.name}").join(" ")
}

test "everything is current while nothing has changed" { expect labels(analysis()) == "" }

test "a changed or missing source makes its readers stale, and casts doubt downstream" {
  expected = "clean=stale summary=possibly_stale notes=possibly_stale chart=possibly_stale"
  expect labels(analysis(), changed: "raw") == expected
  expect labels(analysis(), missing: "raw") == expected
  expect labels(analysis(), changed: "style") == "chart=stale"
}

test "a known change outranks a doubt" {
  expect labels(analysis(), changed: "raw style").ends_with("chart=stale")
}

test "a hand edit is flagged, and makes only its readers stale" {
  expect labels(analysis(), changed: "summary") == "summary=edited chart=stale"
  expect labels(analysis(), changed: "notes") == "notes=edited"
  expect labels(analysis(), changed: "chart style") == "chart=edited"
}

test "a deleted output is stale, but may come back the same" {
  expect labels(analysis(), missing: "summary") == "summary=stale chart=possibly_stale"
  expect labels(analysis(), missing: "notes") == "notes=stale"
}

test "deleting an output doesn't hide that it had changed" {
  var steps = analysis()
  steps[1].outputs[0].fingerprint = "redone"
  expect labels(steps, missing: "summary") == "summary=stale chart=stale"
}

test "what was made from a hand edit is current until a redo threatens the edit" {
  var steps = analysis()
  steps[2].inputs[0].fingerprint = "new"
  expect labels(steps, changed: "summary") == "summary=edited"
  expect labels(steps, changed: "summary", missing: "notes")
    == "summary=edited notes=stale chart=possibly_stale"
}

test "a redone step clears doubts only if its results are identical" {
  var steps = analysis()
  steps[0].inputs[0].fingerprint = "new"
  expect labels(steps, changed: "raw") == ""

  steps[0].outputs[0].fingerprint = "new"
  expect labels(steps, changed: "raw clean") == "summary=stale notes=stale chart=possibly_stale"
}

// model/histories.tests does this through the whole program, but can afford far fewer histories.
test "the labels agree with the model's" (reads: Reads, events: List<Event>) {
  var world = World.new(reads)
  for event in events {
    _ = world.apply(event)
    assessment = assess_world(world)
    for output in assessment.outputs() {
      expect output.label.words == world.label(number(output.file))
    }

    for at, step in assessment.pipeline.steps {
      expect assessment.verdicts[at].is_due() == world.is_due(number(step.name))
    }
  }
}
