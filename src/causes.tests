import ./samples { analysis, assess_steps, step }
import ./steps { Step }

fn causes(steps: [Step], changed: Str = "", missing: Str = "") -> List<List<Cause>> {
  explain(assess_steps(steps, changed, missing))
}

test "a doubt is traced back to the change that began it" {
  chain = Chain { change: :source_changed("raw"), first: "cleaning" }
  expect causes(analysis(), changed: "raw style") == [
    [:own(:source_changed("raw"))],
    [:doubt("clean", chain)],
    [:own(:source_changed("style")), :doubt("summary", Chain { ..chain, latest: ["summing"] })],
  ]
}

test "an input that was edited is told from one that was made again" {
  expect causes(analysis(), changed: "summary") == [[], [], [:own(:input_edited("summary"))]]

  var steps = analysis()
  steps[1].outputs[0].fingerprint = "new"
  expect causes(steps, changed: "summary")[2] == [:own(:input_remade("summary", "summing"))]
}

test "a missing source is told from a missing output" {
  expect causes(analysis(), missing: "summary style") == [
    [],
    [:own(:output_missing("summary"))],
    [
      :own(:source_missing("style")),
      :doubt("summary", Chain { change: :output_missing("summary"), first: "summing" }),
    ],
  ]
}

test "a long chain keeps its start and its end" {
  steps = List.filled_by(10, n => step("s{n}", "f{n}", "f{n + 1}"))
  expect causes(steps, changed: "f0")[9] == [
    :doubt("f9", Chain {
      change: :source_changed("f0"),
      first: "s0",
      skipped: 3,
      latest: ["s4", "s5", "s6", "s7", "s8"],
    }),
  ]
}
