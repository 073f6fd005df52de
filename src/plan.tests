import ./samples { analysis, assess_steps, step }
import ./steps { Step }

// A flagged file is written as !file.
fn plan(steps: [Step], changed: Str = "", missing: Str = "") -> Text {
  assessment = assess_steps(steps, changed, missing)
  advise(assessment)
    .map(advice => match advice {
      :flag_edit(_, file) => "!{file}"
      :redo(at) => "{assessment.pipeline.steps[at].name}"
    })
    .join(" ")
}

test "only the affected steps are listed" {
  expect plan(analysis()) == ""
  expect plan(analysis(), changed: "style") == "plotting"
  expect plan(analysis(), missing: "notes") == "summing"
  expect plan(analysis(), changed: "raw") == "cleaning summing plotting"
}

test "a step that's reached by two routes is listed once, after both" {
  diamond = [
    step("join", "l r raw", "end"),
    step("left", "top", "l"),
    step("right", "top", "r"),
    step("start", "raw", "top"),
  ]
  expect plan(diamond, changed: "raw") == "start left right join"
}

test "every hand edit is flagged before its step" {
  expect plan(analysis(), changed: "raw summary notes")
    == "cleaning !summary !notes summing plotting"
}

test "a hand edit alone is flagged, and its step isn't recommended" {
  expect plan(analysis(), changed: "chart") == "!chart"
  expect plan(analysis(), changed: "clean") == "!clean summing plotting"
}
