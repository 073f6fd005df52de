import ./samples { step }

fn order(steps: [Step]) -> Text { Pipeline.of(steps).steps.map(each => each.name).join(" ") }

test "steps come after those whose outputs they read, however they were recorded" {
  expect order([]) == ""
  expect order([
    step("report", "chart table", "report"),
    step("chart", "clean", "chart"),
    step("table", "clean", "table"),
    step("clean", "raw", "clean"),
  ]) == "clean chart table report"
}

test "unrelated steps stay in the order of their records" {
  expect order([step("z", "raw", "1"), step("a", "raw", "2"), step("m", "", "3")]) == "z a m"
}

test "a generated file has an origin, and a source has none" {
  pipeline = Pipeline.of([step("chart", "clean", "chart"), step("clean", "raw", "clean")])
  expect pipeline.origin_of("chart")?.step == 1
  expect pipeline.origin_of("clean")?.step == 0
  expect pipeline.origin_of("raw") is none
}

test "steps that can't be put in order are refused" {
  expect order([step("a", "", "x"), step("a", "", "y")]) fails :same_name("a")
  expect order([step("a", "", "x"), step("b", "", "x")]) fails :same_output("x", "a", "b")
  expect order([step("a", "x", "x")]) fails :cycle(["a"])
  expect order([step("a", "z", "x"), step("b", "x", "y"), step("c", "y", "z")]) fails :cycle([
    "a", "c", "b",
  ])
}

test "two names of one file are the same file" {
  links = Links { targets: Map.of_pairs([("latest", "x")]) }
  pipeline = Pipeline.of([step("b", "latest", "y"), step("a", "", "x")], links)
  expect pipeline.steps.map(each => each.name) == ["a", "b"]
  expect pipeline.origin_of("latest")?.output.name == "x"
  expect Pipeline.of([step("a", "", "x"), step("b", "", "latest")], links) fails :same_output(
    "latest",
    "a",
    "b",
  )
}

test "narrowing keeps the goals and all that they depend on, in order" {
  pipeline = Pipeline.of(
    [
      step("a", "raw", "x"),
      step("aside", "x", "w"),
      step("b", "latest", "y"),
      step("c", "y raw", "z"),
      step("after", "z", "end"),
    ],
    Links { targets: Map.of_pairs([("latest", "x")]) },
  )
  expect pipeline.narrowed_to([3]).steps.map(each => each.name) == ["a", "b", "c"]
  expect pipeline.narrowed_to([2, 1]).steps.map(each => each.name) == ["a", "aside", "b"]
}
