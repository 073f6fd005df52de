// The recorded steps, in an order in which they can be run.
import graph
import ./present { Links, Matches, needs }
import ./steps { File, Step }

// Where a generated file comes from: its step's position, and what that step recorded of it.
pub data Origin { step: Size, output: File }

pub type Pipeline {
  pub readonly steps: List<Step>,
  pub readonly links: Links,
  pub readonly matches: Matches,
  pub readonly origins: Map<Text, Origin>,  // by resolved name
}
  claim have_distinct_names(@steps)
  claim has_every_output(@origins, @steps, @links)
  claim has_only_outputs(@origins, @steps, @links)

  // Every step comes after the steps that make its inputs or its matches.
  claim every at, step in @steps {
    every file in needs(step, @matches) {
      if @origins.get(@links.resolve(file)) is some(origin) { origin.step < at }
    }
  }

pub spec fn reads_from(reader: Step, maker: Step, links: Links, matches: Matches) -> Bool {
  any file in needs(reader, matches) {
    any output in maker.outputs { links.resolve(file) == links.resolve(output.name) }
  }
}

spec fn have_distinct_names(steps: [Step]) -> Bool {
  every later in 0..steps.size {
    every earlier in 0..later { steps[earlier].name != steps[later].name }
  }
}

spec fn has_every_output(origins: Map<Text, Origin>, steps: [Step], links: Links) -> Bool {
  every at, step in steps {
    every output in step.outputs {
      origins.get(links.resolve(output.name)) is some(origin)
        and origin.step == at
        and origin.output == output
    }
  }
}

spec fn has_only_outputs(origins: Map<Text, Origin>, steps: [Step], links: Links) -> Bool {
  every name, origin in origins {
    origin.step < steps.size
      and steps[origin.step].outputs.has(origin.output)
      and links.resolve(origin.output.name) == name
  }
}

// Why some steps don't make a pipeline.
pub type Tangle =
  | same_name(step: Text)
  | same_output(file: Text, first: Text, second: Text)
  | linked_output(step: Text, output: Text, input: Text, file: Text)  // Both lead to `file`.
  | cycle(steps: List<Text>)  // Each reads an output of the next, and the last of the first.

pub fn Tangle.message(self) -> Text {
  match self {
    :same_name(step) => "two steps are called {step}"
    :same_output(file, first, second) if first == second => "{first} lists the output {file} twice"
    :same_output(file, first, second) =>
      "{first} and {second} can't both make {file}. Rename one's output, or forget one of them"
    :linked_output(step, output, input, file) if input == file =>
      "{output} leads to {file}, so {reads_own_output(step)}"
    :linked_output(step, output, input, file) =>
      "{output} and {input} both lead to {file}, so {reads_own_output(step)}"
    :cycle([step]) => reads_own_output(step)
    :cycle(steps) => "steps can't depend on each other: {(steps + [steps[0]]).join(" needs ")}"
  }
}

fn reads_own_output(step: Str) -> Text {
  "{step} reads its own output. Have it write to a new file"
}

// Puts each step after those whose outputs it reads, and otherwise keeps to the given order.
pub fn Pipeline.of(
  steps: [Step],
  links: Links = Links {},
  matches: Matches = Matches {},
) -> Pipeline {
  // No step is lost or made up.
  claim if succeeds {
    result.steps.size == steps.size and every step in steps { result.steps.has(step) }
  }

  claim if succeeds {
    every step in result.steps { steps.has(step) }
  }

  claim if succeeds {
    identical(result.links, links) and identical(result.matches, matches)
  }

  sorted = in_dependency_order(steps, links, matches)
  Pipeline { steps: sorted, links, matches, origins: origins_of(sorted, links) }
}

fn in_dependency_order(steps: [Step], links: Links, matches: Matches) -> List<Step> {
  claim if succeeds {
    result.size == steps.size and every step in steps { result.has(step) }
  }

  claim if succeeds {
    every step in result { steps.has(step) }
  }

  claim if succeeds {
    every at, step in result {
      every maker in result {
        if reads_from(step, maker, links, matches) { result[..at].has(maker) }
      }
    }
  }

  edges = dependencies(steps, links, matches)
  dependency_graph =
    graph.Graph.from_edges(steps.size, edges) else panic("there are over a billion inputs")

  order = dependency_graph.reverse_toposort() catch cycle {
    fail Tangle.cycle(cycle.nodes.map(at => steps[at].name))
  }

  prove every at in 0..order.size {
    every maker in order {
      if reads_from(steps[order[at]], steps[maker], links, matches) { order[..at].has(maker) }
    }
  }

  order.map(at => steps[at])
}

// Pairs each step's position with those of the steps that make its inputs or its matches.
fn dependencies(steps: [Step], links: Links, matches: Matches) -> List<(Int, Int)> {
  claim if succeeds {
    every reader in 0..steps.size {
      every maker in 0..steps.size {
        if reads_from(steps[reader], steps[maker], links, matches) { result.has((reader, maker)) }
      }
    }
  }

  origins = origins_of(steps, links)
  var edges = List<(Int, Int)>()
  for at, step in steps {
    invariant every reader in 0..at {
      every file in needs(steps[reader], matches) {
        if origins.get(links.resolve(file)) is some(origin) { edges.has((reader, origin.step)) }
      }
    }

    for file in matches.needed_by(step) {
      real = links.resolve(file)
      origin = origins.get(real) else continue
      output = origin.output.name

      // This is a cycle too, but one that the step's own lists don't show.
      if origin.step == at and output != real and output != file {
        fail Tangle.linked_output(step.name, output, file, real)
      }

      edges.push((at, origin.step))
    }
  }

  edges
}

// Maps each generated file's resolved name to the one step that makes it.
fn origins_of(steps: [Step], links: Links) -> Map<Text, Origin> {
  claim if succeeds {
    have_distinct_names(steps)
      and has_every_output(result, steps, links)
      and has_only_outputs(result, steps, links)
  }

  var names = Set<Text>(), origins = Map<Text, Origin>()
  for at, step in steps {
    // `names` has every name so far, so a repeat can't get past the test below.
    invariant every done in steps[..at] { names.has(done.name) }
      and have_distinct_names(steps[..at])

    if names.has(step.name) { fail Tangle.same_name(step.name) }
    names.add(step.name)
    for index, output in step.outputs {
      invariant has_every_output(origins, steps[..at], links)
        and has_only_outputs(origins, steps, links)
      invariant every done in step.outputs[..index] {
        origins.get(links.resolve(done.name)) is some(origin)
          and origin.step == at
          and origin.output == done
      }

      file = links.resolve(output.name)
      if origins.get(file) is some(first) {
        fail Tangle.same_output(output.name, steps[first.step].name, step.name)
      }

      origins[file] = Origin { step: at, output }
    }
  }

  origins
}

// Returns none for a source, which is a file that no step makes.
pub fn Pipeline.origin_of(self, file: Str) -> read Origin? { @origins.get(@links.resolve(file)) }

// `part` has some of the whole's steps, unchanged, and with them every step that they depend on.
pub spec fn is_part_of(part: Pipeline, whole: Pipeline) -> Bool {
  identical(part.links, whole.links)
    and identical(part.matches, whole.matches)
    and every step in part.steps {
      whole.steps.has(step) and every maker in whole.steps {
        if reads_from(step, maker, whole.links, whole.matches) { part.steps.has(maker) }
      }
    }
}

// Keeps the steps at these positions, and those that they depend on.
pub fn Pipeline.narrowed_to(self, goals: [Int]) -> Pipeline {
  claim if succeeds { is_part_of(result, self) }
  claim if succeeds {
    every goal in goals { result.steps.has(@steps[goal]) }
  }

  Pipeline.of(@needed_for(goals), @links, @matches)
}

fn Pipeline.needed_for(self, goals: [Int]) -> List<Step> {
  claim every goal in goals { 0 <= goal < @steps.size and result.has(@steps[goal]) }
  claim every step in result {
    @steps.has(step) and every file in needs(step, @matches) {
      if @origin_of(file) is some(origin) { result.has(@steps[origin.step]) }
    }
  }

  var is_needed = List.filled(@steps.size, false), needed = List<Step>()
  for goal in goals { is_needed[goal] = true }
  for at, step in reverse @steps {
    invariant every goal in goals { 0 <= goal < @steps.size and is_needed[goal] }
    invariant every done in at..@steps.size {
      if is_needed[done] { needed.has(@steps[done]) }
    }

    invariant every kept in needed {
      @steps.has(kept) and every file in needs(kept, @matches) {
        if @origin_of(file) is some(origin) { is_needed[origin.step] }
      }
    }

    if not is_needed[at] { continue }
    needed.push(step)
    spec before = is_needed
    files = @matches.needed_by(step)
    for index, file in files {
      invariant is_needed.size == before.size and every other in 0..before.size {
        if before[other] or other >= at { is_needed[other] == before[other] }
      }

      invariant every done in files[..index] {
        if @origin_of(done) is some(origin) { is_needed[origin.step] }
      }

      if @origin_of(file) is some(origin) { is_needed[origin.step] = true }
    }
  }

  needed.reversed()
}
