// The recorded steps, in an order in which they can be run.
import graph
import ./steps { File, Links, Step }

// Where a generated file comes from: its step's position, and what that step recorded of it.
pub data Origin { step: Size, output: File }

pub type Pipeline {
  pub readonly steps: List<Step> = [],
  pub readonly links: Links,
  pub readonly origins: Map<Text, Origin> = Map(),  // by resolved name
}

// Why some steps don't make a pipeline.
pub type Tangle =
  | same_name(step: Text)
  | same_output(file: Text, first: Text, second: Text)
  | cycle(steps: List<Text>)  // Each reads an output of the next, and the last of the first.

pub fn Tangle.message(self) -> Text {
  match self {
    :same_name(step) => "two steps are called {step}"
    :same_output(file, first, second) if first == second => "{first} lists the output {file} twice"
    :same_output(file, first, second) =>
      "{first} and {second} can't both make {file}. Rename one's output, or forget one of them"
    :cycle([step]) => "{step} reads its own output. Have it write to a new file"
    :cycle(steps) => "steps can't depend on each other: {(steps + [steps[0]]).join(" needs ")}"
  }
}

// Puts each step after those whose outputs it reads, and otherwise keeps to the given order.
pub fn Pipeline.of(steps: [Step], links: Links = Links {}) -> Pipeline {
  makers = makers_of(steps, links)
  needs = graph.Graph.of(steps, (edit edges, step) => {
    edges.add_all(step.inputs.filter_map(input => makers.get(links.resolve(input.name))))
  })

  order = needs.reverse_toposort() catch cycle {
    fail Tangle.cycle(cycle.nodes.map(at => steps[at].name))
  }

  var pipeline = Pipeline { links }
  for at in order { pipeline.push(steps[at]) }
  pipeline
}

// Maps each generated file's resolved name to the position of the one step that makes it.
fn makers_of(steps: [Step], links: Links) -> Map<Text, Int> {
  var names = Set<Text>(), makers = Map<Text, Int>()
  for at, step in steps {
    if names.has(step.name) { fail Tangle.same_name(step.name) }
    names.add(step.name)
    for output in step.outputs {
      if makers.get(links.resolve(output.name)) is some(first) {
        fail Tangle.same_output(output.name, steps[first].name, step.name)
      }

      makers[links.resolve(output.name)] = at
    }
  }

  makers
}

fn Pipeline.push(edit self, step: Step) {
  for output in step.outputs {
    @origins[@links.resolve(output.name)] = Origin { step: @steps.size, output }
  }

  @steps.push(step)
}

// Returns none for a source, which is a file that no step makes.
pub fn Pipeline.origin_of(self, file: Str) -> read Origin? { @origins.get(@links.resolve(file)) }

// Returns the steps at these positions, and those that they depend on.
pub fn Pipeline.needed_for(self, goals: [Int]) -> List<Step> {
  var is_needed = List.filled(@steps.size, false), needed = List<Step>()
  for goal in goals { is_needed[goal] = true }
  for at, step in reverse @steps {
    if not is_needed[at] { continue }
    needed.push(step)
    for input in step.inputs {
      if @origin_of(input.name) is some(origin) { is_needed[origin.step] = true }
    }
  }

  needed.reversed()
}

// A step that reads another's outputs, and whether it read just what that step last made.
pub data Reader { step: Text, read_the_same: Bool }

pub fn Pipeline.readers_of(self, maker: Str) -> List<Reader> {
  @steps.filter_map(step => {
    matches = step.inputs.filter_map(input => {
      origin = try @origin_of(input.name)
      if @steps[origin.step].name != maker { return none }
      origin.output.fingerprint == input.fingerprint
    })

    if matches.is_empty() { return none }
    Reader { step: step.name, read_the_same: not matches.has(false) }
  })
}
