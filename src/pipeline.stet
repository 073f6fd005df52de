// The recorded steps, in an order in which they can be run.
import graph
import ./steps { File, Step }

// Where a generated file comes from: its step's position, and what that step recorded of it.
pub data Origin { step: Size, output: File }

pub type Pipeline {
  pub readonly steps: List<Step> = [],
  pub readonly origins: Map<Text, Origin> = Map(),
}

// Why some steps don't make a pipeline.
pub type Tangle =
  | same_name(step: Text)
  | same_output(file: Text, first: Text, second: Text)
  | cycle(steps: List<Text>)  // Each reads an output of the next, and the last of the first.

pub fn Tangle.message(self) -> Text {
  match self {
    :same_name(step) => "two steps are called {step}"
    :same_output(file, first, second) if first == second => "{first} lists the output {file} twice"
    :same_output(file, first, second) =>
      "{first} and {second} can't both make {file}. Rename one's output, or forget one of them"
    :cycle([step]) => "{step} reads its own output. Have it write to a new file"
    :cycle(steps) => "steps can't depend on each other: {(steps + [steps[0]]).join(" needs ")}"
  }
}

// Puts each step after those whose outputs it reads, and otherwise keeps to the given order.
pub fn Pipeline.of(steps: [Step]) -> Pipeline {
  makers = makers_of(steps)
  needs = graph.Graph.of(steps, (edit edges, step) => {
    edges.add_all(step.inputs.filter_map(input => makers.get(input.name)))
  })

  order = needs.reverse_toposort() catch cycle {
    fail Tangle.cycle(cycle.nodes.map(at => steps[at].name))
  }

  var pipeline = Pipeline {}
  for at in order { pipeline.push(steps[at]) }
  pipeline
}

// Maps each generated file to the position of the one step that makes it.
fn makers_of(steps: [Step]) -> Map<Text, Int> {
  var names = Set<Text>(), makers = Map<Text, Int>()
  for at, step in steps {
    if names.has(step.name) { fail Tangle.same_name(step.name) }
    names.add(step.name)
    for output in step.outputs {
      if makers.get(output.name) is some(first) {
        fail Tangle.same_output(output.name, steps[first].name, step.name)
      }

      makers[output.name] = at
    }
  }

  makers
}

fn Pipeline.push(edit self, step: Step) {
  for output in step.outputs { @origins[output.name] = Origin { step: @steps.size, output } }
  @steps.push(step)
}

// The names of all the inputs and outputs, with repeats.
pub fn Pipeline.file_names(self) -> List<Text> {
  @steps.flat_map(step => (step.inputs + step.outputs).map(file => file.name))
}

// Returns none for a source, which is a file that no step makes.
pub fn Pipeline.origin_of(self, file: Str) -> read Origin? { @origins.get(file) }

// Keeps only the steps at these positions, and those that they depend on.
pub fn Pipeline.needed_for(self, goals: [Int]) -> Pipeline {
  needs = graph.Graph.of(@steps, (edit edges, step) => {
    edges.add_all(step.inputs.filter_map(input => @origin_of(input.name)?.step))
  })

  var needed = Pipeline {}
  for at, is_needed in needs.reached(goals) {
    if is_needed { needed.push(@steps[at]) }
  }

  needed
}
