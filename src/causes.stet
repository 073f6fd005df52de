// Says why each step is on the redo list, and traces each doubt back to the change that began it.
import ./assessment { Assessment }
import ./steps { File, Setting }

// A difference between a step's record and the present.
pub type Change =
  | source_changed(file: Text)
  | source_missing(file: Text)
  | input_edited(file: Text)
  | input_remade(file: Text, maker: Text)
  | setting_changed(Setting)
  | output_missing(file: Text)

// The steps that a change reaches in turn: `first`, then `skipped` others, and then `latest`.
pub data Chain { change: Change, first: Text, skipped: Size = 0, latest: List<Text> = [] }

pub type Cause = own(Change) | doubt(input: Text, chain: Chain)

// Naming every step of every chain would make a long pipeline's plan quadratic in size. Nothing is
// lost, since each step that's skipped has an entry of its own, further up.
const latest_kept = 5

fn Chain.then(self, step: Str) -> Chain {
  var longer = copy self
  longer.latest.push(step)
  if longer.latest.size > latest_kept {
    _ = longer.latest.remove(0)
    longer.skipped += 1
  }

  longer
}

// Returns the causes for each of the pipeline's steps. A step has some exactly if it's due.
pub fn explain(assessment: Assessment) -> List<List<Cause>> {
  var explained = List<List<Cause>>()
  for step in assessment.pipeline.steps {
    var changes = List<Cause>(), doubts = List<Cause>()
    for input in step.inputs {
      match assessment.input_state(input) {
        :same => {}
        :missing => changes.push(:own(:source_missing(input.name)))
        :changed => changes.push(:own(change_to(assessment, input)))
        :in_doubt => doubts.push(:doubt(input.name, chain_to(assessment, explained, input)))
      }
    }

    for setting in step.settings {
      if setting.has_changed() { changes.push(:own(:setting_changed(setting))) }
    }

    gone = step.outputs.filter(output => not assessment.snapshot.has(output.name))

    // A chain follows a step's first cause, so those that affect all of its outputs come first.
    explained.push(changes + doubts + gone.map(output => Cause.own(:output_missing(output.name))))
  }

  explained
}

fn change_to(assessment: Assessment, input: File) -> Change {
  origin = assessment.pipeline.origin_of(input.name) else return :source_changed(input.name)
  if assessment.label(origin.step, origin.output) is :edited { return :input_edited(input.name) }
  :input_remade(input.name, assessment.pipeline.steps[origin.step].name)
}

// Returns the chain that ends at the step that makes this input, which is in doubt.
fn chain_to(assessment: Assessment, explained: [List<Cause>], input: File) -> Chain {
  origin = assessment.pipeline.origin_of(input.name) else panic("a source is never in doubt")
  maker = assessment.pipeline.steps[origin.step].name
  cause = explained[origin.step].first() else panic("only a step that's due casts doubt")
  match cause {
    :own(change) => Chain { change, first: maker }
    :doubt(_, chain) => chain.then(maker)
  }
}
