// The redo list: which steps to repeat, in what order, and which hand edits are in their way.
import ./assessment { Assessment }

// `step` is a position in the pipeline.
pub type Advice = flag_edit(step: Size, file: Text) | redo(step: Size)

// Each flag comes just before its step, where someone who works down the list will see it in time.
pub fn advise(assessment: Assessment) -> List<Advice> {
  var advice = List<Advice>()
  for at, step in assessment.pipeline.steps {
    for output in step.outputs {
      if assessment.label(at, output) is :edited { advice.push(:flag_edit(at, output.name)) }
    }

    if assessment.verdicts[at].is_due() { advice.push(:redo(at)) }
  }

  advice
}
