// The redo list: which steps to repeat, in what order, and which hand edits are in their way.
import ./assessment { Assessment }
import ./steps { File }

// `step` is a position in the pipeline.
pub type Advice = flag_edit(step: Size, file: Text) | redo(step: Size)

// Each flag comes just before its step, where someone who works down the list will see it in time.
pub fn advise(assessment: Assessment) -> List<Advice> {
  claim lists_due_steps(assessment, result, assessment.pipeline.steps.size)
  claim is_in_order(result)
  claim flags_edits(assessment, result, assessment.pipeline.steps.size)
  claim flags_first(assessment, result)

  var advice = List<Advice>()
  for at, step in assessment.pipeline.steps {
    invariant lists_due_steps(assessment, advice, at) and is_in_order(advice)
    invariant flags_edits(assessment, advice, at) and flags_first(assessment, advice)

    for index, output in step.outputs {
      invariant lists_due_steps(assessment, advice, at) and is_in_order(advice)
      invariant flags_edits(assessment, advice, at) and flags_first(assessment, advice)
      invariant are_flagged(assessment, at, step.outputs[..index], advice)

      if assessment.label(at, output) is :edited { advice.push(:flag_edit(at, output.name)) }
    }

    if assessment.verdicts[at].is_due() { advice.push(:redo(at)) }
  }

  advice
}

// The first step on the redo list, those of its outputs that were edited by hand, and how many
// steps come after it.
pub data NextStep { at: Size, edited: List<Text>, steps_after: Int }

// Returns none if the redo list is empty.
pub fn next_step(assessment: Assessment) -> NextStep? {
  at = try assessment.verdicts.find_where(verdict => verdict.is_due())
  outputs = assessment.pipeline.steps[at].outputs
  edited = outputs.filter(output => assessment.label(at, output) is :edited)
  NextStep {
    at,
    edited: edited.map(output => output.name),
    steps_after: assessment.verdicts.count(verdict => verdict.is_due()) - 1,
  }
}

// The advice is to redo just those of the first `count` steps that are due.
spec fn lists_due_steps(assessment: Assessment, advice: [Advice], count: Int) -> Bool {
  (every item in advice {
    if item is :redo(at) { at < count and is_due(assessment, at) }
  })
    and every at in 0..count {
      if is_due(assessment, at) {
        any item in advice { item is :redo(listed) and listed == at }
      }
    }
}

spec fn is_due(assessment: Assessment, at: Int) -> Bool {
  assessment.verdicts.get(at) is some(verdict) and verdict.is_due()
}

spec fn is_in_order(advice: [Advice]) -> Bool {
  every later in 0..advice.size {
    every earlier in 0..later {
      if advice[earlier] is :redo(first) and advice[later] is :redo(second) { first < second }
    }
  }
}

// Each hand edit to the outputs of the first `count` steps is flagged, whether or not they're due.
spec fn flags_edits(assessment: Assessment, advice: [Advice], count: Int) -> Bool {
  every at, step in assessment.pipeline.steps {
    if at < count { are_flagged(assessment, at, step.outputs, advice) }
  }
}

// No step is recommended until all the hand edits to its outputs have been flagged.
spec fn flags_first(assessment: Assessment, advice: [Advice]) -> Bool {
  every position, item in advice {
    if item is :redo(at) {
      assessment.pipeline.steps.get(at) is some(step)
        and are_flagged(assessment, at, step.outputs, advice[..position])
    }
  }
}

spec fn are_flagged(assessment: Assessment, at: Int, outputs: [File], advice: [Advice]) -> Bool {
  every output in outputs {
    if assessment.snapshot.get(output.name) is some(now) and now != output.fingerprint {
      any item in advice {
        item is :flag_edit(step, file) and step == at and file == output.name
      }
    }
  }
}
