// Compares the records with the files as they are now, and labels every output.
import ./pipeline { Pipeline }
import ./present { Snapshot, has_read }
import ./steps { File, Step }

pub table Label  | words: Str {
  current        | "current"
  stale          | "stale"
  possibly_stale | "possibly stale"
  edited         | "edited by hand"
}

// How an input compares with what its step read.
pub type InputState =
  | same
  | in_doubt  // It isn't known to differ, but may once the step that makes it has been redone.
  | changed
  | missing  // It's gone, and redoing a step won't bring it back.

pub data Verdict {
  is_outdated: Bool,  // Something that the step used is known to differ, or it has a new match.
  is_doubted: Bool,   // One of its inputs is in doubt.
  lacks_output: Bool,
}

pub fn Verdict.must_redo(self) -> Bool { @is_outdated or @lacks_output }

// Whether the step belongs on the redo list. A hand edit alone doesn't put it there.
pub fn Verdict.is_due(self) -> Bool { @must_redo() or @is_doubted }

// `verdicts` has one for each of the pipeline's steps, in the same order.
pub type Assessment {
  pub readonly pipeline: Pipeline,
  pub readonly snapshot: Snapshot,
  pub readonly verdicts: List<Verdict>,
}
  claim @verdicts.size == @pipeline.steps.size
  claim every at, step in @pipeline.steps {
    is_right(@verdicts[at], @pipeline, @snapshot, @verdicts, step)
  }

spec fn is_right(
  verdict: Verdict,
  pipeline: Pipeline,
  snapshot: Snapshot,
  verdicts: [Verdict],
  step: Step,
) -> Bool {
  verdict.is_outdated
      == ((any setting in step.settings { setting.used != setting.wanted })
        or (any found in pipeline.matches.of_step(step) { not has_read(step, found.file) })
        or any input in step.inputs { differs(pipeline, snapshot, input) })
    and verdict.is_doubted == (any input in step.inputs {
      not differs(pipeline, snapshot, input) and may_differ(pipeline, snapshot, verdicts, input)
    })
    and verdict.lacks_output == any output in step.outputs { not snapshot.has(output.name) }
}

spec fn differs(pipeline: Pipeline, snapshot: Snapshot, input: File) -> Bool {
  if snapshot.get(input.name) is some(now) { return now != input.fingerprint }
  made = pipeline.origin_of(input.name) else return true
  snapshot.has(made.output.name) or made.output.fingerprint != input.fingerprint
}

spec fn may_differ(
  pipeline: Pipeline,
  snapshot: Snapshot,
  verdicts: [Verdict],
  input: File,
) -> Bool {
  made = pipeline.origin_of(input.name) else return false
  now = snapshot.get(made.output.name) else return true
  maker = verdicts.get(made.step) else return true
  maker.is_outdated or maker.is_doubted or (maker.lacks_output and now != made.output.fingerprint)
}

pub fn Assessment.of(take pipeline: Pipeline, take snapshot: Snapshot) -> Assessment {
  claim identical(result.pipeline, old pipeline) and identical(result.snapshot, old snapshot)

  var verdicts = List<Verdict>()
  for at, step in pipeline.steps {
    invariant verdicts.size == at
    invariant every done in 0..at {
      is_right(verdicts[done], pipeline, snapshot, verdicts, pipeline.steps[done])
    }

    verdicts.push(judge(pipeline, snapshot, verdicts, step))
  }

  Assessment { pipeline, snapshot, verdicts }
}

// The label of one of the outputs of the step at this position.
pub fn Assessment.label(self, at: Size, output: File) -> Label {
  label_of(@snapshot, @verdicts[at], output)
}

pub data Labeled { file: Text, step: Text, label: Label }

// Every output, in the order of the steps.
pub fn Assessment.outputs(self) -> List<Labeled> {
  claim result.size == @pipeline.steps.sum(step => step.outputs.size)
  claim every at, step in @pipeline.steps {
    every output in step.outputs {
      result.has(Labeled { file: output.name, step: step.name, label: @label(at, output) })
    }
  }

  var labeled = List<Labeled>()
  for at, step in @pipeline.steps {
    for output in step.outputs {
      labeled.push(Labeled { file: output.name, step: step.name, label: @label(at, output) })
    }
  }

  labeled
}

pub fn Assessment.input_state(self, input: File) -> InputState {
  state_of(@pipeline, @snapshot, @verdicts, input)
}

// `earlier` has the verdicts on the steps before this one.
fn judge(pipeline: Pipeline, snapshot: Snapshot, earlier: [Verdict], step: Step) -> Verdict {
  Verdict {
    is_outdated: step.settings.any(setting => setting.has_changed())
      or not pipeline.matches.new_to(step).is_empty()
      or step.inputs.any(input => {
        state_of(pipeline, snapshot, earlier, input) is :changed | :missing
      }),
    is_doubted: step.inputs.any(input => state_of(pipeline, snapshot, earlier, input) is :in_doubt),
    lacks_output: step.outputs.any(output => not snapshot.has(output.name)),
  }
}

// A hand edit outranks the other labels, since it's the one that a redo would destroy.
fn label_of(snapshot: Snapshot, verdict: Verdict, output: File) -> Label {
  now = snapshot.get(output.name) else return :stale
  if now != output.fingerprint { return :edited }
  if verdict.is_outdated { :stale } else if verdict.is_doubted { :possibly_stale } else { :current }
}

fn state_of(pipeline: Pipeline, snapshot: Snapshot, earlier: [Verdict], input: File) -> InputState {
  claim (result is :changed | :missing) == differs(pipeline, snapshot, input)

  origin = pipeline.origin_of(input.name)
  now = snapshot.get(input.name) else {
    made = origin else return :missing
    if snapshot.has(made.output.name) { return :missing }  // Only a link to it is gone.

    // A deleted output will be made again, so it's judged by what its step made last time.
    return if made.output.fingerprint == input.fingerprint { :in_doubt } else { :changed }
  }

  if now != input.fingerprint { return :changed }
  made = origin else return :same
  verdict = earlier[made.step]
  may_change = verdict.is_due() and label_of(snapshot, verdict, made.output) != :current
  if may_change { :in_doubt } else { :same }
}
