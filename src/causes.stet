// Says why each step is on the redo list, and traces each doubt back to the change that began it.
import ./assessment { Assessment }
import ./patterns { Match }
import ./pipeline { reads_from }
import ./present { Matches, has_read }
import ./steps { File, Setting, Step }

// A difference between a step's record and the present.
pub type Change =
  | source_changed(file: Text)
  | source_missing(file: Text)
  | input_edited(file: Text)
  | input_remade(file: Text, maker: Text)
  | new_match(Match)
  | setting_changed(Setting)
  | output_missing(file: Text)

// The steps that a change reaches in turn: `first`, then `skipped` others, and then `latest`.
pub data Chain { change: Change, first: Text, skipped: Size = 0, latest: List<Text> = [] }

pub type Cause = own(Change) | doubt(input: Text, chain: Chain)

// Naming every step of every chain would make a long pipeline's plan quadratic in size. Nothing is
// lost, since each step that's skipped has an entry of its own, further up.
const latest_kept = 5

fn Chain.then(self, step: Str) -> Chain {
  claim is_one_longer(self, result) and result.latest.last() == step

  var longer = copy self
  longer.latest.push(step)
  if longer.latest.size > latest_kept {
    _ = longer.latest.remove(0)
    longer.skipped += 1
  }

  longer
}

// Returns the causes for each of the pipeline's steps.
pub fn explain(assessment: Assessment) -> List<List<Cause>> {
  claim result.size == assessment.pipeline.steps.size and are_right(assessment, result)

  var explained = List<List<Cause>>()
  for at in 0..assessment.pipeline.steps.size {
    invariant explained.size == at and are_right(assessment, explained)

    explained.push(causes_of(assessment, explained, at))
  }

  explained
}

// `explained` has the causes for the steps before this one.
fn causes_of(assessment: Assessment, explained: [List<Cause>], at: Size) -> List<Cause> {
  claim if are_right(assessment, explained) { explains(assessment, at, result) }

  step = assessment.pipeline.steps[at]
  var changes = List<Cause>(), doubts = List<Cause>()
  for index, input in step.inputs {
    invariant are_true(assessment, at, changes)
    invariant if are_right(assessment, explained) { are_true(assessment, at, doubts) }
    invariant (changes.size + doubts.size > 0)
      == any done in step.inputs[..index] { assessment.input_state(done) is not :same }

    match assessment.input_state(input) {
      :same => {}
      :missing => changes.push(:own(:source_missing(input.name)))
      :changed => changes.push(:own(change_to(assessment, input)))
      :in_doubt => doubts.push(:doubt(input.name, chain_to(assessment, explained, input)))
    }
  }

  unread = assessment.pipeline.matches.new_to(step)
  changes += unread.map(found => Cause.own(:new_match(found)))

  spec from_inputs = changes.size
  for index, setting in step.settings {
    invariant are_true(assessment, at, changes)
    invariant (changes.size > 0)
      == (from_inputs > 0 or any done in step.settings[..index] { done.has_changed() })

    if setting.has_changed() { changes.push(:own(:setting_changed(setting))) }
  }

  gone = step.outputs.filter(output => not assessment.snapshot.has(output.name))

  // A chain follows a step's first cause, so those that affect all of its outputs come first.
  changes + doubts + gone.map(output => Cause.own(:output_missing(output.name)))
}

fn change_to(assessment: Assessment, input: File) -> Change {
  origin = assessment.pipeline.origin_of(input.name) else return :source_changed(input.name)
  if assessment.label(origin.step, origin.output) is :edited { return :input_edited(input.name) }
  :input_remade(input.name, assessment.pipeline.steps[origin.step].name)
}

// Returns the chain that ends at the step that makes this input, which is in doubt.
fn chain_to(assessment: Assessment, explained: [List<Cause>], input: File) -> Chain {
  claim if are_right(assessment, explained) {
    assessment.pipeline.origin_of(input.name) is some(made)
      and leads_to(assessment, result, made.step)
  }

  origin = assessment.pipeline.origin_of(input.name) else panic("a source is never in doubt")
  maker = assessment.pipeline.steps[origin.step].name
  cause = explained[origin.step].first() else panic("only a step that's due casts doubt")
  match cause {
    :own(change) => Chain { change, first: maker }
    :doubt(file, chain) => {
      longer = chain.then(maker)
      proof a_chain_goes_on_to_its_reader(assessment, origin.step, file, chain, longer)
      longer
    }
  }
}

spec fn are_right(found: Assessment, explained: [List<Cause>]) -> Bool {
  every at, causes in explained { explains(found, at, causes) }
}

// A step has a cause exactly if it's due, and each of its causes is true.
spec fn explains(found: Assessment, at: Int, causes: [Cause]) -> Bool {
  0 <= at < found.verdicts.size
    and (causes.size > 0) == found.verdicts[at].is_due()
    and are_true(found, at, causes)
}

spec fn are_true(found: Assessment, at: Int, causes: [Cause]) -> Bool {
  every cause in causes { is_true(found, at, cause) }
}

spec fn is_true(found: Assessment, at: Int, cause: Cause) -> Bool {
  step = found.pipeline.steps.get(at) else return false
  match cause {
    :own(change) => has_happened(found, step, change)
    :doubt(file, chain) => (any input in step.inputs {
      input.name == file and found.input_state(input) is :in_doubt
    })
      and found.pipeline.origin_of(file) is some(made)
      and leads_to(found, chain, made.step)
  }
}

spec fn has_happened(found: Assessment, step: Step, change: Change) -> Bool {
  match change {
    :new_match(unread) =>
      found.pipeline.matches.of_step(step).has(unread) and not has_read(step, unread.file)
    :setting_changed(setting) => step.settings.has(setting) and setting.used != setting.wanted
    :output_missing(file) => not found.snapshot.has(file)
      and any output in step.outputs { output.name == file }
    _ => any input in step.inputs { has_happened_to(found, input, change) }
  }
}

spec fn has_happened_to(found: Assessment, input: File, change: Change) -> Bool {
  now = found.snapshot.get(input.name)
  if now == input.fingerprint { return false }
  made = found.pipeline.origin_of(input.name) else return match change {
    :source_changed(file) => file == input.name and now is not none
    :source_missing(file) => file == input.name and now is none
    _ => false
  }

  // The two differ only if the input is a link that's broken, or the file changed between reads.
  by_own_name = found.snapshot.get(made.output.name)
  match change {
    :source_missing(file) => file == input.name and now is none and by_own_name is not none
    :input_edited(file) =>
      file == input.name and by_own_name is some(held) and held != made.output.fingerprint
    :input_remade(file, maker) => file == input.name
      and found.pipeline.steps.get(made.step)?.name == maker
      and (made.output.fingerprint != input.fingerprint or now != by_own_name)
    _ => false
  }
}

// The chain's change has happened to its first step, and it ends at the step at this position.
// Each step on the way, named or skipped, is due and reads an output of the one before. A match
// that it hasn't read won't do.
spec fn leads_to(found: Assessment, chain: Chain, at: Int) -> Bool {
  leads_back(found, chain, at, 0)
}

// The same, for the chain without its last `back` steps.
spec fn leads_back(found: Assessment, chain: Chain, at: Int, back: Int) -> Bool {
  decreases at

  step = found.pipeline.steps.get(at) else return false
  if not found.verdicts[at].is_due() { return false }
  if back >= chain.skipped + chain.latest.size {
    return step.name == chain.first and has_happened(found, step, chain.change)
  }

  (if 0 <= back < chain.latest.size { chain.latest[chain.latest.size - 1 - back] == step.name })
    and any maker in 0..at {
      reads_from(step, found.pipeline.steps[maker], found.pipeline.links, Matches {})
        and leads_back(found, chain, maker, back + 1)
    }
}

// `longer` has one more step at its end, and may skip more of the others.
spec fn is_one_longer(chain: Chain, longer: Chain) -> Bool {
  longer.change == chain.change
    and longer.first == chain.first
    and longer.skipped + longer.latest.size == chain.skipped + chain.latest.size + 1
    and 0 < longer.latest.size <= chain.latest.size + 1
    and every back in 1..longer.latest.size {
      longer.latest[longer.latest.size - 1 - back] == chain.latest[chain.latest.size - back]
    }
}

proof fn a_chain_goes_on_to_its_reader(
  found: Assessment,
  at: Size,
  file: Text,
  chain: Chain,
  longer: Chain,
) {
  require is_one_longer(chain, longer), at < found.verdicts.size
  require longer.latest.last() == found.pipeline.steps[at].name
  claim if found.verdicts[at].is_due() and is_true(found, at, :doubt(file, chain)) {
    leads_to(found, longer, at)
  }

  if found.pipeline.origin_of(file) is some(made) and leads_to(found, chain, made.step) {
    a_longer_chain_keeps_its_links(found, chain, longer, made.step, 0)
  }
}

proof fn a_longer_chain_keeps_its_links(
  found: Assessment,
  chain: Chain,
  longer: Chain,
  at: Int,
  back: Int,
) {
  require is_one_longer(chain, longer), back >= 0, leads_back(found, chain, at, back)
  decreases at
  claim leads_back(found, longer, at, back + 1)

  prove every maker in 0..at {
    if leads_back(found, chain, maker, back + 1) { leads_back(found, longer, maker, back + 2) }
  } by {
    if leads_back(found, chain, maker, back + 1) {
      a_longer_chain_keeps_its_links(found, chain, longer, maker, back + 1)
    }
  }
}
