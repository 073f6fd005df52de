// What the labels and the redo list mean to someone who relies on them. Nothing here runs: each
// rule is proved for every pipeline and every state of its files.
import ./assessment { Assessment }
import ./pipeline { Pipeline, is_part_of, reads_from }
import ./plan { advise, next_step }
import ./steps { File, Step }

spec fn is_as_recorded(found: Assessment, file: File) -> Bool {
  found.snapshot.get(file.name) == file.fingerprint
}

spec fn has_other_contents(found: Assessment, file: File) -> Bool {
  found.snapshot.get(file.name) is some(now) and now != file.fingerprint
}

spec fn has_read_every_match(found: Assessment, step: Step) -> Bool {
  every matched in found.pipeline.matches.of_step(step) {
    any input in step.inputs { input.name == matched.file }
  }
}

spec fn uses_what_it_recorded(found: Assessment, step: Step) -> Bool {
  (every input in step.inputs { is_as_recorded(found, input) })
    and has_read_every_match(found, step)
    and every setting in step.settings { setting.used == setting.wanted }
}

spec fn is_same_file(found: Assessment, first: File, second: File) -> Bool {
  found.pipeline.links.resolve(first.name) == found.pipeline.links.resolve(second.name)
}

spec fn reads(found: Assessment, step: Step, file: File) -> Bool {
  any input in step.inputs { is_same_file(found, input, file) }
}

// The input is a deleted output, and its step last made just what was read. That's never so of a
// source, or of a broken link to an output that's still there.
spec fn may_come_back(found: Assessment, input: File) -> Bool {
  any maker in found.pipeline.steps {
    any made in maker.outputs {
      is_same_file(found, input, made)
        and not found.snapshot.has(made.name)
        and made.fingerprint == input.fingerprint
    }
  }
}

spec fn is_known_to_differ(found: Assessment, input: File) -> Bool {
  has_other_contents(found, input)
    or (not found.snapshot.has(input.name) and not may_come_back(found, input))
}

spec fn has_known_change(found: Assessment, step: Step) -> Bool {
  (any input in step.inputs { is_known_to_differ(found, input) })
    or not has_read_every_match(found, step)
    or any setting in step.settings { setting.used != setting.wanted }
}

spec fn is_output(found: Assessment, at: Int, output: File) -> Bool {
  0 <= at < found.pipeline.steps.size and found.pipeline.steps[at].outputs.has(output)
}

pub proof fn hand_edits_are_always_labeled(found: Assessment, at: Size, output: File) {
  require is_output(found, at, output)
  claim (found.label(at, output) is :edited) == has_other_contents(found, output)
}

pub proof fn current_means_unchanged(found: Assessment, at: Size, output: File) {
  require is_output(found, at, output), found.label(at, output) is :current
  claim is_as_recorded(found, output) and uses_what_it_recorded(found, found.pipeline.steps[at])
}

// The step is listed even if all its outputs were edited by hand, so that none is labeled as stale.
pub proof fn an_unread_match_is_never_overlooked(found: Assessment, at: Size, output: File) {
  require is_output(found, at, output), not has_read_every_match(found, found.pipeline.steps[at])
  claim found.label(at, output) is not :current
  claim advise(found).has(:redo(at))
}

// An output that was made from a hand edit can be current, but not if a redo threatens the edit.
pub proof fn current_is_not_made_from_stale(
  found: Assessment,
  at: Size,
  output: File,
  maker: Size,
  made: File,
) {
  require is_output(found, at, output), found.label(at, output) is :current
  require is_output(found, maker, made), reads(found, found.pipeline.steps[at], made)
  claim found.label(maker, made) is :current
    or (found.label(maker, made) is :edited and not found.verdicts[maker].is_due())
}

pub proof fn a_known_change_is_never_a_mere_doubt(found: Assessment, at: Size, output: File) {
  require is_output(found, at, output)
  require not found.snapshot.has(output.name) or has_known_change(found, found.pipeline.steps[at])
  claim found.label(at, output) is :stale | :edited
}

pub proof fn a_missing_source_is_never_a_mere_doubt(
  found: Assessment,
  at: Size,
  output: File,
  source: File,
) {
  require is_output(found, at, output), found.pipeline.steps[at].inputs.has(source)
  require not found.snapshot.has(source.name)
  require every step in found.pipeline.steps {
    every made in step.outputs { not is_same_file(found, source, made) }
  }

  claim found.label(at, output) is :stale | :edited
}

pub proof fn stale_means_a_known_change(found: Assessment, at: Size, output: File) {
  require is_output(found, at, output), found.label(at, output) is :stale
  claim not found.snapshot.has(output.name) or has_known_change(found, found.pipeline.steps[at])
}

// So there's always an earlier redo that will settle the doubt.
pub proof fn a_doubt_comes_from_a_listed_step(found: Assessment, at: Size, output: File) {
  require is_output(found, at, output), found.label(at, output) is :possibly_stale
  claim if advise(found) returns advice {
    any input in found.pipeline.steps[at].inputs {
      found.pipeline.origin_of(input.name) is some(made)
        and found.label(made.step, made.output) is not :current
        and advice.has(:redo(made.step))
    }
  }
}

// A step that's been redone with identical results meets these conditions, and then so do its
// readers, and theirs.
pub proof fn doubts_are_cleared(found: Assessment, at: Size, output: File) {
  require is_output(found, at, output), is_as_recorded(found, output)
  require uses_what_it_recorded(found, found.pipeline.steps[at])
  require every maker, step in found.pipeline.steps {
    every made in step.outputs {
      if reads(found, found.pipeline.steps[at], made) { found.label(maker, made) is :current }
    }
  }

  claim found.label(at, output) is :current
}

// Only contents are compared, so this holds however often the files were touched.
pub proof fn same_contents_need_no_redo(found: Assessment, at: Size) {
  require at < found.pipeline.steps.size
  require every step in found.pipeline.steps {
    uses_what_it_recorded(found, step)
      and every output in step.outputs { is_as_recorded(found, output) }
  }

  claim not found.verdicts[at].is_due()
  claim every output in found.pipeline.steps[at].outputs { found.label(at, output) is :current }

  prove every earlier in 0..at { not found.verdicts[earlier].is_due() } by {
    same_contents_need_no_redo(found, earlier)
  }
}

pub proof fn no_stale_output_is_left_off_the_list(found: Assessment, at: Size, output: File) {
  require is_output(found, at, output), found.label(at, output) is :stale | :possibly_stale
  claim advise(found).has(:redo(at))
}

pub proof fn no_step_is_listed_for_nothing(found: Assessment, at: Size) {
  require advise(found).has(:redo(at))
  claim every output in found.pipeline.steps[at].outputs { found.label(at, output) is not :current }
    or any output in found.pipeline.steps[at].outputs { not found.snapshot.has(output.name) }
}

// The list also keeps the pipeline's order, which covers a dependency through unlisted steps.
pub proof fn steps_are_listed_once_and_in_order(found: Assessment, earlier: Size, later: Size) {
  spec advice = advise(found)
  spec steps = found.pipeline.steps
  claim if earlier < later < advice.size
      and advice[earlier] is :redo(first)
      and advice[later] is :redo(second) {
    steps[first].name != steps[second].name
      and not reads_from(steps[first], steps[second], found.pipeline.links, found.pipeline.matches)
  }
}

pub proof fn next_is_first_on_the_list(found: Assessment) {
  spec advice = advise(found)
  claim match next_step(found) {
    none => every item in advice { item is not :redo(_) }
    some(first) => any position in 0..advice.size {
      advice[position] == :redo(first.at)
        and every earlier in 0..position { advice[earlier] is not :redo(_) }
    }
  }
}

pub proof fn nothing_is_next_only_if_nothing_is_stale(found: Assessment, at: Size, output: File) {
  require is_output(found, at, output), next_step(found) is none
  claim found.label(at, output) is :current | :edited
}

// So she can redo it at once, without waiting for another step.
pub proof fn next_is_never_a_mere_doubt(found: Assessment) {
  claim if next_step(found) is some(first) { not found.verdicts[first.at].is_doubted }
}

pub proof fn next_never_hides_an_edit_in_its_way(found: Assessment, at: Size, output: File) {
  require is_output(found, at, output), has_other_contents(found, output)
  claim if next_step(found) is some(first) and first.at == at { first.edited.has(output.name) }
}

// `status FILE` and `plan FILE` assess a part of the pipeline, and read only that part's files.
spec fn is_narrowed(part: Assessment, whole: Assessment) -> Bool {
  is_part_of(part.pipeline, whole.pipeline) and every step in part.pipeline.steps {
    (every input in step.inputs {
      part.snapshot.get(input.name) == whole.snapshot.get(input.name)
    })
      and every output in step.outputs {
        part.snapshot.get(output.name) == whole.snapshot.get(output.name)
      }
  }
}

// A step is at `at` in the part, and at `place` in the whole. Its verdict decides whether it's on
// the redo list.
pub proof fn narrowing_changes_no_label(
  part: Assessment,
  whole: Assessment,
  at: Size,
  place: Size,
) {
  require is_narrowed(part, whole)
  require at < part.pipeline.steps.size, place < whole.pipeline.steps.size
  require part.pipeline.steps[at] == whole.pipeline.steps[place]
  decreases at
  claim part.verdicts[at] == whole.verdicts[place]
  claim every output in part.pipeline.steps[at].outputs {
    part.label(at, output) == whole.label(place, output)
  }

  prove every input in part.pipeline.steps[at].inputs {
    if whole.pipeline.origin_of(input.name) is some(made) {
      part.pipeline.origin_of(input.name) is some(kept)
        and kept.output == made.output
        and part.verdicts[kept.step] == whole.verdicts[made.step]
        and part.snapshot.get(made.output.name) == whole.snapshot.get(made.output.name)
    } else {
      part.pipeline.origin_of(input.name) is none
    }
  } by {
    narrowing_keeps_origins(part.pipeline, whole.pipeline, at, input)
    if whole.pipeline.origin_of(input.name) is some(made)
        and part.pipeline.origin_of(input.name) is some(kept) {
      narrowing_changes_no_label(part, whole, kept.step, made.step)
    }
  }
}

proof fn narrowing_keeps_origins(part: Pipeline, whole: Pipeline, at: Size, input: File) {
  require is_part_of(part, whole), at < part.steps.size, part.steps[at].inputs.has(input)
  claim if whole.origin_of(input.name) is some(made) {
    part.origin_of(input.name) is some(kept)
      and kept.output == made.output
      and part.steps[kept.step] == whole.steps[made.step]
  } else {
    part.origin_of(input.name) is none
  }
}
