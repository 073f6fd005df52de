// What each command does. Each returns the text to print.
import cli
import ./arguments { Recording }
import ./assessment { Assessment }
import ./observation { observe }
import ./patterns { by_file }
import ./pipeline { Pipeline, is_part_of }
import ./present { Matches }
import ./project { Project, Refusal, Search, create_here, records_name }
import ./readers { affected_by_record }
import ./report
import ./steps { Setting, Step, file_names, is_same_run, keeps_track_of_command }

pub fn init() -> Text {
  create_here()
  "Started a project. Its records are kept in {records_name}.\n"
}

// No step is lost, changed or made up, unless it has this name.
spec fn keeps_others(was: [Step], now: [Step], name: Str) -> Bool {
  (every step in was { step.name == name or now.has(step) })
    and every step in now { step.name == name or was.has(step) }
}

pub fn record(name: Str, recording: Recording) -> Text {
  claim before Project.save(_, now) {
    last Project.load returned was
      and keeps_others(was, now, name)
      and any step in now { step.name == name }
  }

  claim before Project.save(_, now) {
    last Project.load returned was
      and if recording.command() is none {
        every at, step in was { keeps_track_of_command(step, now[at]) }
      }
  }

  claim if succeeds { Project.save returned _ }
  claim if fails { Project.save never called or Project.save failed _ }

  project = Project.find()
  var printed = ""
  project.change((edit steps) => {
    at = steps.find_where(step => step.name == name)
    before = if at is some(known) { some(copy steps[known]) } else { none }
    step = observe(project, steps, before else Step { name, outputs: [] }, recording)
    if at is some(known) { steps[known] = step } else { steps.push(step) }

    // `observe` searched only for this step's patterns, since it needed their matches as inputs.
    // This searches for every step's, with the new record in place, since its outputs may be their
    // matches. It refuses a record that would tangle the steps.
    pipeline = arrange(project, steps)
    affected = affected_by_record(project, pipeline, before, step)
    printed = report.recorded(before, step) + report.effects(affected)
  })

  printed
}

// Nothing changes but wanted values, each in a step that was chosen and to a value that was typed.
spec fn only_asks(was: [Step], now: [Step], assignments: [Text], only: Text?) -> Bool {
  now.size == was.size and every at, step in now {
    is_same_run(was[at], step) and every index, setting in step.settings {
      setting.wanted == was[at].settings[index].wanted
        or ((only is none or only == step.name) and is_typed(setting, assignments))
    }
  }
}

spec fn is_typed(setting: Setting, assignments: [Text]) -> Bool {
  any assignment in assignments {
    assignment.cut('=') is (name, some(value)) and name == setting.name and value == setting.wanted
  }
}

// Changes settings for every step that has them, or only for the one that's named.
pub fn set(assignments: [Text], only: Text?) -> Text {
  claim before Project.save(_, now) {
    last Project.load returned was and only_asks(was, now, assignments, only)
  }

  claim if succeeds { Project.save returned _ }

  var printed = ""
  Project.find().change((edit steps) => {
    spec was = steps
    for assignment in assignments {
      invariant only_asks(was, steps, assignments, only)

      (name, some(value)) = assignment.cut('=')
        else fail Refusal { message: "write a setting as NAME=VALUE, and not as {assignment}" }

      var users = List<Text>()
      for edit step in steps {
        if (only is none or only == step.name) and step.want_setting(name, value) {
          users.push(step.name)
        }
      }

      if users.is_empty() {
        called = if only is some(step) { "called {step} " } else { "" }
        fail Refusal { message: "no step {called}was recorded with the setting {name}" }
      }

      printed += report.setting_set(name, value, users)
    }
  })

  printed
}

// Also returns whether every output is current.
pub fn status(files: [cli.File]) -> (Text, Bool) {
  claim never uses files except [files.read]

  outputs = assess(Project.find(), files).outputs()
  (report.status(outputs), outputs.all(output => output.label is :current))
}

pub fn plan(files: [cli.File]) -> Text {
  claim never uses files except [files.read]

  project = Project.find()
  assessment = assess(project, files)
  report.plan(assessment, project.ways(assessment.pipeline.steps))
}

pub fn next(files: [cli.File]) -> Text {
  claim never uses files except [files.read]

  project = Project.find()
  assessment = assess(project, files)
  report.next(assessment, project.ways(assessment.pipeline.steps))
}

pub fn show(files: [cli.File]) -> Text {
  claim never uses files except [files.read]

  project = Project.find()
  pipeline = arrange(project, project.load())
  if files.is_empty() { return report.records(pipeline.steps) }
  report.records(makers(project, pipeline, files).map(at => pipeline.steps[at]))
}

pub fn forget(name: Str) -> Text {
  claim before Project.save(_, now) {
    last Project.load returned was and keeps_others(was, now, name) and now.size == was.size - 1
  }

  claim if succeeds { Project.save returned _ }

  Project.find().change((edit steps) => {
    at = steps.find_where(step => step.name == name)
      else fail Refusal { message: "no step is called {name}" }

    _ = steps.remove(at)
  })

  report.forgotten(name)
}

// Finds every step's matches and where its files' links lead, and puts the steps in order.
fn arrange(project: Project, steps: [Step]) -> Pipeline {
  claim if succeeds {
    last matches_now returned found and identical(result.matches, found)
  }

  matches = matches_now(project, steps)
  unread = steps.flat_map(step => matches.new_to(step).map(found => found.file))
  Pipeline.of(steps, project.links(file_names(steps) + unread), matches)
}

fn matches_now(project: Project, steps: [Step]) -> Matches {
  if steps.all(step => step.patterns.is_empty()) { return Matches {} }
  var search = Search(project, steps), matches = Matches {}
  for step in steps {
    if step.patterns.is_empty() { continue }
    outputs = step.outputs.map(output => output.name)
    matches.by_step[step.name] = by_file(search.matches(step.patterns, outputs))
  }

  matches
}

// Assesses these outputs and all that they depend on, or the whole project if there are none.
fn assess(project: Project, files: [cli.File]) -> Assessment {
  // These meet what `narrowing_changes_no_label` requires, in promises.stet.
  claim if succeeds {
    last arrange returned whole
      and is_part_of(result.pipeline, whole)
      and if files.is_empty() {
        result.pipeline.steps == whole.steps
      } else {
        last makers returned goals
          and every goal in goals { result.pipeline.steps.has(whole.steps[goal]) }
      }
  }

  claim if succeeds {
    last Project.snapshot(_, names) returned found
      and identical(result.snapshot, found)
      and every step in result.pipeline.steps {
        (every input in step.inputs { names.has(input.name) })
          and every output in step.outputs { names.has(output.name) }
      }
  }

  whole = arrange(project, project.load())
  pipeline = if files.is_empty() { whole } else { whole.narrowed_to(makers(project, whole, files)) }
  snapshot = project.snapshot(file_names(pipeline.steps))
  Assessment.of(pipeline, snapshot)
}

// Returns the positions of the steps that make these files, each once.
fn makers(project: Project, pipeline: Pipeline, files: [cli.File]) -> List<Int> {
  var found = Set<Int>()
  for file in files {
    name = project.name_of(file.text())
    links = project.links([name])
    origin = pipeline.origin_of(links.resolve(name))
      else fail Refusal { message: "no step makes {name}" }
    found.add(origin.step)
  }

  found.keys()
}
