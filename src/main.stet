// stale remembers which inputs and settings produced each generated file, and says what needs
// redoing. It exits with 2 if it can't do what was asked.
import cli
import file_details
import io
import system
import ./arguments { Recording, Request, corrected_help }
import ./commands
import ./pipeline { Tangle }
import ./project { Project, Refusal, create_here }

// Only the two functions that save the records may write to the disk.
claim never uses files except [files.read, create_here, Project.save, io.lock]

// The records are saved only through `Project.change`, by a command that says what it may change.
claim never uses Project.save except [Project.change]
claim never uses Project.change except [commands.record, commands.set, commands.forget]

fn run(request: Request) -> u8 {
  // A command that's refused leaves the records exactly as they were.
  claim if fails Refusal or fails Tangle { Project.save never called }

  match request {
    :init => print(commands.init())
    :record(recording) => print(commands.record(step_name(recording), recording))
    :set(settings, scope) => print(commands.set(settings, scope.step))
    :status(files, checking) => {
      (printed, is_current) = commands.status(files)
      print(printed)
      if checking.check and not is_current { return 1 }
    }
    :plan(files) => print(commands.plan(files))
    :next(files) => print(commands.next(files))
    :show(files) => print(commands.show(files))
    :forget(step) => print(commands.forget(step))
  }

  0
}

fn step_name(recording: Recording) -> Text {
  name = recording.step() else fail Refusal { message: "put the step's name before --in and --out" }

  // The plan prints a step's name as an argument, where a dash would make it an option.
  if name.is_blank() or name.starts_with("-") {
    fail Refusal { message: "a step's name can't be blank or start with a dash" }
  }

  name
}

fn print(text: Str) { io.with_stdout(add => add(text)) }

fn main() -> u8 {
  request = cli.read<Request>("stale", reject_repeats: true, prints_help: false) catch e {
    if e.reason is not :help { return cli.report(e) }
    for line in e.help { Console.print(corrected_help("{line}")) }
    return 0
  }

  run(request) catch e {
    message = match e {
      Refusal(refusal) => copy refusal.message
      Tangle(tangle) => tangle.message()
      io.Error(error) => error.unquoted()
      file_details.UntrustedOwner(owner) => "{owner}"
    }

    io.report(2, "stale: {system.unquoted_line(message)}")
  }
}
