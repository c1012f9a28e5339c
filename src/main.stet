// The command line of `boring`: it reads the arguments, calls the layers in the folders beside it,
// and turns their failures into messages and exit codes.
import cli
import io
import command/listing
import geometry/job { InvalidJob }
import geometry/plan { JobRefused, Plan }

// Plans 32 mm boring patterns for cabinet jobs, and keeps each job's revisions.
data Options { command: Command }

type Command =
  | preview(file: cli.File)  // print a job file's patterns, and save nothing

Options is cli.Cli { command as "COMMAND" }

table Fault   | exit_code: u8 {
  refused     | 1
  bad_request | 2
  disk        | 3
}

data Failure { fault: Fault, lines: List<Text> }

fn failure(fault: Fault, take line: Text) -> Failure { Failure { fault, lines: [line] } }

fn plan_file(file: cli.File) -> Plan fails Failure {
  source = io.read(file.path()) catch e { fail failure(:bad_request, e.unquoted()) }
  entered = job.parse(source) catch InvalidJob { message } {
    fail failure(:bad_request, "{file.text()}: {message}")
  }

  plan.plan_job(entered) catch JobRefused { cabinets } {
    lines = cabinets.flat_map(((name, refusal)) => {
      refusal.reasons().map(reason => "cabinet {name} is refused: {reason}")
    })

    fail Failure { fault: :refused, lines }
  }
}

// Returns what to print.
fn run(options: Options) -> Text fails Failure {
  match options.command {
    :preview(file) => listing.patterns(plan_file(file))
  }
}

fn report(failed: Failure) -> u8 {
  for line in failed.lines { io.print_error("boring: {line}") }
  failed.fault.exit_code
}

fn main() -> u8 {
  options = cli.read<Options>("boring") catch e { return cli.report(e) }
  output = run(options) catch e { return report(e) }
  io.with_stdout(add => add(output)) catch e {
    return report(failure(:disk, "the output is incomplete: {e.text()}"))
  }

  0
}
