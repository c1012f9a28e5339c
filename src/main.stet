// The command line of `boring`: it reads the arguments, calls the layers in the folders beside it,
// and turns their failures into messages and exit codes.
import cli
import io
import command/differences
import command/listing
import geometry/job { InvalidJob, Name }
import geometry/plan { JobRefused, Plan }
import storage/history { Number, Revision }
import storage/journal { JournalError }

// Plans 32 mm boring patterns for cabinet jobs, and keeps each job's revisions.
data Options {
  data: cli.File?,  // the folder that keeps the jobs, if it isn't ./jobs
  command: Command,
}

type Command =
  | preview(file: cli.File)  // print a job file's patterns, and save nothing
  | explain(file: cli.File)  // say what a job file's patterns move or leave out, and save nothing
  | save(job: Name, file: cli.File)  // save a job file as the job's next revision
  | print(job: Name, revision: Number?)  // print a revision's patterns, by default the latest's
  | show(job: Name, revision: Number?)  // print a revision as a job file, to edit and save again
  | history(job: Name)  // list a job's revisions
  | diff(job: Name, from: Number, to: Number)  // print the differences between two revisions

Options is cli.Cli { data as "--data DIR", command as "COMMAND" }

table Fault   | exit_code: u8 {
  refused     | 1
  bad_request | 2
  disk        | 3
}

data Failure { fault: Fault, lines: List<Text> }

fn failure(fault: Fault, take line: Text) -> Failure { Failure { fault, lines: [line] } }

fn plan_file(file: cli.File) -> Plan fails Failure {
  source = io.read(file.path()) catch e { fail failure(:bad_request, e.unquoted()) }
  entered = job.parse(source) catch InvalidJob { message } {
    fail failure(:bad_request, "{file.text()}: {message}")
  }

  plan.plan_job(entered) catch refused {
    fail Failure { fault: :refused, lines: refusal_lines(refused, "is refused") }
  }
}

fn refusal_lines(refused: JobRefused, verdict: Str) -> List<Text> {
  refused.cabinets.flat_map(((name, refusal)) => {
    refusal.reasons().map(reason => "cabinet {name} {verdict}: {reason}")
  })
}

fn journal_failure(name: Name, cause: JournalError) -> Failure {
  match cause {
    :no_such_job => failure(:bad_request, "there's no job named {name}")
    :unavailable(reason) => failure(:disk, "job {name}: {reason}")
    :unconfirmed(reason) => failure(:disk, "job {name}: {reason}. Try again")
  }
}

fn save(data: Path, name: Name, file: cli.File) -> Text fails Failure {
  planned = plan_file(file)
  match journal.save(data, name, planned) catch e { fail journal_failure(name, e) } {
    :added(number) => "saved {name} revision {number}\n"
    :unchanged(number) => "{name} is unchanged from revision {number}\n"
  }
}

// With no number, returns the latest revision.
fn load(data: Path, name: Name, number: Number?) -> Revision fails Failure {
  var found: Revision? = none, count = 0
  journal.read(data, name, revision => {
    count = revision.number
    if number is none or number == revision.number { found = revision }
  }) catch e {
    fail journal_failure(name, e)
  }

  found else fail failure(
    :bad_request,
    "job {name} has only {count.with_noun("revision", "revisions")}",
  )
}

// Returns a revision's patterns as they were saved, and warns if today's rules would refuse its
// job.
fn print(data: Path, name: Name, number: Number?) -> Text fails Failure {
  saved = load(data, name, number)
  _ = plan.plan_job(saved.plan.job) catch refused {
    for line in refusal_lines(refused, "would now be refused") {
      io.print_error("boring: warning: {line}")
    }
  }

  listing.revision(name, saved)
}

fn list_revisions(data: Path, name: Name) -> Text fails Failure {
  var text = ""
  journal.read(data, name, revision => text.add("{listing.summary(revision)}\n")) catch e {
    fail journal_failure(name, e)
  }

  text
}

// Returns what to print.
fn run(options: Options) -> Text fails Failure {
  data: Path = options.data?.path() else "jobs"
  match options.command {
    :preview(file) => listing.patterns(plan_file(file))
    :explain(file) => listing.explanation(plan_file(file))
    :save(name, file) => save(data, name, file)
    :print(name, number) => print(data, name, number)
    :show(name, number) => load(data, name, number).plan.job.file_text()
    :history(name) => list_revisions(data, name)
    :diff(name, from, to) =>
      differences.between(load(data, name, from).plan, load(data, name, to).plan)
  }
}

fn report(failed: Failure) -> u8 {
  for line in failed.lines { io.print_error("boring: {line}") }
  failed.fault.exit_code
}

fn main() -> u8 {
  options = cli.read<Options>("boring") catch e { return cli.report(e) }
  output = run(options) catch e { return report(e) }
  io.with_stdout(add => add(output)) catch e {
    return report(failure(:disk, "the output is incomplete: {e.text()}"))
  }

  0
}
