// Looks at, spoils and mends the journal of the job "kitchen".
import bytes
import sim
import server/scenarios { run_command }
import server/wal
import storage/history { Revision }
import ../../main { printed }

// The log keeps its revisions in one of these, and the other is a spare.
pub const log_files: List<Text> = ["revisions.0", "revisions.1"]

// These say where the log ends, and which revision was the last to be reported.
pub const notes: List<Text> = ["revisions.end", "last-saved"]

const journal_files: List<Text> = log_files + notes

pub fn journal_path(file: Str) -> Text { "jobs/kitchen.job/{file}" }

pub fn journal_file(file: Str) -> List<u8> {
  scenarios.read_file_bytes(journal_path(file)) else panic("the journal has no {file}")
}

pub fn journal_contents() -> List<List<u8>?> {
  journal_files.map(file => scenarios.read_file_bytes(journal_path(file)))
}

// What can befall one of a journal's files. An offset that's past its end changes nothing.
pub type Damage =
  | spared
  | removed
  | cut(at: Size)
  | zeroed(from: Size)
  | flipped(at: Size)  // one bit of this byte
  | replaced(contents: List<u8>)
  | made_a_folder
  | made_unreadable

pub const spared_removed_or_emptied: List<Damage> = [:spared, :removed, :cut(0)]

// The kitchen's journal has to have the file.
pub fn spoil(file: Str, damage: Damage) {
  path = journal_path(file)
  var contents = journal_file(file)
  match damage {
    :spared => return
    :removed => return scenarios.remove_file(path)
    :cut(at) => contents.truncate(at)
    :zeroed(from) => for at in from..contents.size { contents[at] = 0 }
    :flipped(at) => if at < contents.size { contents[at] ^= 1 }
    :replaced(other) => contents = copy other
    :made_a_folder => {
      scenarios.remove_file(path)
      return scenarios.write_file("{path}/stray", contents)
    }
    :made_unreadable => return scenarios.main_host().edit_disk(disk => disk.denied.push(path))
  }

  scenarios.write_file(path, contents)
}

// Two revisions of the wall take less than this.
pub type Offset = Int where 0 <= it < 1000

// Saves revision 2. Then each of the log's three files is left alone, removed, cut or changed at
// its offset, or put back as it was after revision 1. With `cut_at`, revisions.0 is first cut
// there.
pub fn save_and_spoil_log(offsets: [Offset; 3], cut_at: Offset? = none) {
  files = log_files + ["revisions.end"]
  earlier = files.map(file => journal_file(file))
  expect run_command("save kitchen deeper") == printed("saved kitchen revision 2\n")
  if cut_at is some(size) { spoil("revisions.0", :cut(size)) }
  for index, at in offsets {
    choices: List<Damage> = [:spared, :removed, :cut(at), :flipped(at), :replaced(earlier[index])]
    spoil(files[index], sim.one_of(choices))
  }
}

pub fn remove_notes() {
  for file in notes { spoil(file, :removed) }
}

// Writes to the kitchen's log as a save would, but with no checks.
pub fn append_revision(revision: Revision) {
  scenarios.main_host().run_function(() => {
    var log = wal.open_blocking("jobs/kitchen.job", "revisions", _ => true) catch e { panic("{e}") }
    log.append(bytes.encode(revision)) catch e { panic("{e}") }
  })
}

// Every command gives the same report, to which a save may add advice, and leaves the files as they
// are.
pub fn expect_damaged() {
  before = journal_contents()
  report = run_command("print kitchen")
  expect report.exit_code == 3 and report.stdout == ""
  for command in ["save kitchen wall", "show kitchen 1", "history kitchen", "diff kitchen 1 1"] {
    outcome = run_command(command)
    expect outcome.exit_code == 3 and outcome.stdout == ""
    expect not outcome.stderr.contains("stet")  // A shop doesn't have the toolchain.
    expect outcome.stderr.starts_with(report.stderr.trim_end())
  }

  expect journal_contents() == before
}

pub const advice = "Restore the job's folder from a backup, or remove revisions.end and last-saved from jobs/kitchen.job and have the lost numbers used again"

// Does what the journal's refusal says, short of restoring a backup. Returns false if that's
// nothing.
pub fn follow_advice() -> Bool {
  refusal = run_command("history kitchen")
  if refusal.exit_code != 3 { return false }
  expect_damaged()
  before = journal_contents()
  to_remove = refusal.stderr.cut_text("remove ").1 else ""
  for index, file in journal_files {
    if to_remove.contains(file) and before[index] is not none { spoil(file, :removed) }
    if refusal.stderr.contains("make an empty file named {file} ") {
      scenarios.write_file(journal_path(file), "")
    }
  }

  journal_contents() != before
}
