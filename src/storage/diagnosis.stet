// Replays a job's journal, and finds which of damage.stet's faults it has, if any. It changes
// nothing.
import io
import server/wal
import ./damage { Damage }
import ./history { History, Revision }
import ./job_folder { LogFile, end_name, file_size, has_file, last_saved_name, log_name }
import ./last_saved
import ./rescue { Rescue }

// If its records were rescued, the log can't be opened until it has been rebuilt.
pub data Replayed { count: Int, rescued: Rescue? }

// Passes each revision to `visit`, and says how many there are.
pub fn replay_checked(folder: Path, visit: fn(Revision)) -> Replayed fails Damage | io.Error {
  claim if succeeds {
    last log_state returned state and state is :unstarted | :started
  }

  claim if succeeds {
    last last_saved.read returned noted
      and (noted is :missing or (noted is :counts(number) and result.count >= number))
  }

  var history = History.new()
  rescued: Rescue? = match log_state(folder) {
    :unstarted => none
    :started => replay_log(folder, edit history, visit)
    :lacks(file) => fail damage_of_losing(folder, file)
    :emptied => fail Damage.emptied
  }

  match last_saved.read(folder) {
    :counts(number) => if history.count() < number { fail Damage.lost_revision(number) }
    :missing => {}
    :damaged => fail Damage.bad_last_saved(history.count())
  }

  Replayed { count: history.count(), rescued }
}

// What the sizes of the log's files show. The log finds other damage itself, but would take the
// last two of these for a fresh start.
type LogState = unstarted | started | lacks(LogFile) | emptied

fn log_state(folder: Path) -> LogState fails io.Error {
  sizes = LogFile.all.map(file => file_size(folder, file.file_name))
  has_bytes = sizes.any(size => (size else 0) > 0)
  was_closed = has_file(folder, end_name)

  // A first save makes both files, then writes to them, and notes the log's end last. So a crash
  // can only leave a file missing, or both empty, while there are no bytes and no note.
  if not has_bytes and not was_closed { return :unstarted }
  if sizes.find(none) is some(index) { return :lacks(LogFile.all[index]) }
  if has_bytes { :started } else { :emptied }
}

// Returns the records that had to be rescued, or none if the log could be read as it is.
fn replay_log(folder: Path, edit history: History, visit: fn(Revision)) -> Rescue? {
  wal.read(folder, log_name, record => replay(edit history, record, visit)) catch e {
    if e.cause is :damaged and replay_cut_copy(folder, edit history, visit) is some(rescued) {
      return rescued
    }

    fail damage.of_log(e)
  }

  none
}

// Returns none unless the log's only damage is a cut within its copy. That's a lost end like any
// other, so it's refused until the shop accepts the loss, by removing both notes.
fn replay_cut_copy(folder: Path, edit history: History, visit: fn(Revision)) -> Rescue? {
  rescued = try rescue.find(folder)
  for record in rescued.records {
    if not replay(edit history, record, visit) { return none }
  }

  if has_file(folder, end_name) or has_file(folder, last_saved_name) { fail Damage.lost_end }
  rescued
}

fn replay(edit history: History, record: [u8], visit: fn(Revision)) -> Bool {
  if not history.replay(record) { return false }
  visit(history.latest else panic("a revision was just replayed"))
  true
}

// A file counts as unused only if that can be shown, and so not if the rest can't be read.
fn damage_of_losing(folder: Path, file: LogFile) -> Damage {
  was_unused = has_all_saved(folder, file.other()) catch _ { false }
  if was_unused { :lost_unused_file(file) } else { :lost_file }
}

// Whether last-saved has a number, and this file of the log has each revision up to it.
fn has_all_saved(folder: Path, file: LogFile) -> Bool fails io.Error {
  :counts(number) = last_saved.read(folder) else return false
  var history = History.new()
  for record in file.read(folder).records {
    if not history.replay(record) { break }
  }

  number <= history.count()
}
