// Keeps each job's revisions in a write-ahead log of its own, in the folder NAME.job.
pub module

import error
import io
import tasks
import geometry/job { Name }
import geometry/plan { Plan }
import server/wal
import ./history { History, Number, Revision }
import ./job_folder { LogFile, end_name, file_size, has_file, last_saved_name, log_name }
import ./last_saved
import ./rescue { Rescue }

const lost_end = "its journal has lost its end"

pub type JournalError =
  | no_such_job
  | unavailable(reason: Text)  // nothing was changed
  | unconfirmed(reason: Text)  // the revision may have been added

pub type Saved = added(Number) | unchanged(Number)

fn Saved.number(self) -> Number {
  match self {
    :added(number) | :unchanged(number) => number
  }
}

// With a rescue, the log can't be opened until it has been rebuilt.
data Replayed { count: Int, rescued: Rescue? }

// Saves `plan` as the job's next revision, unless it's the same as the latest.
pub fn save(data: Path, name: Name, plan: Plan) -> Saved fails JournalError {
  // Success is only reported once the disk has the last record that was written.
  claim if succeeds { confirm returned _ }
  claim after wal.write(_) returned _ { confirm called }
  claim wal.write.calls.size <= 1
  claim if succeeds { append(_, plan) returned result }

  // A number is noted before it's reported, but never ahead of the log, or a crash would look like
  // damage.
  claim if succeeds { last_saved.write(number: result.number()) returned _ }
  claim before last_saved.write(_, _) { confirm returned _ }

  // Opening a log repairs it, which would hide the damage and reuse numbers.
  claim before wal.open_existing(_, _, _) { replay_checked returned _ }
  claim before rescue.rebuild(_, rescued) {
    last replay_checked returned replayed and replayed.rescued == rescued
  }

  folder: Path = "{data}/{name}.job"
  make_folders(data, folder) catch e { fail JournalError.unavailable(e.unquoted()) }

  // The log's own lock refuses a second run, where this one makes it wait.
  _lock = io.lock("{folder}/") catch e { fail JournalError.unavailable(e.unquoted()) }
  if replay_sound(folder, _ => {}).rescued is some(rescued) {
    rescue.rebuild(folder, rescued) catch e {
      fail JournalError.unavailable(match e {
        io.Error(failure) => failure.unquoted()
        error.Error(failure) => failure.operator_message()
      })
    }
  }

  var history = History.new()
  var log = wal.open_existing(folder, log_name, record => history.replay(record)) catch e {
    fail log_failure(folder, e)
  }

  log.disable_checkpoints()  // The log is the history, so no record is ever dropped.

  // Unlike a BlockingLog, `run_writer` notes the log's length as it closes. So a copy that's cut
  // short is noticed, and doesn't hand out its lost numbers again.
  with wal.Wal = edit log {
    saved =
      tasks.cancel_when(() => append(history, plan), () => wal.run_writer(_ => false, _ => true))
    last_saved.write(folder, saved.number()) catch e { fail JournalError.unconfirmed(e.unquoted()) }
    saved
  }
}

// Passes each of the job's revisions to `visit`, oldest first. Use them only if this succeeds.
pub fn read(data: Path, name: Name, visit: fn(Revision)) fails JournalError {
  claim if succeeds { replay_checked returned _ and io.sync_tree returned _ }

  // It never writes, so a job still prints when its disk is full.
  claim never uses files except [files.read, io.lock, io.sync_tree]

  folder: Path = "{data}/{name}.job"
  _lock = io.lock("{folder}/", shared: true) catch e {
    fail if e.reason is :missing { JournalError.no_such_job } else { :unavailable(e.unquoted()) }
  }

  // A job's first save may have failed after it made the folder.
  if replay_sound(folder, visit).count == 0 { fail JournalError.no_such_job }

  // A save that was killed may have left its revision unsynced. Once that has been printed, a
  // power cut mustn't free its number for another.
  io.sync_tree(folder) catch e { fail JournalError.unavailable(e.unquoted()) }
}

fn replay_sound(folder: Path, visit: fn(Revision)) -> Replayed fails JournalError {
  replay_checked(folder, visit) catch io.Error(e) { fail JournalError.unavailable(e.unquoted()) }
}

// Passes each revision to `visit`, and says how many there are. It changes nothing, and fails if
// the journal is damaged.
fn replay_checked(folder: Path, visit: fn(Revision)) -> Replayed {
  claim if succeeds { is_started returned _ }
  claim if succeeds {
    last last_saved.read returned noted
      and (noted is :missing or (noted is :counts(number) and result.count >= number))
  }

  var history = History.new(), rescued: Rescue? = none
  if is_started(folder) {
    wal.read(folder, log_name, record => replay(edit history, record, visit)) catch e {
      if e.cause is not :damaged { fail log_failure(folder, e) }
      found = rescue.find(folder) else fail log_failure(folder, e)
      for record in found.records {
        if not replay(edit history, record, visit) { fail log_failure(folder, e) }
      }

      // Removing both notes is how a shop accepts the loss.
      if has_file(folder, end_name) or has_file(folder, last_saved_name) {
        fail shortened(folder, lost_end)
      }

      rescued = found
    }
  }

  match last_saved.read(folder) {
    :missing => {}
    :damaged => fail garbled(folder, history.count())
    :counts(saved) => if history.count() < saved {
      fail shortened(folder, "revision {saved} was saved, but its journal no longer has it")
    }
  }

  Replayed { count: history.count(), rescued }
}

fn replay(edit history: History, record: [u8], visit: fn(Revision)) -> Bool {
  if not history.replay(record) { return false }
  visit(history.latest else panic("a revision was just replayed"))
  true
}

// The log's own advice for a lost end leaves out last-saved. Only its wording tells that from other
// damage, which removing files doesn't mend.
fn log_failure(folder: Path, failure: error.Error) -> JournalError {
  message = failure.operator_message()
  if failure.cause is :damaged and message.contains(" is cut short.") {
    return shortened(folder, lost_end)
  }

  :unavailable(message)
}

// Adds README.md's advice for a journal that has lost its end.
fn shortened(folder: Path, finding: Str) -> JournalError {
  :unavailable(
    "{finding}. Restore the job's folder from a backup, or remove {end_name} and "
      + "{last_saved_name} from {folder.display()} and have the lost numbers used again"
  )
}

// Reports a damaged last-saved, beside a sound log of `count` revisions.
fn garbled(folder: Path, count: Int) -> JournalError {
  finding = "its file {last_saved_name} is damaged"
  if count == 0 { return :unavailable(finding) }
  :unavailable(
    "{finding}, but its log has {count.with_noun("revision", "revisions")}. "
      + "To go on with those, remove {last_saved_name} from {folder.display()}"
  )
}

// Reports that the log has lost one of its two files. An empty one will do, if that one wasn't in
// use.
fn missing(folder: Path, file: LogFile) -> JournalError {
  finding = "a file of its journal is missing"
  if not (has_all_saved(folder, file.other()) catch _ { false }) { return :unavailable(finding) }
  :unavailable(
    "{finding}, but the other has every revision that was saved. "
      + "To go on, make an empty file named {file.file_name} in {folder.display()}"
  )
}

// Whether last-saved has a number, and this file of the log has each revision up to it.
fn has_all_saved(folder: Path, file: LogFile) -> Bool fails io.Error {
  :counts(saved) = last_saved.read(folder) else return false
  var history = History.new()
  for record in file.read(folder).records {
    if not history.replay(record) { break }
  }

  saved <= history.count()
}

// Returns whether anything was ever written to the job's log, and fails if it has lost a file or
// all of its bytes. The log finds other damage itself, but would take this for a fresh start.
fn is_started(folder: Path) -> Bool {
  sizes = LogFile.all.map(file => file_size(folder, file.file_name))
  has_bytes = sizes.any(size => (size else 0) > 0)
  was_closed = has_file(folder, end_name)

  // A first save makes both files, then writes to them, and notes the log's end last. So a crash
  // can only leave a file missing, or both empty, while there are no bytes and no note.
  if not has_bytes and not was_closed { return false }
  if sizes.find(none) is some(index) { fail missing(folder, LogFile.all[index]) }
  if not has_bytes {
    fail JournalError.unavailable("its journal has been emptied")
  }

  true
}

// If the folders are already there, as after a save that failed, each call syncs only the deepest.
fn make_folders(data: Path, folder: Path) {
  io.make_folders(data)
  io.make_folders(folder)
}

fn append(history: History, plan: Plan) -> Saved fails JournalError {
  claim before wal.write(written) {
    last History.record_for(history, plan, _) returned some(made) and written == made[..]
  }

  // The number that's reported is that of a revision which has this plan.
  claim if succeeds {
    match result {
      :added(number) => number == history.count() + 1 and wal.write returned _
      :unchanged(number) =>
        history.latest is some(latest) and latest.number == number and latest.plan == plan
    }
  }

  record = history.record_for(plan, Clock.now()) else {
    confirm()
    return :unchanged(history.count())
  }

  _ = wal.write(record) catch e { fail JournalError.unavailable("{e}") }
  confirm()
  :added(history.count() + 1)
}

// Waits until all of the log is on the disk, including what was replayed.
fn confirm() fails JournalError {
  claim if succeeds { wal.wait_synced returned true }

  if not wal.wait_synced(wal.last_seq()) {
    fail JournalError.unconfirmed("the disk didn't confirm its latest revision")
  }
}
