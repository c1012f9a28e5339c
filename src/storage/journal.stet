// Keeps each job's revisions in a write-ahead log of its own, in the folder NAME.job. This module
// saves and reads them, once diagnosis.stet has found the journal sound.
pub module

import error
import io
import tasks
import geometry/job { Name }
import geometry/plan { Plan }
import server/wal
import ./damage { Damage }
import ./diagnosis { Replayed }
import ./history { History, Number, Revision }
import ./job_folder { log_name }
import ./last_saved
import ./rescue

pub type JournalError =
  | no_such_job
  | unavailable(reason: Text)  // nothing was changed
  | unconfirmed(reason: Text)  // the revision may have been added

pub type Saved = added(Number) | unchanged(Number)

fn Saved.number(self) -> Number {
  match self {
    :added(number) | :unchanged(number) => number
  }
}

// Saves `plan` as the job's next revision, unless it's the same as the latest.
pub fn save(data: Path, name: Name, plan: Plan) -> Saved fails JournalError {
  // Success is only reported once the disk has the last record that was written.
  claim if succeeds { confirm returned _ }
  claim after wal.write(_) returned _ { confirm called }
  claim wal.write.calls.size <= 1
  claim if succeeds { append(_, plan) returned result }

  // A number is noted before it's reported, but never ahead of the log, or a crash would look like
  // damage.
  claim if succeeds { last_saved.write(number: result.number()) returned _ }
  claim before last_saved.write(_, _) { confirm returned _ }

  // Opening a log repairs it, which would hide the damage and reuse numbers.
  claim before wal.open_existing(_, _, _) { diagnosis.replay_checked returned _ }
  claim before rescue.rebuild(_, rescued) {
    last diagnosis.replay_checked returned replayed and replayed.rescued == rescued
  }

  folder: Path = "{data}/{name}.job"
  make_folders(data, folder) catch e { fail JournalError.unavailable(e.unquoted()) }

  // The log's own lock refuses a second run, where this one makes it wait.
  _lock = io.lock("{folder}/") catch e { fail JournalError.unavailable(e.unquoted()) }
  if replay_or_refuse(folder, _ => {}).rescued is some(rescued) {
    rescue.rebuild(folder, rescued) catch e {
      fail JournalError.unavailable(match e {
        io.Error(failure) => failure.unquoted()
        error.Error(failure) => failure.operator_message()
      })
    }
  }

  var history = History.new()
  var log = wal.open_existing(folder, log_name, record => history.replay(record)) catch e {
    fail JournalError.unavailable(damage.of_log(e).report(folder))
  }

  log.disable_checkpoints()  // The log is the history, so no record is ever dropped.

  // Unlike a BlockingLog, `run_writer` notes the log's length as it closes. So a copy that's cut
  // short is noticed, and doesn't hand out its lost numbers again.
  with wal.Wal = edit log {
    saved =
      tasks.cancel_when(() => append(history, plan), () => wal.run_writer(_ => false, _ => true))
    last_saved.write(folder, saved.number()) catch e { fail JournalError.unconfirmed(e.unquoted()) }
    saved
  }
}

// Passes each of the job's revisions to `visit`, oldest first. Use them only if this succeeds.
pub fn read(data: Path, name: Name, visit: fn(Revision)) fails JournalError {
  claim if succeeds {
    diagnosis.replay_checked returned _ and io.sync_tree returned _
  }

  // It never writes, so a job still prints when its disk is full.
  claim never uses files except [files.read, io.lock, io.sync_tree]

  folder: Path = "{data}/{name}.job"
  _lock = io.lock("{folder}/", shared: true) catch e {
    fail if e.reason is :missing { JournalError.no_such_job } else { :unavailable(e.unquoted()) }
  }

  // A job's first save may have failed after it made the folder.
  if replay_or_refuse(folder, visit).count == 0 { fail JournalError.no_such_job }

  // A save that was killed may have left its revision unsynced. Once that has been printed, a
  // power cut mustn't free its number for another.
  io.sync_tree(folder) catch e { fail JournalError.unavailable(e.unquoted()) }
}

fn replay_or_refuse(folder: Path, visit: fn(Revision)) -> Replayed fails JournalError {
  diagnosis.replay_checked(folder, visit) catch e {
    fail JournalError.unavailable(match e {
      Damage(found) => found.report(folder)
      io.Error(failure) => failure.unquoted()
    })
  }
}

// If the folders are already there, as after a save that failed, each call syncs only the deepest.
fn make_folders(data: Path, folder: Path) {
  io.make_folders(data)
  io.make_folders(folder)
}

fn append(history: History, plan: Plan) -> Saved fails JournalError {
  claim before wal.write(written) {
    last History.record_for(history, plan, _) returned some(made) and written == made[..]
  }

  // The number that's reported is that of a revision which has this plan.
  claim if succeeds {
    match result {
      :added(number) => number == history.count() + 1 and wal.write returned _
      :unchanged(number) =>
        history.latest is some(latest) and latest.number == number and latest.plan == plan
    }
  }

  record = history.record_for(plan, Clock.now()) else {
    confirm()
    return :unchanged(history.count())
  }

  _ = wal.write(record) catch e { fail JournalError.unavailable("{e}") }
  confirm()
  :added(history.count() + 1)
}

// Waits until all of the log is on the disk, including what was replayed.
fn confirm() fails JournalError {
  claim if succeeds { wal.wait_synced returned true }

  if not wal.wait_synced(wal.last_seq()) {
    fail JournalError.unconfirmed("the disk didn't confirm its latest revision")
  }
}
