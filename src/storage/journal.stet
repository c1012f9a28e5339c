// Keeps each job's revisions in a write-ahead log of its own, in the folder NAME.job.
pub module

import io
import tasks
import geometry/job { Name }
import geometry/plan { Plan }
import server/wal
import ./history { History, Number, Revision }

pub type JournalError =
  | no_such_job
  | unavailable(reason: Text)  // nothing was changed
  | unconfirmed                // the disk didn't say that it has everything

pub type Saved = added(Number) | unchanged(Number)

// Saves `plan` as the job's next revision, unless it's the same as the latest.
pub fn save(data: Path, name: Name, plan: Plan) -> Saved fails JournalError {
  // Success is only reported once the disk has the last record that was written.
  claim if succeeds { confirm returned _ }
  claim after wal.write(_) returned _ { confirm called }
  claim wal.write.calls.size <= 1

  folder: Path = "{data}/{name}.job"
  io.make_folders(folder) catch e { fail JournalError.unavailable(e.unquoted()) }
  _lock = take_turn(folder)
  var history = History.new()
  var log = open(folder, edit history, _ => {})
  with wal.Wal = edit log {
    tasks.cancel_when(() => append(history, plan), () => run_writer())
  }
}

// Passes each of the job's revisions to `visit`, oldest first. Use them only if this succeeds.
//
// It opens the log as a save does, and not by `wal.read`. After a save that was killed, that could
// show a revision that isn't synced, whose number a power cut would then free for another.
pub fn read(data: Path, name: Name, visit: fn(Revision)) fails JournalError {
  claim if succeeds { confirm returned _ }
  claim wal.write never called

  folder: Path = "{data}/{name}.job"
  exists = io.exists(folder) catch e { fail JournalError.unavailable(e.unquoted()) }
  if not exists { fail JournalError.no_such_job }
  _lock = take_turn(folder)
  var history = History.new()
  var log = open(folder, edit history, visit)
  with wal.Wal = edit log { tasks.cancel_when(() => confirm(), () => run_writer()) }

  // A crash during a job's first save can leave its log empty.
  if history.count() == 0 { fail JournalError.no_such_job }
}

// The log's own lock refuses a second run, where this one makes it wait.
fn take_turn(folder: Path) -> io.Lock fails JournalError {
  io.lock("{folder}/") catch e { fail JournalError.unavailable(e.unquoted()) }
}

fn open(folder: Path, edit history: History, visit: fn(Revision)) -> wal.Writer fails JournalError {
  var log = wal.open_existing(folder, "revisions", record => {
    if not history.replay(record) { return false }
    visit(history.latest else panic("a revision was just replayed"))
    true
  }) catch e {
    fail JournalError.unavailable(e.operator_message())
  }

  log.disable_checkpoints()  // The log is the history, so no record is ever dropped.
  log
}

// Syncs the log until it's canceled. Unlike a BlockingLog, it then notes the log's length, so that
// a copy that's cut short is noticed, and doesn't hand out its lost numbers again.
fn run_writer() { wal.run_writer(_ => false, _ => true) }

fn append(history: History, plan: Plan) -> Saved fails JournalError {
  claim before wal.write(written) {
    last History.record_for(history, plan, _) returned some(made) and written == made[..]
  }

  record = history.record_for(plan, Clock.now()) else {
    confirm()
    return :unchanged(history.count())
  }

  _ = wal.write(record) catch e { fail JournalError.unavailable("{e}") }
  confirm()
  :added(history.count() + 1)
}

// Waits until all of the log is on the disk, including what was replayed.
fn confirm() fails JournalError {
  claim if succeeds { wal.wait_synced returned true }

  if not wal.wait_synced(wal.last_seq()) { fail JournalError.unconfirmed }
}
