// What can be wrong with a journal, and the advice that each kind of damage gets. diagnosis.stet
// finds it.
import error
import ./history { Number }
import ./job_folder { LogFile, end_name, last_saved_name }

pub type Damage =
  | lost_end
  | lost_revision(Number)           // last-saved counts it, and the log ends before it
  | bad_last_saved(revisions: Int)  // beside a sound log that has this many
  | lost_unused_file(LogFile)       // the other has every revision that last-saved counts
  | lost_file                       // and it may have been the one in use
  | emptied
  | refused_by_log(message: Text)  // for any other cause, in server/wal's own words

// The log's own advice for a lost end leaves out last-saved. Only its wording tells that from other
// damage, which removing files doesn't mend.
pub fn of_log(failure: error.Error) -> Damage {
  message = failure.operator_message()
  if failure.cause is :damaged and message.contains(" is cut short.") { return :lost_end }
  :refused_by_log(message)
}

// Says what was found in the job's folder, and then what to do about it.
pub fn Damage.report(self, folder: Path) -> Text {
  if @advice(folder) is some(advice) { "{@finding()}. {advice}" } else { @finding() }
}

fn Damage.finding(self) -> Text {
  match self {
    :lost_end => "its journal has lost its end"
    :lost_revision(number) => "revision {number} was saved, but its journal no longer has it"
    :bad_last_saved(0) => "its file {last_saved_name} is damaged"
    :bad_last_saved(count) => "its file {last_saved_name} is damaged, "
      + "but its log has {count.with_noun("revision", "revisions")}"
    :lost_unused_file(_) =>
      "a file of its journal is missing, but the other has every revision that was saved"
    :lost_file => "a file of its journal is missing"
    :emptied => "its journal has been emptied"
    :refused_by_log(message) => message
  }
}

// README.md gives the same remedies. Returns none if there's nothing to suggest but a backup.
fn Damage.advice(self, folder: Path) -> Text? {
  match self {
    :bad_last_saved(0) | :lost_file | :emptied | :refused_by_log(_) => none
    :lost_end | :lost_revision(_) => "Restore the job's folder from a backup, or remove {end_name} "
      + "and {last_saved_name} from {folder.display()} and have the lost numbers used again"
    :bad_last_saved(_) => "To go on with those, remove {last_saved_name} from {folder.display()}"
    :lost_unused_file(file) =>
      "To go on, make an empty file named {file.file_name} in {folder.display()}"
  }
}
