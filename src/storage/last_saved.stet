// The file last-saved has the latest number that a save reported. The log can't always tell that it
// has lost its end, since that's also what a crash during a save leaves.
import io
import ./history { Number }
import ./job_folder { last_saved_name }

pub type LastSaved =
  | counts(Number)
  | missing  // as after a first save that failed, or one by an older release
  | damaged

pub fn read(folder: Path) -> LastSaved fails io.Error {
  claim if succeeds and result is :counts(number) {
    last io.read returned contents and contents.trim().to_int() == number
  }

  // A file that can't be read may have any number, so it's never taken for a missing one.
  claim if succeeds and result is :missing { io.read failed io.Error { reason: :missing, .. } }

  text = io.read("{folder}/{last_saved_name}") catch io.Error { reason: :missing, .. } {
    return :missing
  }

  if text.trim().to_int() is some(number) and number >= 1 { :counts(number) } else { :damaged }
}

pub fn write(folder: Path, number: Number) fails io.Error {
  claim if succeeds { io.save(durable: true) returned _ }

  io.save("{folder}/{last_saved_name}", "{number}\n")
}
