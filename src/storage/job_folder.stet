// The files in a job's folder, NAME.job.
import io
import ./remains { Remains }

// server/wal names its three files after this.
pub const log_name = "revisions"

// The log keeps its records in one of these files, and now and then copies them to the other.
pub table LogFile | file_name: Str {
  first           | "revisions.0"
  second          | "revisions.1"
}

// The log notes its length in this file as it closes.
pub const end_name = "revisions.end"

// This one is the program's own, and last_saved.stet says what it's for.
pub const last_saved_name = "last-saved"

pub fn LogFile.other(self) -> LogFile {
  if self is :first { :second } else { :first }
}

pub fn LogFile.path(self, folder: Path) -> Path { "{folder}/{@file_name}" }

pub fn LogFile.read(self, folder: Path) -> Remains fails io.Error {
  remains.of(io.read(@path(folder)))
}

// Returns none if the folder has no such file.
pub fn file_size(folder: Path, file_name: Str) -> Int? fails io.Error {
  io.stat("{folder}/{file_name}")?.size
}

pub fn has_file(folder: Path, file_name: Str) -> Bool fails io.Error {
  file_size(folder, file_name) is not none
}
