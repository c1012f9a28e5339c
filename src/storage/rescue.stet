// Gets the whole records out of a log that was cut within its copy, which remains.stet describes.
// server/wal won't open such a log, so a save writes it anew.
import error
import io
import system
import server/wal
import ./job_folder { LogFile, log_name }
import ./remains { Remains }

pub data Rescue {
  records: List<List<u8>>,
  source: LogFile,  // the file that has them
}

// Returns none unless the log's newer file was cut within its copy.
pub fn find(folder: Path) -> Rescue? fails io.Error {
  (first, second) = (LogFile.first.read(folder), LogFile.second.read(folder))
  if second.generation > first.generation {
    from_files(:second, newer: second, older: first)
  } else {
    from_files(:first, newer: first, older: second)
  }
}

fn from_files(newer_file: LogFile, take newer: Remains, take older: Remains) -> Rescue? {
  if not newer.is_cut_in_copy { return none }

  // If the save that made the copy was stopped just then, the older file still has the originals.
  if older.records.size > newer.records.size {
    return Rescue { records: older.records, source: newer_file.other() }
  }

  Rescue { records: newer.records, source: newer_file }
}

// Writes the rescued records to a new log, and puts its files in place of the old one's.
pub fn rebuild(folder: Path, rescued: Rescue) fails io.Error | error.Error {
  scratch: Path = "{folder}/rebuilding"
  io.remove_tree(scratch)
  with Log = Silent {} {
    var log = wal.open_blocking(scratch, log_name, _ => false)
    for record in rescued.records { log.append(record) }
  }

  // Their source goes last, so one file or the other has them all if this is stopped.
  for file in [rescued.source.other(), rescued.source] {
    io.copy_file(file.path(scratch), file.path(folder))
  }

  io.remove_tree(scratch)
}

// The log would say that it has started an empty journal, which isn't the job's.
type Silent {}

Silent is Log {
  fn line(self, _line: LogLine) {}
  fn record(self, _record: system.LogRecord) {}
  fn is_enabled(self, _level: system.LogLevel) -> Bool { false }
}
