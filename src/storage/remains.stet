// Reads what's left of one of the log's two files, for the cases that server/wal only refuses.
//
// Unless the log finds that it was closed cleanly, it copies its records into its other file, and
// goes on there. That follows a kill, a full disk or a lost end, and now and then an ordinary save.
// It takes a cut within that copy for damage, and then gives up none of its records.
//
// The log doesn't document its files, so remains.tests compares this with what it writes. Each line
// that isn't blank is a CRC-32C of the rest of the line, a space, and one of these:
//
//     #2 9321        heads a copy, with its generation and the file's size at its end
//     3097 RECORD    a record, in which 0xFB escapes a byte by flipping its bit 0x40
//     1              with a space after it, ends a copy or heads the first generation
//     =12348         says that the log was closed
import crc

const escape: u8 = 0xFB

pub data Remains {
  generation: Int = 0,           // higher in the newer file, and 0 in one that isn't in use
  records: List<List<u8>> = [],  // each whole one, as far as any damage
  is_cut_in_copy: Bool = false,  // and has no damage before the cut
}

pub fn of(file: [u8]) -> Remains {
  // What follows the last newline is a line that was cut short, or room for more.
  (lines, some(_)) = file.cut_last('\n') else return Remains {}
  var remains = Remains {}
  for line in lines.split('\n') {
    if line.is_empty() { continue }
    (word, rest) = checked(line) else return Remains { ..remains, is_cut_in_copy: false }
    if word.strip_prefix("#") is some(generation) {
      remains.generation = generation.to_int() else return Remains {}
      remains.is_cut_in_copy = rest.to_int() is some(size) and lines.size + 1 < size
    } else if remains.generation == 0 {
      if word != "1" or not rest.is_empty() { return Remains {} }
      remains.generation = 1
    } else if not rest.is_empty() {
      remains.records.push(unescaped(rest))
    }
  }

  remains
}

// Returns the word after a line's checksum and the rest of the line, or none if it's damaged.
fn checked(line: [u8]) -> ([u8], [u8])? {
  (checksum, some(body)) = line.cut(' ') else return none
  if checksum.to_int() != Int(crc.crc32c(0, body)) { return none }
  (word, rest) = body.cut(' ')
  (word, rest else "")
}

fn unescaped(escaped: [u8]) -> List<u8> {
  var record = List<u8>(), flip: u8 = 0
  for byte in escaped {
    if byte == escape {
      flip = 0x40
    } else {
      record.push(byte ^ flip)
      flip = 0
    }
  }

  record
}
