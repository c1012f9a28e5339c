import io
import system { FakeDisk }
import server/wal

with Fs, Disk, FileInfo, FileControl = FakeDisk.new()

type Record = List<u8> where it.size > 0

// Has the log write these records, and stops it as a kill would. The next start then copies them.
fn write_log(records: [Record]) {
  var log = wal.open("job", "log", _ => true)
  with wal.Wal = edit log {
    for record in records { _ = wal.write(record) }
  }

  wal.crashed(log)
}

test "a log's file gives the records that the log wrote, through each generation" (
  drawn: List<Record>,
) {
  awkward: List<Record> = [List.filled_by(256, byte => u8(byte)), List.filled(5000, u8(0))]
  var records = List<Record>()
  for generation in 1..=3 {
    write_log(drawn + awkward)
    records += drawn + awkward
    in_use = (generation - 1) % 2
    expect of(io.read("job/log.{in_use}")) == Remains { generation, records }
    expect of(io.read("job/log.{1 - in_use}")) == Remains {}
  }
}

// Returns a file that has a copy of two records, and then a third.
fn copied_log() -> List<u8> {
  write_log([copy "one".bytes, copy "two".bytes])
  write_log([copy "three".bytes])
  io.read("job/log.1")
}

test "a copy that's cut at any byte has the records before the cut" {
  file = copied_log()
  last_line = file.find_bytes("three") else panic("it was written")
  copy_end = file[..last_line].find_last('\n') else panic("it has lines")
  for size in 64..last_line {
    left = file[..size]
    expect of(left) == Remains {
      generation: 2,
      records: ["one", "two"]
        .filter(word => left.contains("{word}\n"))
        .map(word => copy word.bytes),
      is_cut_in_copy: size < copy_end,
    }
  }
}

test "a copy that's damaged before a cut isn't taken for one that's only cut" {
  file = copied_log()
  cut_at = file.find_bytes("two") else panic("it was written")
  for at in 0..(file.find_bytes("one") else panic("it was written")) + 3 {
    var left = copy file[..cut_at + 4]
    left[at] ^= 1
    expect not of(left).is_cut_in_copy
  }
}

test "no file makes the reader of a log's remains panic" (file: List<u8>) { _ = of(file) }
