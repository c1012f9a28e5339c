// Saves revisions of the job "kitchen" that can be told apart, in print and in its log.
import server/scenarios { CommandResult, run_command }
import ../../main { run_on }
import ./jobs { wall, wall_patterns }
import ./spoiling { journal_file, log_files }

// Each room is a different job, and its name can be found in the log.
pub fn room_job(room: Int) -> Text { wall.replace("wall", "room-{room}-wall") }

pub fn save_room(room: Int) -> CommandResult { run_on("save kitchen", room_job(room)) }

pub fn save_on_full_disk(room: Int) {
  scenarios.write_file("job.json", room_job(room))
  scenarios.set_disk_fault(:full)
  expect run_command("save kitchen job.json").exit_code == 3
  scenarios.set_disk_fault(:ok)
}

// The kitchen's revisions are these rooms, and it has no others.
pub fn expect_revisions(rooms: [Int]) {
  for index, room in rooms {
    patterns = wall_patterns.replace("wall", "room-{room}-wall")
    expect run_command("print kitchen {index + 1}").stdout == "JOB kitchen {index + 1}\n" + patterns
  }

  expect run_command("print kitchen {rooms.size + 1}").exit_code == 2
}

// A file has no revision in its first 64 bytes, and four rooms take less than 2,000.
pub type Spared = Int where 64 <= it < 2000

// The log marks a file that it isn't using with a line of dashes.
pub fn files_in_use() -> List<Text> {
  log_files.filter(file => not journal_file(file).starts_with("\n-"))
}

// A revision is one line of the log.
pub fn is_whole(room: Int) -> Bool {
  files_in_use().any(file => {
    journal_file(file).cut_bytes("room-{room}-").1 is some(rest) and rest.has('\n')
  })
}
