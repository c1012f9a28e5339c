// These tests run the real main on a simulated machine.
import sim
import server/scenarios { CommandResult, check_concurrent, run_command, start_command }
import ./end_to_end/helpers/jobs { base_job, wall, wall_patterns }
import ./end_to_end/helpers/spoiling {
  Damage, Offset, advice, expect_damaged, follow_advice, journal_contents, journal_file,
  journal_path, log_files, notes, remove_notes, save_and_spoil_log, spared_removed_or_emptied,
  spoil,
}
import ./end_to_end/helpers/rooms {
  Spared, expect_revisions, files_in_use, is_whole, room_job, save_on_full_disk, save_room,
}

// Runs a test's commands on a machine that starts with these job files.
pub fn with_tool(scene: fn()) {
  colliding = wall.replace("230", "290")
  deeper = wall.replace("300.5", "350")
  files: List<(Str, [u8])> = [("wall", wall), ("deeper", deeper), ("colliding", colliding)]
  scenarios.run(main, autostart: false, files: files, scene)
}

// The same, after "wall" has been saved as revision 1 of the job "kitchen".
pub fn with_kitchen(scene: fn()) {
  with_tool(() => {
    expect run_command("save kitchen wall").stdout == "saved kitchen revision 1\n"
    scene()
  })
}

// Runs a command on a job file that has this text.
pub fn run_on(command: Str, source: Str) -> CommandResult {
  scenarios.write_file("job.json", source)
  run_command("{command} job.json")
}

pub fn printed(text: Str) -> CommandResult { CommandResult { stdout: text } }

pub fn failed_with(exit_code: Int, message: Str) -> CommandResult {
  CommandResult { exit_code, stderr: "boring: {message}\n" }
}

pub fn preview_base(settings: Str, cabinet: Str) -> CommandResult {
  run_on("preview", base_job(settings, cabinet))
}

pub fn refused_for(reason: Str) -> CommandResult {
  failed_with(1, "cabinet base is refused: {reason}")
}

// Commands for a test to run at the same time as another.
pub table Concurrent | arguments: Str {
  save_deeper        | "save kitchen deeper"
  save_wall          | "save kitchen wall"
  start_pantry       | "save pantry wall"
  print_kitchen      | "print kitchen"
  print_pantry       | "print pantry"
}

test "a job file that can't be read is reported" with scenarios {
  with_tool(() => {
    expect run_command("preview absent") == failed_with(2, "absent: no such file or folder")
    scenarios.write_file("typo", wall.replace("400", "400.25"))
    expect run_command("preview typo")
      == failed_with(2, "typo: cabinets.wall.height: must have at most 1 digits after the point")
  })
}

test "a reader that goes away ends the tool with 141" with scenarios {
  with_tool(() => {
    process = start_command("preview wall")
    process.close_output()
    expect process.wait_for_exit(1m) == 141
  })
}

test "both refusals of a shortened journal give README.md's advice, and no other" with scenarios {
  with_kitchen(() => {
    _ = run_command("save kitchen deeper")
    expect run_command("save kitchen wall") == printed("saved kitchen revision 3\n")
    spoil("revisions.0", :cut(900))
    expect run_command("history kitchen")
      == failed_with(3, "job kitchen: its journal has lost its end. {advice}")
    expect_damaged()

    spoil("revisions.end", :removed)
    expect run_command("history kitchen") == failed_with(
      3,
      "job kitchen: revision 3 was saved, but its journal no longer has it. {advice}",
    )
    expect_damaged()

    spoil("last-saved", :removed)
    expect run_command("history kitchen").stdout.lines().size == 2
  })
}

test "a shop with no backup can go on without the revisions that it has lost" with scenarios {
  with_kitchen(() => {
    _ = run_command("save kitchen deeper")
    spoil("revisions.0", :cut(500))
    spoil("revisions.end", :removed)
    expect run_command("print kitchen") == failed_with(
      3,
      "job kitchen: revision 2 was saved, but its journal no longer has it. {advice}",
    )

    spoil("last-saved", :removed)
    expect run_command("print kitchen") == printed("JOB kitchen 1\n" + wall_patterns)
    expect run_command("save kitchen deeper").stdout == "saved kitchen revision 2\n"
  })
}

test "whatever befalls the log's three files, a shop that does as it's told can go on" (
  cut_at: Offset,
  offsets: [Offset; 3],
) with scenarios {
  with_kitchen(() => {
    // It's a shortened log that a shop can most often go on from.
    save_and_spoil_log(offsets, cut_at)
    if not run_command("history kitchen").stderr.contains("remove") { return }
    expect follow_advice()
    expect run_command("save kitchen deeper").stdout.starts_with("saved kitchen revision ")
    expect run_command("print kitchen").stdout.ends_with(run_command("preview deeper").stdout)
  })
}

const example_kitchen: [u8] = embed "../examples/kitchen.json"

fn save_example(depth: Int) -> CommandResult {
  run_on("save kitchen", example_kitchen.utf8_lossy().replace("560", "{depth}"))
}

test "a journal that loses its end for a second time still has the revisions that were spared"
    with scenarios {
  with_tool(() => {
    for depth in 561..=564 { expect save_example(depth).exit_code == 0 }
    reads = ["print kitchen 1", "print kitchen 2", "show kitchen 2", "diff kitchen 1 2"]
    before = reads.map(command => run_command(command))
    spoil("revisions.0", :cut(11_000))
    remove_notes()
    expect save_example(564).stdout == "saved kitchen revision 4\n"

    spoil("revisions.1", :cut(8000))
    expect run_command("history kitchen")
      == failed_with(3, "job kitchen: its journal has lost its end. {advice}")
    expect_damaged()

    remove_notes()
    recovered = journal_contents()
    expect reads.map(command => run_command(command)) == before
    expect journal_contents() == recovered
    expect save_example(565) == printed("saved kitchen revision 3\n")
    expect reads.map(command => run_command(command)) == before
  })
}

// The log had these rooms, of which the first `reported` were confirmed, until it lost its end.
// Returns those that are whole, which have to be the job's revisions once any advice is followed.
fn expect_whole_rooms_kept(rooms: [Int], reported: Int) -> List<Int> {
  whole = rooms.filter(room => is_whole(room))
  refusal = run_command("history kitchen")
  if refusal.exit_code == 3 or whole.size < reported {
    expect refusal.stderr.ends_with("{advice}\n")
    expect follow_advice()
  }

  expect_revisions(whole)
  whole
}

type Trouble = untroubled | full_disk | lost_end(Spared)
type Troubles = List<Trouble> where it.size <= 4

test "whatever a journal has been through, one that loses its end keeps each whole revision" (
  troubles: Troubles,
  last_loss: Spared,
) with scenarios {
  set_time_limit(120s)
  with_tool(() => {
    expect save_room(0).exit_code == 0
    var rooms: List<Int> = [0]
    for index, trouble in troubles + [Trouble.lost_end(last_loss)] {
      match trouble {
        :untroubled => {}
        :full_disk => save_on_full_disk(index + 1)
        :lost_end(at) => {
          spoil(files_in_use()[0], sim.one_of<Damage>([:cut(at), :zeroed(at)]))
          rooms = expect_whole_rooms_kept(rooms, rooms.size)
        }
      }

      rooms.push(index + 1)
      expect save_room(index + 1).stdout == "saved kitchen revision {rooms.size}\n"
    }

    expect_revisions(rooms)
  })
}

// The full disk makes the interrupted save begin by copying the log, which leaves both files in use
// for a moment.
test "and so does one whose save was interrupted at any step, and perhaps repeated" with scenarios {
  set_time_limit(120s)
  with_tool(() => {
    for room in 1..=2 { expect save_room(room).exit_code == 0 }
    save_on_full_disk(3)
    simulate(() => { _ = run_command("save kitchen job.json") })
    is_repeated = each(false, true)
    if is_repeated { expect save_room(3).stdout.ends_with(" revision 3\n") }
    scenarios.power_loss()

    spoil(files_in_use().last() else panic("a file is in use"), :cut(600))
    left = expect_whole_rooms_kept([1, 2, 3], if is_repeated { 3 } else { 2 })
    expect save_room(4).stdout == "saved kitchen revision {left.size + 1}\n"
    expect_revisions(left + [4])
  })
}

// Leaves the kitchen with rooms 1 and 2 whole, in a copy that was cut in room 3. The log's copies
// go to its two files in turn.
fn cut_copy(copies: Int) {
  for room in 1..=3 { expect save_room(room).exit_code == 0 }
  for room in 4..4 + copies {
    save_on_full_disk(room)
    expect save_room(room).exit_code == 0
  }

  file = log_files[copies % 2]
  spoil(file, :cut(journal_file(file).find_bytes("room-3") else panic("it was copied")))
}

test "whatever fails, the save that mends a cut copy keeps the revisions that were spared"
    with scenarios {
  set_time_limit(120s)
  with_tool(() => {
    cut_copy(each(1, 2))
    remove_notes()
    scenarios.write_file("job.json", room_job(4))
    simulate(() => { _ = run_command("save kitchen job.json") })
    expect_revisions(if run_command("print kitchen 3").exit_code == 0 { [1, 2, 4] } else { [1, 2] })
    expect save_room(4).stdout.ends_with(" revision 3\n")
    scenarios.power_loss()
    expect_revisions([1, 2, 4])
  })
}

test "it takes its turn with other commands" (other: Concurrent) with scenarios {
  set_time_limit(120s)
  with_tool(() => {
    cut_copy(1)
    remove_notes()
    reads: List<Text> = ["print kitchen 1", "print kitchen 2", "print kitchen 3", "print kitchen"]
    check_concurrent("save kitchen deeper", other.arguments, reads: reads)
  })
}

test "a cut copy is refused until both notes are removed" with scenarios {
  with_tool(() => {
    cut_copy(1)
    spoil(each(notes), :removed)
    expect run_command("history kitchen")
      == failed_with(3, "job kitchen: its journal has lost its end. {advice}")
    expect_damaged()
  })
}

test "a copy that's damaged before its cut, or has lost its first line, is promised nothing"
    with scenarios {
  with_tool(() => {
    cut_copy(1)
    spoil("revisions.1", each<Damage>(:flipped(50), :flipped(200), :flipped(600), :cut(63)))
    if each(false, true) { remove_notes() }
    expect run_command("history kitchen") == failed_with(3, "job kitchen: the journal is damaged")
    expect_damaged()
  })
}

test "a shop whose last-saved is damaged is told to remove it, and has every revision back"
    with scenarios {
  with_tool(() => {
    for room in 1..=3 { expect save_room(room).exit_code == 0 }
    scenarios.write_file(journal_path("last-saved"), each("", "garbled\n"))
    expect run_command("print kitchen") == failed_with(
      3,
      "job kitchen: its file last-saved is damaged, but its log has 3 revisions. "
        + "To go on with those, remove last-saved from jobs/kitchen.job",
    )
    expect_damaged()

    spoil("last-saved", :removed)
    expect_revisions([1, 2, 3])
    expect save_room(4) == printed("saved kitchen revision 4\n")
  })
}

test "one that has lost the log's unused file is told to make an empty one" with scenarios {
  with_tool(() => {
    for room in 1..=3 { expect save_room(room).exit_code == 0 }
    spoil("revisions.1", :removed)
    expect run_command("print kitchen") == failed_with(
      3,
      "job kitchen: a file of its journal is missing, but the other has every revision that was "
        + "saved. To go on, make an empty file named revisions.1 in jobs/kitchen.job",
    )
    expect_damaged()

    scenarios.write_file(journal_path("revisions.1"), "")
    expect_revisions([1, 2, 3])
    expect save_room(4) == printed("saved kitchen revision 4\n")
  })
}

type Garble = List<u8> where not it.any(byte => byte.is_digit())
type Counted = Int where 1 <= it <= 4
type LastSaved = counts(Counted) | garbled(Garble) | removed

test "whatever befalls a journal's files, it gives the advice that keeps each whole revision" (
  is_copied: Bool,
  cut_at: Spared,
  last_saved: LastSaved,
) with scenarios {
  set_time_limit(120s)
  with_tool(() => {
    for room in 1..=2 { expect save_room(room).exit_code == 0 }
    if is_copied { save_on_full_disk(3) }
    expect save_room(3).exit_code == 0
    (in_use, unused) = if is_copied { (1, 0) } else { (0, 1) }

    log = sim.one_of<Damage>([:spared, :cut(cut_at), :removed])
    spare = sim.one_of(spared_removed_or_emptied)
    spoil(log_files[in_use], log)
    whole = [1, 2, 3].filter(room => log is not :removed and is_whole(room))
    spoil(log_files[unused], spare)
    spoil("revisions.end", sim.one_of(spared_removed_or_emptied))
    match last_saved {
      :counts(number) => scenarios.write_file(journal_path("last-saved"), "{number}\n")
      :garbled(contents) => scenarios.write_file(journal_path("last-saved"), contents)
      :removed => spoil("last-saved", :removed)
    }

    refusal = run_command("history kitchen").stderr
    has_all_counted = last_saved is :counts(number) and whole.size >= number
    expect refusal.contains("make an empty file") == (spare is :removed and has_all_counted)
    if last_saved is :garbled(_) and log is :spared and spare is not :removed {
      expect refusal.contains("remove last-saved")
    }

    if refusal.contains("remove last-saved") { expect not whole.is_empty() }

    // A journal with two faults may take two steps.
    if follow_advice() {
      _ = follow_advice()
      expect_revisions(whole)
      expect save_room(4).stdout == "saved kitchen revision {whole.size + 1}\n"
    }
  })
}
