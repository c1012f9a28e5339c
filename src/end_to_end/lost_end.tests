// A journal that loses its end keeps each whole revision, even if the cut is within the log's copy
// of itself, which storage/remains.stet describes.
import sim
import server/scenarios { CommandResult, check_concurrent, run_command }
import ../main { Concurrent, failed_with, printed, run_on, with_tool }
import ./helpers/spoiling {
  Damage, advice, expect_damaged, follow_advice, journal_contents, journal_file, log_files, notes,
  remove_notes, spoil,
}
import ./helpers/rooms {
  Spared, expect_revisions, files_in_use, is_whole, room_job, save_on_full_disk, save_room,
}

const example_kitchen: [u8] = embed "../../examples/kitchen.json"

fn save_example(depth: Int) -> CommandResult {
  run_on("save kitchen", example_kitchen.utf8_lossy().replace("560", "{depth}"))
}

// The log had these rooms, of which the first `reported` were confirmed, until it lost its end.
// Returns those that are whole, which have to be the job's revisions once any advice is followed.
fn expect_whole_rooms_kept(rooms: [Int], reported: Int) -> List<Int> {
  whole = rooms.filter(room => is_whole(room))
  refusal = run_command("history kitchen")
  if refusal.exit_code == 3 or whole.size < reported {
    expect refusal.stderr.ends_with("{advice}\n")
    expect follow_advice()
  }

  expect_revisions(whole)
  whole
}

// Leaves the kitchen with rooms 1 and 2 whole, in a copy that was cut in room 3. The log's copies
// go to its two files in turn.
fn cut_copy(copies: Int) {
  for room in 1..=3 { expect save_room(room).exit_code == 0 }
  for room in 4..4 + copies {
    save_on_full_disk(room)
    expect save_room(room).exit_code == 0
  }

  file = log_files[copies % 2]
  spoil(file, :cut(journal_file(file).find_bytes("room-3") else panic("it was copied")))
}

type Trouble = untroubled | full_disk | lost_end(Spared)
type Troubles = List<Trouble> where it.size <= 4

test "a journal that loses its end for a second time still has the revisions that were spared"
    with scenarios {
  with_tool(() => {
    for depth in 561..=564 { expect save_example(depth).exit_code == 0 }
    reads = ["print kitchen 1", "print kitchen 2", "show kitchen 2", "diff kitchen 1 2"]
    before = reads.map(command => run_command(command))
    spoil("revisions.0", :cut(11_000))
    remove_notes()
    expect save_example(564).stdout == "saved kitchen revision 4\n"

    spoil("revisions.1", :cut(8000))
    expect run_command("history kitchen")
      == failed_with(3, "job kitchen: its journal has lost its end. {advice}")
    expect_damaged()

    remove_notes()
    recovered = journal_contents()
    expect reads.map(command => run_command(command)) == before
    expect journal_contents() == recovered
    expect save_example(565) == printed("saved kitchen revision 3\n")
    expect reads.map(command => run_command(command)) == before
  })
}

test "whatever a journal has been through, one that loses its end keeps each whole revision" (
  troubles: Troubles,
  last_loss: Spared,
) with scenarios {
  set_time_limit(120s)
  with_tool(() => {
    expect save_room(0).exit_code == 0
    var rooms: List<Int> = [0]
    for index, trouble in troubles + [Trouble.lost_end(last_loss)] {
      match trouble {
        :untroubled => {}
        :full_disk => save_on_full_disk(index + 1)
        :lost_end(at) => {
          spoil(files_in_use()[0], sim.one_of<Damage>([:cut(at), :zeroed(at)]))
          rooms = expect_whole_rooms_kept(rooms, rooms.size)
        }
      }

      rooms.push(index + 1)
      expect save_room(index + 1).stdout == "saved kitchen revision {rooms.size}\n"
    }

    expect_revisions(rooms)
  })
}

// The full disk makes the interrupted save begin by copying the log, which leaves both files in use
// for a moment.
test "a journal that loses its end after an interrupted save keeps each whole revision"
    with scenarios {
  set_time_limit(120s)
  with_tool(() => {
    for room in 1..=2 { expect save_room(room).exit_code == 0 }
    save_on_full_disk(3)
    simulate(() => { _ = run_command("save kitchen job.json") })
    is_repeated = each(false, true)
    if is_repeated { expect save_room(3).stdout.ends_with(" revision 3\n") }
    scenarios.power_loss()

    spoil(files_in_use().last() else panic("a file is in use"), :cut(600))
    left = expect_whole_rooms_kept([1, 2, 3], if is_repeated { 3 } else { 2 })
    expect save_room(4).stdout == "saved kitchen revision {left.size + 1}\n"
    expect_revisions(left + [4])
  })
}

test "a cut copy is refused until both notes are removed" with scenarios {
  with_tool(() => {
    cut_copy(1)
    spoil(each(notes), :removed)
    expect run_command("history kitchen")
      == failed_with(3, "job kitchen: its journal has lost its end. {advice}")
    expect_damaged()
  })
}

test "a copy that's damaged before its cut, or has lost its first line, is promised nothing"
    with scenarios {
  with_tool(() => {
    cut_copy(1)
    spoil("revisions.1", each<Damage>(:flipped(50), :flipped(200), :flipped(600), :cut(63)))
    if each(false, true) { remove_notes() }
    expect run_command("history kitchen") == failed_with(3, "job kitchen: the journal is damaged")
    expect_damaged()
  })
}

test "whatever fails, the save that mends a cut copy keeps the revisions that were spared"
    with scenarios {
  set_time_limit(120s)
  with_tool(() => {
    cut_copy(each(1, 2))
    remove_notes()
    scenarios.write_file("job.json", room_job(4))
    simulate(() => { _ = run_command("save kitchen job.json") })
    expect_revisions(if run_command("print kitchen 3").exit_code == 0 { [1, 2, 4] } else { [1, 2] })
    expect save_room(4).stdout.ends_with(" revision 3\n")
    scenarios.power_loss()
    expect_revisions([1, 2, 4])
  })
}

test "the save that mends a cut copy takes its turn with other commands" (other: Concurrent)
    with scenarios {
  set_time_limit(120s)
  with_tool(() => {
    cut_copy(1)
    remove_notes()
    reads: List<Text> = ["print kitchen 1", "print kitchen 2", "print kitchen 3", "print kitchen"]
    check_concurrent("save kitchen deeper", other.arguments, reads: reads)
  })
}
