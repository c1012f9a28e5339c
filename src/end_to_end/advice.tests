// Which advice a damaged journal gets, and that a shop which follows it can go on.
import sim
import server/scenarios { run_command }
import ../main { failed_with, printed, with_kitchen, with_tool }
import ./helpers/jobs { wall_patterns }
import ./helpers/spoiling {
  Damage, Offset, advice, expect_damaged, follow_advice, journal_path, log_files,
  save_and_spoil_log, spared_removed_or_emptied, spoil,
}
import ./helpers/rooms { Spared, expect_revisions, is_whole, save_on_full_disk, save_room }

type Garble = List<u8> where not it.any(byte => byte.is_digit())
type Counted = Int where 1 <= it <= 4
type LastSaved = counts(Counted) | garbled(Garble) | removed

test "both refusals of a shortened journal give README.md's advice, and no other" with scenarios {
  with_kitchen(() => {
    _ = run_command("save kitchen deeper")
    expect run_command("save kitchen wall") == printed("saved kitchen revision 3\n")
    spoil("revisions.0", :cut(900))
    expect run_command("history kitchen")
      == failed_with(3, "job kitchen: its journal has lost its end. {advice}")
    expect_damaged()

    spoil("revisions.end", :removed)
    expect run_command("history kitchen") == failed_with(
      3,
      "job kitchen: revision 3 was saved, but its journal no longer has it. {advice}",
    )
    expect_damaged()

    spoil("last-saved", :removed)
    expect run_command("history kitchen").stdout.lines().size == 2
  })
}

test "a shop with no backup can go on without the revisions that it has lost" with scenarios {
  with_kitchen(() => {
    _ = run_command("save kitchen deeper")
    spoil("revisions.0", :cut(500))
    spoil("revisions.end", :removed)
    expect run_command("print kitchen") == failed_with(
      3,
      "job kitchen: revision 2 was saved, but its journal no longer has it. {advice}",
    )

    spoil("last-saved", :removed)
    expect run_command("print kitchen") == printed("JOB kitchen 1\n" + wall_patterns)
    expect run_command("save kitchen deeper").stdout == "saved kitchen revision 2\n"
  })
}

test "a shop whose last-saved is damaged is told to remove it, and has every revision back"
    with scenarios {
  with_tool(() => {
    for room in 1..=3 { expect save_room(room).exit_code == 0 }
    scenarios.write_file(journal_path("last-saved"), each("", "garbled\n"))
    expect run_command("print kitchen") == failed_with(
      3,
      "job kitchen: its file last-saved is damaged, but its log has 3 revisions. "
        + "To go on with those, remove last-saved from jobs/kitchen.job",
    )
    expect_damaged()

    spoil("last-saved", :removed)
    expect_revisions([1, 2, 3])
    expect save_room(4) == printed("saved kitchen revision 4\n")
  })
}

test "a shop that has lost the log's unused file is told to make an empty one" with scenarios {
  with_tool(() => {
    for room in 1..=3 { expect save_room(room).exit_code == 0 }
    spoil("revisions.1", :removed)
    expect run_command("print kitchen") == failed_with(
      3,
      "job kitchen: a file of its journal is missing, but the other has every revision that was "
        + "saved. To go on, make an empty file named revisions.1 in jobs/kitchen.job",
    )
    expect_damaged()

    scenarios.write_file(journal_path("revisions.1"), "")
    expect_revisions([1, 2, 3])
    expect save_room(4) == printed("saved kitchen revision 4\n")
  })
}

test "whatever befalls the log's three files, a shop that does as it's told can go on" (
  cut_at: Offset,
  offsets: [Offset; 3],
) with scenarios {
  with_kitchen(() => {
    // It's a shortened log that a shop can most often go on from.
    save_and_spoil_log(offsets, cut_at)
    if not run_command("history kitchen").stderr.contains("remove") { return }
    expect follow_advice()
    expect run_command("save kitchen deeper").stdout.starts_with("saved kitchen revision ")
    expect run_command("print kitchen").stdout.ends_with(run_command("preview deeper").stdout)
  })
}

test "whatever befalls a journal's files, it gives the advice that keeps each whole revision" (
  is_copied: Bool,
  cut_at: Spared,
  last_saved: LastSaved,
) with scenarios {
  set_time_limit(120s)
  with_tool(() => {
    for room in 1..=2 { expect save_room(room).exit_code == 0 }
    if is_copied { save_on_full_disk(3) }
    expect save_room(3).exit_code == 0
    (in_use, unused) = if is_copied { (1, 0) } else { (0, 1) }

    log = sim.one_of<Damage>([:spared, :cut(cut_at), :removed])
    spare = sim.one_of(spared_removed_or_emptied)
    spoil(log_files[in_use], log)
    whole = [1, 2, 3].filter(room => log is not :removed and is_whole(room))
    spoil(log_files[unused], spare)
    spoil("revisions.end", sim.one_of(spared_removed_or_emptied))
    match last_saved {
      :counts(number) => scenarios.write_file(journal_path("last-saved"), "{number}\n")
      :garbled(contents) => scenarios.write_file(journal_path("last-saved"), contents)
      :removed => spoil("last-saved", :removed)
    }

    refusal = run_command("history kitchen").stderr
    has_all_counted = last_saved is :counts(number) and whole.size >= number
    expect refusal.contains("make an empty file") == (spare is :removed and has_all_counted)
    if last_saved is :garbled(_) and log is :spared and spare is not :removed {
      expect refusal.contains("remove last-saved")
    }

    if refusal.contains("remove last-saved") { expect not whole.is_empty() }

    // A journal with two faults may take two steps.
    if follow_advice() {
      _ = follow_advice()
      expect_revisions(whole)
      expect save_room(4).stdout == "saved kitchen revision {whole.size + 1}\n"
    }
  })
}
