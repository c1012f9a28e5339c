// A journal that may have lost a revision is refused by every command.
import geometry/job
import geometry/plan
import server/scenarios { run_command }
import storage/history { Revision }
import ../main { failed_with, printed, with_kitchen, with_tool }
import ./helpers/jobs { wall, wall_patterns }
import ./helpers/spoiling {
  Damage, Offset, advice, append_revision, expect_damaged, journal_file, journal_path, log_files,
  save_and_spoil_log, spared_removed_or_emptied, spoil,
}

// After revisions 1 and 2 were saved, either they're both there or the journal is refused.
fn expect_no_silent_loss() {
  if run_command("print kitchen").exit_code != 0 { return expect_damaged() }
  expect run_command("print kitchen 1") == printed("JOB kitchen 1\n" + wall_patterns)
  expect run_command("print kitchen 2")
    == printed("JOB kitchen 2\n" + run_command("preview deeper").stdout)
  expect run_command("save kitchen wall").stdout.ends_with(" revision 3\n")
}

test "damage to the latest revision is reported, and its number isn't used again" with scenarios {
  with_kitchen(() => {
    at = journal_file("revisions.0").find_bytes("wall") else panic("the log names the cabinet")
    spoil("revisions.0", each<Damage>(:flipped(at), :cut(at)))
    for command in ["print kitchen", "save kitchen deeper"] {
      outcome = run_command(command)
      expect outcome.exit_code == 3 and outcome.stdout == ""
    }
  })
}

test "damage at any byte of the log is reported by every command, or else has lost nothing" (
  at: Offset,
) with scenarios {
  with_kitchen(() => {
    _ = run_command("save kitchen deeper")
    reads = ["print kitchen 1", "print kitchen 2", "history kitchen"]
    before = reads.map(command => run_command(command))
    spoil("revisions.0", each<Damage>(:flipped(at), :cut(at)))
    if run_command("print kitchen").exit_code == 0 {
      expect reads.map(command => run_command(command)) == before
      expect run_command("save kitchen wall").stdout == "saved kitchen revision 3\n"
    } else {
      expect_damaged()
    }
  })
}

test "a log whose files are both cut to a few bytes isn't taken for a new job" with scenarios {
  with_kitchen(() => {
    for file in log_files { spoil(file, :cut(1)) }
    expect_damaged()
  })
}

test "a log whose numbers repeat or skip is damaged, though each record is whole" with scenarios {
  with_kitchen(() => {
    stray = Revision {
      number: each(1, 3),
      saved_at: Moment.epoch(),
      plan: plan.plan_job(job.parse(wall)),
    }

    append_revision(stray)
    expect_damaged()
  })
}

test "a journal that has lost a file isn't taken for a job that was never saved" with scenarios {
  with_kitchen(() => {
    spoil("revisions.0", :removed)
    expect run_command("print kitchen")
      == failed_with(3, "job kitchen: a file of its journal is missing")
    expect run_command("save kitchen deeper").exit_code == 3
  })
}

// After a crash, the next save copies the log into its other file.
test "a journal that has been through a crash still notices a lost file" with scenarios {
  set_time_limit(120s)
  with_kitchen(() => {
    simulate(() => { _ = run_command("save kitchen deeper") })
    expect run_command("save kitchen deeper").stdout.ends_with(" revision 2\n")

    // The note isn't synced, so a power cut that came later could change it under the comparison.
    scenarios.power_loss()
    for file in log_files {
      contents = journal_file(file)
      spoil(file, :removed)
      expect_damaged()
      scenarios.write_file(journal_path(file), contents)
    }

    expect run_command("save kitchen wall").stdout == "saved kitchen revision 3\n"
  })
}

test "whichever files are lost or emptied, every command agrees, and no number is used twice"
    with scenarios {
  log = each(spared_removed_or_emptied)
  spare = each(spared_removed_or_emptied)
  note = each(spared_removed_or_emptied)
  with_kitchen(() => {
    _ = run_command("save kitchen deeper")
    spoil("revisions.0", log)
    spoil("revisions.1", spare)
    spoil("revisions.end", note)
    if log is :spared and spare is not :removed {
      expect run_command("print kitchen 1") == printed("JOB kitchen 1\n" + wall_patterns)
      expect run_command("save kitchen wall") == printed("saved kitchen revision 3\n")
    } else {
      expect_damaged()
    }
  })
}

test "a lost revision is noticed, though a power cut left the log's note out of date"
    with scenarios {
  with_kitchen(() => {
    first_note = journal_file("revisions.end")
    expect run_command("save kitchen deeper") == printed("saved kitchen revision 2\n")
    spoil("revisions.end", :replaced(first_note))

    // Each revision of the wall takes some 400 bytes.
    spoil("revisions.0", :cut(500))
    expect_damaged()
  })
}

test "whatever befalls the log's three files, a saved revision is there or its loss is reported" (
  offsets: [Offset; 3],
) with scenarios {
  with_kitchen(() => {
    save_and_spoil_log(offsets)
    expect_no_silent_loss()
  })
}

test "a revision is there or its loss is reported, after a repeated save, a power cut and a cut log"
    with scenarios {
  set_time_limit(120s)
  with_kitchen(() => {
    simulate(() => { _ = run_command("save kitchen deeper") })
    expect run_command("save kitchen deeper").stdout.ends_with(" revision 2\n")
    scenarios.power_loss()
    for file in log_files { spoil(file, :cut(500)) }
    expect_no_silent_loss()
  })
}

test "a damaged note of the last number is reported, and the next save replaces a lost one"
    with scenarios {
  with_kitchen(() => {
    path = journal_path("last-saved")
    scenarios.write_file(path, each("", "x\n", "-1\n", "0\n", "2\n"))
    expect_damaged()

    scenarios.remove_file(path)
    expect run_command("print kitchen") == printed("JOB kitchen 1\n" + wall_patterns)
    expect run_command("save kitchen wall") == printed("kitchen is unchanged from revision 1\n")
    expect scenarios.read_file(path) == "1\n"
  })
}

test "a job of which only last-saved is left has lost its revisions" with scenarios {
  with_tool(() => {
    scenarios.write_file(journal_path("last-saved"), "2\n")
    expect run_command("print kitchen") == failed_with(
      3,
      "job kitchen: revision 2 was saved, but its journal no longer has it. {advice}",
    )
  })
}

test "a note of the last number that can't be read is reported, whatever is left of the log"
    with scenarios {
  with_kitchen(() => {
    _ = run_command("save kitchen deeper")

    // Without revisions.end, the log takes each of these for sound.
    spoil("revisions.end", :removed)
    log = each<Damage>(:spared, :cut(500), :removed)
    spoil("revisions.0", log)
    if log is :removed { spoil("revisions.1", :removed) }

    spoil("last-saved", each<Damage>(:made_a_folder, :made_unreadable))
    path = journal_path("last-saved")
    expect run_command("print kitchen").stderr.starts_with("boring: job kitchen: {path}: ")
    expect_damaged()
  })
}
