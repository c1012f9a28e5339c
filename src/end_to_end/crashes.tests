// No revision is lost or half saved, whether a save is killed, its disk fails or another command
// runs at the same time.
import server/scenarios { check_all_or_nothing, check_concurrent, run_command }
import ../main { Concurrent, failed_with, printed, with_kitchen, with_tool }
import ./helpers/jobs { wall_patterns }
import ./helpers/spoiling { journal_contents, spoil }

// The log's note of its own length holds no revision, and the log doesn't promise to keep it.
const length_note: List<Text> = ["jobs/kitchen.job/revisions.end"]

test "whatever fails, a job's first revision is saved whole or not at all" with scenarios {
  set_time_limit(120s)
  with_tool(
    () => check_all_or_nothing(
      "save kitchen wall",
      reads: ["print kitchen"],
      ignored_files: length_note,
    )
  )
}

test "whatever fails, a later revision is saved whole or not at all, and the one before it stays"
    with scenarios {
  set_time_limit(120s)
  with_kitchen(() => {
    check_all_or_nothing(
      "save kitchen deeper",
      reads: ["print kitchen 1", "print kitchen"],
      ignored_files: length_note,
    )
  })
}

test "what a failed first save leaves behind is never taken for damage" with scenarios {
  set_time_limit(120s)
  with_tool(() => {
    simulate(() => { _ = run_command("save kitchen wall") })
    seen = run_command("print kitchen")
    if seen.exit_code == 0 {
      expect seen.stdout == "JOB kitchen 1\n" + wall_patterns
    } else {
      expect seen == failed_with(2, "there's no job named kitchen")
    }

    expect run_command("save kitchen wall").stdout.ends_with(" revision 1\n")
  })
}

test "a revision that has been printed outlasts a power cut, even if its save failed"
    with scenarios {
  set_time_limit(120s)
  with_kitchen(() => {
    simulate(() => { _ = run_command("save kitchen deeper") })
    seen = run_command("print kitchen")
    expect seen.exit_code == 0
    scenarios.power_loss()
    expect run_command("print kitchen").stdout == seen.stdout
  })
}

test "a full disk refuses a save, which uses no number" with scenarios {
  with_kitchen(() => {
    scenarios.set_disk_fault(:full)
    expect run_command("save kitchen deeper").exit_code == 3
    expect run_command("print kitchen").stdout == "JOB kitchen 1\n" + wall_patterns
    scenarios.set_disk_fault(:ok)
    expect run_command("save kitchen deeper").stdout == "saved kitchen revision 2\n"
  })
}

test "printing writes nothing, even for a revision that last-saved doesn't count" with scenarios {
  with_kitchen(() => {
    spoil("last-saved", :removed)
    before = journal_contents()
    expect run_command("print kitchen") == printed("JOB kitchen 1\n" + wall_patterns)
    expect journal_contents() == before
  })
}

test "two commands at once act as if one ran after the other" (
  first: Concurrent,
  second: Concurrent,
) with scenarios {
  set_time_limit(120s)
  reads: List<Text> = ["print kitchen 1", "print kitchen 2", "print kitchen", "print pantry"]
  with_kitchen(() => check_concurrent(first.arguments, second.arguments, reads: reads))
}
