// How revisions are numbered, printed, shown, listed and compared.
import server/scenarios { CommandResult, run_command }
import ../main { failed_with, printed, run_on, with_kitchen, with_tool }
import ./helpers/jobs { collision, study, study_shown, wall_patterns, with_fit, with_shelves_at }

test "each change is a new revision, and the earlier ones print as they did" with scenarios {
  with_kitchen(() => {
    expect run_command("save kitchen deeper") == printed("saved kitchen revision 2\n")
    expect run_command("save kitchen deeper") == printed("kitchen is unchanged from revision 2\n")
    expect run_command("print kitchen 1") == printed("JOB kitchen 1\n" + wall_patterns)
    expect run_command("print kitchen")
      == printed("JOB kitchen 2\n" + run_command("preview deeper").stdout)
  })
}

test "a refused job isn't saved, and uses no number" with scenarios {
  with_kitchen(() => {
    expect run_command("save kitchen colliding")
      == CommandResult { exit_code: 1, stderr: collision }
    expect run_command("save kitchen deeper") == printed("saved kitchen revision 2\n")
  })
}

test "a revision's job file can be saved again, to go back to it" with scenarios {
  with_kitchen(() => {
    _ = run_command("save kitchen deeper")
    shown = run_command("show kitchen 1").stdout
    expect shown.contains(`"depth": 300.5`) and shown.contains(`"clearance": 5.0`)
    expect run_on("save kitchen", shown) == printed("saved kitchen revision 3\n")
    expect run_command("print kitchen 3") == printed("JOB kitchen 3\n" + wall_patterns)
  })
}

test "each job and each data folder has its own numbers" with scenarios {
  with_kitchen(() => {
    expect run_command("save pantry deeper").stdout == "saved pantry revision 1\n"
    expect run_command("--data old save kitchen deeper").stdout == "saved kitchen revision 1\n"
    expect run_command("print kitchen") == printed("JOB kitchen 1\n" + wall_patterns)
  })
}

test "a job or a revision that isn't there is reported" with scenarios {
  with_kitchen(() => {
    expect run_command("print pantry") == failed_with(2, "there's no job named pantry")
    expect run_command("print kitchen 2") == failed_with(2, "job kitchen has only 1 revision")
    expect run_command("print kitchen 0").exit_code == 2
    expect run_command("save ../kitchen wall").exit_code == 2
  })
}

test "history lists each revision, with when it was saved" with scenarios {
  with_kitchen(() => {
    scenarios.move_clock(24h)
    _ = run_command("save kitchen deeper")
    expect run_command("history kitchen").stdout.lines() == [
      "1  2027-03-01 09:00 UTC  1 cabinet, 14 holes",
      "2  2027-03-02 09:00 UTC  1 cabinet, 14 holes",
    ]
    expect run_command("history pantry") == failed_with(2, "there's no job named pantry")
  })
}

test "diff compares any two revisions, in either direction" with scenarios {
  with_kitchen(() => {
    _ = run_command("save kitchen deeper")
    expect run_command("diff kitchen 1 2").stdout
      .starts_with("cabinet wall: depth 300.5 -> 350.0\n")
    expect run_command("diff kitchen 2 1").stdout.contains("\n- HOLE pin 313.0 192.0 5.0 13.0\n")
    expect run_command("diff kitchen 2 2") == printed("")
    expect run_command("diff kitchen 1 3") == failed_with(2, "job kitchen has only 2 revisions")
  })
}

test "a diff names fit and shelves_at, and shows the holes that fitting changed" with scenarios {
  with_tool(() => {
    expect run_on("save study", study).stdout == "saved study revision 1\n"
    expect run_on("save study", with_fit(with_shelves_at(study, "[450]")))
      == printed("saved study revision 2\n")
    expect run_command("diff study 1 2") == printed("""
      settings: fit false -> true
      cabinet wall: shelves_at [] -> [450.0]
        PART wall left-side 900.0 320.0
      - HOLE pin 37.0 512.0 5.0 13.0
      - HOLE pin 283.0 512.0 5.0 13.0
      - HOLE plate 37.0 448.0 5.0 13.0
      + HOLE pin 37.0 448.0 5.0 13.0
      + HOLE pin 283.0 448.0 5.0 13.0
      + HOLE plate 37.0 512.0 5.0 13.0
        PART wall right-side 900.0 320.0
      - HOLE pin 37.0 512.0 5.0 13.0
      - HOLE pin 283.0 512.0 5.0 13.0
      + HOLE pin 37.0 448.0 5.0 13.0
      + HOLE pin 283.0 448.0 5.0 13.0
        PART wall left-door 896.0 -
      - HOLE cup 22.5 462.0 35.0 13.0
      + HOLE cup 22.5 494.0 35.0 13.0

      """)
    expect run_command("show study 1") == printed(study_shown)
  })
}
