// Jobs that earlier releases saved, and the warning for one that would now be refused.
import geometry/job { Cabinet, Hinged, Job, Name }
import geometry/model { Sketch }
import geometry/plan { unchecked }
import server/scenarios { CommandResult, run_command }
import storage/history { Revision }
import ../main { printed, run_on, with_kitchen, with_tool }
import ./helpers/jobs { study, study_shown, with_fit, with_shelves_at }
import ./helpers/spoiling { append_revision }

// These jobs' folders are just as earlier releases wrote them.
const samples = embed "../samples/"

fn install_sample(name: Str) {
  files = samples.filter(((path, _)) => path.starts_with("{name}.job/"))
  expect not files.is_empty()
  for (path, contents) in files { scenarios.write_file("jobs/{path}", contents) }
}

// The last release before a cabinet had its own thickness saved this job, and showed it so.
const porch_shown = """
  \{
    "settings": \{
      "system_line": 32.0,
      "setback": 37.0,
      "clearance": 5.0,
      "thickness": 19.0,
      "hole_depth": 13.0,
      "hinge_offset": 80.0,
      "cup_inset": 22.5,
      "plate_setback": 37.0,
      "fit": true
    },
    "cabinets": \{
      "wall": \{
        "height": 900.0,
        "depth": 320.0,
        "shelves": [
          \{
            "from": 500.0,
            "to": 550.0
          }
        ],
        "overlay": 16.0,
        "hinges": 3,
        "hinged": "left",
        "shelves_at": [
          450.0
        ]
      }
    }
  }

  """

type Hinges = Size where it <= 5

// The first release saved this job, and put the hinge of its second revision at 336 and not 368.
test "a revision prints as it was planned, though the planner has changed since" with scenarios {
  with_tool(() => {
    install_sample("hall")
    as_bored = """
      JOB hall 2
      PART flap left-side 704.1 300.0
      HOLE plate 37.0 320.0 5.0 13.0
      HOLE plate 37.0 352.0 5.0 13.0
      END 2
      PART flap right-side 704.1 300.0
      END 0
      PART flap left-door 700.1 -
      HOLE cup 22.5 334.0 35.0 13.0
      END 1

      """
    expect run_command("print hall") == printed(as_bored)

    // The same job now has other holes, so saving it again is a change.
    expect run_on("save hall", run_command("show hall").stdout)
      == printed("saved hall revision 3\n")
    expect run_command("print hall 2") == printed(as_bored)
    expect run_command("diff hall 2 3").stdout.lines() == [
      "  PART flap left-side 704.1 300.0",
      "- HOLE plate 37.0 320.0 5.0 13.0",
      "+ HOLE plate 37.0 384.0 5.0 13.0",
      "  PART flap left-door 700.1 -",
      "- HOLE cup 22.5 334.0 35.0 13.0",
      "+ HOLE cup 22.5 366.0 35.0 13.0",
    ]
  })
}

// A release that checked neither the panels nor the overlay saved this job. Revision 1 has a screw
// under the top panel, and revision 2 a door that's taller than its cabinet.
test "a revision prints, shows and compares as it did, whatever the rules now refuse"
    with scenarios {
  with_tool(() => {
    install_sample("utility")
    expect run_command("print utility 1").stdout == """
      JOB utility 1
      PART base left-side 720.0 560.0
      HOLE plate 37.0 32.0 5.0 13.0
      HOLE plate 37.0 64.0 5.0 13.0
      HOLE plate 37.0 672.0 5.0 13.0
      HOLE plate 37.0 704.0 5.0 13.0
      END 4
      PART base right-side 720.0 560.0
      END 0
      PART base left-door 716.0 -
      HOLE cup 22.5 46.0 35.0 13.0
      HOLE cup 22.5 686.0 35.0 13.0
      END 2

      """
    expect run_command("print utility 2").stdout == """
      JOB utility 2
      PART base left-side 720.0 560.0
      HOLE plate 37.0 64.0 5.0 13.0
      HOLE plate 37.0 96.0 5.0 13.0
      HOLE plate 37.0 608.0 5.0 13.0
      HOLE plate 37.0 640.0 5.0 13.0
      END 4
      PART base right-side 720.0 560.0
      END 0
      PART base left-door 1004.0 -
      HOLE cup 22.5 222.0 35.0 13.0
      HOLE cup 22.5 766.0 35.0 13.0
      END 2

      """
    expect run_command("diff utility 1 2").stdout == """
      settings: hinge_offset 40.0 -> 80.0
      cabinet base: overlay 16.0 -> 160.0
        PART base left-side 720.0 560.0
      - HOLE plate 37.0 32.0 5.0 13.0
      - HOLE plate 37.0 672.0 5.0 13.0
      - HOLE plate 37.0 704.0 5.0 13.0
      + HOLE plate 37.0 96.0 5.0 13.0
      + HOLE plate 37.0 608.0 5.0 13.0
      + HOLE plate 37.0 640.0 5.0 13.0
      - PART base left-door 716.0 -
      + PART base left-door 1004.0 -
      - HOLE cup 22.5 46.0 35.0 13.0
      - HOLE cup 22.5 686.0 35.0 13.0
      + HOLE cup 22.5 222.0 35.0 13.0
      + HOLE cup 22.5 766.0 35.0 13.0

      """
    expect run_command("show utility 1").stdout.contains(`"hinge_offset": 40.0`)
    expect run_command("show utility 2").stdout.contains(`"overlay": 160.0`)

    // Neither can be saved again, not even the latest, but the job can go on from them.
    for number in [1, 2] {
      expect run_on("save utility", run_command("show utility {number}").stdout).exit_code == 1
    }

    expect run_command("save utility wall") == printed("saved utility revision 3\n")
  })
}

// The last release before `shelves_at` and `fit` saved `study` as revision 1.
test "an older release's job shows as it did, and is unchanged until fit or shelves_at is set"
    with scenarios {
  with_tool(() => {
    install_sample("study")
    expect run_command("show study") == printed(study_shown)
    expect run_on("save study", study) == printed("study is unchanged from revision 1\n")
    expect run_on("save study", with_shelves_at(study, "[]"))
      == printed("study is unchanged from revision 1\n")

    // None of these moves a hole.
    expect run_on("save study", with_shelves_at(study, "[512, 540]"))
      == printed("saved study revision 2\n")
    expect run_on("save study", with_shelves_at(study, "[540, 512]"))
      == printed("saved study revision 3\n")
    expect run_on("save study", run_command("show study").stdout)
      == printed("study is unchanged from revision 3\n")
    expect run_command("diff study 1 3")
      == printed("cabinet wall: shelves_at [] -> [540.0, 512.0]\n")
    expect run_on("save study", with_fit(with_shelves_at(study, "[540, 512]")))
      == printed("saved study revision 4\n")
    expect run_on("save study", run_command("show study").stdout)
      == printed("study is unchanged from revision 4\n")
  })
}

test "an older release's job is unchanged until a cabinet gives a thickness, even the job's"
    with scenarios {
  with_tool(() => {
    install_sample("porch")
    expect run_command("show porch") == printed(porch_shown)
    expect run_on("save porch", porch_shown) == printed("porch is unchanged from revision 1\n")

    own = porch_shown.replace(`"hinges"`, `"thickness": 19, "hinges"`)
    expect run_on("save porch", own) == printed("saved porch revision 2\n")
    expect run_command("diff porch 1 2") == printed("cabinet wall: thickness unset -> 19.0\n")
    expect run_on("save porch", porch_shown) == printed("saved porch revision 3\n")
    expect run_command("show porch 1") == printed(porch_shown)
  })
}

test "print warns of a revision that would now be refused, and no other command does"
    with scenarios {
  with_tool(() => {
    install_sample("utility")
    for command in ["print utility 2", "print utility"] {
      outcome = run_command(command)
      expect outcome.exit_code == 0
      expect outcome.stderr
        == "boring: warning: cabinet base would now be refused: the overlay 160.0 is more than the thickness 18.0\n"
    }

    expect run_command("print utility 1").stderr
      == "boring: warning: cabinet base would now be refused: the plate screw at x=37.0 y=704.0 on left-side would run into the top panel\n"
    for command in [
      "show utility 2", "history utility", "diff utility 1 2", "save utility wall", "print utility",
    ] {
      outcome = run_command(command)
      expect outcome.exit_code == 0 and outcome.stderr == ""
    }
  })
}

// The last release with no limit on the cup inset saved this job, and printed it so.
test "a revision with too large a cup inset prints as it did, with a warning for each door"
    with scenarios {
  with_tool(() => {
    install_sample("scullery")
    expect run_command("print scullery") == CommandResult {
      stdout: """
        JOB scullery 1
        PART base left-side 720.0 560.0
        HOLE plate 37.0 64.0 5.0 13.0
        HOLE plate 37.0 96.0 5.0 13.0
        HOLE plate 37.0 608.0 5.0 13.0
        HOLE plate 37.0 640.0 5.0 13.0
        END 4
        PART base right-side 720.0 560.0
        END 0
        PART base left-door 716.0 -
        HOLE cup 225.0 78.0 35.0 13.0
        HOLE cup 225.0 622.0 35.0 13.0
        END 2
        PART open left-side 720.0 320.0
        END 0
        PART open right-side 720.0 320.0
        END 0
        PART flap left-side 400.0 320.0
        END 0
        PART flap right-side 400.0 320.0
        HOLE plate 37.0 192.0 5.0 13.0
        HOLE plate 37.0 224.0 5.0 13.0
        END 2
        PART flap right-door 396.0 -
        HOLE cup 225.0 206.0 35.0 13.0
        END 1

        """,
      stderr: """
        boring: warning: cabinet base would now be refused: the cup inset 225.0 is more than 40.0
        boring: warning: cabinet flap would now be refused: the cup inset 225.0 is more than 40.0

        """,
    }
  })
}

test "whatever job was saved, print warns with just the lines that would refuse it today" (
  sketch: Sketch,
  hinges: [Hinges; 2],
  hinged: Hinged,
) with scenarios {
  cabinets = Map.of_pairs<Name, Cabinet>([
    ("first", sketch.cabinet(hinges[0], hinged)),
    ("second", sketch.cabinet(hinges[1], hinged)),
  ])
  saved = Job { settings: sketch.settings(), cabinets }
  with_kitchen(() => {
    append_revision(Revision { number: 2, saved_at: Moment.epoch(), plan: unchecked(saved) })
    refusal = run_on("preview", saved.file_text()).stderr
    expect run_command("print kitchen 2") == CommandResult {
      stdout: "JOB kitchen 2\n",
      stderr: refusal
        .replace("boring: ", "boring: warning: ")
        .replace(" is refused", " would now be refused"),
    }
  })
}
