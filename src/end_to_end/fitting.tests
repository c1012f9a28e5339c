// The setting `fit`, a cabinet's `shelves_at`, and what `explain` says of them.
import server/scenarios { run_command }
import ../main { failed_with, printed, run_on, with_kitchen, with_tool }
import ./helpers/jobs { fitted_job, wall, with_shelves_at }
import ./helpers/spoiling { journal_contents }

const example: Str = embed "../../examples/fitted.json"

test "with fit, a range makes way for a hinge, on both sides" with scenarios {
  with_tool(() => {
    cabinet = `"height": 900, "hinges": 3, "shelves": [{"from": 400, "to": 530}]`
    expect run_on("preview", fitted_job([("wall", cabinet)])) == printed("""
      PART wall left-side 900.0 320.0
      HOLE pin 37.0 416.0 5.0 13.0
      HOLE pin 37.0 512.0 5.0 13.0
      HOLE pin 283.0 416.0 5.0 13.0
      HOLE pin 283.0 512.0 5.0 13.0
      HOLE plate 37.0 64.0 5.0 13.0
      HOLE plate 37.0 96.0 5.0 13.0
      HOLE plate 37.0 448.0 5.0 13.0
      HOLE plate 37.0 480.0 5.0 13.0
      HOLE plate 37.0 800.0 5.0 13.0
      HOLE plate 37.0 832.0 5.0 13.0
      END 10
      PART wall right-side 900.0 320.0
      HOLE pin 37.0 416.0 5.0 13.0
      HOLE pin 37.0 512.0 5.0 13.0
      HOLE pin 283.0 416.0 5.0 13.0
      HOLE pin 283.0 512.0 5.0 13.0
      END 4
      PART wall left-door 896.0 -
      HOLE cup 22.5 78.0 35.0 13.0
      HOLE cup 22.5 462.0 35.0 13.0
      HOLE cup 22.5 814.0 35.0 13.0
      END 3

      """)
  })
}

test "what can't be fitted is refused" with scenarios {
  with_tool(() => {
    command = each("preview", "explain")
    low_shelf =
      `"height": 720, "hinges": 2, "shelves": [{"from": 0, "to": 720}], "shelves_at": [100]`
    outcome = run_on(command, fitted_job([("base", low_shelf)]))
    expect outcome.exit_code == 1 and outcome.stdout == ""
    expect outcome.stderr.lines() == [
      "boring: cabinet base is refused: the plate screw at x=37.0 y=96.0 on left-side is closer than 5.0 mm to the shelf-pin hole at x=37.0 y=96.0 on left-side",
      "boring: cabinet base is refused: the hinge cup at x=22.5 y=78.0 on left-door is closer than 5.0 mm to the shelf-pin hole at x=37.0 y=96.0 on left-side",
    ]

    shelves = `[{"from": 150, "to": 300}, {"from": 440, "to": 490}]`
    emptied = fitted_job([("wall", `"height": 900, "hinges": 3, "shelves": ` + shelves)])
    expect run_on(command, emptied)
      == failed_with(1, "cabinet wall is refused: the shelf range 440.0 to 490.0 has no level left")
  })
}

test "explain tells each cabinet's shelves, hinges and lost levels" with scenarios {
  with_tool(() => {
    cabinets: List<(Str, Str)> = [
      (
        "wall",
        `"height": 900, "hinges": 3, "shelves": [{"from": 0, "to": 900}], "shelves_at": [450]`,
      ),
      (
        "plain",
        `"height": 720, "hinges": 2, "shelves": [{"from": 150, "to": 570}], "shelves_at": [320]`,
      ),
      ("tie", `"height": 900, "hinges": 3, "shelves": [], "shelves_at": [480, 464]`),
      (
        "pantry",
        `"height": 2100, "hinges": 4, "hinged": "both", `
          + `"shelves": [{"from": 600, "to": 800}, {"from": 700, "to": 1400}], `
          + `"shelves_at": [672, 704, 736, 768, 1376, 1344, 1312]`,
      ),
    ]
    expect run_on("explain", fitted_job(cabinets)) == printed("""
      wall: shelf 450.0 is bored at 448.0
      wall: hinge 2 moved from 464.0 to 496.0
      wall: left out 0.0, 64.0, 96.0, 480.0, 512.0, 800.0, 832.0, 896.0
      tie: shelf 464.0 is bored at 448.0
      tie: hinge 2 moved from 464.0 to 400.0
      pantry: hinge 2 moved from 720.0 to 624.0
      pantry: hinge 3 moved from 1360.0 to 1424.0
      pantry: left out 608.0, 640.0

      """)
  })
}

test "explain prints what README.md shows for its example" with scenarios {
  with_tool(() => {
    expect run_on("explain", example) == printed("""
      wall: shelf 450.0 is bored at 448.0
      wall: hinge 2 moved from 464.0 to 496.0
      wall: left out 480.0, 512.0

      """)
  })
}

test "without fit, explain tells only of shelves, as typed, and it saves nothing" with scenarios {
  with_kitchen(() => {
    before = journal_contents()
    expect run_command("explain wall") == printed("")
    scenarios.write_file("asked", with_shelves_at(wall, "[230, 192, 150.5, 230]"))
    expect run_command("explain asked") == printed("""
      wall: shelf 230.0 is bored at 224.0
      wall: shelf 150.5 is bored at 160.0
      wall: shelf 230.0 is bored at 224.0

      """)
    expect journal_contents() == before
  })
}

test "explain fails just as preview does" with scenarios {
  with_tool(() => {
    scenarios.write_file("typo", with_shelves_at(wall, "[200.25]"))
    file = each("colliding", "absent", "typo")
    expect run_command("explain {file}") == run_command("preview {file}")
    expect run_command("explain {file}").exit_code != 0
  })
}
