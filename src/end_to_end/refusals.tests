// Which cabinets are refused, and in what words. geometry/plan.tests has the finer points.
import server/scenarios { CommandResult, run_command }
import ../main { preview_base, printed, refused_for, run_on, with_tool }
import ./helpers/jobs { base_job, collision }

test "a refused job prints no pattern" with scenarios {
  with_tool(() => {
    expect run_command("preview colliding") == CommandResult { exit_code: 1, stderr: collision }
  })
}

test "a refusal has a line for each cabinet that's at fault" with scenarios {
  with_tool(() => {
    cabinet = `{"height": 400, "depth": 300, "overlay": 16, "hinges": 2, "shelves": [{"from": 180, "to": 230}]}`
    cabinets = [
      `"a": ` + cabinet.replace("230", "400.1"),
      `"b": ` + cabinet.replace("230", "190"),
      `"sound": ` + cabinet,
      `"c": ` + cabinet.replace("300", "79"),
      `"d": ` + cabinet.replace(": 2,", ": 9,"),
    ]
    scenarios.write_file("faulty", `{"cabinets": {` + cabinets.join(", ") + "}}")
    outcome = run_command("preview faulty")
    expect outcome.exit_code == 1 and outcome.stdout == ""
    expect outcome.stderr.lines() == [
      "boring: cabinet a is refused: the shelf range 180.0 to 400.1 runs past the top",
      "boring: cabinet b is refused: the shelf range 180.0 to 190.0 has no grid line",
      "boring: cabinet c is refused: it's too shallow for a front and a back row of pins at this setback",
      "boring: cabinet d is refused: it's too short for that many hinges at this hinge offset",
    ]
  })
}

test "a hole under a panel is refused, and one that's just clear of it is printed" with scenarios {
  with_tool(() => {
    expect preview_base(
      `"hinge_offset": 40`,
      `"height": 720, "overlay": 16, "hinges": 2, "shelves": []`,
    ) == refused_for("the plate screw at x=37.0 y=704.0 on left-side would run into the top panel")
    expect preview_base(
      `"system_line": 20.5`,
      `"height": 720, "overlay": 16, "hinges": 0, "shelves": [{"from": 0, "to": 60}]`,
    )
      == refused_for(
        "the shelf-pin hole at x=37.0 y=20.5 on left-side would run into the bottom panel"
      )

    shelves = `[{"from": 0, "to": 30}, {"from": 300, "to": 329.2}]`
    just_clear = """
      PART base left-side 329.2 560.0
      HOLE pin 37.0 20.6 5.0 13.0
      HOLE pin 37.0 308.6 5.0 13.0
      HOLE pin 523.0 20.6 5.0 13.0
      HOLE pin 523.0 308.6 5.0 13.0
      END 4

      """
    expect preview_base(
      `"system_line": 20.6`,
      `"height": 329.2, "overlay": 160, "hinges": 0, "shelves": ` + shelves,
    ) == printed(just_clear + just_clear.replace("left", "right"))
  })
}

test "an overlay above the thickness is refused, unless a collision is named first" with scenarios {
  with_tool(() => {
    cabinet = `"height": 720, "overlay": 18, "hinges": 2, "shelves": []`
    expect preview_base("", cabinet) == printed("""
      PART base left-side 720.0 560.0
      HOLE plate 37.0 64.0 5.0 13.0
      HOLE plate 37.0 96.0 5.0 13.0
      HOLE plate 37.0 608.0 5.0 13.0
      HOLE plate 37.0 640.0 5.0 13.0
      END 4
      PART base right-side 720.0 560.0
      END 0
      PART base left-door 720.0 -
      HOLE cup 22.5 80.0 35.0 13.0
      HOLE cup 22.5 624.0 35.0 13.0
      END 2

      """)
    expect preview_base("", cabinet.replace("18", "18.1"))
      == refused_for("the overlay 18.1 is more than the thickness 18.0")

    colliding =
      preview_base("", cabinet.replace("18", "160").replace("[]", `[{"from": 630, "to": 720}]`))
    expect colliding.exit_code == 1 and colliding.stdout == ""
    expect colliding.stderr.lines() == [
      "boring: cabinet base is refused: the plate screw at x=37.0 y=640.0 on left-side is closer than 5.0 mm to the shelf-pin hole at x=37.0 y=640.0 on left-side",
      "boring: cabinet base is refused: the hinge cup at x=22.5 y=766.0 on left-door is closer than 5.0 mm to the shelf-pin hole at x=37.0 y=640.0 on left-side",
    ]
  })
}

test "a cup inset above 40 is refused, if the cabinet has a door and no other fault"
    with scenarios {
  with_tool(() => {
    cabinet = `"height": 720, "shelves": [{"from": 320, "to": 330}], "overlay": 16, "hinges": 2`
    expect preview_base(`"cup_inset": 225`, cabinet)
      == refused_for("the cup inset 225.0 is more than 40.0")
    expect preview_base(`"cup_inset": 40.1`, cabinet)
      == refused_for("the cup inset 40.1 is more than 40.0")
    expect run_on("save kitchen", base_job(`"cup_inset": 40.1`, cabinet))
      == refused_for("the cup inset 40.1 is more than 40.0")
    expect preview_base(`"cup_inset": 225`, cabinet.replace("16", "19"))
      == refused_for("the overlay 19.0 is more than the thickness 18.0")

    expect preview_base(`"cup_inset": 40`, cabinet) == printed("""
      PART base left-side 720.0 560.0
      HOLE pin 37.0 320.0 5.0 13.0
      HOLE pin 523.0 320.0 5.0 13.0
      HOLE plate 37.0 64.0 5.0 13.0
      HOLE plate 37.0 96.0 5.0 13.0
      HOLE plate 37.0 608.0 5.0 13.0
      HOLE plate 37.0 640.0 5.0 13.0
      END 6
      PART base right-side 720.0 560.0
      HOLE pin 37.0 320.0 5.0 13.0
      HOLE pin 523.0 320.0 5.0 13.0
      END 2
      PART base left-door 716.0 -
      HOLE cup 40.0 78.0 35.0 13.0
      HOLE cup 40.0 622.0 35.0 13.0
      END 2

      """)
    expect preview_base(`"cup_inset": 225`, cabinet.replace(`"hinges": 2`, `"hinges": 0`))
      == printed("""
        PART base left-side 720.0 560.0
        HOLE pin 37.0 320.0 5.0 13.0
        HOLE pin 523.0 320.0 5.0 13.0
        END 2
        PART base right-side 720.0 560.0
        HOLE pin 37.0 320.0 5.0 13.0
        HOLE pin 523.0 320.0 5.0 13.0
        END 2

        """)
  })
}
