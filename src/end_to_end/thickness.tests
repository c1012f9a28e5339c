// A cabinet's own thickness.
import server/scenarios { run_command }
import ../main { failed_with, preview_base, printed, refused_for, run_on, with_kitchen, with_tool }
import ./helpers/jobs { fitted_job, wall }
import ./helpers/spoiling { journal_contents }

const mixed_boards = """
  \{"cabinets": \{
    "larder": \{"height": 720, "depth": 560, "shelves": [\{"from": 320, "to": 320}], "overlay": 22,
      "hinges": 2, "thickness": 25},
    "base": \{"height": 720, "depth": 560, "shelves": [], "overlay": 16, "hinges": 2},
    "wall": \{"height": 720, "depth": 320, "shelves": [], "overlay": 15, "hinges": 2,
      "hinged": "right", "thickness": 16}
  }}
  """

// A job of three cabinets, of which the first two take the fields that are given.
fn boards(larder: Str, base: Str) -> Text {
  common = `{"height": 720, "shelves": [{"from": 320, "to": 352}], "hinges": 2, `
  cabinets = [
    `"larder": ` + common + `"depth": 560, ` + larder + "}",
    `"base": ` + common + `"depth": 560, ` + base + "}",
    `"wall": ` + common + `"depth": 320, "overlay": 16}`,
  ]
  `{"cabinets": {` + cabinets.join(", ") + "}}"
}

const boards_shown = """
  \{
    "settings": \{
      "system_line": 32.0,
      "setback": 37.0,
      "clearance": 5.0,
      "thickness": 18.0,
      "hole_depth": 13.0,
      "hinge_offset": 80.0,
      "cup_inset": 22.5,
      "plate_setback": 37.0
    },
    "cabinets": \{
      "larder": \{
        "height": 720.0,
        "depth": 560.0,
        "shelves": [
          \{
            "from": 320.0,
            "to": 352.0
          }
        ],
        "overlay": 15.0,
        "hinges": 2,
        "hinged": "left",
        "thickness": 25.0
      },
      "base": \{
        "height": 720.0,
        "depth": 560.0,
        "shelves": [
          \{
            "from": 320.0,
            "to": 352.0
          }
        ],
        "overlay": 16.0,
        "hinges": 2,
        "hinged": "left"
      },
      "wall": \{
        "height": 720.0,
        "depth": 320.0,
        "shelves": [
          \{
            "from": 320.0,
            "to": 352.0
          }
        ],
        "overlay": 16.0,
        "hinges": 2,
        "hinged": "left"
      }
    }
  }

  """

test "each cabinet's doors are cut for its own thickness, or else the job's" with scenarios {
  with_tool(() => {
    expect run_on("preview", mixed_boards) == printed("""
      PART larder left-side 720.0 560.0
      HOLE pin 37.0 320.0 5.0 13.0
      HOLE pin 523.0 320.0 5.0 13.0
      HOLE plate 37.0 64.0 5.0 13.0
      HOLE plate 37.0 96.0 5.0 13.0
      HOLE plate 37.0 608.0 5.0 13.0
      HOLE plate 37.0 640.0 5.0 13.0
      END 6
      PART larder right-side 720.0 560.0
      HOLE pin 37.0 320.0 5.0 13.0
      HOLE pin 523.0 320.0 5.0 13.0
      END 2
      PART larder left-door 714.0 -
      HOLE cup 22.5 77.0 35.0 13.0
      HOLE cup 22.5 621.0 35.0 13.0
      END 2
      PART base left-side 720.0 560.0
      HOLE plate 37.0 64.0 5.0 13.0
      HOLE plate 37.0 96.0 5.0 13.0
      HOLE plate 37.0 608.0 5.0 13.0
      HOLE plate 37.0 640.0 5.0 13.0
      END 4
      PART base right-side 720.0 560.0
      END 0
      PART base left-door 716.0 -
      HOLE cup 22.5 78.0 35.0 13.0
      HOLE cup 22.5 622.0 35.0 13.0
      END 2
      PART wall left-side 720.0 320.0
      END 0
      PART wall right-side 720.0 320.0
      HOLE plate 37.0 64.0 5.0 13.0
      HOLE plate 37.0 96.0 5.0 13.0
      HOLE plate 37.0 608.0 5.0 13.0
      HOLE plate 37.0 640.0 5.0 13.0
      END 4
      PART wall right-door 718.0 -
      HOLE cup 22.5 79.0 35.0 13.0
      HOLE cup 22.5 623.0 35.0 13.0
      END 2

      """)
  })
}

test "a cabinet is refused by its own thickness" with scenarios {
  with_tool(() => {
    expect run_on("preview", mixed_boards.replace(`"overlay": 15`, `"overlay": 17`))
      == failed_with(1, "cabinet wall is refused: the overlay 17.0 is more than the thickness 16.0")

    open = `"height": 720, "shelves": [{"from": 30, "to": 70}], "overlay": 0, "hinges": 0`
    expect preview_base("", open + `, "thickness": 29.5`) == refused_for(
      "the shelf-pin hole at x=37.0 y=32.0 on left-side would run into the bottom panel"
    )
  })
}

test "a board that would be bored through is neither printed, explained nor saved" with scenarios {
  with_kitchen(() => {
    before = journal_contents()
    thin = wall.replace(`"overlay": 16`, `"overlay": 10, "thickness": 12`)
    expect run_on(each("preview", "explain", "save kitchen"), thin) == failed_with(
      1,
      "cabinet wall is refused: the shelf-pin hole at x=37.0 y=192.0 on left-side is 13.0 deep, "
        + "and would go through the thickness 12.0",
    )
    expect journal_contents() == before
  })
}

test "explain lists the levels that each cabinet's own panels are in the way of" with scenarios {
  with_tool(() => {
    open = `"height": 724, "hinges": 0, "shelves": [{"from": 0, "to": 724}]`
    heavy = open + `, "thickness": 29.5`
    light = open + `, "thickness": 16`
    expect run_on("explain", fitted_job([("heavy", heavy), ("plain", open), ("light", light)]))
      == printed("""
        heavy: left out 0.0, 32.0, 704.0
        plain: left out 0.0, 704.0
        light: left out 0.0

        """)
  })
}

test "a cabinet's thickness is saved, compared and shown as it was typed" with scenarios {
  with_tool(() => {
    first = boards(`"overlay": 16`, `"overlay": 16, "thickness": 18`)
    second = boards(`"overlay": 15, "thickness": 25`, `"overlay": 16`)
    expect run_on("save kitchen", first).stdout == "saved kitchen revision 1\n"
    expect run_on("save kitchen", second) == printed("saved kitchen revision 2\n")
    expect run_command("diff kitchen 1 2") == printed("""
      cabinet larder: overlay 16.0 -> 15.0
      cabinet larder: thickness unset -> 25.0
      - PART larder left-door 716.0 -
      + PART larder left-door 700.0 -
      - HOLE cup 22.5 78.0 35.0 13.0
      - HOLE cup 22.5 622.0 35.0 13.0
      + HOLE cup 22.5 70.0 35.0 13.0
      + HOLE cup 22.5 614.0 35.0 13.0
      cabinet base: thickness 18.0 -> unset

      """)
    expect run_command("show kitchen") == printed(boards_shown)
    expect run_on("save kitchen", boards_shown) == printed("kitchen is unchanged from revision 2\n")
  })
}
