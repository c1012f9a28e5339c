import ./job { Hinged, ShelfRange }
import ./model { Fault, Sketch }

const base = Cabinet {
  height: 720,
  depth: 560,
  shelves: [ShelfRange { from: 200, to: 520 }],
  overlay: 16,
  hinges: 2,
}

fn verdict(cabinet: Cabinet, settings: Settings = Settings {}) -> Text {
  _ = plan_cabinet(settings, cabinet) catch refusal { return refusal.reasons().join("\n") }
  "accepted"
}

test "a hole that reaches an edge of its part is refused" {
  expect verdict(Cabinet { ..base, shelves: [ShelfRange { from: 0, to: 20 }] })
    == "the shelf-pin hole at x=37.0 y=0.0 on left-side would break the part's edge"
  expect verdict(base, Settings { plate_setback: 557.5 })
    == "the plate screw at x=557.5 y=64.0 on left-side would break the part's edge"
  expect verdict(base, Settings { cup_inset: 17.5 })
    == "the hinge cup at x=17.5 y=78.0 on left-door would break the part's edge"
  expect verdict(base, Settings { plate_setback: 557.4, cup_inset: 17.6 }) == "accepted"
}

test "a hinge in a pin row is refused, and each line names both holes" {
  expect verdict(Cabinet { ..base, hinges: 3, hinged: :right }) == """
    the plate screw at x=37.0 y=352.0 on right-side is closer than 5.0 mm to the shelf-pin hole at x=37.0 y=352.0 on right-side
    the plate screw at x=37.0 y=384.0 on right-side is closer than 5.0 mm to the shelf-pin hole at x=37.0 y=384.0 on right-side
    the hinge cup at x=22.5 y=366.0 on right-door is closer than 5.0 mm to the shelf-pin hole at x=37.0 y=352.0 on right-side
    """
}

test "a hinge in a pin row is named, though another hole is off its part's edge" {
  whole_height = Cabinet { ..base, shelves: [ShelfRange { from: 0, to: 720 }] }
  reasons = verdict(whole_height).lines()
  expect reasons.size == 6
  expect reasons[4]
    == "the hinge cup at x=22.5 y=78.0 on left-door is closer than 5.0 mm to the shelf-pin hole at x=37.0 y=64.0 on left-side"
}

test "shelves can go above and below a middle hinge" {
  shelves: List<ShelfRange> = [ShelfRange { from: 128, to: 320 }, ShelfRange { from: 416, to: 576 }]
  expect verdict(Cabinet { ..base, hinges: 3, shelves }) == "accepted"
}

// The lowest hinge is at 80, with its upper screw at 96.
const low_pin = Cabinet { ..base, shelves: [ShelfRange { from: 128, to: 128 }] }

test "a screw may be exactly the clearance from a pin hole, edge to edge" {
  expect verdict(low_pin, Settings { clearance: 27 }) == "accepted"
  expect verdict(low_pin, Settings { clearance: 27.1 })
    == "the plate screw at x=37.0 y=96.0 on left-side is closer than 27.1 mm to the shelf-pin hole at x=37.0 y=128.0 on left-side"
}

test "with no clearance, a screw may touch a pin hole but not cut into it" {
  // The pin hole is level with the screw, and 16 above the cup, which is refused either way.
  level_pin = Cabinet { ..base, shelves: [ShelfRange { from: 96, to: 96 }] }
  expect not verdict(level_pin, Settings { clearance: 0, plate_setback: 42 }).contains("screw")
  expect verdict(level_pin, Settings { clearance: 0, plate_setback: 41.9 }).contains("screw")
}

test "of several pin holes that are too close, the nearest is named" {
  two_pins = Cabinet { ..base, shelves: [ShelfRange { from: 128, to: 160 }] }
  reasons = verdict(two_pins, Settings { clearance: 100 }).lines()
  expect reasons.size == 3 and reasons.all(line => line.ends_with("x=37.0 y=128.0 on left-side"))
}

test "a screw's distance is measured on the slant, and to the back row too" {
  level_pin = Cabinet { ..base, shelves: [ShelfRange { from: 96, to: 96 }], depth: 100 }
  expect verdict(level_pin, Settings { plate_setback: 60 }).contains("pin hole at x=63.0 y=96.0")

  // The screw is 24 across and 32 up from the pin hole, so their centres are 40 apart.
  expect not verdict(low_pin, Settings { setback: 61, clearance: 35 }).contains("screw")
  expect verdict(low_pin, Settings { setback: 61, clearance: 35.1 }).contains("screw")
}

test "a cup is measured by its height on the hung door, wherever the row is" {
  cabinet = Cabinet { ..low_pin, overlay: each(0, 16, 40) }
  expect verdict(cabinet, Settings { setback: 100, clearance: 28 })
    == if cabinet.overlay == 40 {
      "the overlay 40.0 is more than the thickness 18.0"
    } else {
      "accepted"
    }

  expect verdict(cabinet, Settings { setback: 100, clearance: 28.1 }).starts_with("the hinge cup")
}

// On the usual grid, its only pin holes are at 32 and 288.
const open = Cabinet {
  ..base,
  height: 320,
  shelves: [ShelfRange { from: 20, to: 40 }, ShelfRange { from: 280, to: 300 }],
  hinges: 0,
}

test "a hole that touches a panel is refused, and one that's a tenth clear of it isn't" {
  expect verdict(Cabinet { ..open, height: 400 }, Settings { thickness: 29.5 })
    == "the shelf-pin hole at x=37.0 y=32.0 on left-side would run into the bottom panel"
  expect verdict(Cabinet { ..open, height: 400 }, Settings { thickness: 29.4 }) == "accepted"
  expect verdict(Cabinet { ..open, height: 308.5 })
    == "the shelf-pin hole at x=37.0 y=288.0 on left-side would run into the top panel"
  expect verdict(Cabinet { ..open, height: 308.6 }) == "accepted"
}

test "of the holes under a panel, the first to be printed is named" {
  // The screws are at 32, 64, 672 and 704, so both panels have one under them.
  thick = Settings { thickness: 30, hinge_offset: 40 }
  expect verdict(Cabinet { ..base, hinged: :right }, thick)
    == "the plate screw at x=37.0 y=32.0 on right-side would run into the bottom panel"
  expect verdict(Cabinet { ..base, hinged: :both }, thick)
    == "the plate screw at x=37.0 y=32.0 on left-side would run into the bottom panel"

  // A side's pin holes are printed before its screws, even those that are lower.
  expect verdict(
    Cabinet { ..base, shelves: [ShelfRange { from: 520, to: 560 }], overlay: 180 },
    Settings { thickness: 180 },
  ) == "the shelf-pin hole at x=37.0 y=544.0 on left-side would run into the top panel"
}

test "a hole that reaches both panels is said to run into the bottom one" {
  expect verdict(open, Settings { thickness: each(300, 320, 1000) })
    == "the shelf-pin hole at x=37.0 y=32.0 on left-side would run into the bottom panel"
}

test "a door has no panels, so a cup may come within the thickness of its end" {
  // With no overlay, each cup's edge is 12.5 from an end of the door.
  expect verdict(Cabinet { ..base, height: 704, overlay: 0 }, Settings { hinge_offset: 48 })
    == "accepted"
}

test "a hole under a panel doesn't hide a hinge in a pin row, or a broken edge" {
  expect verdict(Cabinet { ..base, hinges: 3 }, Settings { hinge_offset: 40 })
    == verdict(Cabinet { ..base, hinges: 3 })
  expect verdict(base, Settings { hinge_offset: 40, cup_inset: 17.5 })
    == "the hinge cup at x=17.5 y=46.0 on left-door would break the part's edge"
}

test "a door's overlay may be the thickness and no more, and an open cabinet's may be anything" {
  door = Cabinet { ..base, hinged: each(Hinged.all) }
  settings = Settings { thickness: 25 }
  expect verdict(Cabinet { ..door, overlay: 25 }, settings) == "accepted"
  expect verdict(Cabinet { ..door, overlay: 25.1 }, settings)
    == "the overlay 25.1 is more than the thickness 25.0"
  expect verdict(Cabinet { ..door, overlay: 10_000, hinges: 0 }, settings) == "accepted"
}

test "too large an overlay is named only if there's no other fault" {
  tall_door = Cabinet { ..base, overlay: 160 }
  expect verdict(tall_door) == "the overlay 160.0 is more than the thickness 18.0"
  expect verdict(tall_door, Settings { hinge_offset: 40 }).ends_with("would run into the top panel")
  expect verdict(tall_door, Settings { cup_inset: 17.5 }).ends_with("would break the part's edge")
  expect verdict(Cabinet { ..tall_door, hinges: 3 }, Settings { hinge_offset: 40 })
      .lines()
      .count(line => line.contains("is closer than"))
    == 3
}

test "an asked level is checked like any other pin holes" {
  bare = Cabinet { ..base, shelves: [] }
  expect verdict(Cabinet { ..bare, shelves_at: [100] }).lines().size == 2
  expect verdict(Cabinet { ..bare, shelves_at: [700] })
    == "the shelf-pin hole at x=37.0 y=704.0 on left-side would run into the top panel"
  expect verdict(Cabinet { ..bare, shelves_at: [10_000] })
    == "the shelf-pin hole at x=37.0 y=9984.0 on left-side would break the part's edge"
  expect verdict(Cabinet { ..bare, shelves_at: [0] }, Settings { system_line: 20 })
    == "the shelf-pin hole at x=37.0 y=-12.0 on left-side would break the part's edge"
  expect verdict(Cabinet { ..bare, shelves_at: [300], depth: 79 }).starts_with("it's too shallow")
}

const fitted = Settings { fit: true }

// Its hinges start at 80, 464 and 816.
const wall = Cabinet { height: 900, depth: 320, shelves: [], overlay: 16, hinges: 3 }

test "a hinge that can't make way is refused where it stands, with both holes named" {
  cabinet = Cabinet { ..wall, shelves_at: each<List<Length>>([100], [800], [352, 416, 480, 544]) }
  expect verdict(cabinet, fitted) == verdict(cabinet)
  expect verdict(cabinet, fitted).contains("is closer than 5.0 mm to the shelf-pin hole")
}

// Its middle hinge is in the way of both levels of the first, and the top panel in that of the
// second.
const behind_hinge = ShelfRange { from: 440, to: 490 }
const under_top = ShelfRange { from: 880, to: 900 }

test "the first range typed that has lost every level is refused, and an asked level saves it" {
  cabinet = Cabinet { ..wall, shelves: [ShelfRange { from: 0, to: 900 }, under_top, behind_hinge] }
  expect verdict(cabinet, fitted) == "the shelf range 880.0 to 900.0 has no level left"
  expect verdict(Cabinet { ..wall, shelves: [behind_hinge, under_top] }, fitted)
    == "the shelf range 440.0 to 490.0 has no level left"
  expect verdict(Cabinet { ..wall, shelves: [behind_hinge], shelves_at: [480] }, fitted)
    == "accepted"
}

test "an asked level isn't left out for a panel or a hinge, even inside a range" {
  cabinet = Cabinet { ..wall, shelves: [ShelfRange { from: 0, to: 900 }] }
  expect verdict(cabinet, fitted) == "accepted"
  expect verdict(Cabinet { ..cabinet, shelves_at: [896] }, fitted)
    == "the shelf-pin hole at x=37.0 y=896.0 on left-side would run into the top panel"
  expect verdict(Cabinet { ..cabinet, shelves_at: [96] }, fitted)
    == verdict(Cabinet { ..wall, shelves_at: [96] })
}

test "bad ranges, rows and crowding come before fitting, and an emptied range after the overlay" {
  cabinet = Cabinet { ..wall, shelves: [behind_hinge] }
  expect verdict(Cabinet { ..cabinet, height: 480 }, fitted).ends_with("runs past the top")
  expect verdict(Cabinet { ..cabinet, depth: 79 }, fitted).starts_with("it's too shallow")
  expect verdict(Cabinet { ..cabinet, hinges: 20 }, fitted).starts_with("it's too short")
  expect verdict(Cabinet { ..cabinet, shelves_at: [96] }, fitted).contains("is closer than")
  expect verdict(cabinet, Settings { ..fitted, cup_inset: 17.5 }).ends_with("the part's edge")
  expect verdict(Cabinet { ..cabinet, shelves_at: [896] }, fitted).ends_with("the top panel")
  expect verdict(Cabinet { ..cabinet, overlay: 19 }, fitted).starts_with("the overlay")
}

test "a cabinet's own thickness bounds its overlay, whether it's more or less than the job's" {
  expect verdict(Cabinet { ..base, overlay: 25, thickness: 25 }) == "accepted"
  expect verdict(Cabinet { ..base, overlay: 25.1, thickness: 25 })
    == "the overlay 25.1 is more than the thickness 25.0"
  expect verdict(Cabinet { ..base, overlay: 17, thickness: 16 })
    == "the overlay 17.0 is more than the thickness 16.0"
}

test "a cabinet's own thickness says where its panels lie" {
  expect verdict(Cabinet { ..open, height: 400, thickness: 29.5 })
    == "the shelf-pin hole at x=37.0 y=32.0 on left-side would run into the bottom panel"
  expect verdict(Cabinet { ..open, height: 400, thickness: 29.4 }, Settings { thickness: 40 })
    == "accepted"
  expect verdict(Cabinet { ..open, height: 306.5, thickness: 16 })
    == "the shelf-pin hole at x=37.0 y=288.0 on left-side would run into the top panel"
  expect verdict(Cabinet { ..open, height: 306.6, thickness: 16 }) == "accepted"
}

test "a board that its holes would go through is refused, and one that's a tenth thicker isn't" {
  thin = Cabinet { ..base, overlay: 0, thickness: each<Length>(13, 12, 0) }
  through = "is 13.0 deep, and would go through the thickness {thin.board_thickness(Settings {})}"
  expect verdict(thin) == "the shelf-pin hole at x=37.0 y=224.0 on left-side {through}"
  expect verdict(Cabinet { ..thin, shelves: [], hinged: :right })
    == "the plate screw at x=37.0 y=64.0 on right-side {through}"
  expect verdict(Cabinet { ..thin, shelves: [], shelves_at: [320], hinges: 0 }, fitted)
    == "the shelf-pin hole at x=37.0 y=320.0 on left-side {through}"
  expect verdict(Cabinet { ..thin, thickness: 13.1 }) == "accepted"
  expect verdict(Cabinet { ..thin, thickness: 12 }, Settings { hole_depth: 11.9 }) == "accepted"
}

test "a cabinet with no holes may be as thin as it likes" {
  expect verdict(Cabinet { ..base, shelves: [], hinges: 0, thickness: each<Length>(13, 0) })
    == "accepted"
}

test "too thin a board is named only if there's no other fault" {
  thin = Cabinet { ..wall, overlay: 10, thickness: 12 }
  expect verdict(Cabinet { ..thin, shelves_at: [96] }).contains("is closer than")
  expect verdict(thin, Settings { cup_inset: 17.5 }).ends_with("the part's edge")
  expect verdict(Cabinet { ..thin, shelves_at: [896] }).ends_with("the top panel")
  expect verdict(Cabinet { ..thin, overlay: 16 }).starts_with("the overlay")
  expect verdict(Cabinet { ..thin, shelves: [behind_hinge] }, fitted).ends_with("no level left")
}

test "too large a cup inset is named after too thin a board, on whichever side the door hangs" {
  slipped = Settings { cup_inset: 225 }
  door = Cabinet { ..base, overlay: 10, hinged: each(Hinged.all) }
  expect verdict(door, slipped) == "the cup inset 225.0 is more than 40.0"
  expect verdict(Cabinet { ..door, thickness: 12 }, slipped).ends_with("the thickness 12.0")
}

test "a job is refused whole, with each cabinet that's at fault" {
  cabinets = Map.of_pairs<Name, Cabinet>([
    ("shallow", Cabinet { ..base, depth: 60 }),
    ("good", base),
    ("crowded", Cabinet { ..base, hinges: 20 }),
  ])
  expect plan_job(Job { cabinets }) fails JobRefused {
    cabinets: [("shallow", :rows_meet), ("crowded", :hinges_crowded)],
  }
}

test "no cabinet that a job file can hold makes the planner panic" (
  settings: Settings,
  cabinet: Cabinet,
) {
  _ = verdict(cabinet, settings)
}

fn fault_of(refusal: Refusal) -> Fault {
  match refusal {
    :range_above_top(_) | :range_misses_grid(_) => :bad_range
    :rows_meet => :rows_meet
    :hinges_crowded => :hinges_crowded
    :off_edge(_, _) => :off_edge
    :too_close(_, _) => :too_close
    :under_panel(side, hole, panel) => :under_panel(side, hole, panel)
    :overlay_too_large(_, _) => :tall_door
    :range_emptied(range) => :range_emptied(range)
    :goes_through(_, _, _) => :too_thin
    :inset_too_large(_, _) => :far_cup
  }
}

fn expect_as_model(settings: Settings, cabinet: Cabinet) {
  for fit in [false, true] { expect_same_plan(Settings { ..settings, fit }, cabinet) }
}

fn expect_same_plan(settings: Settings, cabinet: Cabinet) {
  expected = model.plan(settings, cabinet) catch fault {
    expect plan_cabinet(settings, cabinet) fails refusal and fault_of(refusal) == fault
    return
  }

  expect plan_cabinet(settings, cabinet) == expected
}

test "a shop's cabinet is refused just when a model refuses it, and else has the model's parts" (
  sketch: Sketch,
) {
  for hinges in 0..=5 {
    for hinged in Hinged.all {
      (settings, cabinet) = (sketch.settings(), sketch.cabinet(hinges, hinged))
      expect_as_model(settings, cabinet)

      // Many sketches have too large an overlay, and would never have their doors compared.
      for thickness in [none, cabinet.thickness] {
        flush = Cabinet { ..cabinet, overlay: thickness else settings.thickness, thickness }
        expect_as_model(settings, flush)
        expect_as_model(settings, Cabinet { ..flush, shelves_at: [] })
      }
    }
  }
}

test "the planner agrees with the model on any cabinet that a job file can hold" (
  settings: Settings,
  cabinet: Cabinet,
) {
  expect_as_model(settings, cabinet)
}

test "the planner agrees with the model on each height of a short cabinet, with 1 to 10 hinges" {
  for tenths in 7000..7330 {
    for hinges in 1..=10 {
      expect_as_model(
        Settings {},
        Cabinet { ..base, height: model.length(tenths), shelves: [], hinges },
      )
    }
  }
}

test "the planner agrees with the model on each place of the grid, with holes near the panels" {
  for tenths in 0..320 {
    settings = Settings { system_line: model.length(tenths), hinge_offset: 40 }
    expect_as_model(settings, Cabinet { ..base, hinged: :right })
    expect_as_model(settings, Cabinet {
      ..base,
      shelves: [ShelfRange { from: 10, to: 710 }],
      hinges: 0,
    })
  }
}

// Counts grid lines from the bottom of the wall cabinet, between its outer hinges.
type Line = Int where 4 <= it <= 24
type Lines = List<Line> where it.size <= 6

test "the planner agrees with the model when asked levels and other hinges crowd the inner hinges" (
  lines: Lines,
  clearance: model.Gap,
) {
  shelves_at = lines.map(line => model.length(320 * line))
  for hinges in 3..=9 {
    cabinet = Cabinet { ..wall, shelves: [ShelfRange { from: 0, to: 900 }], hinges, shelves_at }
    expect_as_model(Settings {}, cabinet)
    expect_as_model(Settings { clearance: model.length(clearance) }, cabinet)
  }
}

// Returns a plan such as a release with other rules might have saved, though with no parts.
pub fn unchecked(job: Job) -> Plan { Plan { job, parts: Map() } }
