import ./job { Length, Mm, ShelfRange }

const base = Cabinet {
  height: 720,
  depth: 560,
  shelves: [ShelfRange { from: 200, to: 520 }],
  overlay: 16,
  hinges: 2,
}

fn verdict(cabinet: Cabinet, settings: Settings = Settings {}) -> Text {
  _ = plan_cabinet(settings, cabinet) catch refusal { return refusal.reasons().join("\n") }
  "accepted"
}

test "a hole that reaches an edge of its part is refused" {
  expect verdict(Cabinet { ..base, shelves: [ShelfRange { from: 0, to: 20 }] })
    == "the shelf-pin hole at x=37.0 y=0.0 on left-side would break the part's edge"
  expect verdict(base, Settings { plate_setback: 557.5 })
    == "the plate screw at x=557.5 y=64.0 on left-side would break the part's edge"
  expect verdict(base, Settings { cup_inset: 17.5 })
    == "the hinge cup at x=17.5 y=78.0 on left-door would break the part's edge"
  expect verdict(base, Settings { plate_setback: 557.4, cup_inset: 17.6 }) == "accepted"
}

test "a hinge in a pin row is refused, and each line names both holes" {
  expect verdict(Cabinet { ..base, hinges: 3, hinged: :right }) == """
    the plate screw at x=37.0 y=352.0 on right-side is closer than 5.0 mm to the shelf-pin hole at x=37.0 y=352.0 on right-side
    the plate screw at x=37.0 y=384.0 on right-side is closer than 5.0 mm to the shelf-pin hole at x=37.0 y=384.0 on right-side
    the hinge cup at x=22.5 y=366.0 on right-door is closer than 5.0 mm to the shelf-pin hole at x=37.0 y=352.0 on right-side
    """
}

test "shelves can go above and below a middle hinge" {
  shelves: List<ShelfRange> = [ShelfRange { from: 128, to: 320 }, ShelfRange { from: 416, to: 576 }]
  expect verdict(Cabinet { ..base, hinges: 3, shelves }) == "accepted"
}

// The lowest hinge is at 80, with its upper screw at 96.
const low_pin = Cabinet { ..base, shelves: [ShelfRange { from: 128, to: 128 }] }

test "a screw may be exactly the clearance from a pin hole, edge to edge" {
  expect verdict(low_pin, Settings { clearance: 27 }) == "accepted"
  expect verdict(low_pin, Settings { clearance: 27.1 })
    == "the plate screw at x=37.0 y=96.0 on left-side is closer than 27.1 mm to the shelf-pin hole at x=37.0 y=128.0 on left-side"
}

test "a screw's distance is measured on the slant, and to the back row too" {
  level_pin = Cabinet { ..base, shelves: [ShelfRange { from: 96, to: 96 }], depth: 100 }
  expect verdict(level_pin, Settings { plate_setback: 60 }).contains("pin hole at x=63.0 y=96.0")

  // The screw is 24 across and 32 up from the pin hole, so their centres are 40 apart.
  expect not verdict(low_pin, Settings { setback: 61, clearance: 35 }).contains("screw")
  expect verdict(low_pin, Settings { setback: 61, clearance: 35.1 }).contains("screw")
}

test "a cup is measured by its height on the hung door, wherever the row is" {
  cabinet = Cabinet { ..low_pin, overlay: each(0, 16, 40) }
  expect verdict(cabinet, Settings { setback: 100, clearance: 28 }) == "accepted"
  expect verdict(cabinet, Settings { setback: 100, clearance: 28.1 }).starts_with("the hinge cup")
}

test "a job is refused whole, with each cabinet that's at fault" {
  cabinets = Map.of_pairs<Name, Cabinet>([
    ("shallow", Cabinet { ..base, depth: 60 }),
    ("good", base),
    ("crowded", Cabinet { ..base, hinges: 20 }),
  ])
  expect plan_job(Job { cabinets }) fails JobRefused {
    cabinets: [("shallow", :rows_meet), ("crowded", :hinges_crowded)],
  }
}

test "no cabinet that a job file can hold makes the planner panic" (
  settings: Settings,
  cabinet: Cabinet,
) {
  _ = verdict(cabinet, settings)
}

// A cabinet of a size that a shop might build, in tenths. Its numbers keep every hole well inside
// its part, so only the clearance can refuse it.
type Sketch {
  system_line: SystemLine,
  setback: Setback,
  clearance: Gap,
  height: Height,
  overlay: Gap,
  hinges: Hinges,
  from: RangeStart,
  span: RangeSpan,
}

type SystemLine = Int where 0 <= it <= 1000
type Setback = Int where 200 <= it <= 900
type Gap = Int where 0 <= it <= 400
type Height = Int where 7000 <= it <= 24000
type Hinges = Int where 2 <= it <= 5
type RangeStart = Int where 100 <= it <= 4000
type RangeSpan = Int where 320 <= it <= 2900

// The model tries every tenth of a millimetre, and measures with square roots.
fn Sketch.pin_heights(self) -> List<Int> {
  var heights = List<Int>()
  for y in @from..=@from + @span {
    if (y - @system_line) % 320 == 0 { heights.push(y) }
  }

  heights
}

fn Sketch.hinge_heights(self) -> List<Int> {
  midpoints = List.filled_by(@height, y => y).filter(y => (y + 160 - @system_line) % 320 == 0)
  gaps = @hinges - 1
  List.filled_by(@hinges, index => {
    // Heights are multiplied by the number of gaps, so that nothing is rounded.
    ideal = 800 * gaps + (@height - 1600) * index
    midpoints.min_by(y => ((y * gaps - ideal).abs(), y)) else panic("a side has midpoints")
  })
}

fn Sketch.has_collision(self) -> Bool {
  for hinge in @hinge_heights() {
    for pin in @pin_heights() {
      if (hinge - pin).abs() - 175 - 25 < @clearance { return true }
      for up in [hinge - 160 - pin, hinge + 160 - pin] {
        across = @setback - 370
        if F64(up * up + across * across).sqrt() < F64(@clearance + 25 + 25) { return true }
      }
    }
  }

  false
}

fn length(tenths: Int) -> Length { Mm.units(tenths) }

test "a cabinet is refused just when a model finds a collision, and else has the model's holes" (
  sketch: Sketch,
) {
  settings = Settings {
    system_line: length(sketch.system_line),
    setback: length(sketch.setback),
    clearance: length(sketch.clearance),
  }

  cabinet = Cabinet {
    height: length(sketch.height),
    depth: 560,
    shelves: [ShelfRange { from: length(sketch.from), to: length(sketch.from + sketch.span) }],
    overlay: length(sketch.overlay),
    hinges: sketch.hinges,
  }

  if sketch.has_collision() {
    expect plan_cabinet(settings, cabinet) fails :too_close(_, _)
    return
  }

  pins =
    [sketch.setback, 5600 - sketch.setback].flat_map(x => sketch.pin_heights().map(y => (x, y)))
  screws = sketch.hinge_heights().flat_map(y => [(370, y - 160), (370, y + 160)].map(at => at))
  cups = sketch.hinge_heights().map(y => (225, y - 180 + sketch.overlay))
  parts = plan_cabinet(settings, cabinet)
  expect parts.map(part => part.holes.map(hole => (hole.x.units, hole.y.units)))
    == [pins + screws, pins, cups]
}
