// A slow, plain planner that's written from README.md and NOTES.md, and cabinets to try it on. It
// works in tenths of a millimetre, searches where the planner calculates, and calls none of its
// code.
import ./job { Cabinet, Hinged, Length, Mm, Settings, ShelfRange }
import ./part { Hole, HoleKind, Panel, Part, PartKind }

// In the order that they're looked for.
pub type Fault =
  | bad_range
  | rows_meet
  | hinges_crowded
  | too_close
  | off_edge
  | under_panel(PartKind, Hole, Panel)
  | tall_door
  | range_emptied(ShelfRange)
  | too_thin
  | far_cup

pub fn plan(settings: Settings, cabinet: Cabinet) -> List<Part> fails Fault {
  thickness = cabinet.thickness else settings.thickness
  rows = [settings.setback.units, cabinet.depth.units - settings.setback.units]
  asked = cabinet.shelves_at.map(shelf => nearest_line(settings, shelf.units))
  var pin_heights = Set.of(shelf_lines(settings, cabinet) + asked).keys().sorted()
  if not pin_heights.is_empty() and rows[0] + 25 >= rows[1] - 25 { fail Fault.rows_meet }
  var hinges = hinge_heights(settings, cabinet)
  if settings.fit {
    make_way(settings, level_holes(settings, rows, asked), edit hinges)
    pin_heights.retain(y => {
      is_between_panels =
        thickness.units < y - 25 and y + 25 < cabinet.height.units - thickness.units
      asked.has(y)
        or (is_between_panels
          and not has_collision(settings, level_holes(settings, rows, [y]), hinges))
    })
  }

  // A door covers the opening between the top and bottom panels, and the overlay at each end.
  opening = cabinet.height.units - 2 * thickness.units
  door_height = Mm.units(opening + 2 * cabinet.overlay.units)
  door_bottom = thickness.units - cabinet.overlay.units

  pins = level_holes(settings, rows, pin_heights)
  screws = hinges.flat_map(y => {
    [y - 160, y + 160].map(at => hole(settings, :plate, settings.plate_setback.units, at))
  })

  cups = hinges.map(y => hole(settings, :cup, settings.cup_inset.units, y - door_bottom))

  var sides = List<Part>(), doors = List<Part>()
  hands: List<(Hinged, PartKind, PartKind)> = [
    (:left, :left_side, :left_door),
    (:right, :right_side, :right_door),
  ]
  for (hand, side, door) in hands {
    var holes = copy pins
    if cabinet.hinges > 0 and (cabinet.hinged == hand or cabinet.hinged == :both) {
      holes += screws
      bottom = Mm.units(door_bottom)
      doors.push(Part { kind: door, height: door_height, width: none, bottom, holes: cups })
    }

    sides.push(Part { kind: side, height: cabinet.height, width: cabinet.depth, bottom: 0, holes })
  }

  if has_collision(settings, pins, hinges) { fail Fault.too_close }
  if (sides + doors).any(has_broken_edge) { fail Fault.off_edge }
  for side in sides { check_panels(thickness, side) }
  if doors.any(door => door.height > cabinet.height) { fail Fault.tall_door }
  for range in cabinet.shelves {
    if pin_heights.count(y => range.from.units <= y <= range.to.units) == 0 {
      fail Fault.range_emptied(range)
    }
  }

  is_bored = not pins.is_empty() or not hinges.is_empty()
  if is_bored and thickness <= settings.hole_depth { fail Fault.too_thin }
  if doors.any(door => door.holes.any(cup => cup.x > 40)) { fail Fault.far_cup }
  sides + doors
}

// What `explain` tells of an accepted cabinet, before its name is put on each line.
pub fn explain(settings: Settings, cabinet: Cabinet) -> List<Text> fails Fault {
  var lines = List<Text>()
  for shelf in cabinet.shelves_at {
    line = Mm.units(nearest_line(settings, shelf.units))
    if line != shelf { lines.push("shelf {shelf} is bored at {line}") }
  }

  // A hinge is midway between its two screws.
  holes = plan(settings, cabinet)[if cabinet.hinged is :right { 1 } else { 0 }].holes
  screws = holes.filter(bored => bored.kind is :plate)
  for index, start in hinge_heights(settings, cabinet) {
    end = screws[2 * index].y + 16
    if end.units != start {
      lines.push("hinge {index + 1} moved from {Mm.units(start)} to {end}")
    }
  }

  pins = holes.filter(bored => bored.kind is :pin).map(pin => pin.y.units)
  lost = shelf_lines(settings, cabinet).filter(y => not pins.has(y))
  if lost.size > 0 {
    lines.push("left out " + lost.map(y => "{Mm.units(y)}").join(", "))
  }

  lines
}

fn hole(settings: Settings, kind: HoleKind, x: Int, y: Int) -> Hole {
  diameter: Mm = if kind is :cup { 35 } else { 5 }
  Hole { kind, x: Mm.units(x), y: Mm.units(y), diameter, depth: settings.hole_depth }
}

fn level_holes(settings: Settings, rows: [Int], levels: [Int]) -> List<Hole> {
  rows.flat_map(x => levels.map(y => hole(settings, :pin, x, y)))
}

// Every grid line from well below the lowest cabinet to well above the tallest.
fn grid_lines(settings: Settings) -> List<Int> {
  List.filled_by(1000, step => settings.system_line.units + 320 * (step - 650))
}

fn nearest_line(settings: Settings, shelf: Int) -> Int {
  grid_lines(settings).min_by(y => ((y - shelf).abs(), y)) else panic("no grid lines")
}

fn shelf_lines(settings: Settings, cabinet: Cabinet) -> List<Int> fails Fault {
  var heights = Set<Int>()
  for range in cabinet.shelves {
    inside = grid_lines(settings).filter(y => range.from.units <= y <= range.to.units)
    if range.to > cabinet.height or inside.is_empty() { fail Fault.bad_range }
    heights.extend(inside)
  }

  heights.keys().sorted()
}

fn hinge_heights(settings: Settings, cabinet: Cabinet) -> List<Int> fails Fault {
  if cabinet.hinges > 1000 { fail Fault.hinges_crowded }  // There are fewer midpoints than that.
  midpoints = grid_lines(settings).map(y => y + 160)
  lowest = settings.hinge_offset.units
  highest = cabinet.height.units - lowest

  var heights = List<Int>()
  for index in 0..cabinet.hinges {
    // The hinge belongs at a weighted mean of the two offsets, which is kept as a fraction.
    (up, down) = if cabinet.hinges == 1 { (1, 1) } else { (index, cabinet.hinges - 1 - index) }
    ideal = highest * up + lowest * down
    height = midpoints.min_by(y => ((y * (up + down) - ideal).abs(), y)) else panic("no midpoints")
    if heights.any(below => below + 175 >= height - 175) { fail Fault.hinges_crowded }
    heights.push(height)
  }

  heights
}

fn make_way(settings: Settings, asked: [Hole], edit hinges: List<Int>) {
  for index in 0..hinges.size {
    start = hinges[index]
    is_outer = index == 0 or index == hinges.size - 1
    if is_outer or not has_collision(settings, asked, [start]) { continue }
    free = grid_lines(settings).map(y => y + 160).filter(y => {
      (y - start).abs() <= 960
        and y - hinges[index - 1] > 350
        and hinges[index + 1] - y > 350
        and not has_collision(settings, asked, [y])
    })

    hinges[index] = free.min_by(y => ((y - start).abs(), y)) else start
  }
}

fn has_broken_edge(part: Part) -> Bool {
  part.holes.any(bored => {
    var margins: List<Mm> = [bored.x, bored.y, part.height - bored.y]
    if part.width is some(width) { margins.push(width - bored.x) }
    margins.any(margin => margin.units <= bored.diameter.units / 2)
  })
}

fn check_panels(thickness: Mm, side: Part) fails Fault {
  covered: List<(Panel, Mm, Mm)> = [
    (:bottom, 0, thickness),
    (:top, side.height - thickness, side.height),
  ]
  for bored in side.holes {
    for (panel, from, to) in covered {
      if bored.y - 2.5 <= to and from <= bored.y + 2.5 {
        fail Fault.under_panel(side.kind, bored, panel)
      }
    }
  }
}

fn has_collision(settings: Settings, pins: [Hole], hinges: [Int]) -> Bool {
  clearance = settings.clearance.units
  for hinge in hinges {
    for pin in pins {
      if (hinge - pin.y.units).abs() - 175 - 25 < clearance { return true }
      for up in [hinge - 160 - pin.y.units, hinge + 160 - pin.y.units] {
        across = pin.x.units - settings.plate_setback.units
        if F64(up * up + across * across).sqrt() < F64(clearance + 25 + 25) { return true }
      }
    }
  }

  false
}

// Settings and a cabinet of sizes that a shop might use, in tenths, so that many are accepted.
pub data Sketch {
  system_line: SystemLine,
  setback: Setback,
  clearance: Gap,
  hole_depth: Board,
  left_under_hole: Board,
  hinge_offset: HingeOffset,
  cup_inset: CupInset,
  plate_setback: Setback,
  height: Height,
  depth: Depth,
  shelves: Ranges,
  shelves_at: Shelves,
  overlay: Gap,
  own_thickness: Gap?,
}

pub type SystemLine = Int where 0 <= it <= 1000
pub type Setback = Int where 200 <= it <= 900
pub type Gap = Int where 0 <= it <= 400
pub type Board = Int where 1 <= it <= 200
pub type HingeOffset = Int where 500 <= it <= 1800
pub type CupInset = Int where 175 <= it <= 450
pub type Height = Int where 7000 <= it <= 24000
pub type Depth = Int where 1500 <= it <= 9000
pub type RangeStart = Int where 100 <= it <= 4000
pub type RangeSpan = Int where 320 <= it <= 2900
pub type Ranges = List<(RangeStart, RangeSpan)> where it.size <= 3
pub type Shelf = Int where 1500 <= it <= 7000
pub type Shelves = List<Shelf> where it.size <= 4

pub fn length(tenths: Int) -> Length { Mm.units(tenths) }

pub fn Sketch.settings(self) -> Settings {
  Settings {
    system_line: length(@system_line),
    setback: length(@setback),
    clearance: length(@clearance),
    thickness: length(@hole_depth + @left_under_hole),
    hole_depth: length(@hole_depth),
    hinge_offset: length(@hinge_offset),
    cup_inset: length(@cup_inset),
    plate_setback: length(@plate_setback),
  }
}

pub fn Sketch.cabinet(self, hinges: Size, hinged: Hinged) -> Cabinet {
  Cabinet {
    height: length(@height),
    depth: length(@depth),
    shelves: @shelves.map(((from, span)) => ShelfRange {
      from: length(from),
      to: length(from + span),
    }),
    overlay: length(@overlay),
    hinges,
    hinged,
    shelves_at: @shelves_at.map(tenths => length(tenths)),
    thickness: @own_thickness.map(tenths => length(tenths)),
  }
}
