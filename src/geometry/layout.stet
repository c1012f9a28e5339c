// Where a cabinet's holes go. Whether they're safe to bore there is decided in plan.stet.
import ./fitting
import ./grid
import ./grounds
import ./hinge_holes
import ./job { Cabinet, Length, Mm, Settings, ShelfRange }
import ./part { Hole, HoleKind, Part, PartKind }
import ./promises
import ./proofs/holes_apart
import ./refusal { Refusal }

// Returns the cabinet's two sides, and then its doors.
pub fn lay_out(settings: Settings, cabinet: Cabinet) -> List<Part> fails Refusal {
  claim if succeeds { promises.has_its_parts(cabinet, result) }
  claim if succeeds { promises.sizes_are_the_jobs(settings, cabinet, result) }
  claim if succeeds { promises.pins_are_on_grid(settings, cabinet, result) }
  claim if succeeds { promises.no_pin_is_missing(settings, cabinet, result) }
  claim if succeeds { promises.doors_have_their_cups(settings, cabinet, result) }
  claim if succeeds { promises.cups_meet_plates(settings, result) }
  claim if succeeds { promises.no_hole_is_stray(settings, cabinet, result) }
  claim if succeeds { promises.are_in_order(result) }
  claim if succeeds { grounds.has_room(settings, cabinet) }
  claim if fails refusal { grounds.is_grounded(settings, cabinet, refusal) }

  asked = asked_levels(settings, cabinet)
  levels = level_heights(settings, cabinet, asked)
  hinges = fitting.moved_hinges(settings, cabinet, asked, hinge_heights(settings, cabinet))
  kept = fitting.kept_levels(settings, cabinet, asked, levels, hinges)
  pins = pin_holes(settings, cabinet, kept)
  proof holes_apart.hinges_rise(settings, cabinet, hinges)
  left = if cabinet.hinged is :left | :both { hinges[..] } else { [] }
  right = if cabinet.hinged is :right | :both { hinges[..] } else { [] }

  var parts: List<Part> = [
    side(:left_side, settings, cabinet, pins, left),
    side(:right_side, settings, cabinet, pins, right),
  ]
  if not left.is_empty() { parts.push(door(:left_door, settings, cabinet, left)) }
  if not right.is_empty() { parts.push(door(:right_door, settings, cabinet, right)) }
  parts
}

// Returns the levels that `shelves_at` asks for, each once, from the bottom up.
fn asked_levels(settings: Settings, cabinet: Cabinet) -> List<Mm> {
  claim promises.are_asked(settings, cabinet, result)

  rising(cabinet.shelves_at.map(y => grid.nearest_line(settings.system_line, y)))
}

// Sorts the heights, and drops the repeats.
fn rising(take heights: List<Mm>) -> List<Mm> {
  claim every y: Mm { result.has(y) == (old heights).has(y) }
  claim promises.rise_by(result, 0)

  heights.sort()
  heights.dedup()
  heights
}

// Returns the asked levels and those of the shelf ranges, each once, from the bottom up.
fn level_heights(settings: Settings, cabinet: Cabinet, asked: [Mm]) -> List<Mm> fails Refusal {
  proved require promises.are_asked(settings, cabinet, asked)
  claim if succeeds {
    every y: Mm { result.has(y) == promises.is_entered(settings, cabinet, y) }
  }

  claim if succeeds {
    grounds.do_ranges_fit(settings, cabinet) and not grounds.do_rows_meet(settings, cabinet)
  }

  claim if succeeds { promises.rise_by(result, 0) }
  claim if fails refusal { grounds.is_grounded(settings, cabinet, refusal) }

  for range in cabinet.shelves {
    if range.to > cabinet.height { fail Refusal.range_above_top(range) }
    if grid.heights_in(settings.system_line, [range]).is_empty() {
      fail Refusal.range_misses_grid(range)
    }
  }

  prove every shelf in cabinet.shelves_at {
    asked.has(grid.nearest_line(settings.system_line, shelf))
  }

  levels = rising(grid.heights_in(settings.system_line, cabinet.shelves) + asked)
  between_rows = cabinet.depth - settings.setback * 2
  if not levels.is_empty() and between_rows <= HoleKind.pin.diameter { fail Refusal.rows_meet }
  levels
}

// Returns a side's front row, and then its back row.
fn pin_holes(settings: Settings, cabinet: Cabinet, levels: [Mm]) -> List<Hole> {
  proved require every y: Mm { levels.has(y) == promises.is_level(settings, cabinet, y) }
  proved require promises.rise_by(levels, 0)
  proved require levels.size == 0 or settings.setback.units * 2 < cabinet.depth.units
  claim promises.has_both_rows(settings, cabinet, result) and promises.is_in_order(result)
  claim every pin in result {
    pin.kind is :pin and promises.is_in_row(settings, cabinet, pin)
  }

  front: Mm = settings.setback
  back = cabinet.depth - settings.setback
  levels.map(y => Hole(:pin, settings, front, y)) + levels.map(y => Hole(:pin, settings, back, y))
}

// Returns the heights of the hinges' centres on the side before any fitting, from the bottom up.
// Each is halfway between two grid lines, so that its plate's two screws are on the grid.
fn hinge_heights(settings: Settings, cabinet: Cabinet) -> List<Mm> fails Refusal {
  claim if succeeds {
    result.size == cabinet.hinges
      and every index, y in result { y.units == promises.hinge_height(settings, cabinet, index) }
  }

  claim succeeds == not grounds.do_cups_meet(settings, cabinet)
  claim if fails refusal { refusal is :hinges_crowded }

  var heights = List<Mm>()
  for index in 0..cabinet.hinges {
    height = hinge_height(settings, cabinet, index)
    if heights.last() is some(below) and height - below <= HoleKind.cup.diameter {
      fail Refusal.hinges_crowded
    }

    heights.push(height)
  }

  heights
}

pub fn hinge_height(settings: Settings, cabinet: Cabinet, index: Size) -> Mm {
  require index < cabinet.hinges
  claim result.units == promises.hinge_height(settings, cabinet, index)

  grid.nearest_midpoint(settings.system_line, evenly_spaced(settings, cabinet, index))
}

// It rounds up, because a height that's rounded down onto a grid line would look like a tie, and go
// to the midpoint below.
fn evenly_spaced(settings: Settings, cabinet: Cabinet, index: Size) -> Mm {
  if cabinet.hinges == 1 { return cabinet.height.div(2, :ceiling) }
  span = cabinet.height - settings.hinge_offset * 2
  settings.hinge_offset + (span * index).div(cabinet.hinges - 1, :ceiling)
}

fn side(kind: PartKind, settings: Settings, cabinet: Cabinet, pins: [Hole], hinges: [Mm]) -> Part {
  proved require promises.is_in_order(pins), every pin in pins { pin.kind is :pin }
  proved require promises.rise_by(hinges, 350)
  claim promises.is_in_order(result.holes)
  claim every pin in pins { result.holes.has(pin) }
  claim every bored in result.holes { pins.has(bored) or bored.kind is :plate }
  claim every y in hinges { promises.has_plate(settings, result.holes, y.units) }

  var holes = copy pins
  for at, y in hinges {
    invariant promises.is_in_order(holes)
    invariant every bored in holes {
      bored.kind is :pin
        or (bored.kind is :plate
          and bored.x == settings.plate_setback
          and at > 0
          and bored.y.units <= hinges[at - 1].units + 160)
    }

    holes.extend(hinge_holes.screws(settings, y))
  }

  Part { kind, height: cabinet.height, width: cabinet.depth, bottom: 0, holes }
}

fn door(kind: PartKind, settings: Settings, cabinet: Cabinet, hinges: [Mm]) -> Part {
  claim if promises.rise_by(hinges, 350) { promises.is_in_order(result.holes) }
  claim every cup in result.holes { hinges.has(result.bottom + cup.y) }

  bottom = cabinet.board_thickness(settings) - cabinet.overlay
  holes = hinges.map(y => hinge_holes.cup(settings, y - bottom))
  Part { kind, height: cabinet.height - bottom * 2, width: none, bottom, holes }
}
