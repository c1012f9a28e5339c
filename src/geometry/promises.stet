// The terms that the planner's claims are stated in. They're written from SPEC.md and NOTES.md, in
// tenths of a millimetre, and call nothing that they judge.
import ./clearance { Collision }
import ./grid { is_in_range, is_on_grid }
import ./job { Cabinet, Length, Mm, Settings, ShelfRange }
import ./part { Hole, HoleKind, Part, PartKind }

// All that's promised of a cabinet's parts.
pub spec fn is_sound(settings: Settings, cabinet: Cabinet, parts: [Part]) -> Bool {
  has_its_parts(cabinet, parts)
    and sizes_are_the_jobs(settings, cabinet, parts)
    and pins_are_on_grid(settings, cabinet, parts)
    and no_pin_is_missing(settings, cabinet, parts)
    and (every range in cabinet.shelves { has_level(settings, cabinet, range) })
    and bores_asked_shelves(cabinet, parts)
    and levels_are_whole(settings, cabinet, parts)
    and loses_only_blocked_levels(settings, cabinet, parts)
    and doors_have_their_cups(settings, cabinet, parts)
    and cups_meet_plates(settings, parts)
    and no_hole_is_stray(settings, cabinet, parts)
    and keeps_clearance(parts, settings.clearance)
    and no_edge_is_broken(parts)
    and doors_are_bored_near_edge(parts)
    and no_hole_is_under_a_panel(parts, thickness_of(settings, cabinet))
    and no_door_overhangs(cabinet, parts)
    and none_goes_through(parts, thickness_of(settings, cabinet))
    and no_holes_merge(parts)
    and are_in_order(parts)
}

// A cabinet that gives no thickness has the job's.
pub spec fn thickness_of(settings: Settings, cabinet: Cabinet) -> Length {
  if cabinet.thickness is some(own) { own } else { settings.thickness }
}

pub spec fn is_side(kind: PartKind) -> Bool { kind is :left_side | :right_side }

spec fn is_on_left(kind: PartKind) -> Bool { kind is :left_side | :left_door }

// Whether a door hangs on the same hand of the cabinet as this part.
pub spec fn has_door(cabinet: Cabinet, kind: PartKind) -> Bool {
  cabinet.hinges > 0 and (cabinet.hinged is :both or (cabinet.hinged is :left) == is_on_left(kind))
}

// There's one of each side, and one of each door that the job asks for.
pub spec fn has_its_parts(cabinet: Cabinet, parts: [Part]) -> Bool {
  every kind: PartKind {
    parts.count(part => part.kind == kind)
      == if is_side(kind) or has_door(cabinet, kind) { 1 } else { 0 }
  }
}

// The parts are in the order of their kinds, and so are each one's holes. None is listed twice.
pub spec fn are_in_order(parts: [Part]) -> Bool {
  parts.strictly_sorted((one, other) => Int(one.kind) < Int(other.kind))
    and every part in parts { is_in_order(part.holes) }
}

pub spec fn is_in_order(holes: [Hole]) -> Bool {
  holes.strictly_sorted((one, other) => comes_before(one, other))
}

// Holes of one kind go from front to back, and then from the bottom up.
pub spec fn comes_before(one: Hole, other: Hole) -> Bool {
  if one.kind != other.kind { return Int(one.kind) < Int(other.kind) }
  if one.x != other.x { one.x < other.x } else { one.y < other.y }
}

// Each height is more than `gap` above those before it.
pub spec fn rise_by(heights: [Mm], gap: Int) -> Bool {
  heights.strictly_sorted((low, high) => low.units + gap < high.units)
}

// The terms below read sizes from the parts and their holes. This ties each of those to the job.
pub spec fn sizes_are_the_jobs(settings: Settings, cabinet: Cabinet, parts: [Part]) -> Bool {
  every part in parts {
    is_cut_to_size(settings, cabinet, part)
      and every hole in part.holes { is_bored_to_size(settings, hole) }
  }
}

// A door covers the opening, and reaches past it by the overlay at the top and at the bottom.
pub spec fn is_cut_to_size(settings: Settings, cabinet: Cabinet, part: Part) -> Bool {
  if is_side(part.kind) {
    return part.bottom == 0 and part.height == cabinet.height and part.width == cabinet.depth
  }

  opening_top = cabinet.height.units - thickness_of(settings, cabinet).units
  part.bottom.units + cabinet.overlay.units == thickness_of(settings, cabinet).units
    and part.bottom.units + part.height.units == opening_top + cabinet.overlay.units
    and part.width is none
}

pub spec fn is_bored_to_size(settings: Settings, hole: Hole) -> Bool {
  hole.depth == settings.hole_depth
    and hole.diameter.units == if hole.kind is :cup { 350 } else { 50 }
}

// It's the grid line nearest to an entry of `shelves_at`, or the lower one in a tie.
pub spec fn is_asked(settings: Settings, cabinet: Cabinet, y: Mm) -> Bool {
  is_on_grid(settings.system_line, y)
    and any shelf in cabinet.shelves_at { shelf.units - 160 <= y.units < shelf.units + 160 }
}

pub spec fn are_asked(settings: Settings, cabinet: Cabinet, levels: [Mm]) -> Bool {
  every y: Mm { levels.has(y) == is_asked(settings, cabinet, y) }
}

// It's a level until the ranges make way.
pub spec fn is_entered(settings: Settings, cabinet: Cabinet, y: Mm) -> Bool {
  is_asked(settings, cabinet, y)
    or (is_on_grid(settings.system_line, y) and is_in_range(cabinet.shelves, y))
}

// The job calls for four pin holes at this height.
pub spec fn is_level(settings: Settings, cabinet: Cabinet, y: Mm) -> Bool {
  is_asked(settings, cabinet, y)
    or (is_entered(settings, cabinet, y)
      and not (settings.fit and is_blocked(settings, cabinet, y)))
}

// A panel or a hinge is in the way of a level at this height.
pub spec fn is_blocked(settings: Settings, cabinet: Cabinet, y: Mm) -> Bool {
  y.units - 25 <= thickness_of(settings, cabinet).units
    or y.units + 25 >= cabinet.height.units - thickness_of(settings, cabinet).units
    or any index in 0..cabinet.hinges {
      fouls(settings, cabinet, fitted_height(settings, cabinet, index), y.units)
    }
}

pub spec fn has_level(settings: Settings, cabinet: Cabinet, range: ShelfRange) -> Bool {
  any y: Mm {
    range.from <= y <= range.to and is_level(settings, cabinet, y)
  }
}

// Each pin hole is in one of the two rows, on the grid and at one of the job's levels.
pub spec fn pins_are_on_grid(settings: Settings, cabinet: Cabinet, parts: [Part]) -> Bool {
  every part in parts {
    every hole in part.holes {
      if hole.kind is :pin { is_side(part.kind) and is_in_row(settings, cabinet, hole) }
    }
  }
}

pub spec fn is_in_row(settings: Settings, cabinet: Cabinet, hole: Hole) -> Bool {
  is_on_grid(settings.system_line, hole.y)
    and is_level(settings, cabinet, hole.y)
    and (hole.x == settings.setback or hole.x + settings.setback == cabinet.depth)
}

// Both sides have a hole in each row, at every level.
pub spec fn no_pin_is_missing(settings: Settings, cabinet: Cabinet, parts: [Part]) -> Bool {
  parts.size >= 2
    and parts[0].kind is :left_side
    and parts[1].kind is :right_side
    and has_both_rows(settings, cabinet, parts[0].holes)
    and has_both_rows(settings, cabinet, parts[1].holes)
}

pub spec fn has_both_rows(settings: Settings, cabinet: Cabinet, holes: [Hole]) -> Bool {
  every y: Mm {
    if is_level(settings, cabinet, y) {
      has_hole(holes, :pin, settings.setback.units, y.units)
        and has_hole(holes, :pin, cabinet.depth.units - settings.setback.units, y.units)
    }
  }
}

pub spec fn has_hole(holes: [Hole], kind: HoleKind, x: Int, y: Int) -> Bool {
  any hole in holes {
    hole.kind == kind and hole.x.units == x and hole.y.units == y
  }
}

// These three say what fitting must never do. They look at the holes, and not at its rules.
pub spec fn bores_asked_shelves(cabinet: Cabinet, parts: [Part]) -> Bool {
  parts.size >= 2 and every shelf in cabinet.shelves_at {
    any pin in parts[0].holes { pin.kind is :pin and -160 <= pin.y.units - shelf.units < 160 }
  }
}

pub spec fn levels_are_whole(settings: Settings, cabinet: Cabinet, parts: [Part]) -> Bool {
  every part in parts {
    every pin in part.holes {
      if pin.kind is :pin { has_four_holes(settings, cabinet, parts, pin.y) }
    }
  }
}

pub spec fn loses_only_blocked_levels(settings: Settings, cabinet: Cabinet, parts: [Part]) -> Bool {
  every y: Mm {
    if is_on_grid(settings.system_line, y) and is_in_range(cabinet.shelves, y) {
      is_between_panels = thickness_of(settings, cabinet).units + 25
        < y.units
        < cabinet.height.units - thickness_of(settings, cabinet).units - 25
      has_four_holes(settings, cabinet, parts, y)
        or (settings.fit
          and (not is_between_panels or is_hinge_in_way(settings, cabinet, parts, y)))
    }
  }
}

pub spec fn has_four_holes(settings: Settings, cabinet: Cabinet, parts: [Part], y: Mm) -> Bool {
  parts.size >= 2 and every side in 0..2 {
    has_hole(parts[side].holes, :pin, settings.setback.units, y.units)
      and has_hole(parts[side].holes, :pin, cabinet.depth.units - settings.setback.units, y.units)
  }
}

// One of these parts has a cup or a screw that would collide with a level at this height.
pub spec fn is_hinge_in_way(settings: Settings, cabinet: Cabinet, parts: [Part], y: Mm) -> Bool {
  any part in parts {
    any hole in part.holes {
      any side in parts {
        is_side(side.kind) and is_in_way(settings, cabinet, part, hole, side, y)
      }
    }
  }
}

pub spec fn is_in_way(
  settings: Settings,
  cabinet: Cabinet,
  part: Part,
  hole: Hole,
  side: Part,
  y: Mm,
) -> Bool {
  front = Hole { kind: :pin, x: settings.setback, y, diameter: 5, depth: settings.hole_depth }
  back = Hole { ..front, x: cabinet.depth - settings.setback }
  collide(part, hole, side, front, settings.clearance)
    or collide(part, hole, side, back, settings.clearance)
}

// The height on the side, before any fitting, of the hinge that has `index` others below it.
pub spec fn hinge_height(settings: Settings, cabinet: Cabinet, index: Int) -> Int {
  // It's the nearest midpoint to its even spacing, and the lower one in a tie.
  claim (result + 160 - settings.system_line.units) % 320 == 0
  claim gaps(cabinet) * (result - 160)
    < even_spacing(settings, cabinet, index)
    <= gaps(cabinet) * (result + 160)

  above_line = even_spacing(settings, cabinet, index) - gaps(cabinet) * settings.system_line.units
  settings.system_line.units + 320 * above_line.ceil_div(320 * gaps(cabinet)) - 160
}

// A single hinge has a gap on each side of it.
pub spec fn gaps(cabinet: Cabinet) -> Int {
  if cabinet.hinges <= 1 { 2 } else { cabinet.hinges - 1 }
}

// Where the hinge would be if there were no grid, times `gaps`, so that nothing is rounded.
pub spec fn even_spacing(settings: Settings, cabinet: Cabinet, index: Int) -> Int {
  if cabinet.hinges <= 1 { return cabinet.height.units }
  lowest = settings.hinge_offset.units
  highest = cabinet.height.units - lowest
  lowest * gaps(cabinet) + (highest - lowest) * index
}

// Where that hinge is bored.
pub spec fn fitted_height(settings: Settings, cabinet: Cabinet, index: Int) -> Int {
  claim (result + 160 - settings.system_line.units) % 320 == 0

  start = hinge_height(settings, cabinet, index)
  if not settings.fit or index <= 0 or index >= cabinet.hinges - 1 { return start }
  below = fitted_height(settings, cabinet, index - 1)
  made_way(settings, cabinet, below, start, hinge_height(settings, cabinet, index + 1))
}

pub spec fn are_fitted(settings: Settings, cabinet: Cabinet, hinges: [Mm]) -> Bool {
  hinges.size == cabinet.hinges
    and every index, y in hinges { y.units == fitted_height(settings, cabinet, index) }
}

// Where an inner hinge goes, between the two that are next to it.
pub spec fn made_way(
  settings: Settings,
  cabinet: Cabinet,
  below: Int,
  start: Int,
  above: Int,
) -> Int {
  if clears_asked(settings, cabinet, start) { return start }
  if is_free(settings, cabinet, below, start - 320, above) { return start - 320 }
  if is_free(settings, cabinet, below, start + 320, above) { return start + 320 }
  if is_free(settings, cabinet, below, start - 640, above) { return start - 640 }
  if is_free(settings, cabinet, below, start + 640, above) { return start + 640 }
  if is_free(settings, cabinet, below, start - 960, above) { return start - 960 }
  if is_free(settings, cabinet, below, start + 960, above) { return start + 960 }
  start
}

pub spec fn is_free(
  settings: Settings,
  cabinet: Cabinet,
  below: Int,
  hinge: Int,
  above: Int,
) -> Bool {
  below + 350 < hinge < above - 350 and clears_asked(settings, cabinet, hinge)
}

pub spec fn clears_asked(settings: Settings, cabinet: Cabinet, hinge: Int) -> Bool {
  every y: Mm {
    if is_asked(settings, cabinet, y) { not fouls(settings, cabinet, hinge, y.units) }
  }
}

// A hinge at one height would have its cup or a screw too close to a level at the other.
pub spec fn fouls(settings: Settings, cabinet: Cabinet, hinge: Int, level: Int) -> Bool {
  to_front = settings.plate_setback.units - settings.setback.units
  to_back = settings.plate_setback.units - (cabinet.depth.units - settings.setback.units)
  is_near_pin(settings, 350, hinge - level, 0)
    or is_near_pin(settings, 50, hinge - 160 - level, to_front)
    or is_near_pin(settings, 50, hinge - 160 - level, to_back)
    or is_near_pin(settings, 50, hinge + 160 - level, to_front)
    or is_near_pin(settings, 50, hinge + 160 - level, to_back)
}

pub spec fn is_near_pin(settings: Settings, diameter: Int, rise: Int, run: Int) -> Bool {
  reach = diameter + 50 + 2 * settings.clearance.units
  4 * (rise * rise + run * run) < reach * reach
}

// Each door has a cup for each hinge, which is at that hinge's height once the door is hung.
pub spec fn doors_have_their_cups(settings: Settings, cabinet: Cabinet, parts: [Part]) -> Bool {
  every door in parts {
    if not is_side(door.kind) {
      door.holes.size == cabinet.hinges
        and every index, cup in door.holes { is_cup_of(settings, cabinet, index, cup) }
    }
  }
}

pub spec fn is_cup_of(settings: Settings, cabinet: Cabinet, index: Int, hole: Hole) -> Bool {
  hung = hole.y.units + thickness_of(settings, cabinet).units - cabinet.overlay.units
  hole.kind is :cup
    and hole.x == settings.cup_inset
    and hung == fitted_height(settings, cabinet, index)
}

pub spec fn is_screw_of(settings: Settings, cabinet: Cabinet, index: Int, hole: Hole) -> Bool {
  rise = hole.y.units - fitted_height(settings, cabinet, index)
  hole.kind is :plate and hole.x == settings.plate_setback and (rise == 160 or rise == -160)
}

// Nothing is bored that the job doesn't call for.
pub spec fn no_hole_is_stray(settings: Settings, cabinet: Cabinet, parts: [Part]) -> Bool {
  every part in parts {
    every hole in part.holes { is_called_for(settings, cabinet, part.kind, hole) }
  }
}

pub spec fn is_called_for(settings: Settings, cabinet: Cabinet, on: PartKind, hole: Hole) -> Bool {
  if hole.kind is :pin { return is_side(on) and is_in_row(settings, cabinet, hole) }
  has_door(cabinet, on) and any index in 0..cabinet.hinges {
    if is_side(on) {
      is_screw_of(settings, cabinet, index, hole)
    } else {
      is_cup_of(settings, cabinet, index, hole)
    }
  }
}

// Each cup of a hung door has a plate screw 16 mm above it and another 16 mm below, on the side
// that the door hangs from.
pub spec fn cups_meet_plates(settings: Settings, parts: [Part]) -> Bool {
  parts.size >= 2 and every door in parts {
    every cup in door.holes {
      if cup.kind is :cup {
        side = if is_on_left(door.kind) { parts[0] } else { parts[1] }
        has_plate(settings, side.holes, door.bottom.units + cup.y.units - side.bottom.units)
      }
    }
  }
}

pub spec fn has_plate(settings: Settings, holes: [Hole], centre: Int) -> Bool {
  has_hole(holes, :plate, settings.plate_setback.units, centre - 160)
    and has_hole(holes, :plate, settings.plate_setback.units, centre + 160)
}

pub spec fn keeps_clearance(parts: [Part], clearance: Mm) -> Bool {
  every part in parts {
    every side in parts { are_clear(part, side, clearance) }
  }
}

pub spec fn are_clear(part: Part, side: Part, clearance: Mm) -> Bool {
  every hole in part.holes {
    every pin in side.holes { not collide(part, hole, side, pin, clearance) }
  }
}

// Each cup or screw that collides with a pin hole is named, with one that's at least as near.
pub spec fn names_all(part: Part, side: Part, clearance: Mm, collisions: [Collision]) -> Bool {
  every hole in part.holes {
    every pin in side.holes {
      if collide(part, hole, side, pin, clearance) {
        any found in collisions {
          found.part == part.kind
            and found.hole == hole
            and found.side == side.kind
            and squared_gap(part, hole, side, found.pin) <= squared_gap(part, hole, side, pin)
        }
      }
    }
  }
}

// The collision names a hole in each of these parts, and those two do collide.
pub spec fn is_between(part: Part, side: Part, clearance: Mm, found: Collision) -> Bool {
  found.part == part.kind
    and found.side == side.kind
    and part.holes.has(found.hole)
    and side.holes.has(found.pin)
    and collide(part, found.hole, side, found.pin, clearance)
}

// A cup or a screw has its edge less than the clearance from that of a pin hole, on its own side of
// the assembled cabinet.
pub spec fn collide(part: Part, hole: Hole, side: Part, pin: Hole, clearance: Mm) -> Bool {
  reach = hole.diameter.units + pin.diameter.units + 2 * clearance.units
  hole.kind is :cup | :plate
    and pin.kind is :pin
    and is_on_left(part.kind) == is_on_left(side.kind)
    and 4 * squared_gap(part, hole, side, pin) < reach * reach
}

// Between their centres.
pub spec fn squared_gap(part: Part, hole: Hole, side: Part, pin: Hole) -> Int {
  rise = part.bottom.units + hole.y.units - side.bottom.units - pin.y.units
  run = if hole.kind is :cup { 0 } else { hole.x.units - pin.x.units }
  rise * rise + run * run
}

// The hole leaves wood on every side of it.
pub spec fn is_inside(part: Part, hole: Hole) -> Bool {
  diameter = hole.diameter.units
  diameter < 2 * hole.y.units < 2 * part.height.units - diameter
    and diameter < 2 * hole.x.units
    and (if part.width is some(width) { 2 * hole.x.units < 2 * width.units - diameter })
}

// No hole runs into another, which would leave a pin or a screw with nothing to hold it.
pub spec fn no_holes_merge(parts: [Part]) -> Bool {
  every part in parts {
    every one in part.holes {
      every other in part.holes { one == other or not overlap(one, other) }
    }
  }
}

pub spec fn overlap(one: Hole, other: Hole) -> Bool {
  rise = one.y.units - other.y.units
  run = one.x.units - other.x.units
  reach = one.diameter.units + other.diameter.units
  4 * (rise * rise + run * run) < reach * reach
}

pub spec fn no_edge_is_broken(parts: [Part]) -> Bool {
  every part in parts {
    every hole in part.holes { is_inside(part, hole) }
  }
}

// A door's width isn't known, so no hole in one has its centre more than 40 mm from the hinged
// edge.
pub spec fn doors_are_bored_near_edge(parts: [Part]) -> Bool {
  every door in parts {
    if not is_side(door.kind) {
      every hole in door.holes { hole.x.units <= 400 }
    }
  }
}

// Each hole in a side lies clear between the bottom panel and the top one.
pub spec fn no_hole_is_under_a_panel(parts: [Part], thickness: Mm) -> Bool {
  every part in parts {
    if is_side(part.kind) {
      every hole in part.holes {
        2 * thickness.units + hole.diameter.units
          < 2 * hole.y.units
          < 2 * (part.height.units - thickness.units) - hole.diameter.units
      }
    }
  }
}

// No door is taller than its cabinet, or reaches past either end of it when it's hung.
pub spec fn no_door_overhangs(cabinet: Cabinet, parts: [Part]) -> Bool {
  every door in parts {
    if not is_side(door.kind) {
      door.bottom.units >= 0 and door.bottom.units + door.height.units <= cabinet.height.units
    }
  }
}

pub spec fn none_goes_through(parts: [Part], thickness: Mm) -> Bool {
  every part in parts {
    every hole in part.holes { hole.depth < thickness }
  }
}
