// Where the cups and the plate screws are. `hinge_height` is where a hinge starts, and
// `fitted_height`, in fit.stet, is where it's bored.
part of promises

// Each door has a cup for each hinge, which is at that hinge's height once the door is hung.
pub spec fn doors_have_their_cups(settings: Settings, cabinet: Cabinet, parts: [Part]) -> Bool {
  every door in parts {
    if not is_side(door.kind) {
      door.holes.size == cabinet.hinges
        and every index, cup in door.holes { is_cup_of(settings, cabinet, index, cup) }
    }
  }
}

pub spec fn is_cup_of(settings: Settings, cabinet: Cabinet, index: Int, hole: Hole) -> Bool {
  hung = hole.y.units + thickness_of(settings, cabinet).units - cabinet.overlay.units
  hole.kind is :cup
    and hole.x == settings.cup_inset
    and hung == fitted_height(settings, cabinet, index)
}

pub spec fn is_screw_of(settings: Settings, cabinet: Cabinet, index: Int, hole: Hole) -> Bool {
  rise = hole.y.units - fitted_height(settings, cabinet, index)
  hole.kind is :plate and hole.x == settings.plate_setback and (rise == 160 or rise == -160)
}

// Each cup of a hung door has a plate screw 16 mm above it and another 16 mm below, on the side
// that the door hangs from.
pub spec fn cups_meet_plates(settings: Settings, parts: [Part]) -> Bool {
  parts.size >= 2 and every door in parts {
    every cup in door.holes {
      if cup.kind is :cup {
        side = if is_on_left(door.kind) { parts[0] } else { parts[1] }
        has_plate(settings, side.holes, door.bottom.units + cup.y.units - side.bottom.units)
      }
    }
  }
}

pub spec fn has_plate(settings: Settings, holes: [Hole], centre: Int) -> Bool {
  has_hole(holes, :plate, settings.plate_setback.units, centre - 160)
    and has_hole(holes, :plate, settings.plate_setback.units, centre + 160)
}

// The height on the side, before any fitting, of the hinge that has `index` others below it.
pub spec fn hinge_height(settings: Settings, cabinet: Cabinet, index: Int) -> Int {
  // It's the nearest midpoint to its even spacing, and the lower one in a tie.
  claim (result + 160 - settings.system_line.units) % 320 == 0
  claim gaps(cabinet) * (result - 160)
    < even_spacing(settings, cabinet, index)
    <= gaps(cabinet) * (result + 160)

  above_line = even_spacing(settings, cabinet, index) - gaps(cabinet) * settings.system_line.units
  settings.system_line.units + 320 * above_line.ceil_div(320 * gaps(cabinet)) - 160
}

// A single hinge has a gap on each side of it.
pub spec fn gaps(cabinet: Cabinet) -> Int {
  if cabinet.hinges <= 1 { 2 } else { cabinet.hinges - 1 }
}

// Where the hinge would be if there were no grid, times `gaps`, so that nothing is rounded.
pub spec fn even_spacing(settings: Settings, cabinet: Cabinet, index: Int) -> Int {
  if cabinet.hinges <= 1 { return cabinet.height.units }
  lowest = settings.hinge_offset.units
  highest = cabinet.height.units - lowest
  lowest * gaps(cabinet) + (highest - lowest) * index
}
