// The ways in which boring could spoil a part, or a door not suit its cabinet.
part of promises

// Nothing is bored that the job doesn't call for.
pub spec fn no_hole_is_stray(settings: Settings, cabinet: Cabinet, parts: [Part]) -> Bool {
  every part in parts {
    every hole in part.holes { is_called_for(settings, cabinet, part.kind, hole) }
  }
}

pub spec fn is_called_for(settings: Settings, cabinet: Cabinet, on: PartKind, hole: Hole) -> Bool {
  if hole.kind is :pin { return is_side(on) and is_in_row(settings, cabinet, hole) }
  has_door(cabinet, on) and any index in 0..cabinet.hinges {
    if is_side(on) {
      is_screw_of(settings, cabinet, index, hole)
    } else {
      is_cup_of(settings, cabinet, index, hole)
    }
  }
}

pub spec fn no_edge_is_broken(parts: [Part]) -> Bool {
  every part in parts {
    every hole in part.holes { is_inside(part, hole) }
  }
}

// The hole leaves wood on every side of it.
pub spec fn is_inside(part: Part, hole: Hole) -> Bool {
  diameter = hole.diameter.units
  diameter < 2 * hole.y.units < 2 * part.height.units - diameter
    and diameter < 2 * hole.x.units
    and (if part.width is some(width) { 2 * hole.x.units < 2 * width.units - diameter })
}

// A door's width isn't known, so no hole in one has its centre more than 40 mm from the hinged
// edge.
pub spec fn doors_are_bored_near_edge(parts: [Part]) -> Bool {
  every door in parts {
    if not is_side(door.kind) {
      every hole in door.holes { hole.x.units <= 400 }
    }
  }
}

// Each hole in a side lies clear between the bottom panel and the top one.
pub spec fn no_hole_is_under_a_panel(parts: [Part], thickness: Mm) -> Bool {
  every part in parts {
    if is_side(part.kind) {
      every hole in part.holes {
        2 * thickness.units + hole.diameter.units
          < 2 * hole.y.units
          < 2 * (part.height.units - thickness.units) - hole.diameter.units
      }
    }
  }
}

// No door is taller than its cabinet, or reaches past either end of it when it's hung.
pub spec fn no_door_overhangs(cabinet: Cabinet, parts: [Part]) -> Bool {
  every door in parts {
    if not is_side(door.kind) {
      door.bottom.units >= 0 and door.bottom.units + door.height.units <= cabinet.height.units
    }
  }
}

pub spec fn none_goes_through(parts: [Part], thickness: Mm) -> Bool {
  every part in parts {
    every hole in part.holes { hole.depth < thickness }
  }
}

// No hole runs into another, which would leave a pin or a screw with nothing to hold it.
pub spec fn no_holes_merge(parts: [Part]) -> Bool {
  every part in parts {
    every one in part.holes {
      every other in part.holes { one == other or not overlap(one, other) }
    }
  }
}

pub spec fn overlap(one: Hole, other: Hole) -> Bool {
  rise = one.y.units - other.y.units
  run = one.x.units - other.x.units
  reach = one.diameter.units + other.diameter.units
  4 * (rise * rise + run * run) < reach * reach
}
