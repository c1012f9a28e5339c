// The clearance between a pin hole and a cup or a screw, and what a refusal for it has to name.
part of promises

// No cup or screw collides with a pin hole.
pub spec fn keeps_clearance(parts: [Part], clearance: Mm) -> Bool {
  every part in parts {
    every side in parts { are_clear(part, side, clearance) }
  }
}

pub spec fn are_clear(part: Part, side: Part, clearance: Mm) -> Bool {
  every hole in part.holes {
    every pin in side.holes { not collide(part, hole, side, pin, clearance) }
  }
}

// A cup or a screw has its edge less than the clearance from that of a pin hole, on its own side of
// the assembled cabinet.
pub spec fn collide(part: Part, hole: Hole, side: Part, pin: Hole, clearance: Mm) -> Bool {
  reach = hole.diameter.units + pin.diameter.units + 2 * clearance.units
  hole.kind is :cup | :plate
    and pin.kind is :pin
    and is_on_left(part.kind) == is_on_left(side.kind)
    and 4 * squared_gap(part, hole, side, pin) < reach * reach
}

// Between their centres.
pub spec fn squared_gap(part: Part, hole: Hole, side: Part, pin: Hole) -> Int {
  rise = part.bottom.units + hole.y.units - side.bottom.units - pin.y.units
  run = if hole.kind is :cup { 0 } else { hole.x.units - pin.x.units }
  rise * rise + run * run
}

// Each cup or screw that collides with a pin hole is named, with one that's at least as near.
pub spec fn names_all(part: Part, side: Part, clearance: Mm, collisions: [Collision]) -> Bool {
  every hole in part.holes {
    every pin in side.holes {
      if collide(part, hole, side, pin, clearance) {
        any found in collisions {
          found.part == part.kind
            and found.hole == hole
            and found.side == side.kind
            and squared_gap(part, hole, side, found.pin) <= squared_gap(part, hole, side, pin)
        }
      }
    }
  }
}

// The collision names a hole in each of these parts, and those two do collide.
pub spec fn is_between(part: Part, side: Part, clearance: Mm, found: Collision) -> Bool {
  found.part == part.kind
    and found.side == side.kind
    and part.holes.has(found.hole)
    and side.holes.has(found.pin)
    and collide(part, found.hole, side, found.pin, clearance)
}
