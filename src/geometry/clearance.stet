// Finds the hinge cups and plate screws that are too close to a shelf-pin hole.
pub module

import ./job { Length, Mm }
import ./part { Hole, Part, PartKind }
import ./promises

pub data Collision { part: PartKind, hole: Hole, side: PartKind, pin: Hole }

// Returns each cup and screw that's too close to a pin hole, with the nearest such pin hole.
pub fn collisions(parts: [Part], clearance: Length) -> List<Collision> {
  claim result.is_empty() == promises.keeps_clearance(parts, clearance)
  claim every found in result {
    any part in parts {
      any side in parts { promises.is_between(part, side, clearance, found) }
    }
  }

  claim every part in parts {
    every side in parts { promises.names_all(part, side, clearance, result) }
  }

  parts.flat_map(part => collisions_of(part, parts, clearance))
}

fn collisions_of(part: Part, sides: [Part], clearance: Length) -> List<Collision> {
  claim result.is_empty() == every side in sides { promises.are_clear(part, side, clearance) }
  claim every found in result {
    any side in sides { promises.is_between(part, side, clearance, found) }
  }

  claim every side in sides { promises.names_all(part, side, clearance, result) }

  sides.flat_map(side => collisions_between(part, side, clearance))
}

fn collisions_between(part: Part, side: Part, clearance: Length) -> List<Collision> {
  claim result.is_empty() == promises.are_clear(part, side, clearance)
  claim every found in result { promises.is_between(part, side, clearance, found) }
  claim promises.names_all(part, side, clearance, result)

  part.holes.filter_map(hole => {
    pin = try nearest_collision(part, hole, side, clearance)
    Collision { part: part.kind, hole, side: side.kind, pin }
  })
}

fn nearest_collision(part: Part, hole: Hole, side: Part, clearance: Length) -> Hole? {
  claim match result {
    some(pin) => side.holes.has(pin) and promises.collide(part, hole, side, pin, clearance)
    none => every pin in side.holes { not promises.collide(part, hole, side, pin, clearance) }
  }

  claim if result is some(nearest) {
    every pin in side.holes {
      if promises.collide(part, hole, side, pin, clearance) {
        promises.squared_gap(part, hole, side, nearest)
          <= promises.squared_gap(part, hole, side, pin)
      }
    }
  }

  if hole.kind is :pin or part.kind.is_left != side.kind.is_left { return none }
  lift = part.bottom - side.bottom
  near = side.holes.filter(pin => pin.kind is :pin and is_too_close(hole, lift, pin, clearance))
  near.min_by(pin => squared_distance(hole, lift, pin))
}

// `lift` is how far the bottom edge of the hole's part is above that of the pin hole's. Lengths are
// doubled and squared, so that nothing is rounded.
pub fn is_too_close(hole: Hole, lift: Mm, pin: Hole, clearance: Length) -> Bool {
  twice_needed = (hole.diameter + pin.diameter + clearance * 2).units
  4 * squared_distance(hole, lift, pin) < twice_needed * twice_needed
}

// Between centres, in tenths. For a cup, only the height counts, as NOTES.md explains.
fn squared_distance(hole: Hole, lift: Mm, pin: Hole) -> Int {
  up = (lift + hole.y - pin.y).units
  across = if hole.kind is :cup { 0 } else { (hole.x - pin.x).units }
  up * up + across * across
}
