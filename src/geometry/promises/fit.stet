// What the setting `fit` does, and what it must never do.
//
// Four terms ask whether something is in the way of a level. The first two work from the job alone,
// and define fitting. The other two look only at holes that are bored, and so check it:
//
//                      from the job    from the holes
//     just one thing   `fouls`         `is_in_way`
//     anything         `is_blocked`    `is_hinge_in_way`
//
// `fouls` is about one hinge, with its cup and both screws, and `is_in_way` about one cup or screw.
// `is_blocked` counts the panels as well as every hinge, and `is_hinge_in_way` only the hinges.
// `hinge_is_in_way`, in proofs/laid_out.stet, proves that a hinge that fouls a level has a hole
// that's in its way.
part of promises

// First, the inner hinges make way for the asked levels.

// Where the hinge that has `index` others below it is bored.
pub spec fn fitted_height(settings: Settings, cabinet: Cabinet, index: Int) -> Int {
  claim (result + 160 - settings.system_line.units) % 320 == 0

  start = hinge_height(settings, cabinet, index)
  if not settings.fit or index <= 0 or index >= cabinet.hinges - 1 { return start }
  below = fitted_height(settings, cabinet, index - 1)
  made_way(settings, cabinet, below, start, hinge_height(settings, cabinet, index + 1))
}

pub spec fn are_fitted(settings: Settings, cabinet: Cabinet, hinges: [Mm]) -> Bool {
  hinges.size == cabinet.hinges
    and every index, y in hinges { y.units == fitted_height(settings, cabinet, index) }
}

// Where an inner hinge goes, between the two that are next to it.
pub spec fn made_way(
  settings: Settings,
  cabinet: Cabinet,
  below: Int,
  start: Int,
  above: Int,
) -> Int {
  if clears_asked(settings, cabinet, start) { return start }
  if is_free(settings, cabinet, below, start - 320, above) { return start - 320 }
  if is_free(settings, cabinet, below, start + 320, above) { return start + 320 }
  if is_free(settings, cabinet, below, start - 640, above) { return start - 640 }
  if is_free(settings, cabinet, below, start + 640, above) { return start + 640 }
  if is_free(settings, cabinet, below, start - 960, above) { return start - 960 }
  if is_free(settings, cabinet, below, start + 960, above) { return start + 960 }
  start
}

// A hinge could go here: it clears both of its neighbours, and every asked level.
pub spec fn is_free(
  settings: Settings,
  cabinet: Cabinet,
  below: Int,
  hinge: Int,
  above: Int,
) -> Bool {
  below + 350 < hinge < above - 350 and clears_asked(settings, cabinet, hinge)
}

pub spec fn clears_asked(settings: Settings, cabinet: Cabinet, hinge: Int) -> Bool {
  every y: Mm {
    if is_asked(settings, cabinet, y) { not fouls(settings, cabinet, hinge, y.units) }
  }
}

// Then the ranges make way for the hinges and the panels.

// A panel or a hinge is in the way of a level at this height.
pub spec fn is_blocked(settings: Settings, cabinet: Cabinet, y: Mm) -> Bool {
  y.units - 25 <= thickness_of(settings, cabinet).units
    or y.units + 25 >= cabinet.height.units - thickness_of(settings, cabinet).units
    or any index in 0..cabinet.hinges {
      fouls(settings, cabinet, fitted_height(settings, cabinet, index), y.units)
    }
}

// A hinge at one height would have its cup or a screw too close to a level at the other.
pub spec fn fouls(settings: Settings, cabinet: Cabinet, hinge: Int, level: Int) -> Bool {
  to_front = settings.plate_setback.units - settings.setback.units
  to_back = settings.plate_setback.units - (cabinet.depth.units - settings.setback.units)
  is_near_pin(settings, 350, hinge - level, 0)
    or is_near_pin(settings, 50, hinge - 160 - level, to_front)
    or is_near_pin(settings, 50, hinge - 160 - level, to_back)
    or is_near_pin(settings, 50, hinge + 160 - level, to_front)
    or is_near_pin(settings, 50, hinge + 160 - level, to_back)
}

// A hole of this diameter, at this offset from a pin hole, is less than the clearance from it.
pub spec fn is_near_pin(settings: Settings, diameter: Int, rise: Int, run: Int) -> Bool {
  reach = diameter + 50 + 2 * settings.clearance.units
  4 * (rise * rise + run * run) < reach * reach
}

// The range keeps at least one level.
pub spec fn has_level(settings: Settings, cabinet: Cabinet, range: ShelfRange) -> Bool {
  any y: Mm {
    range.from <= y <= range.to and is_level(settings, cabinet, y)
  }
}

// The rest say what fitting must never do. They look at the holes, and not at its rules.

// Each entry of `shelves_at` has a pin hole at the grid line nearest to it.
pub spec fn bores_asked_shelves(cabinet: Cabinet, parts: [Part]) -> Bool {
  parts.size >= 2 and every shelf in cabinet.shelves_at {
    any pin in parts[0].holes { pin.kind is :pin and -160 <= pin.y.units - shelf.units < 160 }
  }
}

// Wherever there's one pin hole, there are all four.
pub spec fn levels_are_whole(settings: Settings, cabinet: Cabinet, parts: [Part]) -> Bool {
  every part in parts {
    every pin in part.holes {
      if pin.kind is :pin { has_four_holes(settings, cabinet, parts, pin.y) }
    }
  }
}

// Each grid line in a range is bored, unless the job has `fit` and a panel or a hinge is in the
// way.
pub spec fn loses_only_blocked_levels(settings: Settings, cabinet: Cabinet, parts: [Part]) -> Bool {
  every y: Mm {
    if is_on_grid(settings.system_line, y) and is_in_range(cabinet.shelves, y) {
      is_between_panels = thickness_of(settings, cabinet).units + 25
        < y.units
        < cabinet.height.units - thickness_of(settings, cabinet).units - 25
      has_four_holes(settings, cabinet, parts, y)
        or (settings.fit
          and (not is_between_panels or is_hinge_in_way(settings, cabinet, parts, y)))
    }
  }
}

pub spec fn has_four_holes(settings: Settings, cabinet: Cabinet, parts: [Part], y: Mm) -> Bool {
  parts.size >= 2 and every side in 0..2 {
    has_hole(parts[side].holes, :pin, settings.setback.units, y.units)
      and has_hole(parts[side].holes, :pin, cabinet.depth.units - settings.setback.units, y.units)
  }
}

// One of these parts has a cup or a screw that would collide with a level at this height.
pub spec fn is_hinge_in_way(settings: Settings, cabinet: Cabinet, parts: [Part], y: Mm) -> Bool {
  any part in parts {
    any hole in part.holes {
      any side in parts {
        is_side(side.kind) and is_in_way(settings, cabinet, part, hole, side, y)
      }
    }
  }
}

// This hole of the part would collide with the front or the back pin hole of a level in the side.
pub spec fn is_in_way(
  settings: Settings,
  cabinet: Cabinet,
  part: Part,
  hole: Hole,
  side: Part,
  y: Mm,
) -> Bool {
  front = Hole { kind: :pin, x: settings.setback, y, diameter: 5, depth: settings.hole_depth }
  back = Hole { ..front, x: cabinet.depth - settings.setback }
  collide(part, hole, side, front, settings.clearance)
    or collide(part, hole, side, back, settings.clearance)
}
