// Where the pin holes are. A height is *asked* if `shelves_at` calls for it, and *entered* if that
// or a shelf range does. It's a *level* if it's still called for after any fitting.
part of promises

// Each pin hole is in one of the two rows, on the grid and at one of the job's levels.
pub spec fn pins_are_on_grid(settings: Settings, cabinet: Cabinet, parts: [Part]) -> Bool {
  every part in parts {
    every hole in part.holes {
      if hole.kind is :pin { is_side(part.kind) and is_in_row(settings, cabinet, hole) }
    }
  }
}

pub spec fn is_in_row(settings: Settings, cabinet: Cabinet, hole: Hole) -> Bool {
  is_on_grid(settings.system_line, hole.y)
    and is_level(settings, cabinet, hole.y)
    and (hole.x == settings.setback or hole.x + settings.setback == cabinet.depth)
}

// Both sides have a hole in each row, at every level.
pub spec fn no_pin_is_missing(settings: Settings, cabinet: Cabinet, parts: [Part]) -> Bool {
  parts.size >= 2
    and parts[0].kind is :left_side
    and parts[1].kind is :right_side
    and has_both_rows(settings, cabinet, parts[0].holes)
    and has_both_rows(settings, cabinet, parts[1].holes)
}

pub spec fn has_both_rows(settings: Settings, cabinet: Cabinet, holes: [Hole]) -> Bool {
  every y: Mm {
    if is_level(settings, cabinet, y) {
      has_hole(holes, :pin, settings.setback.units, y.units)
        and has_hole(holes, :pin, cabinet.depth.units - settings.setback.units, y.units)
    }
  }
}

// It's the grid line nearest to an entry of `shelves_at`, or the lower one in a tie.
pub spec fn is_asked(settings: Settings, cabinet: Cabinet, y: Mm) -> Bool {
  is_on_grid(settings.system_line, y)
    and any shelf in cabinet.shelves_at { shelf.units - 160 <= y.units < shelf.units + 160 }
}

pub spec fn are_asked(settings: Settings, cabinet: Cabinet, levels: [Mm]) -> Bool {
  every y: Mm { levels.has(y) == is_asked(settings, cabinet, y) }
}

// It's a level until the ranges make way.
pub spec fn is_entered(settings: Settings, cabinet: Cabinet, y: Mm) -> Bool {
  is_asked(settings, cabinet, y)
    or (is_on_grid(settings.system_line, y) and is_in_range(cabinet.shelves, y))
}

// The job calls for four pin holes at this height.
pub spec fn is_level(settings: Settings, cabinet: Cabinet, y: Mm) -> Bool {
  is_asked(settings, cabinet, y)
    or (is_entered(settings, cabinet, y)
      and not (settings.fit and is_blocked(settings, cabinet, y)))
}
