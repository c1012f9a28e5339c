// The terms that the planner's claims are stated in. They're written from SPEC.md and NOTES.md, in
// tenths of a millimetre, and call nothing that they judge.
import ./grid { is_in_range, is_on_grid }
import ./job { Cabinet, Settings }
import ./part { Hole, Part }

// All that's promised of a cabinet's parts.
pub spec fn is_sound(settings: Settings, cabinet: Cabinet, parts: [Part]) -> Bool {
  pins_are_on_grid(settings, cabinet, parts)
    and no_edge_is_broken(parts)
    and none_goes_through(settings, parts)
}

spec fn is_side(part: Part) -> Bool { part.kind is :left_side | :right_side }

// Each pin hole is in one of the two rows, on the grid and in a shelf range.
pub spec fn pins_are_on_grid(settings: Settings, cabinet: Cabinet, parts: [Part]) -> Bool {
  every part in parts {
    every hole in part.holes {
      if hole.kind is :pin {
        is_side(part)
          and is_on_grid(settings.system_line, hole.y)
          and is_in_range(cabinet.shelves, hole.y)
          and (hole.x == settings.setback or hole.x + settings.setback == cabinet.depth)
      }
    }
  }
}

// The hole leaves wood on every side of it.
pub spec fn is_inside(part: Part, hole: Hole) -> Bool {
  diameter = hole.diameter.units
  diameter < 2 * hole.y.units < 2 * part.height.units - diameter
    and diameter < 2 * hole.x.units
    and (if part.width is some(width) { 2 * hole.x.units < 2 * width.units - diameter })
}

pub spec fn no_edge_is_broken(parts: [Part]) -> Bool {
  every part in parts {
    every hole in part.holes { is_inside(part, hole) }
  }
}

pub spec fn none_goes_through(settings: Settings, parts: [Part]) -> Bool {
  every part in parts {
    every hole in part.holes { hole.depth < settings.thickness }
  }
}
