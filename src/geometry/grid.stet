// Heights on the 32 mm grid, which runs both up and down from the system line.
import ./job { Length, Mm, ShelfRange }

pub const pitch: Mm = 32
pub const half_pitch: Mm = 16

// The spec functions spell out the pitch and its half, in tenths, so that they check those above.
pub spec fn is_on_grid(system_line: Mm, y: Mm) -> Bool { (y.units - system_line.units) % 320 == 0 }

spec fn is_midpoint(system_line: Mm, y: Mm) -> Bool {
  (y.units - 160 - system_line.units) % 320 == 0
}

// Of heights that are a pitch apart, `found` is the nearest to `y`, or the lower one in a tie.
spec fn is_nearest(found: Mm, y: Mm) -> Bool { y.units - 160 <= found.units < y.units + 160 }

pub spec fn is_in_range(ranges: [ShelfRange], y: Mm) -> Bool {
  any range in ranges { range.from <= y <= range.to }
}

// Returns the grid's heights that are in one of the ranges, from the bottom up.
pub fn heights_in(system_line: Length, ranges: [ShelfRange]) -> List<Mm> {
  claim every y in result { is_on_grid(system_line, y) and is_in_range(ranges, y) }
  claim every y: Mm {
    if is_on_grid(system_line, y) and is_in_range(ranges, y) { result.has(y) }
  }

  top = ranges.map(range => range.to).max() else return []
  var heights = List<Mm>(), y: Mm = system_line % pitch
  while y <= top {
    invariant is_on_grid(system_line, y)
    invariant every below: Mm {
      if below < y and is_on_grid(system_line, below) and is_in_range(ranges, below) {
        heights.has(below)
      }
    }

    if ranges.any(range => range.from <= y <= range.to) { heights.push(y) }
    y += pitch
  }

  heights
}

// Returns the height nearest to `y` that's halfway between two grid lines, or the lower of two
// that are equally near.
pub fn nearest_midpoint(system_line: Length, y: Mm) -> Mm {
  claim is_midpoint(system_line, result) and is_nearest(result, y)

  line_above = system_line + pitch * (y - system_line).units.ceil_div(pitch.units)
  line_above - half_pitch
}

// Returns the grid line nearest to `y`, or the lower of two that are equally near.
pub fn nearest_line(system_line: Length, y: Length) -> Mm {
  claim is_on_grid(system_line, result) and is_nearest(result, y)

  nearest_midpoint(system_line, y - half_pitch) + half_pitch
}
