// Which parts a cabinet has, their sizes, and the order that they and their holes are listed in.
part of promises

// There's one of each side, and one of each door that the job asks for.
pub spec fn has_its_parts(cabinet: Cabinet, parts: [Part]) -> Bool {
  every kind: PartKind {
    parts.count(part => part.kind == kind)
      == if is_side(kind) or has_door(cabinet, kind) { 1 } else { 0 }
  }
}

// The other terms read sizes from the parts and their holes. This ties each of those to the job.
pub spec fn sizes_are_the_jobs(settings: Settings, cabinet: Cabinet, parts: [Part]) -> Bool {
  every part in parts {
    is_cut_to_size(settings, cabinet, part)
      and every hole in part.holes { is_bored_to_size(settings, hole) }
  }
}

// A door covers the opening, and reaches past it by the overlay at the top and at the bottom.
pub spec fn is_cut_to_size(settings: Settings, cabinet: Cabinet, part: Part) -> Bool {
  if is_side(part.kind) {
    return part.bottom == 0 and part.height == cabinet.height and part.width == cabinet.depth
  }

  opening_top = cabinet.height.units - thickness_of(settings, cabinet).units
  part.bottom.units + cabinet.overlay.units == thickness_of(settings, cabinet).units
    and part.bottom.units + part.height.units == opening_top + cabinet.overlay.units
    and part.width is none
}

pub spec fn is_bored_to_size(settings: Settings, hole: Hole) -> Bool {
  hole.depth == settings.hole_depth
    and hole.diameter.units == if hole.kind is :cup { 350 } else { 50 }
}

// The parts are in the order of their kinds, and so are each one's holes. None is listed twice.
pub spec fn are_in_order(parts: [Part]) -> Bool {
  parts.strictly_sorted((one, other) => Int(one.kind) < Int(other.kind))
    and every part in parts { is_in_order(part.holes) }
}

pub spec fn is_in_order(holes: [Hole]) -> Bool {
  holes.strictly_sorted((one, other) => comes_before(one, other))
}

// Holes of one kind go from front to back, and then from the bottom up.
pub spec fn comes_before(one: Hole, other: Hole) -> Bool {
  if one.kind != other.kind { return Int(one.kind) < Int(other.kind) }
  if one.x != other.x { one.x < other.x } else { one.y < other.y }
}

// Each height is more than `gap` above those before it.
pub spec fn rise_by(heights: [Mm], gap: Int) -> Bool {
  heights.strictly_sorted((low, high) => low.units + gap < high.units)
}
