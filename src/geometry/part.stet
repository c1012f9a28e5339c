// The parts of a cabinet, and the holes that are bored in them.
pub module

import bytes { Bytes }
import ./job { Mm, Settings }

pub table HoleKind | diameter: Mm | noun: Str {
  pin              | 5            | "shelf-pin hole"
  plate            | 5            | "plate screw"
  cup              | 35           | "hinge cup"
}

// `x` is measured from a side's front edge or a door's hinged edge, and `y` from the part's bottom
// edge. A hole carries its own size, so that a saved one outlasts a change to the table above.
pub data Hole { kind: HoleKind, x: Mm, y: Mm, diameter: Mm, depth: Mm }

pub fn Hole.new(kind: HoleKind, settings: Settings, x: Mm, y: Mm) -> Hole {
  Hole { kind, x, y, diameter: kind.diameter, depth: settings.hole_depth }
}

pub table PartKind | label: Str   | is_left: Bool {
  left_side        | "left-side"  | true
  right_side       | "right-side" | false
  left_door        | "left-door"  | true
  right_door       | "right-door" | false
}

pub fn PartKind.is_door(self) -> Bool { self is :left_door | :right_door }

pub data Part {
  kind: PartKind,
  height: Mm,
  width: Mm?,  // A job doesn't give a door's width.
  bottom: Mm,  // how far its bottom edge is above the cabinet's
  holes: List<Hole>,
}

pub Part is Bytes

// Whether it has a pin hole at one of these heights, or between them.
fn Part.has_pin(self, from: Mm, to: Mm) -> Bool {
  @holes.any(hole => hole.kind is :pin and from <= hole.y <= to)
}

// Whether a cabinet's parts have a level at one of these heights, or between them. Both sides have
// the same pin holes, so one is enough to look at.
pub fn has_level(parts: [Part], from: Mm, to: Mm) -> Bool {
  parts.any(part => part.kind is :left_side and part.has_pin(from, to))
}

// Whether the whole of the hole is inside the part's edges.
pub fn Part.holds(self, hole: Hole) -> Bool {
  fits_between(hole.y, hole.diameter, @height) and fits_between(hole.x, hole.diameter, @width)
}

fn fits_between(centre: Mm, diameter: Mm, far_edge: Mm?) -> Bool {
  if far_edge is some(edge) and (edge - centre) * 2 <= diameter { return false }
  centre * 2 > diameter
}

// The panels that join a cabinet's sides.
pub type Panel = bottom | top

// Returns the panel that the edge of this hole in a side reaches, or the bottom one if it's both.
pub fn Hole.panel_reached(self, side_height: Mm, thickness: Mm) -> Panel? {
  if (@y - thickness) * 2 <= @diameter { return :bottom }
  if (side_height - thickness - @y) * 2 <= @diameter { return :top }
  none
}

pub fn Hole.description(self, part: PartKind) -> Text {
  "the {@kind.noun} at x={@x} y={@y} on {part.label}"
}
