// Why a cabinet can't be bored, in the designer's words.
pub module

import ./clearance { Collision }
import ./job { Mm, ShelfRange }
import ./part { Hole, Panel, PartKind }

pub type Refusal =
  | range_above_top(ShelfRange)
  | range_misses_grid(ShelfRange)
  | rows_meet
  | hinges_crowded
  | off_edge(PartKind, Hole)
  | too_close(List<Collision>, clearance: Mm)
  | under_panel(PartKind, Hole, Panel)
  | overlay_too_large(overlay: Mm, thickness: Mm)
  | range_emptied(ShelfRange)
  | goes_through(PartKind, Hole, thickness: Mm)
  | inset_too_large(inset: Mm, limit: Mm)

// Returns a line for each fault.
pub fn Refusal.reasons(self) -> List<Text> {
  match self {
    :range_above_top(range) => ["the shelf range {range.from} to {range.to} runs past the top"]
    :range_misses_grid(range) => ["the shelf range {range.from} to {range.to} has no grid line"]
    :rows_meet => ["it's too shallow for a front and a back row of pins at this setback"]
    :hinges_crowded => ["it's too short for that many hinges at this hinge offset"]
    :off_edge(part, hole) => ["{hole.description(part)} would break the part's edge"]
    :too_close(collisions, clearance) => collisions.map(found => describe(found, clearance))
    :under_panel(side, hole, panel) => [
      "{hole.description(side)} would run into the {panel.name} panel",
    ]
    :overlay_too_large(overlay, thickness) => [
      "the overlay {overlay} is more than the thickness {thickness}",
    ]
    :range_emptied(range) => ["the shelf range {range.from} to {range.to} has no level left"]
    :goes_through(part, hole, thickness) => [
      "{hole.description(part)} is {hole.depth} deep, "
        + "and would go through the thickness {thickness}",
    ]
    :inset_too_large(inset, limit) => ["the cup inset {inset} is more than {limit}"]
  }
}

fn describe(found: Collision, clearance: Mm) -> Text {
  hinge = found.hole.description(found.part)
  pin = found.pin.description(found.side)
  "{hinge} is closer than {clearance} mm to {pin}"
}
