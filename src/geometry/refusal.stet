// Why a cabinet can't be bored, in the designer's words.
pub module

import ./job { ShelfRange }
import ./part { Hole, PartKind }

pub type Refusal =
  | range_above_top(ShelfRange)
  | range_misses_grid(ShelfRange)
  | rows_meet
  | hinges_crowded
  | off_edge(PartKind, Hole)

pub fn Refusal.message(self) -> Text {
  match self {
    :range_above_top(range) => "the shelf range {range.from} to {range.to} runs past the top"
    :range_misses_grid(range) => "the shelf range {range.from} to {range.to} has no grid line in it"
    :rows_meet => "it's too shallow for a front and a back row of pins at this setback"
    :hinges_crowded => "it's too short for that many hinges at this hinge offset"
    :off_edge(part, hole) => "{hole.description(part)} would break the part's edge"
  }
}
