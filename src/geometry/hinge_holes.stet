// The holes of a hinge whose centre is at a given height.
import ./grid
import ./job { Mm, Settings }
import ./part { Hole }

// A hinge is halfway between two grid lines, so this puts both of its screws on the grid.
const screw_offset = grid.half_pitch

pub fn cup(settings: Settings, y: Mm) -> Hole { Hole(:cup, settings, settings.cup_inset, y) }

// Returns its plate's lower screw, and then the upper one.
pub fn screws(settings: Settings, y: Mm) -> [Hole; 2] {
  [
    Hole(:plate, settings, settings.plate_setback, y - screw_offset),
    Hole(:plate, settings, settings.plate_setback, y + screw_offset),
  ]
}
