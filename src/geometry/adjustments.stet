// How a cabinet's patterns differ from what the designer typed. It's read off the parts, so it
// tells what would really be bored.
pub module

import ./grid
import ./job { Cabinet, Mm, Settings }
import ./layout
import ./part { Part, has_level }

// Heights on the side.
pub data Move { from: Mm, to: Mm }

pub data Adjustments {
  shelves: List<Move>,        // the entries of `shelves_at` that are off the grid, as typed
  hinges: List<(Int, Move)>,  // those that moved, with their numbers from 1 at the bottom
  left_out: List<Mm>,         // the levels that the ranges lost, rising
}

// `parts` are those that today's planner gives the cabinet.
pub fn of(settings: Settings, cabinet: Cabinet, parts: [Part]) -> Adjustments {
  shelves = cabinet.shelves_at
    .map(y => Move { from: y, to: grid.nearest_line(settings.system_line, y) })
    .filter(move => move.from != move.to)

  // A pair of doors have their cups at the same heights, so either will do.
  any_door = parts.first_where(part => part.kind.is_door())
  hinges = if any_door is some(door) { moved_hinges(settings, cabinet, door) } else { [] }
  in_ranges = grid.heights_in(settings.system_line, cabinet.shelves)
  Adjustments { shelves, hinges, left_out: in_ranges.filter(y => not has_level(parts, y, y)) }
}

fn moved_hinges(settings: Settings, cabinet: Cabinet, door: Part) -> List<(Int, Move)> {
  var moved = List<(Int, Move)>()
  for index, cup in door.holes {
    move = Move { from: layout.hinge_height(settings, cabinet, index), to: door.bottom + cup.y }
    if move.from != move.to { moved.push((index + 1, move)) }
  }

  moved
}
