// What the setting `fit` does: it fits the shelf pins and the hinges around each other. Heights are
// on the side. What's still in the way afterwards is refused in plan.stet.
import ./clearance
import ./hinge_holes
import ./job { Cabinet, Mm, Settings }
import ./part { Hole, HoleKind }
import ./promises

// In the order that they're tried.
const moves: [Mm; 6] = [-32, 32, -64, 64, -96, 96]

// Returns the hinges' heights, once the inner ones have made way for the asked levels.
pub fn moved_hinges(settings: Settings, cabinet: Cabinet, asked: [Mm], start: [Mm]) -> List<Mm> {
  proved require promises.are_asked(settings, cabinet, asked), start.size == cabinet.hinges
  proved require every index, y in start {
    y.units == promises.hinge_height(settings, cabinet, index)
  }

  claim promises.are_fitted(settings, cabinet, result)

  var hinges = copy start
  if not settings.fit { return hinges }
  for index in 1..start.size - 1 {
    invariant hinges.size == start.size
    invariant every at in 0..hinges.size {
      if at < index {
        hinges[at].units == promises.fitted_height(settings, cabinet, at)
      } else {
        hinges[at] == start[at]
      }
    }

    hinges[index] =
      moved_hinge(settings, cabinet, asked, hinges[index - 1], start[index], start[index + 1])
  }

  hinges
}

fn moved_hinge(
  settings: Settings,
  cabinet: Cabinet,
  asked: [Mm],
  below: Mm,
  hinge: Mm,
  above: Mm,
) -> Mm {
  proved require promises.are_asked(settings, cabinet, asked)
  claim result.units == promises.made_way(settings, cabinet, below.units, hinge.units, above.units)

  if clears(settings, cabinet, hinge, asked) { return hinge }
  for move in moves {
    y = hinge + move
    has_room = y - below > HoleKind.cup.diameter and above - y > HoleKind.cup.diameter
    if has_room and clears(settings, cabinet, y, asked) { return y }
  }

  hinge
}

// Returns the levels that remain, once the ranges have made way for the hinges and the panels.
pub fn kept_levels(
  settings: Settings,
  cabinet: Cabinet,
  asked: [Mm],
  levels: [Mm],
  hinges: [Mm],
) -> List<Mm> {
  proved require promises.are_asked(settings, cabinet, asked)
  proved require promises.are_fitted(settings, cabinet, hinges)
  proved require every y: Mm { levels.has(y) == promises.is_entered(settings, cabinet, y) }
  claim every y: Mm { result.has(y) == promises.is_level(settings, cabinet, y) }
  claim if promises.rise_by(levels, 0) { promises.rise_by(result, 0) }

  if not settings.fit { return copy levels }
  levels.filter(level => is_kept(settings, cabinet, asked, hinges, level))
}

fn is_kept(settings: Settings, cabinet: Cabinet, asked: [Mm], hinges: [Mm], level: Mm) -> Bool {
  proved require promises.are_asked(settings, cabinet, asked)
  proved require promises.are_fitted(settings, cabinet, hinges)
  claim result
    == (promises.is_asked(settings, cabinet, level)
      or not promises.is_blocked(settings, cabinet, level))

  asked.has(level) or not is_blocked(settings, cabinet, hinges, level)
}

fn is_blocked(settings: Settings, cabinet: Cabinet, hinges: [Mm], level: Mm) -> Bool {
  proved require promises.are_fitted(settings, cabinet, hinges)
  claim result == promises.is_blocked(settings, cabinet, level)

  pin = Hole(:pin, settings, settings.setback, level)
  pin.panel_reached(cabinet.height, cabinet.board_thickness(settings)) is not none
    or hinges.any(hinge => fouls(settings, cabinet, hinge, level))
}

fn clears(settings: Settings, cabinet: Cabinet, hinge: Mm, asked: [Mm]) -> Bool {
  proved require promises.are_asked(settings, cabinet, asked)
  claim result == promises.clears_asked(settings, cabinet, hinge.units)

  not asked.any(level => fouls(settings, cabinet, hinge, level))
}

// Whether the hinge's cup or either of its screws would be too close to a hole of the level.
fn fouls(settings: Settings, cabinet: Cabinet, hinge: Mm, level: Mm) -> Bool {
  claim result == promises.fouls(settings, cabinet, hinge.units, level.units)

  [lower, upper] = hinge_holes.screws(settings, hinge)
  holes = [hinge_holes.cup(settings, hinge), lower, upper]
  pins = [
    Hole(:pin, settings, settings.setback, level),
    Hole(:pin, settings, cabinet.depth - settings.setback, level),
  ]
  holes.any(hole => pins.any(pin => clearance.is_too_close(hole, 0, pin, settings.clearance)))
}
