// The proofs that fitting does no harm to a cabinet's shelves.
import ./grid { is_in_range, is_on_grid }
import ./job { Cabinet, Mm, Settings }
import ./part { Part }
import ./promises { fitted_height, fouls, is_hinge_in_way, is_in_way, is_side }

// What `lay_out` promises, as far as these proofs need it.
pub spec fn is_laid_out(settings: Settings, cabinet: Cabinet, parts: [Part]) -> Bool {
  promises.has_its_parts(cabinet, parts)
    and promises.sizes_are_the_jobs(settings, cabinet, parts)
    and promises.pins_are_on_grid(settings, cabinet, parts)
    and promises.no_pin_is_missing(settings, cabinet, parts)
    and promises.doors_have_their_cups(settings, cabinet, parts)
    and promises.cups_meet_plates(settings, parts)
}

pub proof fn shelves_are_kept(settings: Settings, cabinet: Cabinet, parts: [Part]) {
  require is_laid_out(settings, cabinet, parts)
  claim promises.bores_asked_shelves(cabinet, parts)
  claim promises.levels_are_whole(settings, cabinet, parts)
  claim promises.loses_only_blocked_levels(settings, cabinet, parts)

  prove every shelf in cabinet.shelves_at {
    promises.is_asked(settings, cabinet, grid.nearest_line(settings.system_line, shelf))
  }

  prove every y: Mm {
    every index in 0..cabinet.hinges {
      if 0 <= y <= 10_000
          and fouls(settings, cabinet, fitted_height(settings, cabinet, index), y.units) {
        is_hinge_in_way(settings, cabinet, parts, y)
      }
    }
  } by {
    hinge_is_in_way(settings, cabinet, parts, index, y)
  }
}

// A hinge that fouls a level has a real cup or screw that's in its way.
pub proof fn hinge_is_in_way(
  settings: Settings,
  cabinet: Cabinet,
  parts: [Part],
  index: Int,
  y: Mm,
) {
  require is_laid_out(settings, cabinet, parts), 0 <= index < cabinet.hinges
  require fouls(settings, cabinet, fitted_height(settings, cabinet, index), y.units)
  claim is_hinge_in_way(settings, cabinet, parts, y)

  prove promises.has_door(cabinet, :left_door) or promises.has_door(cabinet, :right_door)
  prove any door in parts { not is_side(door.kind) }

  if parts.first_where(part => not is_side(part.kind)) is some(door) {
    cup = door.holes[index]
    side = if door.kind is :left_door { parts[0] } else { parts[1] }
    prove promises.is_cup_of(settings, cabinet, index, cup)
    prove promises.has_plate(settings, side.holes, fitted_height(settings, cabinet, index))
    prove is_in_way(settings, cabinet, door, cup, side, y)
      or any screw in side.holes { is_in_way(settings, cabinet, side, screw, side, y) }
  }
}
