// Lemmas that the other proofs share: parts that are laid out really have the holes that the job
// calls for.
import ../job { Cabinet, Mm, Settings }
import ../part { Hole, Part, PartKind }
import ../promises { fitted_height, fouls, is_called_for, is_hinge_in_way, is_in_way, is_side }

// What `lay_out` promises, as far as these proofs need it.
pub spec fn is_laid_out(settings: Settings, cabinet: Cabinet, parts: [Part]) -> Bool {
  promises.has_its_parts(cabinet, parts)
    and promises.sizes_are_the_jobs(settings, cabinet, parts)
    and promises.pins_are_on_grid(settings, cabinet, parts)
    and promises.no_pin_is_missing(settings, cabinet, parts)
    and promises.doors_have_their_cups(settings, cabinet, parts)
    and promises.cups_meet_plates(settings, parts)
}

// A part has every hole that the job calls for on it.
pub proof fn wanted_is_bored(
  settings: Settings,
  cabinet: Cabinet,
  parts: [Part],
  part: Part,
  hole: Hole,
) {
  require is_laid_out(settings, cabinet, parts), parts.has(part)
  require is_called_for(settings, cabinet, part.kind, hole),
    promises.is_bored_to_size(settings, hole)
  claim part.holes.has(hole)

  prove if is_side(part.kind) {
    part == parts[if part.kind is :left_side { 0 } else { 1 }]
  }

  if hole.kind is not :pin {
    door_kind: PartKind = if part.kind is :left_side | :left_door {
      :left_door
    } else {
      :right_door
    }

    prove promises.has_door(cabinet, door_kind)
    prove any door in parts { door.kind == door_kind }
    if parts.first_where(each_part => each_part.kind == door_kind) is some(door)
        and is_side(part.kind) {
      prove every index in 0..cabinet.hinges {
        promises.has_plate(settings, part.holes, fitted_height(settings, cabinet, index))
      } by {
        prove promises.is_cup_of(settings, cabinet, index, door.holes[index])
      }
    }
  }
}

pub proof fn some_part_has(
  settings: Settings,
  cabinet: Cabinet,
  parts: [Part],
  kind: PartKind,
  hole: Hole,
) {
  require is_laid_out(settings, cabinet, parts)
  require is_called_for(settings, cabinet, kind, hole), promises.is_bored_to_size(settings, hole)
  claim any part in parts { part.kind == kind and part.holes.has(hole) }

  prove any part in parts { part.kind == kind }

  if parts.first_where(each_part => each_part.kind == kind) is some(part) {
    wanted_is_bored(settings, cabinet, parts, part, hole)
  }
}

// A hinge that fouls a level has a real cup or screw that's in its way.
pub proof fn hinge_is_in_way(
  settings: Settings,
  cabinet: Cabinet,
  parts: [Part],
  index: Int,
  y: Mm,
) {
  require is_laid_out(settings, cabinet, parts), 0 <= index < cabinet.hinges
  require fouls(settings, cabinet, fitted_height(settings, cabinet, index), y.units)
  claim is_hinge_in_way(settings, cabinet, parts, y)

  prove promises.has_door(cabinet, :left_door) or promises.has_door(cabinet, :right_door)
  prove any door in parts { not is_side(door.kind) }

  if parts.first_where(part => not is_side(part.kind)) is some(door) {
    cup = door.holes[index]
    side = if door.kind is :left_door { parts[0] } else { parts[1] }
    prove promises.is_cup_of(settings, cabinet, index, cup)
    prove promises.has_plate(settings, side.holes, fitted_height(settings, cabinet, index))
    prove is_in_way(settings, cabinet, door, cup, side, y)
      or any screw in side.holes { is_in_way(settings, cabinet, side, screw, side, y) }
  }
}
