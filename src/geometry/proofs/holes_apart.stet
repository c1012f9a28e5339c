// The proof that the rules for placing and refusing holes never let one run into another.
import ../grounds
import ../job { Cabinet, Mm, Settings }
import ../part { Hole, Part }
import ../promises { fitted_height, hinge_height, is_bored_to_size, is_called_for, overlap }

pub proof fn holes_are_apart(settings: Settings, cabinet: Cabinet, parts: [Part]) {
  require grounds.has_room(settings, cabinet)
  require promises.sizes_are_the_jobs(settings, cabinet, parts)
  require promises.no_hole_is_stray(settings, cabinet, parts)
  require promises.keeps_clearance(parts, settings.clearance)
  claim promises.no_holes_merge(parts)

  prove every part in parts {
    every one in part.holes {
      every other in part.holes { one == other or not overlap(one, other) }
    }
  } by {
    pair_is_apart(settings, cabinet, part, one, other)
  }
}

proof fn pair_is_apart(settings: Settings, cabinet: Cabinet, part: Part, one: Hole, other: Hole) {
  require grounds.has_room(settings, cabinet)
  require is_called_for(settings, cabinet, part.kind, one), is_bored_to_size(settings, one)
  require is_called_for(settings, cabinet, part.kind, other), is_bored_to_size(settings, other)
  require not promises.collide(part, one, part, other, settings.clearance)
  require not promises.collide(part, other, part, one, settings.clearance)
  claim one == other or not overlap(one, other)

  if one.kind is :cup {
    prove every low in 0..cabinet.hinges {
      every high in low + 1..cabinet.hinges {
        fitted_height(settings, cabinet, low) + 350 < fitted_height(settings, cabinet, high)
      }
    } by {
      cups_rise(settings, cabinet, low, high)
    }
  }

  if one.kind == other.kind {
    prove one == other
      or (one.y.units - other.y.units).abs() >= one.diameter.units
      or (one.x.units - other.x.units).abs() >= one.diameter.units
  }
}

pub proof fn hinges_rise(settings: Settings, cabinet: Cabinet, hinges: [Mm]) {
  require not grounds.do_cups_meet(settings, cabinet),
    promises.are_fitted(settings, cabinet, hinges)
  claim promises.rise_by(hinges, 350)

  prove every low in 0..hinges.size {
    every high in low + 1..hinges.size { hinges[low].units + 350 < hinges[high].units }
  } by {
    cups_rise(settings, cabinet, low, high)
  }
}

proof fn cups_rise(settings: Settings, cabinet: Cabinet, low: Int, high: Int) {
  require not grounds.do_cups_meet(settings, cabinet), 0 <= low < high < cabinet.hinges
  claim fitted_height(settings, cabinet, low) + 350 < fitted_height(settings, cabinet, high)

  neighbours_rise(settings, cabinet, high)
  if low < high - 1 { cups_rise(settings, cabinet, low, high - 1) }
}

// A hinge only moves to where it's clear of the one below, and of where the one above starts.
proof fn neighbours_rise(settings: Settings, cabinet: Cabinet, index: Int) {
  require not grounds.do_cups_meet(settings, cabinet), 0 < index < cabinet.hinges
  claim fitted_height(settings, cabinet, index - 1) + 350 < hinge_height(settings, cabinet, index)
  claim fitted_height(settings, cabinet, index - 1) + 350 < fitted_height(settings, cabinet, index)
}
