// The proof that `fit` changes nothing in a cabinet that's sound without it: no hinge moves and no
// level is left out, so the same parts are sound, no others are, and no refusal has grounds.
import ./grounds
import ./job { Cabinet, Mm, Settings }
import ./levels
import ./part { Hole, Part, PartKind }
import ./promises { fitted_height, fouls, is_called_for, is_level, is_side, is_sound }
import ./refusal { Refusal }

pub proof fn stays_sound(settings: Settings, fitted: Settings, cabinet: Cabinet, parts: [Part]) {
  require not settings.fit, fitted == Settings { ..settings, fit: true }
  require is_sound(settings, cabinet, parts)
  claim is_sound(fitted, cabinet, parts)

  nothing_makes_way(settings, fitted, cabinet, parts)
}

proof fn nothing_makes_way(settings: Settings, fitted: Settings, cabinet: Cabinet, parts: [Part]) {
  require not settings.fit, fitted == Settings { ..settings, fit: true }
  require is_sound(settings, cabinet, parts)
  claim every index in 0..cabinet.hinges {
    fitted_height(fitted, cabinet, index) == fitted_height(settings, cabinet, index)
  }

  claim every y: Mm {
    is_level(fitted, cabinet, y) == is_level(settings, cabinet, y)
  }

  prove every y: Mm {
    every index in 0..cabinet.hinges {
      if is_level(settings, cabinet, y) {
        not fouls(settings, cabinet, fitted_height(settings, cabinet, index), y.units)
      }
    }
  } by {
    level_is_clear(settings, cabinet, parts, index, y)
  }

  prove every index in 0..cabinet.hinges {
    promises.clears_asked(fitted, cabinet, promises.hinge_height(fitted, cabinet, index))
  }

  prove every index in 0..cabinet.hinges {
    fitted_height(fitted, cabinet, index) == fitted_height(settings, cabinet, index)
  }

  prove every y: Mm {
    if is_level(settings, cabinet, y) { not promises.is_blocked(fitted, cabinet, y) }
  }
}

proof fn level_is_clear(settings: Settings, cabinet: Cabinet, parts: [Part], index: Int, y: Mm) {
  require levels.is_laid_out(settings, cabinet, parts),
    promises.keeps_clearance(parts, settings.clearance)
  require is_level(settings, cabinet, y), 0 <= index < cabinet.hinges
  claim not fouls(settings, cabinet, fitted_height(settings, cabinet, index), y.units)

  if fouls(settings, cabinet, fitted_height(settings, cabinet, index), y.units) {
    levels.hinge_is_in_way(settings, cabinet, parts, index, y)
    front = Hole { kind: :pin, x: settings.setback, y, diameter: 5, depth: settings.hole_depth }
    back = Hole { ..front, x: cabinet.depth - settings.setback }
    prove every side in parts {
      if is_side(side.kind) { side.holes.has(front) and side.holes.has(back) }
    } by {
      wanted_is_bored(settings, cabinet, parts, side, front)
      wanted_is_bored(settings, cabinet, parts, side, back)
    }
  }
}

// A part has every hole that the job calls for on it.
proof fn wanted_is_bored(
  settings: Settings,
  cabinet: Cabinet,
  parts: [Part],
  part: Part,
  hole: Hole,
) {
  require levels.is_laid_out(settings, cabinet, parts), parts.has(part)
  require is_called_for(settings, cabinet, part.kind, hole),
    promises.is_bored_to_size(settings, hole)
  claim part.holes.has(hole)

  prove if is_side(part.kind) {
    part == parts[if part.kind is :left_side { 0 } else { 1 }]
  }

  if hole.kind is not :pin {
    door_kind: PartKind = if part.kind is :left_side | :left_door {
      :left_door
    } else {
      :right_door
    }

    prove promises.has_door(cabinet, door_kind)
    prove any door in parts { door.kind == door_kind }
    if parts.first_where(each_part => each_part.kind == door_kind) is some(door)
        and is_side(part.kind) {
      prove every index in 0..cabinet.hinges {
        promises.has_plate(settings, part.holes, fitted_height(settings, cabinet, index))
      } by {
        prove promises.is_cup_of(settings, cabinet, index, door.holes[index])
      }
    }
  }
}

pub proof fn has_no_grounds(settings: Settings, cabinet: Cabinet, parts: [Part], refusal: Refusal) {
  require is_sound(settings, cabinet, parts), grounds.has_room(settings, cabinet)
  claim not grounds.is_grounded(settings, cabinet, refusal)

  if grounds.is_grounded(settings, cabinet, refusal) {
    match refusal {
      :off_edge(kind, hole) | :under_panel(kind, hole, _) | :goes_through(kind, hole, _) =>
        some_part_has(settings, cabinet, parts, kind, hole)
      :too_close(collisions, _) => {
        some_part_has(settings, cabinet, parts, collisions[0].part, collisions[0].hole)
        some_part_has(settings, cabinet, parts, collisions[0].side, collisions[0].pin)
      }
      :overlay_too_large(_, _) | :inset_too_large(_, _) => {
        prove promises.has_door(cabinet, :left_door) or promises.has_door(cabinet, :right_door)
        prove any door in parts { not is_side(door.kind) }
      }
      else => {}
    }
  }
}

proof fn some_part_has(
  settings: Settings,
  cabinet: Cabinet,
  parts: [Part],
  kind: PartKind,
  hole: Hole,
) {
  require levels.is_laid_out(settings, cabinet, parts)
  require is_called_for(settings, cabinet, kind, hole), promises.is_bored_to_size(settings, hole)
  claim any part in parts { part.kind == kind and part.holes.has(hole) }

  prove any part in parts { part.kind == kind }

  if parts.first_where(each_part => each_part.kind == kind) is some(part) {
    wanted_is_bored(settings, cabinet, parts, part, hole)
  }
}

// The promises leave no choice of parts.
pub proof fn is_unique(settings: Settings, cabinet: Cabinet, these: [Part], those: [Part]) {
  require is_sound(settings, cabinet, these), is_sound(settings, cabinet, those)
  claim these == those

  prove every part in these { those.has(part) } by {
    part_is_shared(settings, cabinet, these, those, part)
  }

  prove every part in those { these.has(part) } by {
    part_is_shared(settings, cabinet, those, these, part)
  }

  same_members_sorted(these, those, (one, other) => Int(one.kind) < Int(other.kind))
}

proof fn part_is_shared(
  settings: Settings,
  cabinet: Cabinet,
  these: [Part],
  those: [Part],
  part: Part,
) {
  require is_sound(settings, cabinet, these), is_sound(settings, cabinet, those), these.has(part)
  claim those.has(part)

  prove is_side(part.kind) or promises.has_door(cabinet, part.kind)
  prove any other in those { other.kind == part.kind }

  if those.first_where(each_part => each_part.kind == part.kind) is some(twin) {
    prove every hole in part.holes { twin.holes.has(hole) } by {
      wanted_is_bored(settings, cabinet, those, twin, hole)
    }

    prove every hole in twin.holes { part.holes.has(hole) } by {
      wanted_is_bored(settings, cabinet, these, part, hole)
    }

    same_members_sorted(part.holes, twin.holes, (one, other) => promises.comes_before(one, other))
    prove part == twin
  }
}
