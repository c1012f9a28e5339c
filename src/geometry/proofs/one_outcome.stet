// The proof that a cabinet which has sound parts can have no other outcome: no refusal has grounds,
// and no other parts are sound. Each proof that compares two plans rests on this.
import ../grounds
import ../job { Cabinet, Settings }
import ../part { Part }
import ../promises { is_side, is_sound }
import ../refusal { Refusal }
import ./laid_out

pub proof fn has_no_grounds(settings: Settings, cabinet: Cabinet, parts: [Part], refusal: Refusal) {
  require is_sound(settings, cabinet, parts), grounds.has_room(settings, cabinet)
  claim not grounds.is_grounded(settings, cabinet, refusal)

  if grounds.is_grounded(settings, cabinet, refusal) {
    match refusal {
      :off_edge(kind, hole) | :under_panel(kind, hole, _) | :goes_through(kind, hole, _) =>
        laid_out.some_part_has(settings, cabinet, parts, kind, hole)
      :too_close(collisions, _) => {
        laid_out.some_part_has(settings, cabinet, parts, collisions[0].part, collisions[0].hole)
        laid_out.some_part_has(settings, cabinet, parts, collisions[0].side, collisions[0].pin)
      }
      :overlay_too_large(_, _) | :inset_too_large(_, _) => {
        prove promises.has_door(cabinet, :left_door) or promises.has_door(cabinet, :right_door)
        prove any door in parts { not is_side(door.kind) }
      }
      else => {}
    }
  }
}

// The promises leave no choice of parts.
pub proof fn is_unique(settings: Settings, cabinet: Cabinet, these: [Part], those: [Part]) {
  require is_sound(settings, cabinet, these), is_sound(settings, cabinet, those)
  claim these == those

  prove every part in these { those.has(part) } by {
    part_is_shared(settings, cabinet, these, those, part)
  }

  prove every part in those { these.has(part) } by {
    part_is_shared(settings, cabinet, those, these, part)
  }

  same_members_sorted(these, those, (one, other) => Int(one.kind) < Int(other.kind))
}

proof fn part_is_shared(
  settings: Settings,
  cabinet: Cabinet,
  these: [Part],
  those: [Part],
  part: Part,
) {
  require is_sound(settings, cabinet, these), is_sound(settings, cabinet, those), these.has(part)
  claim those.has(part)

  prove is_side(part.kind) or promises.has_door(cabinet, part.kind)
  prove any other in those { other.kind == part.kind }

  if those.first_where(each_part => each_part.kind == part.kind) is some(twin) {
    prove every hole in part.holes { twin.holes.has(hole) } by {
      laid_out.wanted_is_bored(settings, cabinet, those, twin, hole)
    }

    prove every hole in twin.holes { part.holes.has(hole) } by {
      laid_out.wanted_is_bored(settings, cabinet, these, part, hole)
    }

    same_members_sorted(part.holes, twin.holes, (one, other) => promises.comes_before(one, other))
    prove part == twin
  }
}
