// The proof that the promises can't tell a cabinet that gives the job's thickness from one that
// gives none.
import ./grounds
import ./job { Cabinet, Mm, Settings }
import ./part { Part }
import ./promises { fitted_height, is_level, is_sound, thickness_of }

// They differ at most in where they get their thickness from.
pub spec fn are_alike(settings: Settings, one: Cabinet, other: Cabinet) -> Bool {
  other == Cabinet { ..one, thickness: other.thickness }
    and thickness_of(settings, one) == thickness_of(settings, other)
}

pub proof fn stays_sound(settings: Settings, one: Cabinet, other: Cabinet, parts: [Part]) {
  require are_alike(settings, one, other)
  require is_sound(settings, one, parts), grounds.has_room(settings, one)
  claim is_sound(settings, other, parts) and grounds.has_room(settings, other)

  prove every index in 0..one.hinges {
    fitted_height(settings, one, index) == fitted_height(settings, other, index)
  } by {
    hinge_stays(settings, one, other, index)
  }

  prove every y: Mm { is_level(settings, one, y) == is_level(settings, other, y) }
}

proof fn hinge_stays(settings: Settings, one: Cabinet, other: Cabinet, index: Int) {
  require are_alike(settings, one, other), index >= 0
  claim fitted_height(settings, one, index) == fitted_height(settings, other, index)

  if index > 0 { hinge_stays(settings, one, other, index - 1) }
}
