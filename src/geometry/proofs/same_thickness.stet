// The proof that a cabinet that gives the job's thickness is planned just like one that gives none.
import ../grounds
import ../job { Cabinet, Mm, Settings }
import ../part { Part }
import ../plan { plan_cabinet }
import ../promises { fitted_height, is_level, is_sound, thickness_of }
import ../refusal { Refusal }
import ./one_outcome

// Giving the job's thickness changes neither whether a cabinet is accepted, nor its parts.
pub proof fn jobs_thickness_changes_nothing(settings: Settings, plain: Cabinet, own: Cabinet) {
  require plain.thickness is none, own == Cabinet { ..plain, thickness: settings.thickness }
  claim if plan_cabinet(settings, plain) returns parts { plan_cabinet(settings, own) == parts }
  claim if plan_cabinet(settings, own) returns parts { plan_cabinet(settings, plain) == parts }

  alike_are_planned_alike(settings, plain, own)
  alike_are_planned_alike(settings, own, plain)
}

// They differ at most in where they get their thickness from.
spec fn are_alike(settings: Settings, one: Cabinet, other: Cabinet) -> Bool {
  other == Cabinet { ..one, thickness: other.thickness }
    and thickness_of(settings, one) == thickness_of(settings, other)
}

proof fn alike_are_planned_alike(settings: Settings, one: Cabinet, other: Cabinet) {
  require are_alike(settings, one, other)
  claim if plan_cabinet(settings, one) returns parts { plan_cabinet(settings, other) == parts }

  if plan_cabinet(settings, one) returns parts {
    stays_sound(settings, one, other, parts)
    prove every refusal: Refusal { not grounds.is_grounded(settings, other, refusal) } by {
      one_outcome.has_no_grounds(settings, other, parts, refusal)
    }

    if plan_cabinet(settings, other) returns same {
      one_outcome.is_unique(settings, other, same, parts)
    }
  }
}

proof fn stays_sound(settings: Settings, one: Cabinet, other: Cabinet, parts: [Part]) {
  require are_alike(settings, one, other)
  require is_sound(settings, one, parts), grounds.has_room(settings, one)
  claim is_sound(settings, other, parts) and grounds.has_room(settings, other)

  prove every index in 0..one.hinges {
    fitted_height(settings, one, index) == fitted_height(settings, other, index)
  } by {
    hinge_stays(settings, one, other, index)
  }

  prove every y: Mm { is_level(settings, one, y) == is_level(settings, other, y) }
}

proof fn hinge_stays(settings: Settings, one: Cabinet, other: Cabinet, index: Int) {
  require are_alike(settings, one, other), index >= 0
  claim fitted_height(settings, one, index) == fitted_height(settings, other, index)

  if index > 0 { hinge_stays(settings, one, other, index - 1) }
}
