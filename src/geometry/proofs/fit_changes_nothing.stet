// The proof that `fit` changes nothing in a cabinet that's accepted without it. No hinge moves and
// no level is left out, so the same parts are sound.
import ../grounds
import ../job { Cabinet, Mm, Settings }
import ../part { Hole, Part }
import ../plan { plan_cabinet }
import ../promises { fitted_height, fouls, is_level, is_side, is_sound }
import ../refusal { Refusal }
import ./laid_out { is_laid_out }
import ./one_outcome

// A cabinet that's accepted without `fit` is accepted with it, and has the same parts.
pub proof fn fit_keeps_what_was_accepted(settings: Settings, fitted: Settings, cabinet: Cabinet) {
  require not settings.fit, fitted == Settings { ..settings, fit: true }
  claim if plan_cabinet(settings, cabinet) returns parts { plan_cabinet(fitted, cabinet) == parts }

  if plan_cabinet(settings, cabinet) returns parts {
    stays_sound(settings, fitted, cabinet, parts)
    prove grounds.has_room(fitted, cabinet)
    prove every refusal: Refusal { not grounds.is_grounded(fitted, cabinet, refusal) } by {
      one_outcome.has_no_grounds(fitted, cabinet, parts, refusal)
    }

    if plan_cabinet(fitted, cabinet) returns same {
      one_outcome.is_unique(fitted, cabinet, same, parts)
    }
  }
}

proof fn stays_sound(settings: Settings, fitted: Settings, cabinet: Cabinet, parts: [Part]) {
  require not settings.fit, fitted == Settings { ..settings, fit: true }
  require is_sound(settings, cabinet, parts)
  claim is_sound(fitted, cabinet, parts)

  nothing_makes_way(settings, fitted, cabinet, parts)
}

proof fn nothing_makes_way(settings: Settings, fitted: Settings, cabinet: Cabinet, parts: [Part]) {
  require not settings.fit, fitted == Settings { ..settings, fit: true }
  require is_sound(settings, cabinet, parts)
  claim every index in 0..cabinet.hinges {
    fitted_height(fitted, cabinet, index) == fitted_height(settings, cabinet, index)
  }

  claim every y: Mm {
    is_level(fitted, cabinet, y) == is_level(settings, cabinet, y)
  }

  prove every y: Mm {
    every index in 0..cabinet.hinges {
      if is_level(settings, cabinet, y) {
        not fouls(settings, cabinet, fitted_height(settings, cabinet, index), y.units)
      }
    }
  } by {
    level_is_clear(settings, cabinet, parts, index, y)
  }

  prove every index in 0..cabinet.hinges {
    promises.clears_asked(fitted, cabinet, promises.hinge_height(fitted, cabinet, index))
  }

  prove every index in 0..cabinet.hinges {
    fitted_height(fitted, cabinet, index) == fitted_height(settings, cabinet, index)
  }

  prove every y: Mm {
    if is_level(settings, cabinet, y) { not promises.is_blocked(fitted, cabinet, y) }
  }
}

proof fn level_is_clear(settings: Settings, cabinet: Cabinet, parts: [Part], index: Int, y: Mm) {
  require is_laid_out(settings, cabinet, parts), promises.keeps_clearance(parts, settings.clearance)
  require is_level(settings, cabinet, y), 0 <= index < cabinet.hinges
  claim not fouls(settings, cabinet, fitted_height(settings, cabinet, index), y.units)

  if fouls(settings, cabinet, fitted_height(settings, cabinet, index), y.units) {
    laid_out.hinge_is_in_way(settings, cabinet, parts, index, y)
    front = Hole { kind: :pin, x: settings.setback, y, diameter: 5, depth: settings.hole_depth }
    back = Hole { ..front, x: cabinet.depth - settings.setback }
    prove every side in parts {
      if is_side(side.kind) { side.holes.has(front) and side.holes.has(back) }
    } by {
      laid_out.wanted_is_bored(settings, cabinet, parts, side, front)
      laid_out.wanted_is_bored(settings, cabinet, parts, side, back)
    }
  }
}
