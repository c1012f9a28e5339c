// The proof that fitting does no harm to a cabinet's shelves.
import ../grid
import ../job { Cabinet, Mm, Settings }
import ../part { Part }
import ../promises { fitted_height, fouls, is_hinge_in_way }
import ./laid_out { is_laid_out }

pub proof fn shelves_are_kept(settings: Settings, cabinet: Cabinet, parts: [Part]) {
  require is_laid_out(settings, cabinet, parts)
  claim promises.bores_asked_shelves(cabinet, parts)
  claim promises.levels_are_whole(settings, cabinet, parts)
  claim promises.loses_only_blocked_levels(settings, cabinet, parts)

  prove every shelf in cabinet.shelves_at {
    promises.is_asked(settings, cabinet, grid.nearest_line(settings.system_line, shelf))
  }

  prove every y: Mm {
    every index in 0..cabinet.hinges {
      if 0 <= y <= 10_000
          and fouls(settings, cabinet, fitted_height(settings, cabinet, index), y.units) {
        is_hinge_in_way(settings, cabinet, parts, y)
      }
    }
  } by {
    laid_out.hinge_is_in_way(settings, cabinet, parts, index, y)
  }
}
