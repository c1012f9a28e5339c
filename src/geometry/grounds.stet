// The terms for claims about refusals: what each one says of the job. Without these, a planner that
// refused everything would keep all of its promises.
import ./clearance { Collision }
import ./grid { is_on_grid }
import ./job { Cabinet, Mm, Settings, ShelfRange }
import ./part { Hole, Panel, Part, PartKind }
import ./promises
import ./refusal { Refusal }

// What the refusal says is true of this cabinet.
pub spec fn is_grounded(settings: Settings, cabinet: Cabinet, refusal: Refusal) -> Bool {
  match refusal {
    :range_above_top(range) => cabinet.shelves.has(range) and range.to > cabinet.height
    :range_misses_grid(range) => cabinet.shelves.has(range) and not has_grid_line(settings, range)
    :rows_meet => do_rows_meet(settings, cabinet)
    :hinges_crowded => do_cups_meet(settings, cabinet)
    :off_edge(kind, hole) => breaks_edge(settings, cabinet, kind, hole)
    :too_close(collisions, clearance) => clearance == settings.clearance
      and collisions.size > 0
      and every found in collisions { is_real(settings, cabinet, found) }
    :under_panel(kind, hole, panel) => promises.is_side(kind)
      and is_wanted(settings, cabinet, kind, hole)
      and is_lowest_reached(cabinet.height, promises.thickness_of(settings, cabinet), hole, panel)
    :overlay_too_large(overlay, thickness) => cabinet.hinges > 0
      and overlay == cabinet.overlay
      and thickness == promises.thickness_of(settings, cabinet)
      and overlay > thickness
    :range_emptied(range) => settings.fit
      and cabinet.shelves.has(range)
      and not promises.has_level(settings, cabinet, range)
    :goes_through(kind, hole, thickness) => is_wanted(settings, cabinet, kind, hole)
      and thickness == promises.thickness_of(settings, cabinet)
      and hole.depth >= thickness
    :inset_too_large(inset, limit) =>
      cabinet.hinges > 0 and inset == settings.cup_inset and limit.units == 400 and inset > limit
  }
}

// The refusal names each cup and screw of these parts that's too close, whatever else is wrong.
pub spec fn hides_no_collision(parts: [Part], clearance: Mm, refusal: Refusal) -> Bool {
  :too_close(collisions, _) = refusal else return promises.keeps_clearance(parts, clearance)
  every part in parts {
    every side in parts { promises.names_all(part, side, clearance, collisions) }
  }
}

// There are no grounds for the first four refusals. The others are ruled out by `is_sound`.
pub spec fn has_room(settings: Settings, cabinet: Cabinet) -> Bool {
  do_ranges_fit(settings, cabinet)
    and not do_rows_meet(settings, cabinet)
    and not do_cups_meet(settings, cabinet)
}

pub spec fn do_ranges_fit(settings: Settings, cabinet: Cabinet) -> Bool {
  every range in cabinet.shelves {
    range.to <= cabinet.height and has_grid_line(settings, range)
  }
}

pub spec fn has_grid_line(settings: Settings, range: ShelfRange) -> Bool {
  any y: Mm {
    is_on_grid(settings.system_line, y) and range.from <= y <= range.to
  }
}

pub spec fn do_rows_meet(settings: Settings, cabinet: Cabinet) -> Bool {
  cabinet.shelves.size + cabinet.shelves_at.size > 0
    and cabinet.depth.units - 2 * settings.setback.units <= 50
}

pub spec fn do_cups_meet(settings: Settings, cabinet: Cabinet) -> Bool {
  any index in 1..cabinet.hinges {
    promises.hinge_height(settings, cabinet, index)
      <= promises.hinge_height(settings, cabinet, index - 1) + 350
  }
}

spec fn breaks_edge(settings: Settings, cabinet: Cabinet, kind: PartKind, hole: Hole) -> Bool {
  is_wanted(settings, cabinet, kind, hole) and every part: Part {
    if is_blank(settings, cabinet, kind, part) { not promises.is_inside(part, hole) }
  }
}

// The edge of a hole in a side of this height reaches the panel, and no panel below it.
pub spec fn is_lowest_reached(height: Mm, thickness: Mm, hole: Hole, panel: Panel) -> Bool {
  reaches_bottom = 2 * hole.y.units - hole.diameter.units <= 2 * thickness.units
  reaches_top = 2 * hole.y.units + hole.diameter.units >= 2 * (height.units - thickness.units)
  match panel {
    :bottom => reaches_bottom
    :top => reaches_top and not reaches_bottom
  }
}

// The job calls for both holes, and they collide.
spec fn is_real(settings: Settings, cabinet: Cabinet, found: Collision) -> Bool {
  is_wanted(settings, cabinet, found.part, found.hole)
    and is_wanted(settings, cabinet, found.side, found.pin)
    and every part: Part {
      every side: Part {
        if is_blank(settings, cabinet, found.part, part)
            and is_blank(settings, cabinet, found.side, side) {
          promises.collide(part, found.hole, side, found.pin, settings.clearance)
        }
      }
    }
}

spec fn is_wanted(settings: Settings, cabinet: Cabinet, kind: PartKind, hole: Hole) -> Bool {
  promises.is_called_for(settings, cabinet, kind, hole)
    and promises.is_bored_to_size(settings, hole)
}

// The part is this one of the cabinet's, whatever holes it has.
spec fn is_blank(settings: Settings, cabinet: Cabinet, kind: PartKind, part: Part) -> Bool {
  part.kind == kind and promises.is_cut_to_size(settings, cabinet, part)
}
