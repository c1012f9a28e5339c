// The terms that the planner's claims are stated in. They're written from SPEC.md and NOTES.md, in
// tenths of a millimetre, and call nothing that they judge. `is_sound` lists the rules, under the
// name of the file in promises/ that has their terms. The terms that they share are here.
import ./clearance { Collision }
import ./grid { is_in_range, is_on_grid }
import ./job { Cabinet, Length, Mm, Settings, ShelfRange }
import ./part { Hole, HoleKind, Part, PartKind }

part promises/sizes
part promises/pins
part promises/hinges
part promises/fit
part promises/collisions
part promises/harm

// All that's promised of a cabinet's parts.
pub spec fn is_sound(settings: Settings, cabinet: Cabinet, parts: [Part]) -> Bool {
  // sizes.stet: it has the job's parts, at the job's sizes.
  has_its_parts(cabinet, parts)
    and sizes_are_the_jobs(settings, cabinet, parts)
    and are_in_order(parts)
    // pins.stet: the pin holes are on the grid, at just the job's levels.
    and pins_are_on_grid(settings, cabinet, parts)
    and no_pin_is_missing(settings, cabinet, parts)
    // hinges.stet: the cups are at the hinges' heights, and line up with the plates.
    and doors_have_their_cups(settings, cabinet, parts)
    and cups_meet_plates(settings, parts)
    // fit.stet: fitting loses no shelf that it could keep.
    and (every range in cabinet.shelves { has_level(settings, cabinet, range) })
    and bores_asked_shelves(cabinet, parts)
    and levels_are_whole(settings, cabinet, parts)
    and loses_only_blocked_levels(settings, cabinet, parts)
    // collisions.stet: no cup or screw is too close to a pin hole.
    and keeps_clearance(parts, settings.clearance)
    // harm.stet: no part is spoiled.
    and no_hole_is_stray(settings, cabinet, parts)
    and no_edge_is_broken(parts)
    and doors_are_bored_near_edge(parts)
    and no_hole_is_under_a_panel(parts, thickness_of(settings, cabinet))
    and no_door_overhangs(cabinet, parts)
    and none_goes_through(parts, thickness_of(settings, cabinet))
    and no_holes_merge(parts)
}

// A cabinet that gives no thickness has the job's.
pub spec fn thickness_of(settings: Settings, cabinet: Cabinet) -> Length {
  if cabinet.thickness is some(own) { own } else { settings.thickness }
}

pub spec fn is_side(kind: PartKind) -> Bool { kind is :left_side | :right_side }

spec fn is_on_left(kind: PartKind) -> Bool { kind is :left_side | :left_door }

// Whether a door hangs on the same hand of the cabinet as this part.
pub spec fn has_door(cabinet: Cabinet, kind: PartKind) -> Bool {
  cabinet.hinges > 0 and (cabinet.hinged is :both or (cabinet.hinged is :left) == is_on_left(kind))
}

pub spec fn has_hole(holes: [Hole], kind: HoleKind, x: Int, y: Int) -> Bool {
  any hole in holes {
    hole.kind == kind and hole.x.units == x and hole.y.units == y
  }
}
