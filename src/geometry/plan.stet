// Turns a job into boring patterns, or says why it can't be bored. The claims here are about one
// plan, and those that compare two are in proofs/.
pub module

import bytes { Bytes }
import ./clearance
import ./grounds
import ./job { Cabinet, Job, Length, Name, Settings }
import ./layout
import ./part { Part, has_level }
import ./promises
import ./proofs/holes_apart
import ./proofs/shelves_kept
import ./refusal { Refusal }

// A job gives no widths, so this stands in for a door's far edge.
const max_cup_inset: Length = 40

// A job and each cabinet's parts. A Plan comes from `plan_job`, or is read back from a journal, so
// a job can't be printed or saved until it has passed its checks.
pub type Plan { pub readonly job: Job, pub readonly parts: Map<Name, List<Part>> }

pub Plan is Bytes
pub Plan is Equal

// Has every cabinet that was refused, so that the designer can mend them all at once.
pub data JobRefused { cabinets: List<(Name, Refusal)> }

pub fn plan_job(job: Job) -> Plan fails JobRefused {
  claim if succeeds {
    result.job == job and every name, cabinet in job.cabinets {
      result.parts.get(name) is some(parts) and promises.is_sound(job.settings, cabinet, parts)
    }
  }

  claim if succeeds {
    every name, _ in result.parts { job.cabinets.has(name) }
  }

  claim if succeeds {
    every _, cabinet in job.cabinets { grounds.has_room(job.settings, cabinet) }
  }

  // A job is refused only for a fault that one of its cabinets has.
  claim if fails refused {
    refused.cabinets.size > 0 and every (name, refusal) in refused.cabinets {
      job.cabinets.get(name) is some(cabinet)
        and grounds.is_grounded(job.settings, cabinet, refusal)
    }
  }

  var planned = Map<Name, List<Part>>(), refused = List<(Name, Refusal)>()
  for name, cabinet in job.cabinets {
    planned[name] = plan_cabinet(job.settings, cabinet) catch refusal {
      refused.push((name, refusal))
      continue
    }
  }

  if not refused.is_empty() { fail JobRefused { cabinets: refused } }
  Plan { job, parts: planned }
}

internal fn plan_cabinet(settings: Settings, cabinet: Cabinet) -> List<Part> fails Refusal {
  claim if succeeds { promises.is_sound(settings, cabinet, result) }
  claim if succeeds { grounds.has_room(settings, cabinet) }
  claim if fails refusal { grounds.is_grounded(settings, cabinet, refusal) }
  claim if fails refusal and last layout.lay_out returned parts {
    grounds.hides_no_collision(parts, settings.clearance, refusal)
  }

  parts = layout.lay_out(settings, cabinet)
  thickness = cabinet.board_thickness(settings)

  // Only the first kind of fault is named, so the order matters. NOTES.md gives it.
  check_clearance(parts, settings.clearance)
  check_edges(parts)
  check_panels(parts, thickness)
  check_overlay(cabinet, thickness)
  check_ranges(cabinet, parts)
  check_depths(parts, thickness)
  check_cup_inset(settings, cabinet)

  proof holes_apart.holes_are_apart(settings, cabinet, parts)
  proof shelves_kept.shelves_are_kept(settings, cabinet, parts)
  parts
}

fn check_clearance(parts: [Part], least_gap: Length) fails Refusal {
  collisions = clearance.collisions(parts, least_gap)
  if not collisions.is_empty() { fail Refusal.too_close(collisions, least_gap) }
}

fn check_edges(parts: [Part]) fails Refusal {
  claim succeeds == promises.no_edge_is_broken(parts)
  claim if fails refusal {
    refusal is :off_edge(kind, hole) and any part in parts {
      part.kind == kind and part.holes.has(hole) and not promises.is_inside(part, hole)
    }
  }

  for part in parts {
    for hole in part.holes {
      if not part.holds(hole) { fail Refusal.off_edge(part.kind, hole) }
    }
  }
}

fn check_panels(parts: [Part], thickness: Length) fails Refusal {
  claim succeeds == promises.no_hole_is_under_a_panel(parts, thickness)
  claim if fails refusal {
    refusal is :under_panel(kind, hole, panel) and any part in parts {
      part.kind == kind
        and promises.is_side(kind)
        and part.holes.has(hole)
        and grounds.is_lowest_reached(part.height, thickness, hole, panel)
    }
  }

  for part in parts {
    if part.kind.is_door() { continue }
    for hole in part.holes {
      if hole.panel_reached(part.height, thickness) is some(panel) {
        fail Refusal.under_panel(part.kind, hole, panel)
      }
    }
  }
}

fn check_overlay(cabinet: Cabinet, thickness: Length) fails Refusal {
  if cabinet.hinges > 0 and cabinet.overlay > thickness {
    fail Refusal.overlay_too_large(cabinet.overlay, thickness)
  }
}

// Fitting may have left out every level of a shelf range.
fn check_ranges(cabinet: Cabinet, parts: [Part]) fails Refusal {
  emptied = cabinet.shelves.first_where(range => not has_level(parts, range.from, range.to))
  if emptied is some(range) { fail Refusal.range_emptied(range) }
}

// The settings keep the hole depth below the job's thickness, but not below a cabinet's own.
fn check_depths(parts: [Part], thickness: Length) fails Refusal {
  claim succeeds == promises.none_goes_through(parts, thickness)
  claim if fails refusal {
    refusal is :goes_through(kind, hole, named) and named == thickness and any part in parts {
      part.kind == kind and part.holes.has(hole) and hole.depth >= thickness
    }
  }

  for part in parts {
    for hole in part.holes {
      if hole.depth >= thickness { fail Refusal.goes_through(part.kind, hole, thickness) }
    }
  }
}

fn check_cup_inset(settings: Settings, cabinet: Cabinet) fails Refusal {
  if cabinet.hinges > 0 and settings.cup_inset > max_cup_inset {
    fail Refusal.inset_too_large(settings.cup_inset, max_cup_inset)
  }
}
