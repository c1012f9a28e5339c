// How revisions are printed. README.md describes the boring machine's line format.
pub module

import time
import geometry/adjustments
import geometry/part { Hole, Part }
import geometry/plan { Plan }
import storage/history { Revision }

// Returns a saved revision's patterns, under a line that says which they are.
pub fn revision(job: Str, saved: Revision) -> Text {
  "JOB {job} {saved.number}\n" + patterns(saved.plan)
}

// Returns the pattern of every part of the job.
pub fn patterns(plan: Plan) -> Text {
  var text = ""
  for cabinet, parts in plan.parts {
    for part in parts {
      text.add("{part_line(cabinet, part)}\n")
      for hole in part.holes { text.add("{hole_line(hole)}\n") }
      text.add("END {part.holes.size}\n")
    }
  }

  text
}

pub fn part_line(cabinet: Str, part: Part) -> Text {
  width = part.width.map(width => "{width}") else "-"
  "PART {cabinet} {part.kind.label} {part.height} {width}"
}

pub fn hole_line(hole: Hole) -> Text {
  "HOLE {hole.kind.name} {hole.x} {hole.y} {hole.diameter} {hole.depth}"
}

// Returns what was moved or left out, for a job that has just been planned.
pub fn explanation(plan: Plan) -> Text {
  var text = ""
  for name, parts in plan.parts {
    made = adjustments.of(plan.job.settings, plan.job.cabinets[name], parts)
    for shelf in made.shelves {
      text.add("{name}: shelf {shelf.from} is bored at {shelf.to}\n")
    }

    for (number, hinge) in made.hinges {
      text.add("{name}: hinge {number} moved from {hinge.from} to {hinge.to}\n")
    }

    if not made.left_out.is_empty() {
      text.add("{name}: left out {made.left_out.map(y => "{y}").join(", ")}\n")
    }
  }

  text
}

// Returns a revision's line in the job's history.
pub fn summary(saved: Revision) -> Text {
  var holes = 0
  for _, parts in saved.plan.parts { holes += parts.sum(part => part.holes.size) }
  cabinets = saved.plan.parts.size.with_noun("cabinet", "cabinets")
  clock = time.time_of_day(saved.saved_at)
  when = "{time.date(saved.saved_at)} {clock.hour.zero_pad(2)}:{clock.minute.zero_pad(2)} UTC"
  "{saved.number}  {when}  {cabinets}, {holes.with_noun("hole", "holes")}"
}
