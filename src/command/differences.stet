// What changed between two revisions: first what the designer entered, and then the holes.
pub module

import geometry/job { Cabinet, Name, Settings }
import geometry/part { Hole, Part, PartKind }
import geometry/plan { Plan }
import ./listing

// Returns nothing if the two are the same.
pub fn between(before: Plan, after: Plan) -> Text {
  var lines = changed_fields(
    "settings",
    setting_fields(before.job.settings),
    setting_fields(after.job.settings),
  )
  names =
    before.job.cabinets.keys() + only_in(after.job.cabinets.keys(), before.job.cabinets.keys())
  for name in names {
    lines += cabinet_lines(name, before, after)
    for kind in PartKind.all {
      lines += part_lines(name, find_part(before, name, kind), find_part(after, name, kind))
    }
  }

  lines.map(line => "{line}\n").join("")
}

fn only_in<T: Key + Copy>(these: [T], others: [T]) -> List<T> {
  claim every item: T {
    result.has(item) == (these.has(item) and not others.has(item))
  }

  excluded = Set.of(others)
  these.filter(item => not excluded.has(item))
}

fn cabinet_lines(name: Name, before: Plan, after: Plan) -> List<Text> {
  was = before.job.cabinets.get(name) else return ["cabinet {name}: added"]
  now = after.job.cabinets.get(name) else return ["cabinet {name}: removed"]
  changed_fields("cabinet {name}", cabinet_fields(was), cabinet_fields(now))
}

data Field { name: Text, value: Text }

fn field(name: Str, value: any Shown) -> Field { Field { name, value: "{value}" } }

// These two take their record apart, so that a new field doesn't compile until it's listed.
fn setting_fields(settings: Settings) -> List<Field> {
  Settings {
    system_line,
    setback,
    clearance,
    thickness,
    hole_depth,
    hinge_offset,
    cup_inset,
    plate_setback,
    fit,
  } = settings

  [
    field("system_line", system_line),
    field("setback", setback),
    field("clearance", clearance),
    field("thickness", thickness),
    field("hole_depth", hole_depth),
    field("hinge_offset", hinge_offset),
    field("cup_inset", cup_inset),
    field("plate_setback", plate_setback),
    field("fit", fit),
  ]
}

fn cabinet_fields(cabinet: Cabinet) -> List<Field> {
  Cabinet { height, depth, shelves, overlay, hinges, hinged, shelves_at, thickness } = cabinet
  ranges = shelves.map(range => "{range.from} to {range.to}").join(", ")
  [
    field("height", height),
    field("depth", depth),
    field("shelves", "[{ranges}]"),
    field("overlay", overlay),
    field("hinges", hinges),
    field("hinged", hinged.name),
    field("shelves_at", "[{shelves_at.map(y => "{y}").join(", ")}]"),
    field("thickness", thickness.map(own => "{own}") else "unset"),
  ]
}

fn changed_fields(owner: Str, before: [Field], after: [Field]) -> List<Text> {
  var lines = List<Text>()
  for at, was in before {
    if was != after[at] {
      lines.push("{owner}: {was.name} {was.value} -> {after[at].value}")
    }
  }

  lines
}

fn find_part(plan: Plan, name: Name, kind: PartKind) -> Part? {
  (try plan.parts.get(name)).first_where(part => part.kind == kind)
}

// Returns the machine's lines that only one revision has, marked - or +, under their PART line.
fn part_lines(cabinet: Name, before: Part?, after: Part?) -> List<Text> {
  old_heading = before.map(part => listing.part_line(cabinet, part))
  new_heading = after.map(part => listing.part_line(cabinet, part))
  old_holes: [Hole] = before?.holes else []
  new_holes: [Hole] = after?.holes else []
  holes = only_in(old_holes, new_holes).map(hole => "- {listing.hole_line(hole)}")
    + only_in(new_holes, old_holes).map(hole => "+ {listing.hole_line(hole)}")

  var headings = List<Text>()
  if old_heading != new_heading {
    if old_heading is some(line) { headings.push("- {line}") }
    if new_heading is some(line) { headings.push("+ {line}") }
  } else if new_heading is some(line) and not holes.is_empty() {
    headings.push("  {line}")
  }

  headings + holes
}
