import geometry/job { Job, ShelfRange }
import geometry/plan

const base = Cabinet {
  height: 720,
  depth: 560,
  shelves: [ShelfRange { from: 300, to: 360 }],
  overlay: 16,
  hinges: 2,
}

fn plan_of(cabinets: [(Name, Cabinet)], settings: Settings = Settings {}) -> Plan {
  plan.plan_job(Job { settings, cabinets: Map.of_pairs(cabinets) })
}

test "a change is shown with the holes that it moves" {
  raised = Cabinet { ..base, shelves: [ShelfRange { from: 340, to: 390 }] }
  expect between(plan_of([("a", base), ("b", base)]), plan_of([("a", base), ("b", raised)]))
      .lines()[..6]
    == [
      "cabinet b: shelves [300.0 to 360.0] -> [340.0 to 390.0]",
      "  PART b left-side 720.0 560.0",
      "- HOLE pin 37.0 320.0 5.0 13.0",
      "- HOLE pin 523.0 320.0 5.0 13.0",
      "+ HOLE pin 37.0 384.0 5.0 13.0",
      "+ HOLE pin 523.0 384.0 5.0 13.0",
    ]
}

test "a change that moves no hole is still shown, and a new order isn't" {
  before = plan_of([("a", base), ("b", base)])
  expect between(before, plan_of([("b", base), ("a", base)])) == ""
  expect between(before, plan_of([("a", base), ("b", base)], Settings { clearance: 8 }))
    == "settings: clearance 5.0 -> 8.0\n"
}

test "a cabinet that comes or goes is shown with all of its parts" {
  bare = Cabinet { ..base, shelves: [], hinges: 0 }
  expect between(plan_of([("a", bare)]), plan_of([("b", bare)])).lines() == [
    "cabinet a: removed",
    "- PART a left-side 720.0 560.0",
    "- PART a right-side 720.0 560.0",
    "cabinet b: added",
    "+ PART b left-side 720.0 560.0",
    "+ PART b right-side 720.0 560.0",
  ]
}

// There are few names, so that two sketches often have a cabinet in common.
type Slot = a | b
type Edit = taller | deeper | more_shelves | more_overlay | no_door | right_hung | two_doors
type Sketch { cabinets: List<(Slot, List<Edit>)>, has_shallow_holes: Bool, has_moved_grid: Bool }

fn Sketch.plan(self) -> Plan {
  var cabinets = Map<Name, Cabinet>(), settings = Settings {}
  if @has_shallow_holes { settings.hole_depth = 10 }
  if @has_moved_grid { settings.system_line = 9.5 }
  for (slot, edits) in @cabinets {
    var cabinet = copy base
    for change in edits {
      match change {
        :taller => cabinet.height = 900
        :deeper => cabinet.depth = 600
        :more_shelves => cabinet.shelves.push(ShelfRange { from: 200, to: 340 })
        :more_overlay => cabinet.overlay = 17
        :no_door => cabinet.hinges = 0
        :right_hung => cabinet.hinged = :right
        :two_doors => cabinet.hinged = :both
      }
    }

    cabinets[slot.name] = cabinet
  }

  plan.plan_job(Job { settings, cabinets })
}

// Reads a listing or a diff as a person would. Each line that has one of the marks becomes a fact,
// and a hole belongs to the PART line above it.
fn facts(text: Str, mark: Str) -> Set<Text> {
  var found = Set<Text>(), part = ""
  for line in text.lines() {
    if line.cut_text("PART ").1 is some(rest) { part = rest.words().list()[..2].join(" ") }
    unmarked = line.strip_prefix(mark) else continue
    if not unmarked.starts_with("END") { found.add("{part}: {unmarked}") }
  }

  found
}

test "a diff has just the lines that one printed revision has and the other lacks" (
  first: Sketch,
  second: Sketch,
) {
  shown = between(first.plan(), second.plan())
  before = facts(listing.patterns(first.plan()), "")
  after = facts(listing.patterns(second.plan()), "")
  expect facts(shown, "- ") == before.difference(after)
  expect facts(shown, "+ ") == after.difference(before)
  expect shown.is_empty() == (first.plan() == second.plan())
}
