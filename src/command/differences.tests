import geometry/job { Hinged, Job, ShelfRange }
import geometry/model { Sketch }
import geometry/plan

const base = Cabinet {
  height: 720,
  depth: 560,
  shelves: [ShelfRange { from: 300, to: 360 }],
  overlay: 16,
  hinges: 2,
}

fn plan_of(cabinets: [(Name, Cabinet)], settings: Settings = Settings {}) -> Plan {
  plan.plan_job(Job { settings, cabinets: Map.of_pairs(cabinets) })
}

test "a change is shown with the holes that it moves" {
  raised = Cabinet { ..base, shelves: [ShelfRange { from: 340, to: 390 }] }
  expect between(plan_of([("a", base), ("b", base)]), plan_of([("a", base), ("b", raised)]))
      .lines()[..6]
    == [
      "cabinet b: shelves [300.0 to 360.0] -> [340.0 to 390.0]",
      "  PART b left-side 720.0 560.0",
      "- HOLE pin 37.0 320.0 5.0 13.0",
      "- HOLE pin 523.0 320.0 5.0 13.0",
      "+ HOLE pin 37.0 384.0 5.0 13.0",
      "+ HOLE pin 523.0 384.0 5.0 13.0",
    ]
}

test "a change that moves no hole is still shown, and a new order isn't" {
  before = plan_of([("a", base), ("b", base)])
  expect between(before, plan_of([("b", base), ("a", base)])) == ""
  expect between(before, plan_of([("a", base), ("b", base)], Settings { clearance: 8 }))
    == "settings: clearance 5.0 -> 8.0\n"
}

test "each field that changes is shown under its own name, with its own values" {
  // No two fields have the same value, so none can stand in for another.
  entered = """
    \{"settings": \{"system_line": 9.5, "setback": 50, "clearance": 4, "thickness": 19,
      "hole_depth": 12, "hinge_offset": 100, "cup_inset": 21.5, "plate_setback": 28, "fit": false},
    "cabinets": \{"a": \{"height": 720, "depth": 560, "shelves": [\{"from": 300, "to": 360}],
      "overlay": 16, "hinges": 2, "hinged": "left", "shelves_at": []}}}
    """
  (was, now, shown) = each(
    ("9.5", "10", "settings: system_line 9.5 -> 10.0"),
    ("50", "51", "settings: setback 50.0 -> 51.0"),
    ("4,", "4.1,", "settings: clearance 4.0 -> 4.1"),
    ("19", "25", "settings: thickness 19.0 -> 25.0"),
    ("12", "14", "settings: hole_depth 12.0 -> 14.0"),
    ("100", "140", "settings: hinge_offset 100.0 -> 140.0"),
    ("21.5", "23", "settings: cup_inset 21.5 -> 23.0"),
    ("28", "20", "settings: plate_setback 28.0 -> 20.0"),
    ("false", "true", "settings: fit false -> true"),
    ("720", "780", "cabinet a: height 720.0 -> 780.0"),
    ("560", "300", "cabinet a: depth 560.0 -> 300.0"),
    ("360", "361", "cabinet a: shelves [300.0 to 360.0] -> [300.0 to 361.0]"),
    ("16", "0", "cabinet a: overlay 16.0 -> 0.0"),
    (": 2,", ": 0,", "cabinet a: hinges 2 -> 0"),
    ("left", "both", "cabinet a: hinged left -> both"),
    ("[]", "[430, 330]", "cabinet a: shelves_at [] -> [430.0, 330.0]"),
    ("[]", `[], "thickness": 22`, "cabinet a: thickness unset -> 22.0"),
  )
  before = plan.plan_job(job.parse(entered))
  after = plan.plan_job(job.parse(entered.replace(was, now)))
  expect between(before, after).lines().filter(line => line.contains(" -> ")) == [shown]
}

test "a cabinet's thickness is named after its other fields, even if it moves no hole" {
  open = Cabinet { ..base, hinges: 0, thickness: 18 }
  before = plan_of([("a", open)])
  expect between(before, plan_of([("a", Cabinet { ..open, thickness: none })]))
    == "cabinet a: thickness 18.0 -> unset\n"
  expect between(before, plan_of([("a", Cabinet { ..open, shelves_at: [320], thickness: 16.5 })]))
    == "cabinet a: shelves_at [] -> [320.0]\ncabinet a: thickness 18.0 -> 16.5\n"
}

test "a cabinet that comes or goes is shown with all of its parts" {
  bare = Cabinet { ..base, shelves: [], hinges: 0 }
  expect between(plan_of([("a", bare)]), plan_of([("b", bare)])).lines() == [
    "cabinet a: removed",
    "- PART a left-side 720.0 560.0",
    "- PART a right-side 720.0 560.0",
    "cabinet b: added",
    "+ PART b left-side 720.0 560.0",
    "+ PART b right-side 720.0 560.0",
  ]
}

// There are few names, so that two jobs often have a cabinet in common.
type Slot = a | b

type Edit =
  | taller
  | deeper
  | more_shelves
  | asked_shelf
  | more_overlay
  | own_thickness
  | no_door
  | right_hung
  | two_doors

// A job whose cabinets are each `base` with some edits, none of which gets it refused.
type EditedJob {
  cabinets: List<(Slot, List<Edit>)>,
  has_shallow_holes: Bool,
  has_moved_grid: Bool,
  fit: Bool,
}

fn EditedJob.plan(self) -> Plan {
  var cabinets = Map<Name, Cabinet>(), settings = Settings { fit: @fit }
  if @has_shallow_holes { settings.hole_depth = 10 }
  if @has_moved_grid { settings.system_line = 9.5 }
  for (slot, edits) in @cabinets {
    var cabinet = copy base
    for change in edits {
      match change {
        :taller => cabinet.height = 900
        :deeper => cabinet.depth = 600
        :more_shelves => cabinet.shelves.push(ShelfRange { from: 200, to: 340 })
        :asked_shelf => cabinet.shelves_at.push(430)
        :more_overlay => cabinet.overlay = 17
        :own_thickness => cabinet.thickness = 25
        :no_door => cabinet.hinges = 0
        :right_hung => cabinet.hinged = :right
        :two_doors => cabinet.hinged = :both
      }
    }

    cabinets[slot.name] = cabinet
  }

  plan.plan_job(Job { settings, cabinets })
}

// Reads a listing or a diff as a person would. Each line that has one of the marks becomes a fact,
// and a hole belongs to the PART line above it.
fn facts(text: Str, mark: Str) -> Set<Text> {
  var found = Set<Text>(), part = ""
  for line in text.lines() {
    if line.cut_text("PART ").1 is some(rest) { part = rest.words().list()[..2].join(" ") }
    unmarked = line.strip_prefix(mark) else continue
    if not unmarked.starts_with("END") { found.add("{part}: {unmarked}") }
  }

  found
}

fn expect_just_the_changes(first: Plan, second: Plan) {
  shown = between(first, second)
  before = facts(listing.patterns(first), "")
  after = facts(listing.patterns(second), "")
  expect facts(shown, "- ") == before.difference(after)
  expect facts(shown, "+ ") == after.difference(before)
  expect shown.is_empty() == (first == second)
}

test "a diff has just the lines that one printed revision has and the other lacks" (
  first: EditedJob,
  second: EditedJob,
) {
  expect_just_the_changes(first.plan(), second.plan())
}

// Leaves out the cabinets that would be refused.
fn plan_for(sketch: Sketch, settings: Settings) -> Plan {
  var cabinets = List<(Name, Cabinet)>()
  for (name, hinges, hinged) in [
    ("open", 0, Hinged.left),
    ("single", 1, :right),
    ("pair", 2, :both),
  ] {
    cabinet = sketch.cabinet(hinges, hinged)
    _ = plan_of([(name, cabinet)], settings) catch _ { continue }
    cabinets.push((name, cabinet))
  }

  plan_of(cabinets, settings)
}

test "a diff between any two shops' settings has just the lines that differ" (
  first: Sketch,
  second: Sketch,
) {
  before = plan_for(first, first.settings())
  expect_just_the_changes(before, plan_for(first, second.settings()))
  expect_just_the_changes(before, plan_for(second, first.settings()))
  expect_just_the_changes(before, plan_for(first, Settings { ..second.settings(), fit: true }))
}
