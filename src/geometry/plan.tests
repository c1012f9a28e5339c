import ./job { ShelfRange }

const base = Cabinet {
  height: 720,
  depth: 560,
  shelves: [ShelfRange { from: 200, to: 520 }],
  overlay: 16,
  hinges: 2,
}

fn verdict(cabinet: Cabinet, settings: Settings = Settings {}) -> Text {
  _ = plan_cabinet(settings, cabinet) catch refusal { return refusal.message() }
  "accepted"
}

test "a hole that reaches an edge of its part is refused" {
  expect verdict(Cabinet { ..base, shelves: [ShelfRange { from: 0, to: 20 }] })
    == "the shelf-pin hole at x=37.0 y=0.0 on left-side would break the part's edge"
  expect verdict(base, Settings { plate_setback: 557.5 })
    == "the plate screw at x=557.5 y=64.0 on left-side would break the part's edge"
  expect verdict(base, Settings { cup_inset: 17.5 })
    == "the hinge cup at x=17.5 y=78.0 on left-door would break the part's edge"
  expect verdict(base, Settings { plate_setback: 557.4, cup_inset: 17.6 }) == "accepted"
}

test "a job is refused whole, with each cabinet that's at fault" {
  cabinets = Map.of_pairs<Name, Cabinet>([
    ("shallow", Cabinet { ..base, depth: 60 }),
    ("good", base),
    ("crowded", Cabinet { ..base, hinges: 20 }),
  ])
  expect plan_job(Job { cabinets }) fails JobRefused {
    cabinets: [("shallow", :rows_meet), ("crowded", :hinges_crowded)],
  }
}
