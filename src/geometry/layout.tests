const base = Cabinet {
  height: 720,
  depth: 560,
  shelves: [ShelfRange { from: 300, to: 360 }],
  overlay: 16,
  hinges: 2,
}

fn places(part: Part, kind: HoleKind) -> Text {
  part.holes.filter(hole => hole.kind == kind).map(hole => "{hole.x},{hole.y}").join(" ")
}

fn part_kinds(cabinet: Cabinet) -> List<PartKind> {
  lay_out(Settings {}, cabinet).map(part => part.kind)
}

test "both sides get two rows of pins, and the hinged one gets the plates" {
  [left, right, _] = lay_out(Settings {}, base) else panic("expected three parts")
  expect places(left, :pin) == "37.0,320.0 37.0,352.0 523.0,320.0 523.0,352.0"
  expect places(right, :pin) == places(left, :pin)
  expect places(left, :plate) == "37.0,64.0 37.0,96.0 37.0,608.0 37.0,640.0"
  expect places(right, :plate) == ""
}

test "asked levels join those of the ranges, in order and each once" {
  parts = lay_out(Settings {}, Cabinet { ..base, shelves_at: [450, 352, 208, 440, 450] })
  expect places(parts[each(0, 1)], :pin)
    == "37.0,192.0 37.0,320.0 37.0,352.0 37.0,448.0 523.0,192.0 523.0,320.0 523.0,352.0 523.0,448.0"
}

test "the overlay sets a door's height, and its cups stay level with the plates" {
  full = lay_out(Settings {}, base)[2]
  expect full.height == 716 and places(full, :cup) == "22.5,78.0 22.5,622.0"

  overhanging = lay_out(Settings {}, Cabinet { ..base, overlay: 30.5 })[2]
  expect overhanging.height == 745 and places(overhanging, :cup) == "22.5,92.5 22.5,636.5"
}

test "a cabinet's own thickness sets its door's height and cups, and leaves the sides alone" {
  thick = lay_out(Settings {}, Cabinet { ..base, thickness: 25 })
  expect thick[2].height == 702 and places(thick[2], :cup) == "22.5,71.0 22.5,615.0"
  expect thick[..2] == lay_out(Settings {}, base)[..2]
}

test "a cabinet has a door on either side, on both or on neither" {
  expect part_kinds(base)[2..] == [:left_door]
  expect part_kinds(Cabinet { ..base, hinged: :right })[2..] == [:right_door]
  expect part_kinds(Cabinet { ..base, hinged: :both })[2..] == [:left_door, :right_door]
  expect part_kinds(Cabinet { ..base, hinges: 0 }) == [:left_side, :right_side]
}

test "hinges are spread evenly, and a single one goes in the middle" {
  tall = Cabinet { ..base, height: 2100, hinges: 4 }
  expect hinge_heights(Settings {}, tall) == [80, 720, 1360, 2032]
  expect hinge_heights(Settings {}, Cabinet { ..base, hinges: 1 }) == [368]
}

test "a hinge that's less than a tenth above a grid line goes up, and one that's on it goes down" {
  expect hinge_heights(Settings {}, Cabinet { ..base, height: 704.1, hinges: 1 }) == [368]
  expect hinge_heights(Settings {}, Cabinet { ..base, height: 704, hinges: 1 }) == [336]
  expect hinge_heights(Settings {}, Cabinet { ..base, height: 704.1, hinges: 3 }) == [80, 368, 624]
  expect hinge_heights(Settings {}, Cabinet { ..base, height: 704, hinges: 3 }) == [80, 336, 624]
}

test "hinges whose cups would touch are refused" {
  expect hinge_heights(Settings {}, Cabinet { ..base, hinges: 9 }).size == 9
  expect lay_out(Settings {}, Cabinet { ..base, hinges: each(10, 1 << 50) }) fails :hinges_crowded
  expect lay_out(Settings { hinge_offset: each(360, 600, 800) }, base) fails :hinges_crowded
}

test "shelves that can't be held are refused" {
  expect lay_out(Settings {}, Cabinet { ..base, height: 359.9 }) fails :range_above_top(_)
  expect lay_out(
    Settings {},
    Cabinet { ..base, shelves: [ShelfRange { from: 321, to: 351 }] },
  ) fails :range_misses_grid(_)
  expect lay_out(Settings {}, Cabinet { ..base, depth: each(79, 50) }) fails :rows_meet
  expect part_kinds(Cabinet { ..base, depth: 79.1 }).size == 3
  expect part_kinds(Cabinet { ..base, depth: 50, shelves: [] }).size == 3
}
