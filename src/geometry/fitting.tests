const fitted = Settings { fit: true }
const wall = Cabinet { height: 900, depth: 320, shelves: [], overlay: 16, hinges: 3 }

fn middle_hinge(asked: [Mm], settings: Settings = fitted) -> Mm {
  moved_hinges(settings, wall, asked, [80, 464, 816])[1]
}

test "an inner hinge takes the shortest move that clears the asked levels, downward in a tie" {
  expect middle_hinge([416, 512]) == 464
  expect middle_hinge([480]) == 432
  expect middle_hinge([448]) == 496
  expect middle_hinge([448, 480]) == 400
  expect middle_hinge([416, 448, 480]) == 528
  expect middle_hinge([416, 448, 480, 512]) == 368
  expect middle_hinge([352, 416, 448, 480, 512]) == 560
}

test "an inner hinge stays if no move of up to 96 will do, or without fit" {
  expect middle_hinge([352, 416, 480, 544]) == 464
  expect middle_hinge([448], Settings {}) == 464
}

test "an inner hinge moves for its screws as well as its cup, and for the back row too" {
  // At this clearance, a cup clears a level 48 away, but a screw doesn't clear one 32 above it.
  wide = Settings { fit: true, clearance: 27.1 }
  expect middle_hinge([512], Settings { ..wide, clearance: 27 }) == 464
  expect middle_hinge([512], wide) == 432
  expect middle_hinge([512], Settings { ..wide, plate_setback: 160 }) == 464
  expect middle_hinge([512], Settings { ..wide, plate_setback: 283 }) == 432
}

test "the lowest and highest hinges never move, and nor does a single one" {
  expect moved_hinges(fitted, wall, [96, 800], [80, 464, 816]) == [80, 464, 816]
  expect moved_hinges(fitted, wall, [448], [464]) == [464]
  expect moved_hinges(fitted, wall, [448], []).is_empty()
}

test "a hinge keeps clear of the one below as it has moved, and of the one above as it starts" {
  // The second hinge goes up, and leaves no room for the third to come down.
  expect moved_hinges(fitted, wall, [192, 320], [80, 208, 304, 816]) == [80, 240, 368, 816]

  // The second hinge goes down, and makes room.
  expect moved_hinges(fitted, wall, [224, 320], [80, 208, 304, 816]) == [80, 176, 272, 816]

  // The second hinge can't count on the room that the third will leave.
  expect moved_hinges(fitted, wall, [128, 224], [80, 144, 208, 816]) == [80, 144, 272, 816]
}

test "a level is left out if it touches a panel, and not if it's a tenth clear" {
  levels: List<Mm> = [20.5, 20.6, 879.4, 879.5]
  expect kept_levels(fitted, wall, [], levels, []) == [20.6, 879.4]
  expect kept_levels(Settings {}, wall, [], levels, []) == levels
}

test "the panels have the cabinet's own thickness, if it gives one" {
  levels: List<Mm> = [18.5, 18.6, 27.5, 27.6, 872.4, 872.5, 881.4, 881.5]
  expect kept_levels(fitted, Cabinet { ..wall, thickness: 25 }, [], levels, []) == [27.6, 872.4]
  expect kept_levels(fitted, Cabinet { ..wall, thickness: 16 }, [], levels, []) == levels[1..7]
}

test "a level is left out if only its back hole is too close to a screw" {
  wide = Settings { fit: true, clearance: 27.1, plate_setback: 283 }
  expect kept_levels(wide, wall, [], [384, 416, 448, 480, 512, 544], [464]) == [384, 544]
}
