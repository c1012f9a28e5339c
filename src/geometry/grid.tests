test "a range includes both of its ends, and may be below the system line" {
  expect heights_in(100.5, [ShelfRange { from: 36.5, to: 132.5 }]) == [36.5, 68.5, 100.5, 132.5]
  expect heights_in(100.5, [ShelfRange { from: 36.6, to: 132.4 }]) == [68.5, 100.5]
}

test "ranges that overlap or are out of order give each height once" {
  ranges = [ShelfRange { from: 60, to: 130 }, ShelfRange { from: 30, to: 100 }]
  expect heights_in(0, ranges) == [32, 64, 96, 128]
  expect heights_in(0, []).is_empty()
}

test "a height that's on a grid line goes to the midpoint below" {
  expect nearest_midpoint(32, 640) == 624
  expect nearest_midpoint(32, 640.1) == 656
  expect nearest_midpoint(500, 80) == 68
}

test "a height that's halfway between two grid lines goes to the lower, even below the side" {
  expect nearest_line(32, 464) == 448
  expect nearest_line(32, 464.1) == 480
  expect nearest_line(32, 480) == 480
  expect nearest_line(500, 4) == -12
}
