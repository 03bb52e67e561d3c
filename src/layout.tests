// Measurements are in tenths of a millimeter, as in the module.

fn centers(length: Distance, pitch: Distance, width: Width) -> List<Int> {
  layout = lay_out(length, pitch, width)
  List.filled_by(layout.count, index => layout.center(index))
}

test "a wire that's shorter than its marker is refused" {
  expect centers(198, 3000, 200) fails :wire_too_short
  expect centers(200, 3000, 200) == [100]
}

test "a wire that's too short for two markers gets one in the middle, whatever the pitch" {
  pitch = each(10, 200, 3000)
  expect centers(390, pitch, 200) == [195]
  expect centers(400, pitch, 200) == [200]
  expect centers(890, pitch, 200) == [445]
}

test "a wire gets two markers once they leave 25 mm bare, or one can't be near both ends" {
  expect centers(900, 3000, 200) == [350, 550]
  expect centers(1100, 3000, 400) == [550]
  expect centers(1110, 3000, 400) == [355, 755]
}

test "a pitch that would make markers overlap is refused" {
  expect centers(2000, 198, 200) fails :pitch_too_small
  expect centers(2000, 200, 200) == [600, 800, 1000, 1200, 1400]
}

test "markers are evenly spaced, and leave 25 mm bare at each end" {
  expect centers(10_000, 3000, 200) == [500, 3500, 6500, 9500]
  expect centers(10_000, 4000, 200) == [350, 3450, 6550, 9650]
  expect centers(10_010, 4000, 200) == [350, 3454, 6557, 9660]
  expect centers(10_000, 50_000, 200) == [350, 9650]
}

test "a marker is added only when the others can't come within 75 mm of both ends" {
  expect centers(4300, 3000, 200) == [650, 3650]
  expect centers(4310, 3000, 200) == [350, 2155, 3960]
}

test "a marker's width past 50 mm comes out of the bare ends" {
  expect centers(10_000, 50_000, 500) == [500, 9500]
  expect centers(10_000, 50_000, 516) == [492, 9508]
  expect centers(10_000, 50_000, 628) == [436, 9564]
}

test "a wire is refused if one wide marker isn't near both ends, and two don't fit" {
  expect centers(900, 4000, 596) == [450]
  expect centers(each(910, 1000, 1190), 4000, 596) fails :no_room
  expect centers(1200, 4000, 596) == [302, 898]
  expect centers(1000, 590, 596) fails :pitch_too_small
}

test "a wire is refused if its pitch calls for more wide markers than fit" {
  expect centers(1650, 750, 596) == [452, 1198]
  expect centers(each(1660, 1700, 1780), 750, 596) fails :no_room
  expect centers(1790, 750, 596) == [299, 895, 1491]
  expect centers(1700, 800, 596) == [452, 1248]
}

test "more markers are spread between the same first and last centers, longer steps first" {
  spread = lay_out(9000, 4000, 180).spread(4)
  expect List.filled_by(spread.count, index => spread.center(index)) == [500, 3167, 5834, 8500]
}
