import ./sample_wires { wire_from_mm }

// Takes millimeters, for a marker that's 18 mm wide, and returns tenths.
fn centers(length: Int, pitch: Int, zones: [(Int, Int)]) -> List<Int> {
  places = place(wire_from_mm(length, pitch, zones))
  List.filled_by(places.count(), index => places.center(index))
}

test "the plain layout stands if its markers at most touch a zone" {
  expect centers(1000, 400, []) == [340, 3447, 6554, 9660]
  expect centers(1000, 400, [(0, 25), (43, 300), (975, 1000)]) == [340, 3447, 6554, 9660]
}

test "any marker that reaches into a zone is moved" {
  expect centers(1000, 400, [(0, 26)]) == [350, 3447, 6554, 9660]
  expect centers(1000, 400, [(100, 110), (300, 336)]) == [340, 3450, 6554, 9660]
  expect centers(1000, 400, [(974, 1000)]) == [340, 3447, 6554, 9650]
}

test "a short wire is refused if its middle isn't clear, though a marker would fit elsewhere" {
  expect centers(85, 400, [(0, 33)]) == [425]
  expect centers(85, 400, [(40, 45)]) fails :no_room
  expect centers(86, 400, [(40, 45)]) == [540, 720]
}

test "a refusal without zones comes before no_room" {
  expect centers(17, 400, [(0, 17)]) fails :wire_too_short
  expect centers(1000, 17, [(0, 1000)]) fails :pitch_too_small
  expect centers(1000, 18, [(0, 1000)]) fails :no_room
}
