// Compares the search with a slow model, which follows README.md's rules a position at a time.
import random
import ./marker { Width }
import ./sample_wires { wire_from_mm }

fn is_clear_in_model(wire: Wire, center: Int) -> Bool {
  (left, right) = (center - wire.width / 2, center + wire.width / 2)
  0 <= left
    and right <= wire.length
    and wire.zones.all(zone => right <= zone.from or zone.to <= left)
}

// Says of each position whether a clear marker there can be followed by one at any of `next`.
fn one_marker_earlier(wire: Wire, clear: [Bool], next: [Bool]) -> List<Bool> {
  var count_below: List<Int> = [0]
  for at, is_next in next {
    count_below.push(count_below[at] + if is_next { 1 } else { 0 })
  }

  List.filled_by(next.size, at => {
    (from, to) = (min(at + wire.width, next.size), min(at + wire.pitch + 1, next.size))
    clear[at] and count_below[to] > count_below[from]
  })
}

fn model_aims(plain: Layout, count: Int) -> List<Int> {
  span = plain.center(plain.count - 1) - plain.center(0)
  var aims: List<Int> = [plain.center(0)]
  for i in 0..count - 1 {
    aims.push(aims[i] + span / (count - 1) + if i < span % (count - 1) { 1 } else { 0 })
  }

  aims
}

// Row n says which positions can have exactly n markers after them. Returns none if the first
// marker can't have this much bare before it.
fn model_pick(wire: Wire, rows: [List<Bool>], bare: Int, aims: [Int]) -> List<Int>? {
  var centers = List<Int>(), low = bare + wire.width / 2, high = 750 - wire.width / 2
  for index, aim in aims {
    var best: Int? = none
    for at in low..=min(high, wire.length) {
      if not rows[rows.size - 1 - index][at] { continue }
      if best is not some(other) or (at - aim).abs() < (other - aim).abs() { best = at }
    }

    center = try best
    centers.push(center)
    low = center + wire.width
    high = center + wire.pitch
  }

  centers
}

fn model_centers(wire: Wire, plain: Layout) -> List<Int>? {
  half = wire.width / 2
  label_size = (wire.width - 20) / 16 - 6
  bare = 250 - 16 * max(label_size - 24, 0)
  clear = List.filled_by(wire.length + 1, at => is_clear_in_model(wire, at))
  lasts = List.filled_by(clear.size, at => clear[at] and wire.length - (at - half) <= 750)
  bare_lasts = List.filled_by(clear.size, at => lasts[at] and wire.length - (at + half) >= bare)

  var rows: List<List<Bool>> = [lasts], bare_rows: List<List<Bool>> = [bare_lasts]
  for count in 2..=wire.length / wire.width {
    rows.push(one_marker_earlier(wire, clear, rows[count - 2]))
    bare_rows.push(one_marker_earlier(wire, clear, bare_rows[count - 2]))

    aims = model_aims(plain, count)
    for bare_start in [bare, 0] {
      if model_pick(wire, bare_rows, bare_start, aims) is some(centers) { return centers }
      if model_pick(wire, rows, bare_start, aims) is some(centers) { return centers }
    }
  }

  none
}

fn found_centers(wire: Wire, plain: Layout) -> List<Int>? {
  (try best_centers(wire, plain)).map(center => Int(center))
}

// Draws a wire of up to 450 mm. Half have a pitch close to the width, where there's least choice.
fn draw_wire(edit rng: random.Rng) -> Wire {
  width = 132 + 16 * rng.below(32)
  length_mm = 151 + rng.below(300)
  pitch_mm = width.ceil_div(10) + rng.below(if rng.below(2) == 0 { 8 } else { 120 })
  longest_zone_mm = max(pitch_mm - width / 10, 1)
  zones_mm = List.filled_by(1 + rng.below(6), _ => {
    from = rng.below(length_mm)
    (from, min(from + 1 + rng.below(longest_zone_mm), length_mm))
  })

  wire_from_mm(length_mm, pitch_mm, zones_mm, width)
}

test "the search agrees with a model that tries every position" (seed: u64) {
  var rng = random.new(seed)
  wire = draw_wire(edit rng)
  plain = layout.lay_out(wire.length, wire.pitch, wire.width) catch refusal {
    // The model has to find no layout either, whatever it aims for.
    any_aims = layout.lay_out(wire.length, wire.length, wire.width)
    expect refusal is :no_room and model_centers(Wire { ..wire, zones: [] }, any_aims) is none
    return
  }

  expect found_centers(wire, plain) == model_centers(wire, plain)
}

// Takes millimeters, for a marker that's 18 mm wide unless `width` gives tenths, and returns
// tenths.
fn search_mm(length: Int, pitch: Int, zones: [(Int, Int)], width: Width = 180) -> List<Int>? {
  wire = wire_from_mm(length, pitch, zones, width)
  plain = layout.lay_out(wire.length, wire.pitch, wire.width)
  found = found_centers(wire, plain)
  expect found == model_centers(wire, plain)
  found
}

test "a wire gets two markers even where one would be near both ends" {
  expect search_mm(100, 400, [(0, 30)]) == [390, 660]
  expect search_mm(100, 400, [(0, 40), (60, 100)]) is none
}

test "no marker is added to leave an end bare" {
  expect search_mm(300, 260, [(30, 57), (243, 270)]) == [660, 2340]
  expect search_mm(300, 260, [(30, 58), (242, 270)]) == [210, 2790]
}

test "where only one end can be left bare, it's the start" {
  expect search_mm(100, 400, [(44, 60)]) == [340, 690]
}

// These markers leave 15.4 mm bare. The first two wires have layouts that are nearer their aims.
test "wide markers leave their narrower bare ends if they can, and otherwise move outward" {
  expect search_mm(200, 80, [(135, 140)], width: 596) == [452, 1048, 1698]
  expect search_mm(200, 115, [(60, 65)], width: 596) == [302, 952, 1548]
  expect search_mm(400, 400, [(74, 80), (320, 330)], width: 596) == [442, 3598]
}

test "a clear stretch has to hold two whole markers if both are needed to cross its zones" {
  expect search_mm(260, 60, [(70, 112), (148, 190)]) == [610, 1210, 1390, 1990]
  expect search_mm(260, 60, [(70, 112), (147, 189)]) is none
}
