// Decides where the markers go on a wire.
//
// Every measurement here is in tenths of a millimeter. Lengths and widths are even, so the middle
// of a wire and the edges of a marker are exact.
import ./marker { Width }
import ./wire { Distance, max_distance, tenths_per_mm }
import ./zone_rules

// The first and the last marker lie wholly within this distance of their ends of the wire.
pub const max_from_end = 75 * tenths_per_mm

// What's left bare at each end, for stripping and for a terminal, beside a marker of up to 50 mm.
pub const full_bare = 25 * tenths_per_mm

// Where there's a choice, this much of each end is left bare. A marker that's too wide to be
// within 75 mm of its end beside the full 25 mm takes its extra width out of that.
pub fn preferred_bare(width: Width) -> Int { min(full_bare, max_from_end - width) }

// The same in README.md's words, for claims: 25 mm, less a marker's width past 50 mm.
pub spec fn wanted_bare(width: Int) -> Int { 250 - max(width - 500, 0) }

pub type Refusal = wire_too_short | pitch_too_small | no_room

// Evenly spaced markers. The first `longer_steps` steps take up the remainder, a tenth each.
// A long wire has thousands of markers, so their positions are worked out as they're needed.
pub type Layout {
  pub readonly count: Bounded,
  first: Bounded,
  step: Bounded = 0,
  longer_steps: Bounded = 0,
}

// No distance along a wire, and no count of markers, is more than the longest wire's length.
type Bounded = Int where 0 <= it <= max_distance

// Returns the distance from the start of the wire to the center of a marker.
pub fn Layout.center(self, index: Int) -> Int {
  require 0 <= index < @count

  @first + index * @step + min(index, @longer_steps)
}

// Returns `count` evenly spaced markers, from this layout's first center to its last.
pub fn Layout.spread(self, count: Bounded) -> Layout {
  require @count >= 1, count >= 2
  require @center(@count - 1) <= max_distance

  claim result.count == count
  claim every i in 0..count { result.center(i) == zone_rules.aim(self, count, i) }
  claim every i in 0..count { @center(0) <= result.center(i) <= @center(@count - 1) }

  span = @center(@count - 1) - @first
  Layout { count, first: @first, step: span / (count - 1), longer_steps: span % (count - 1) }
}

// The distance to a marker's center from the center of the one before.
spec fn Layout.step_to(self, index: Int) -> Int {
  require 1 <= index < @count

  @center(index) - @center(index - 1)
}

// Every layout is evenly spaced: no two of its steps differ by more than 0.1 mm.
pub proof fn is_evenly_spaced(layout: Layout, i: Int, j: Int) {
  require 1 <= i < layout.count, 1 <= j < layout.count

  claim layout.step_to(i) - layout.step_to(j) <= 1
}

// Two markers side by side would leave under 25 mm bare at each end, and one in the middle lies
// wholly within 75 mm of both ends.
pub spec fn is_too_short_for_two(length: Int, width: Int) -> Bool {
  length - 2 * width < 2 * 250 and length / 2 + width / 2 <= 750
}

// This many markers fit on the wire side by side, and at full pitches they come within 75 mm of
// both ends.
pub spec fn can_span(length: Int, pitch: Int, width: Int, count: Int) -> Bool {
  count >= 2 and count * width <= length <= (count - 1) * pitch + 2 * 750 - width
}

// Places as few markers as the rules allow, and leaves both ends of the wire equally bare.
pub fn lay_out(length: Distance, pitch: Distance, width: Width) -> Layout {
  // The claims spell out the 75 mm and the 25 mm, so that a slip in a constant can't change them
  // too.

  // A wire is refused only if the markers that it needs would have to hang off it, or overlap, and
  // the refusal says why.
  claim succeeds
    == if is_too_short_for_two(length, width) {
      width <= length
    } else {
      width <= pitch and any count: Int { can_span(length, pitch, width, count) }
    }

  claim (fails :wire_too_short) == (length < width)
  claim (fails :pitch_too_small)
    == (width <= length and not is_too_short_for_two(length, width) and pitch < width)

  // Markers of up to 50 mm never run out of room.
  claim if fails :no_room { width > 500 }

  // A wire that's too short for two markers gets exactly one, centered. Any other gets more.
  claim if succeeds {
    if is_too_short_for_two(length, width) {
      result.count == 1 and 2 * result.center(0) == length
    } else {
      result.count >= 2
    }
  }

  // All of the first marker is within 75 mm of the start, and all of the last within 75 of the end.
  claim if succeeds { result.center(0) + width / 2 <= 750 }
  claim if succeeds { result.center(result.count - 1) - width / 2 >= length - 750 }

  // Consecutive markers are never farther apart than the pitch.
  claim if succeeds {
    every i in 1..result.count { result.center(i) - result.center(i - 1) <= pitch }
  }

  // Every marker lies wholly on the wire.
  claim if succeeds {
    every i in 0..result.count { width / 2 <= result.center(i) <= length - width / 2 }
  }

  // No marker is printed over an earlier one.
  claim if succeeds {
    every i in 0..result.count {
      every earlier in 0..i { result.center(earlier) + width <= result.center(i) }
    }
  }

  // No marker is wasted: with one fewer, full pitches wouldn't come within 75 mm of both ends.
  claim if succeeds and result.count > 2 { (result.count - 2) * pitch + 2 * 750 - width < length }

  // Both ends are left equally bare.
  claim if succeeds { result.center(0) == length - result.center(result.count - 1) }

  // With two markers or more, an end has more bare than is wanted only if every step is already a
  // full pitch, and less only if the markers already touch.
  claim if succeeds and result.center(0) - width / 2 > wanted_bare(width) {
    every i in 1..result.count { result.step_to(i) == pitch }
  }

  claim if succeeds and result.center(0) - width / 2 < wanted_bare(width) {
    every i in 1..result.count { result.step_to(i) == width }
  }

  // Stripping 25 mm cuts into a marker only if it would also cut into a single centered one, or if
  // that one would be too far from the ends.
  claim if succeeds and result.center(0) - width / 2 < 250 {
    (length - width) / 2 < 250 or (length + width) / 2 > 750
  }

  if length < width { fail Refusal.wire_too_short }

  bare = preferred_bare(width)
  two_crowd_the_ends = length < 2 * (width + bare)
  one_serves_both_ends = length + width <= 2 * max_from_end
  if two_crowd_the_ends and one_serves_both_ends { return Layout { count: 1, first: length / 2 } }

  if pitch < width { fail Refusal.pitch_too_small }

  // A span runs from the center of the first marker to the center of the last.
  shortest_span = max(length + width - 2 * max_from_end, width)
  steps = shortest_span.ceil_div(pitch)

  // Fewer markers wouldn't come near enough to both ends, so there's no layout unless these fit.
  if (steps + 1) * width > length { fail Refusal.no_room }
  prove can_span(length, pitch, width, steps + 1)

  // The bare ends give way if the markers would overlap, or be farther apart than the pitch.
  preferred_span = length - width - 2 * bare
  span = preferred_span.clamp(steps * width, steps * pitch)

  Layout {
    count: steps + 1,
    first: (length - span) / 2,
    step: span / steps,
    longer_steps: span % steps,
  }
}
