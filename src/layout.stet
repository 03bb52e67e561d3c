// Decides where the markers go on a wire.
//
// Every measurement here is in tenths of a millimeter. Lengths and widths are even, so the middle
// of a wire and the edges of a marker are exact.

pub const tenths_per_mm = 10
pub const max_distance_mm = 1_000_000

// The first and the last marker lie wholly within this distance of their ends of the wire.
const end_zone = 75 * tenths_per_mm

// Where there's a choice, this much of each end is left bare, for stripping and for a terminal.
const preferred_margin = 25 * tenths_per_mm

// A wire's length, or a pitch.
pub type Distance = Int where 0 < it <= max_distance_mm * tenths_per_mm and it % 2 == 0

// How much of the wire one marker covers. On a wire that's just too short for two, a marker that's
// wider than 50 mm would reach out of the end zones.
pub type Width = Int where 0 < it <= 50 * tenths_per_mm and it % 2 == 0

pub type Refusal = wire_too_short | pitch_too_small

// Evenly spaced markers. The first `longer_steps` steps take up the remainder, a tenth each.
// A long wire has thousands of markers, so their positions are worked out as they're needed.
pub type Layout { pub readonly count: Int, first: Int, step: Int = 0, longer_steps: Int = 0 }

// Returns the distance from the start of the wire to the center of a marker.
pub fn Layout.center(self, index: Int) -> Int {
  require 0 <= index < @count

  @first + index * @step + min(index, @longer_steps)
}

// Places as few markers as the rules allow, symmetrically about the middle of the wire.
pub fn lay_out(length: Distance, pitch: Distance, width: Width) -> Layout {
  if length < width { fail Refusal.wire_too_short }
  if length < 2 * width { return Layout { count: 1, first: length / 2 } }
  if pitch < width { fail Refusal.pitch_too_small }

  // A span runs from the center of the first marker to the center of the last.
  shortest_span = max(length + width - 2 * end_zone, width)
  steps = shortest_span.ceil_div(pitch)

  // The margins give way if the markers would overlap, or be farther apart than the pitch.
  preferred_span = length - width - 2 * preferred_margin
  span = preferred_span.clamp(steps * width, steps * pitch)

  Layout {
    count: steps + 1,
    first: (length - span) / 2,
    step: span / steps,
    longer_steps: span % steps,
  }
}
