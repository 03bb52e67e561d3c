// Finds the best layout of two markers or more that keeps clear of some zones.
//
// It works back from the end of the wire, a marker at a time, to find every position from which the
// rest of the wire can be marked. Then it goes forward, and picks each center from those.
//
// Every measurement is in tenths of a millimeter, and a position is that of a marker's center.
import ./choices { Choices }
import ./layout { Distance, Layout, Width, end_zone, max_distance, preferred_margin }
import ./positions { Positions, Span, within, without }

// A stretch of the wire that no marker may cover, though one may touch it.
pub data Zone { from: Int, to: Int } where 0 <= from < to <= max_distance

pub data Wire { length: Distance, pitch: Distance, width: Width, zones: List<Zone> }

// How much has to be left bare at each end of the wire.
data Margins { start: Int, end: Int }

// Returns the centers, or none if there's no valid layout. They aim to be evenly spaced between
// the first and the last center of `plain`, which is the wire's layout without zones.
pub fn best_centers(wire: Wire, plain: Layout) -> List<u32>? {
  var margins = Margins { start: 0, end: 0 }
  var choices = try choices_for(wire, margins)

  // An end is left bare only if that takes no extra marker.
  bare_start = Margins { ..margins, start: preferred_margin }
  if choices_for(wire, bare_start) is some(narrower) and narrower.count == choices.count {
    margins = bare_start
    choices = narrower
  }

  bare_end = Margins { ..margins, end: preferred_margin }
  if choices_for(wire, bare_end) is some(narrower) and narrower.count == choices.count {
    choices = narrower
  }

  pick_centers(wire, choices, plain.spread(choices.count))
}

// The positions at which a marker is wholly on the wire, and in no zone.
fn clear_positions(wire: Wire) -> Positions {
  half = wire.width / 2
  var clear = within([Span { low: 0, high: wire.length }], half, wire.length - half)
  for zone in wire.zones {
    clear = without(clear, zone.from - half + 1, zone.to + half - 1)
  }

  clear
}

// Finds the layouts with these margins that have the fewest markers, or none if there aren't any.
// Returns a set of positions for each marker, from the last to the first. Whichever is picked for
// one marker, the set of the next marker along the wire has one that can follow it.
fn choices_for(wire: Wire, margins: Margins) -> Choices? {
  half = wire.width / 2
  var unreached = clear_positions(wire)
  var latest = within(unreached, wire.length - end_zone + half, wire.length - margins.end - half)
  var choices = Choices(wire.pitch)
  while not latest.is_empty() {
    earlier = step_back(wire, latest, edit unreached)
    choices.push(latest)
    latest = earlier

    firsts = within(latest, margins.start + half, end_zone - half)
    if not firsts.is_empty() {
      choices.push(firsts)
      return choices
    }
  }

  none
}

// Takes from `unreached` the positions that a marker at one of `later` could follow.
//
// A position that an earlier step reached needs fewer markers after it, so it's no use a second
// time. Leaving those out keeps each set to a few spans, however long the wire is.
fn step_back(wire: Wire, later: [Span], edit unreached: Positions) -> Positions {
  var earlier = Positions()
  for span in later {
    (low, high) = (span.low - wire.pitch, span.high - wire.width)
    earlier.append(within(unreached, low, high))
    unreached = without(unreached, low, high)
  }

  // With a pitch that's close to the width, gaps are left behind, which no later step can reach.
  unreached.retain(gap => earlier.any(span => gap.low < span.high))
  earlier
}

// Puts each marker in turn as near to its aim as its choices and the marker before it allow.
fn pick_centers(wire: Wire, choices: Choices, aims: Layout) -> List<u32> {
  // The list is kept for as long as its machine takes to read the reply, so it's no larger than
  // needed.
  var centers = List<u32>(), low = 0, high: Int = wire.length
  centers.reserve(choices.count)
  for index in 0..choices.count {
    center = choices.nearest(choices.count - 1 - index, low, high, aims.center(index))
      else panic("every choice can be followed")
    centers.push(u32(center))
    low = center + wire.width
    high = center + wire.pitch
  }

  centers
}
