// Finds the best layout of two markers or more that keeps clear of some zones.
//
// It works back from the end of the wire, a marker at a time, to find every position from which the
// rest of the wire can be marked. Then it goes forward, and picks each center from those.
//
// Every measurement is in tenths of a millimeter, and a position is that of a marker's center.
part proofs/search

import ./choices { Choices }
import ./layout { Layout, full_bare, max_from_end, wanted_bare }
import ./positions { Positions, Span, covers, is_as_near, within, without }
import ./wire { Wire }
import ./zone_rules { can_follow, is_clear, is_preferred, is_start_bare, is_valid }

// How much has to be left bare at each end of the wire.
data BareEnds { start: Bare, end: Bare }

type Bare = Int where 0 <= it <= full_bare

// Returns the centers, or none if there's no valid layout. They aim to be evenly spaced between
// the first and the last center of `plain`, which is the wire's layout without zones.
pub fn best_centers(wire: Wire, plain: Layout) -> List<u32>? {
  require plain.count >= 1, plain.center(plain.count - 1) <= wire.length
  proved require wire.width <= wire.pitch

  claim if result is some(centers) { is_valid(wire, centers) }
  claim if result is none {
    every other: List<u32> { not is_valid(wire, other) }
  }

  claim if result is some(centers) {
    every other: List<u32> {
      if is_valid(wire, other) { is_preferred(wire, plain, centers, other) }
    }
  }

  var bare_ends = BareEnds { start: 0, end: 0 }
  var choices = try choices_for(wire, bare_ends)

  // An end is left bare only if that takes no extra marker.
  bare = layout.preferred_bare(wire.width)
  with_bare_start = BareEnds { ..bare_ends, start: bare }
  if choices_for(wire, with_bare_start) is some(narrower) and narrower.count <= choices.count {
    bare_ends = with_bare_start
    choices = narrower
  }

  with_bare_end = BareEnds { ..bare_ends, end: bare }
  if choices_for(wire, with_bare_end) is some(narrower) and narrower.count <= choices.count {
    bare_ends = with_bare_end
    choices = narrower
  }

  // The bare ends and the choices now settle the first three steps of the order of preference.
  prove every other: List<u32> {
    if is_valid(wire, other) { covers_rival(wire, bare_ends, choices, other) }
  }

  aims = plain.spread(choices.count)
  centers = pick_centers(wire, choices, aims)
  prove fits(wire, bare_ends, centers)
  prove every other: List<u32> {
    if is_valid(wire, other) { is_preferred(wire, plain, centers, other) }
  } by {
    // Picking the nearest choice for each marker in turn settles the fourth.
    picked_is_preferred(wire, plain, bare_ends, choices, aims, centers, other)
  }

  centers
}

// The positions at which a marker is wholly on the wire, and in no zone.
fn clear_positions(wire: Wire) -> Positions {
  claim every at: Int { covers(result, at) == is_clear(wire, at) }

  half = wire.width / 2
  var clear = within([Span { low: 0, high: wire.length }], half, wire.length - half)
  for zone in wire.zones {
    clear = without(clear, zone.from - half + 1, zone.to + half - 1)
  }

  clear
}

// Finds the layouts with these bare ends that have the fewest markers, or none if there are none.
// Returns a set of positions for each marker, from the last to the first. Whichever is picked for
// one marker, the set of the next marker along the wire has one that can follow it.
fn choices_for(wire: Wire, bare_ends: BareEnds) -> Choices? {
  proved require wire.width <= wire.pitch

  claim if result is some(choices) { can_be_picked(wire, bare_ends, choices) }
  claim every other: List<u32> {
    if fits(wire, bare_ends, other) { result is some(choices) and has_or_beats(choices, other) }
  }

  half = wire.width / 2
  var unreached = clear_positions(wire)
  var latest =
    within(unreached, wire.length - max_from_end + half, wire.length - bare_ends.end - half)
  var choices = Choices(wire.pitch)

  while not latest.is_empty() {
    invariant every at: Int {
      if covers(unreached, at) { is_clear(wire, at) }
    }

    invariant every at: Int {
      if covers(latest, at) {
        at + choices.count < wire.length and leads_on(wire, bare_ends, choices, choices.count, at)
      }
    }

    // Every choice so far leads to the end of the wire, and no layout that fits has been lost.
    invariant all_lead_on(wire, bare_ends, choices)
    invariant every other: List<u32> {
      if fits(wire, bare_ends, other) { is_tracked(other, 1, choices, latest, unreached) }
    }

    decreases wire.length - choices.count

    spec (old_choices, later, old_unreached) = (choices, latest, unreached)
    prove covers(latest, latest[0].low)
    earlier = step_back(wire, latest, edit unreached)
    choices.push(latest)
    latest = earlier

    proof one_more_leads_on(wire, bare_ends, old_choices, later, choices)

    prove every other: List<u32> {
      if fits(wire, bare_ends, other) { is_tracked(other, 0, choices, latest, unreached) }
    } by {
      stays_tracked(wire, other, old_choices, later, old_unreached, choices, latest, unreached)
    }

    firsts = within(latest, bare_ends.start + half, max_from_end - half)
    if not firsts.is_empty() {
      spec rest = choices
      prove covers(firsts, firsts[0].low)
      choices.push(firsts)
      proof one_more_leads_on(wire, bare_ends, rest, firsts, choices)
      prove every other: List<u32> {
        if fits(wire, bare_ends, other) { has_or_beats(choices, other) }
      }

      return choices
    }
  }

  none
}

// Takes from `unreached` the positions that a marker at one of `later` could follow.
//
// A position that an earlier step reached needs fewer markers after it, so it's no use a second
// time. Leaving those out keeps each set to a few spans, however long the wire is.
fn step_back(wire: Wire, later: [Span], edit unreached: Positions) -> Positions {
  proved require wire.width <= wire.pitch

  claim is_step_back(wire, later, old unreached, result, unreached)

  var earlier = Positions()
  for done, span in later {
    invariant every at: Int {
      covers(earlier, at) == (covers(old unreached, at) and is_in_reach(wire, later[..done], at))
    }

    invariant every at: Int {
      covers(unreached, at)
        == (covers(old unreached, at) and not is_in_reach(wire, later[..done], at))
    }

    (low, high) = (span.low - wire.pitch, span.high - wire.width)
    earlier.append(within(unreached, low, high))
    unreached = without(unreached, low, high)
  }

  prove every at: Int {
    if covers(earlier, at) {
      any next: Int { covers(later, next) and can_follow(wire, at, next) }
    }
  } by {
    has_follower(wire, later, at)
  }

  // With a pitch that's close to the width, gaps are left behind, which no later step can reach.
  unreached.retain(gap => earlier.any(span => gap.low < span.high))
  earlier
}

// Puts each marker in turn as near to its aim as its choices and the marker before it allow.
fn pick_centers(wire: Wire, choices: Choices, aims: Layout) -> List<u32> {
  proved require can_be_picked(wire, BareEnds { start: 0, end: 0 }, choices)
  proved require aims.count == choices.count
    and every i in 0..aims.count { aims.center(i) <= wire.length }

  claim is_picked(wire, choices, aims, result) and result.size == choices.count

  // The list is kept for as long as its machine takes to read the reply, so it's no larger than
  // needed.
  var centers = List<u32>(), low = 0, high: Int = wire.length
  centers.reserve(choices.count)
  for index in 0..choices.count {
    invariant centers.size == index and is_picked(wire, choices, aims, centers)
    invariant if index == 0 {
      low == 0 and high == wire.length
    } else {
      low == centers[index - 1] + wire.width and high == centers[index - 1] + wire.pitch
    }

    prove any at in low..=high { choices.allows(choices.count - 1 - index, at) }
    center = choices.nearest(choices.count - 1 - index, low, high, aims.center(index))
      else panic("every choice can be followed")
    centers.push(u32(center))
    low = center + wire.width
    high = center + wire.pitch
  }

  centers
}
