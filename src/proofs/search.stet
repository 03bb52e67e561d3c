// The terms and lemmas that the proofs in search.stet use.
part of search

// A valid layout that leaves at least these ends bare.
spec fn fits(wire: Wire, bare_ends: BareEnds, centers: [u32]) -> Bool {
  is_valid(wire, centers)
    and centers[0] - wire.width / 2 >= bare_ends.start
    and centers[centers.size - 1] + wire.width / 2 <= wire.length - bare_ends.end
}

// A marker here is clear, and either ends the layout or can be followed by one of the next choices.
spec fn leads_on(
  wire: Wire,
  bare_ends: BareEnds,
  choices: Choices,
  markers_after: Int,
  at: Int,
) -> Bool {
  is_clear(wire, at)
    and if markers_after == 0 {
      wire.length - 750 <= at - wire.width / 2
        and at + wire.width / 2 <= wire.length - bare_ends.end
    } else {
      any next: Int {
        choices.allows(markers_after - 1, next) and can_follow(wire, at, next)
      }
    }
}

spec fn all_lead_on(wire: Wire, bare_ends: BareEnds, choices: Choices) -> Bool {
  every after in 0..choices.count {
    every at: Int {
      if choices.allows(after, at) { leads_on(wire, bare_ends, choices, after, at) }
    }
  }
}

// There's a first marker to pick, and whatever is picked leads to a layout that fits.
spec fn can_be_picked(wire: Wire, bare_ends: BareEnds, choices: Choices) -> Bool {
  choices.count >= 2
    and all_lead_on(wire, bare_ends, choices)
    and (any at: Int { choices.allows(choices.count - 1, at) })
    and every at: Int {
      if choices.allows(choices.count - 1, at) {
        bare_ends.start <= at - wire.width / 2 and at + wire.width / 2 <= 750
      }
    }
}

// A layout's last markers, as many as there are sets, are each among their choices.
spec fn has_tail_of(choices: Choices, centers: [u32]) -> Bool {
  require choices.count <= centers.size

  every after in 0..choices.count { choices.allows(after, centers[centers.size - 1 - after]) }
}

// A layout has more markers than the choices are for, or else is among them.
spec fn has_or_beats(choices: Choices, centers: [u32]) -> Bool {
  choices.count < centers.size or (choices.count == centers.size and has_tail_of(choices, centers))
}

// `after` is `before` with one more marker, at these positions.
spec fn is_pushed(before: Choices, spans: [Span], after: Choices) -> Bool {
  after.count == before.count + 1
    and (every at: Int { after.allows(before.count, at) == covers(spans, at) })
    and every k in 0..before.count {
      every at: Int { after.allows(k, at) == before.allows(k, at) }
    }
}

proof fn one_more_leads_on(
  wire: Wire,
  bare_ends: BareEnds,
  before: Choices,
  spans: [Span],
  after: Choices,
) {
  require is_pushed(before, spans, after), all_lead_on(wire, bare_ends, before)
  require every at: Int {
    if covers(spans, at) { leads_on(wire, bare_ends, before, before.count, at) }
  }

  claim all_lead_on(wire, bare_ends, after)
}

spec fn is_in_reach(wire: Wire, later: [Span], at: Int) -> Bool {
  any span in later { span.low - wire.pitch <= at <= span.high - wire.width }
}

proof fn has_follower(wire: Wire, later: [Span], at: Int) {
  require wire.width <= wire.pitch, is_in_reach(wire, later, at)

  claim any next: Int { covers(later, next) and can_follow(wire, at, next) }

  if later.first_where(span => span.low - wire.pitch <= at <= span.high - wire.width)
      is some(span) {
    next = max(span.low, at + wire.width)
    prove covers(later, next) and can_follow(wire, at, next)
  }
}

// `earlier` is all of `unreached` that can come before one of `later`. Of the rest, `left` keeps at
// least what lies before any of those.
spec fn is_step_back(
  wire: Wire,
  later: [Span],
  unreached: [Span],
  earlier: [Span],
  left: [Span],
) -> Bool {
  (every at: Int {
    if covers(earlier, at) {
      covers(unreached, at) and any next: Int { covers(later, next) and can_follow(wire, at, next) }
    }
  })
    and (every at: Int {
      every next: Int {
        if covers(unreached, at) and covers(later, next) and can_follow(wire, at, next) {
          covers(earlier, at)
        }
      }
    })
    and (every at: Int {
      if covers(left, at) { covers(unreached, at) }
    })
    and every at: Int {
      every beyond: Int {
        if covers(unreached, at)
            and not covers(earlier, at)
            and covers(earlier, beyond)
            and at < beyond {
          covers(left, at)
        }
      }
    }
}

// The search has reached this marker of a layout, and none before it. It took no more steps than
// the layout does, and if it took as many, it has kept every marker so far.
spec fn is_tracked_at(
  centers: [u32],
  index: Int,
  choices: Choices,
  latest: [Span],
  unreached: [Span],
) -> Bool {
  0 <= index < centers.size - choices.count
    and covers(latest, centers[index])
    and (every i in 0..index { covers(unreached, centers[i]) })
    and if index == centers.size - 1 - choices.count { has_tail_of(choices, centers) }
}

spec fn is_tracked(
  centers: [u32],
  least: Size,
  choices: Choices,
  latest: [Span],
  unreached: [Span],
) -> Bool {
  any index in least..centers.size { is_tracked_at(centers, index, choices, latest, unreached) }
}

proof fn rises(wire: Wire, centers: [u32], from: Int, to: Int) {
  require is_valid(wire, centers), 0 <= from < to < centers.size
  decreases to - from

  claim centers[from] + wire.width <= centers[to]

  if from + 1 < to { rises(wire, centers, from, to - 1) }
}

proof fn stays_tracked(
  wire: Wire,
  centers: [u32],
  before: Choices,
  later: [Span],
  unreached: [Span],
  after: Choices,
  earlier: [Span],
  left: [Span],
) {
  require is_valid(wire, centers), is_tracked(centers, 1, before, later, unreached)
  require is_pushed(before, later, after), is_step_back(wire, later, unreached, earlier, left)

  claim is_tracked(centers, 0, after, earlier, left)

  prove every index in 1..centers.size {
    if is_tracked_at(centers, index, before, later, unreached) {
      is_tracked(centers, 0, after, earlier, left)
    }
  } by {
    prove can_follow(wire, centers[index - 1], centers[index])
    front = centers.find_where(center => covers(earlier, center)) else 0
    prove every i in 0..front { covers(left, centers[i]) } by { rises(wire, centers, i, front) }
    prove is_tracked_at(centers, front, after, earlier, left)
  }
}

// Each center is one of its choices and can follow the one before, and no other such is nearer its
// aim.
spec fn is_picked(wire: Wire, choices: Choices, aims: Layout, centers: [u32]) -> Bool {
  require centers.size <= aims.count

  every i in 0..centers.size {
    choices.allows(choices.count - 1 - i, centers[i])
      and (i == 0 or can_follow(wire, centers[i - 1], centers[i]))
      and every at: Int {
        if choices.allows(choices.count - 1 - i, at)
            and (i == 0 or can_follow(wire, centers[i - 1], at)) {
          is_as_near(centers[i], at, aims.center(i))
        }
      }
  }
}

// No valid layout has fewer markers than the choices are for. One that has as many leaves an end
// bare only if `bare_ends` does, with the start decided first, and is among the choices if it keeps
// those bare ends.
spec fn covers_rival(wire: Wire, bare_ends: BareEnds, choices: Choices, other: [u32]) -> Bool {
  choices.count <= other.size
    and if choices.count == other.size {
      bare = wanted_bare(wire.width)
      (if is_start_bare(wire, other) { bare_ends.start == bare })
        and (if fits(wire, BareEnds { ..bare_ends, end: bare }, other) { bare_ends.end == bare })
        and if fits(wire, bare_ends, other) { has_tail_of(choices, other) }
    }
}

proof fn picked_is_preferred(
  wire: Wire,
  plain: Layout,
  bare_ends: BareEnds,
  choices: Choices,
  aims: Layout,
  ours: [u32],
  other: [u32],
) {
  require plain.count >= 1, ours.size == choices.count, aims.count == choices.count
  require bare_ends.start == 0 or bare_ends.start == wanted_bare(wire.width)
  require bare_ends.end == 0 or bare_ends.end == wanted_bare(wire.width)
  require fits(wire, bare_ends, ours), is_picked(wire, choices, aims, ours)
  require every i in 0..aims.count { aims.center(i) == zone_rules.aim(plain, aims.count, i) }
  require is_valid(wire, other), covers_rival(wire, bare_ends, choices, other)
  require covers_rival(wire, bare_ends, choices, ours)

  claim is_preferred(wire, plain, ours, other)
}
