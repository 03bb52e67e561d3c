// Sets of positions along a wire, in tenths of a millimeter.
//
// A wire has millions of positions, so a set is a list of spans. Every range includes both its
// ends.
import ./wire { max_distance }

pub data Span { low: Int, high: Int } where 0 <= low <= high <= max_distance

pub type Positions = List<Span>

pub spec fn covers(spans: [Span], at: Int) -> Bool {
  any span in spans { span.low <= at <= span.high }
}

// `ours` is no farther from the aim than `other`, and if they tie it's no farther from the start.
pub spec fn is_as_near(ours: Int, other: Int, aim: Int) -> Bool {
  (ours - aim).abs() < (other - aim).abs()
    or ((ours - aim).abs() == (other - aim).abs() and ours <= other)
}

// Returns the positions that are from `low` to `high`.
pub fn within(spans: [Span], low: Int, high: Int) -> Positions {
  claim every at: Int {
    covers(result, at) == (covers(spans, at) and low <= at <= high)
  }

  var inside = Positions()
  for span in spans {
    (from, to) = (max(span.low, low), min(span.high, high))
    if from <= to { inside.push(Span { low: from, high: to }) }
  }

  inside
}

// Returns the positions that aren't from `low` to `high`.
pub fn without(spans: [Span], low: Int, high: Int) -> Positions {
  claim every at: Int {
    covers(result, at) == (covers(spans, at) and not (low <= at <= high))
  }

  var outside = Positions()
  for span in spans {
    if span.low < low { outside.push(Span { ..span, high: min(span.high, low - 1) }) }
    if span.high > high { outside.push(Span { ..span, low: max(span.low, high + 1) }) }
  }

  outside
}

// Returns the position that's nearest to `aim`, or the lower one of two that tie.
pub fn nearest(spans: [Span], aim: Int) -> Int? {
  require aim >= 0

  claim if result is some(best) { covers(spans, best) }
  claim every at: Int {
    if covers(spans, at) { result is some(best) and is_as_near(best, at, aim) }
  }

  candidates = spans.map(span => aim.clamp(span.low, span.high))
  try candidates.min_by(position => ((position - aim).abs(), position))
}
