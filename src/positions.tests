const two_spans = [Span { low: 10, high: 20 }, Span { low: 30, high: 40 }]

fn listed(spans: [Span]) -> List<Int> {
  spans.flat_map(span => List.filled_by(span.high - span.low + 1, i => span.low + i))
}

test "a range parts a set into the positions within it and the rest" {
  low = each(-5, 9, 10, 11, 20, 21, 40, 41)
  high = low + each(0, 1, 9, 10, 50)
  all = listed(two_spans)
  expect listed(within(two_spans, low, high)) == all.filter(at => low <= at <= high)
  expect listed(without(two_spans, low, high)) == all.filter(at => at < low or at > high)
}

test "the nearest position is found in any order, and a tie goes toward the start" {
  spans = each(copy two_spans[..], two_spans.reversed())
  (aim, expected) = each((0, 10), (15, 15), (25, 20), (26, 30), (99, 40))
  expect nearest(spans, aim) == expected
}

expect nearest([], 5) is none
