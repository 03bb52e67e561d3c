test "markers that are a pitch apart share a set, and each still gets its own positions" {
  var choices = Choices(100)
  for (low, high) in [(900, 950), (800, 850), (700, 750), (600, 651), (500, 551), (399, 451)] {
    choices.push([Span { low, high }])
  }

  expect choices.runs.size == 3
  expect List.filled_by(6, i => choices.nearest(i, 0, 999, 0) else -1)
    == [900, 800, 700, 600, 500, 399]
  expect List.filled_by(6, i => choices.nearest(i, 0, 999, 999) else -1)
    == [950, 850, 750, 651, 551, 451]
  expect choices.nearest(2, 710, 720, 0) == 710
  expect choices.nearest(2, 751, 999, 0) is none
}
