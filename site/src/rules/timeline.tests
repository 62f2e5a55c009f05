fn span(start: Int, end: Int) -> Span { Span { start, end } }

test "the same minute, three times over, is one minute" {
  timeline = Timeline.of([span(10, 11), span(10, 11), span(10, 11)])
  expect timeline.minutes_in(span(0, 60)) == 1
}

test "spans that overlap or touch are joined, in whatever order they come" {
  timeline = Timeline.of([span(31, 40), span(12, 14), span(20, 30), span(10, 20)])
  expect timeline.spans == [span(10, 30), span(31, 40)]
  expect timeline.within(span(25, 35)).spans == [span(25, 30), span(31, 35)]
}

test "a timeline agrees with ticking off each minute" (drawn: List<(u8, u8)>, from: u8, size: u8) {
  spans = drawn.map(((start, extra)) => span(start, Int(start) + extra % 20 + 1))
  window = span(from, Int(from) + size + 1)
  var ticked = Set<Int>()
  for one in spans {
    for minute in max(one.start, window.start)..min(one.end, window.end) { ticked.add(minute) }
  }

  expect Timeline.of(spans).minutes_in(window) == ticked.size
  expect Timeline.of(spans).within(window).spans.sum(one => one.minutes()) == ticked.size
}
