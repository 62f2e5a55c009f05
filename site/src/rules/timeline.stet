// Stretches of time, and how to add them up without counting a minute twice.

// The minutes from `start` up to, but not including, `end`.
pub data Span { start: Int, end: Int } where start < end

pub fn Span.minutes(self) -> Int { @end - @start }

pub fn Span.has(self, minute: Int) -> Bool { @start <= minute < @end }

pub fn Span.overlaps(self, other: Span) -> Bool { @start < other.end and other.start < @end }

// How many of the window's minutes pass the test. Claims count time this way, a minute at a time.
pub spec fn count_minutes(window: Span, passes: fn(Int) -> Bool) -> Int {
  range_list(window.start, window.end).count(passes)
}

pub spec fn covers(spans: [Span], minute: Int) -> Bool {
  any span in spans { span.start <= minute < span.end }
}

pub spec fn are_apart(spans: [Span]) -> Bool {
  every later in 0..spans.size {
    every earlier in 0..later { spans[earlier].end < spans[later].start }
  }
}

// A set of minutes. Its spans are in order, and there's a gap between each and the next.
pub type Timeline { pub readonly spans: List<Span> }
  claim are_apart(@spans)

// Joins the spans that overlap or touch.
pub fn Timeline.of(spans: [Span]) -> Timeline {
  claim every minute: Int { covers(result.spans, minute) == covers(spans, minute) }

  var joined = List<Span>()
  in_order = spans.sorted_by(span => span.start)
  for at, span in in_order {
    invariant every minute: Int { covers(joined, minute) == covers(in_order[..at], minute) }
    invariant every done in joined {
      every next in in_order[at..] { done.start <= next.start }
    }

    if joined.last() is some(last) and span.start <= last.end {
      joined[joined.size - 1] = Span { start: last.start, end: max(last.end, span.end) }
    } else {
      joined.push(span)
    }
  }

  Timeline { spans: joined }
}

pub fn Timeline.has(self, minute: Int) -> Bool {
  claim result == covers(@spans, minute)

  @spans.any(span => span.has(minute))
}

// The part of the timeline that's inside the window.
pub fn Timeline.within(self, window: Span) -> Timeline {
  claim every minute: Int {
    covers(result.spans, minute) == (window.has(minute) and covers(@spans, minute))
  }

  var inside = List<Span>()
  for span in @spans {
    if span.overlaps(window) {
      inside.push(Span { start: max(span.start, window.start), end: min(span.end, window.end) })
    }
  }

  Timeline { spans: inside }
}

pub fn Timeline.minutes_in(self, window: Span) -> Int {
  claim result == count_minutes(window, minute => covers(@spans, minute))

  var total = 0
  for at, span in @spans {
    invariant total == count_covered(@spans[..at], window.start, window.end)

    proof count_next(@spans, at, window.start, window.end)
    total += max(0, min(span.end, window.end) - max(span.start, window.start))
  }

  total
}

// How many of the span's minutes are from `from` up to `to`.
pub spec fn minutes_shared(span: Span, from: Int, to: Int) -> Int {
  max(0, min(span.end, to) - max(span.start, from))
}

// Spans that are apart can be measured one by one, and no minute is lost or counted twice.
pub proof fn shares_add_up(spans: [Span], from: Int, to: Int) {
  require are_apart(spans), from <= to
  decreases spans.size
  claim spans.sum(span => minutes_shared(span, from, to))
    == range_list(from, to).count(minute => covers(spans, minute))

  if spans.size > 0 {
    shares_add_up(spans[..spans.size - 1], from, to)
    count_next(spans, spans.size - 1, from, to)
  }
}

spec fn count_covered(spans: [Span], from: Int, to: Int) -> Int {
  range_list(from, to).count(minute => covers(spans, minute))
}

// Each span adds just its own minutes, since it shares none with the spans before it.
proof fn count_next(spans: [Span], at: Int, from: Int, to: Int) {
  require are_apart(spans), 0 <= at < spans.size, from <= to
  decreases to - from
  claim count_covered(spans[..at + 1], from, to)
    == count_covered(spans[..at], from, to) + minutes_shared(spans[at], from, to)

  if from < to { count_next(spans, at, from, to - 1) }
}
