// Measures stretches of time that may overlap, and come in any order. Each claim counts seconds one
// at a time, so no second can be counted twice.

// Seconds since 1970. The range has room for any Moment.
pub type Second = Int where -(1 << 40) <= it <= 1 << 40

// It has the seconds from `start` up to `end`, and is empty unless `end` is later.
pub data Span { start: Second, end: Second }

pub const all_time = Span { start: -(1 << 40), end: 1 << 40 }

pub fn between(start: Moment, end: Moment) -> Span {
  Span { start: start.seconds(), end: end.seconds() }
}

pub spec fn covers(spans: [Span], second: Int) -> Bool {
  any span in spans { span.start <= second < span.end }
}

pub spec fn count_free(spans: [Span], from: Int, to: Int) -> Int {
  range_list(from, to).count(second => not covers(spans, second))
}

// Returns how many of the window's seconds are in none of the spans.
pub fn free_seconds(spans: [Span], window: Span) -> Int {
  claim result == count_free(spans, window.start, window.end)

  ordered = in_order(spans)
  var reached: Second = window.start, free = 0
  if window.end <= reached { return 0 }
  for index, span in ordered {
    invariant free == count_free(spans, window.start, reached)
    invariant reached == window.end or every done in ordered[..index] { done.end <= reached }

    if span.end <= reached { continue }
    start = min(max(span.start, reached), window.end)
    end = min(max(span.end, start), window.end)
    proof gap_then_span(spans, window.start, reached, start, end)
    free += start - reached
    reached = end
  }

  proof gap_then_span(spans, window.start, reached, window.end, window.end)
  free + window.end - reached
}

// Returns a time by which exactly `wanted` seconds since `from` have been in none of the spans.
pub fn after_free_seconds(spans: [Span], from: Second, wanted: u32) -> Int {
  claim result >= from and count_free(spans, from, result) == wanted

  ordered = in_order(spans)
  var reached: Second = from, left = Int(wanted)
  for index, span in ordered {
    invariant count_free(spans, from, reached) + left == wanted
    invariant every done in ordered[..index] { done.end <= reached }

    if span.end <= reached { continue }
    start = max(span.start, reached)
    if start - reached >= left {
      proof gap_then_span(spans, from, reached, reached + left, reached + left)
      return reached + left
    }

    end = max(span.end, start)
    proof gap_then_span(spans, from, reached, start, end)
    left -= start - reached
    reached = end
  }

  proof gap_then_span(spans, from, reached, reached + left, reached + left)
  reached + left
}

// Each span has a second in it, and ends before the next one begins.
pub spec fn is_tidy(spans: [Span]) -> Bool {
  every index, span in spans {
    span.start < span.end and every earlier in spans[..index] { earlier.end < span.start }
  }
}

// Returns the same seconds in the fewest spans, in order.
pub fn merged(spans: [Span]) -> List<Span> {
  claim every second: Int { covers(result, second) == covers(spans, second) }
  claim is_tidy(result)

  gaps(gaps(spans))
}

// Returns the seconds that are in `spans` but not in `holes`.
pub fn without(spans: [Span], holes: [Span]) -> List<Span> {
  claim every second: Int {
    covers(result, second) == (covers(spans, second) and not covers(holes, second))
  }

  claim is_tidy(result)

  gaps(gaps(spans) + holes)
}

// Returns the seconds that are in both.
pub fn common(spans: [Span], others: [Span]) -> List<Span> {
  claim every second: Int {
    covers(result, second) == (covers(spans, second) and covers(others, second))
  }

  without(spans, gaps(others))
}

// Leaves out the spans that are wholly before or after the window.
pub fn near(spans: [Span], window: Span) -> [Span] {
  proved require is_tidy(spans)
  claim every second in window.start..window.end { covers(result, second) == covers(spans, second) }

  rest = spans[spans.partition_point(span => span.end <= window.start)..]
  rest[..rest.partition_point(span => span.start < window.end)]
}

fn gaps(spans: [Span]) -> List<Span> {
  claim every second: Int {
    covers(result, second)
      == (all_time.start <= second < all_time.end and not covers(spans, second))
  }

  claim is_tidy(result)

  ordered = in_order(spans)
  var found = List<Span>(), reached: Second = all_time.start
  for index, span in ordered {
    invariant every second: Int {
      covers(found, second) == (all_time.start <= second < reached and not covers(spans, second))
    }

    invariant every done in ordered[..index] { done.end <= max(reached, done.start) }
    invariant is_tidy(found) and every gap in found { gap.end < reached }

    if span.end <= max(reached, span.start) { continue }
    if reached < span.start { found.push(Span { start: reached, end: span.start }) }
    reached = span.end
  }

  if reached < all_time.end { found.push(Span { start: reached, end: all_time.end }) }
  found
}

fn in_order(spans: [Span]) -> List<Span> {
  claim every i in 0..result.size {
    every j in i..result.size { result[i].start <= result[j].start }
  }

  claim every second: Int { covers(result, second) == covers(spans, second) }

  spans.sorted_by(span => span.start)
}

// One step of a sweep: a gap adds its length, and the span after it adds nothing.
proof fn gap_then_span(spans: [Span], from: Int, gap: Int, start: Int, end: Int) {
  require from <= gap <= start <= end
  require every second in gap..start { not covers(spans, second) }
  require every second in start..end { covers(spans, second) }
  claim count_free(spans, from, end) == count_free(spans, from, gap) + start - gap
  decreases end - gap

  if gap < end {
    gap_then_span(spans, from, gap, min(start, end - 1), end - 1)
  }
}
