// Measures stretches of time that may overlap, and come in any order. Each claim counts seconds one
// at a time, so no second can be counted twice.

// Seconds since 1970. The range has room for any Moment.
pub type Second = Int where -(1 << 40) <= it <= 1 << 40

// It has the seconds from `start` up to `end`, and is empty unless `end` is later.
pub data Span { start: Second, end: Second }

pub spec fn covers(spans: [Span], second: Int) -> Bool {
  any span in spans { span.start <= second < span.end }
}

pub spec fn count_free(spans: [Span], from: Int, to: Int) -> Int {
  range_list(from, to).count(second => not covers(spans, second))
}

// Returns how many of the window's seconds are in none of the spans.
pub fn free_seconds(spans: [Span], window: Span) -> Int {
  claim result == count_free(spans, window.start, window.end)

  ordered = in_order(spans)
  var reached: Second = window.start, free = 0
  if window.end <= reached { return 0 }
  for index, span in ordered {
    invariant free == count_free(spans, window.start, reached)
    invariant reached == window.end or every done in ordered[..index] { done.end <= reached }

    if span.end <= reached { continue }
    start = min(max(span.start, reached), window.end)
    end = min(max(span.end, start), window.end)
    proof gap_then_span(spans, window.start, reached, start, end)
    free += start - reached
    reached = end
  }

  proof gap_then_span(spans, window.start, reached, window.end, window.end)
  free + window.end - reached
}

// Returns a time by which exactly `wanted` seconds since `from` have been in none of the spans.
pub fn after_free_seconds(spans: [Span], from: Second, wanted: u32) -> Int {
  claim result >= from and count_free(spans, from, result) == wanted

  ordered = in_order(spans)
  var reached: Second = from, left = Int(wanted)
  for index, span in ordered {
    invariant count_free(spans, from, reached) + left == wanted
    invariant every done in ordered[..index] { done.end <= reached }

    if span.end <= reached { continue }
    start = max(span.start, reached)
    if start - reached >= left {
      proof gap_then_span(spans, from, reached, reached + left, reached + left)
      return reached + left
    }

    end = max(span.end, start)
    proof gap_then_span(spans, from, reached, start, end)
    left -= start - reached
    reached = end
  }

  proof gap_then_span(spans, from, reached, reached + left, reached + left)
  reached + left
}

fn in_order(spans: [Span]) -> List<Span> {
  claim every i in 0..result.size {
    every j in i..result.size { result[i].start <= result[j].start }
  }

  claim every second: Int { covers(result, second) == covers(spans, second) }

  spans.sorted_by(span => span.start)
}

// One step of a sweep: a gap adds its length, and the span after it adds nothing.
proof fn gap_then_span(spans: [Span], from: Int, gap: Int, start: Int, end: Int) {
  require from <= gap <= start <= end
  require every second in gap..start { not covers(spans, second) }
  require every second in start..end { covers(spans, second) }
  claim count_free(spans, from, end) == count_free(spans, from, gap) + start - gap
  decreases end - gap

  if gap < end {
    gap_then_span(spans, from, gap, min(start, end - 1), end - 1)
  }
}
