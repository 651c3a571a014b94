fn span(start: Second, end: Second) -> Span { Span { start, end } }

test "overlapping, nested, empty and unsorted spans each count once" {
  spans = [span(50, 60), span(10, 30), span(12, 15), span(20, 40), span(45, 44), span(10, 30)]
  expect free_seconds(spans, span(0, 100)) == 60
  expect free_seconds(spans, span(25, 55)) == 10
  expect free_seconds(spans, span(55, 25)) == 0
  expect free_seconds([], span(0, 100)) == 100
}

test "a deadline moves past the spans that begin before it" {
  spans = [span(50, 60), span(10, 30), span(20, 40)]
  expect after_free_seconds(spans, 0, 10) == 10
  expect after_free_seconds(spans, 0, 11) == 41
  expect after_free_seconds(spans, 0, 25) == 65
  expect after_free_seconds(spans, 15, 5) == 45
  expect after_free_seconds(spans, 15, 0) == 15
}

test "merging spans, taking some from others or finding what they share gives the fewest, in order" {
  spans = [span(50, 60), span(10, 30), span(12, 15), span(30, 40), span(45, 44)]
  holes = [span(55, 70), span(20, 25), span(35, 35), span(0, 10)]
  expect merged(spans) == [span(10, 40), span(50, 60)] and without(spans, []) == merged(spans)
  expect without(spans, holes) == [span(10, 20), span(25, 40), span(50, 55)]
  expect common(spans, holes) == [span(20, 25), span(55, 60)]
  expect without(spans, [all_time]).is_empty() and common([all_time], [all_time]) == [all_time]
}
