type Small = Int where 0 <= it <= 12

fn spans_of(pairs: [(Small, Small)]) -> List<Span> {
  pairs.map(((start, end)) => Span { start, end })
}

fn set_of(pairs: [(Small, Small)]) -> TimeSet { TimeSet.of(spans_of(pairs)) }

fn covers(spans: [Span], second: Int) -> Bool { spans.any(span => span.start <= second < span.end) }

test "spans that overlap or touch are joined, and empty ones are dropped" {
  set = set_of([(8, 9), (3, 5), (1, 3), (2, 4), (6, 6), (12, 10)])
  expect set.spans == spans_of([(1, 5), (8, 9)])
}

test "each operation agrees with looking at every second" (
  first: List<(Small, Small)>,
  other: List<(Small, Small)>,
  start: Small,
  end: Small,
) {
  window = Span { start, end }
  both = set_of(first).union(set_of(other))
  rest = both.complement(window)
  common = set_of(first).intersection(set_of(other), window)
  var count = 0
  for second in -1..14 {
    is_covered = covers(spans_of(first + other), second)
    expect covers(both.spans, second) == is_covered
    expect covers(rest.spans, second) == (start <= second < end and not is_covered)
    expect covers(common.spans, second)
      == (start <= second < end
        and covers(spans_of(first), second)
        and covers(spans_of(other), second))
    if is_covered and start <= second < end { count += 1 }
  }

  expect both.seconds_in(window) == count
  expect both.overlaps(window) == (count > 0)
}
