// Sets of time. A time is a whole second, counted from the start of 1970 (UTC).

// The seconds from `start` up to but not including `end`. It's empty unless start < end.
pub data Span { start: Int, end: Int }

pub spec fn Span.has(self, second: Int) -> Bool { @start <= second < @end }

pub spec fn Span.each_second(self) -> [Int] { range_list(@start, @end) }

pub fn Span.seconds(self) -> Int { max(@end - @start, 0) }

pub fn Span.within(self, window: Span) -> Span {
  Span { start: max(@start, window.start), end: min(@end, window.end) }
}

pub spec fn any_has(spans: [Span], second: Int) -> Bool {
  any span in spans { span.has(second) }
}

// The spans are in order, and none is empty or touches another.
spec fn are_apart(spans: [Span]) -> Bool {
  every i, span in spans {
    span.start < span.end and every j in 0..i { spans[j].end < span.start }
  }
}

// A set of seconds. However often a second was added, it's there once.
pub type TimeSet { pub readonly spans: List<Span> }
  claim are_apart(@spans)

pub spec fn TimeSet.has(self, second: Int) -> Bool { any_has(@spans, second) }

pub fn TimeSet.is_empty(self) -> Bool {
  claim result == every second: Int { not @has(second) }

  prove every span in @spans { @has(span.start) }
  @spans.is_empty()
}

// The spans may be empty, overlap and come in any order.
pub fn TimeSet.of(spans: [Span]) -> TimeSet {
  claim every second: Int { result.has(second) == any_has(spans, second) }

  merge(spans.sorted_by(span => span.start))
}

fn merge(sorted: [Span]) -> TimeSet {
  proved require every i, span in sorted {
    every j in 0..i { sorted[j].start <= span.start }
  }

  claim every second: Int { result.has(second) == any_has(sorted, second) }

  var merged = List<Span>()
  for at, span in sorted {
    // What's merged so far has just the seconds of the spans that were read.
    invariant every second: Int { any_has(merged, second) == any_has(sorted[..at], second) }

    // No later span starts earlier, so only the last merged span can grow.
    invariant every done in merged {
      every i in at..sorted.size { done.start <= sorted[i].start }
    }

    if span.start >= span.end { continue }
    last = merged.size - 1
    if last >= 0 and span.start <= merged[last].end {
      merged[last].end = max(merged[last].end, span.end)
    } else {
      merged.push(span)
    }
  }

  TimeSet { spans: merged }
}

pub fn TimeSet.union(self, other: TimeSet) -> TimeSet {
  claim every second: Int { result.has(second) == (@has(second) or other.has(second)) }

  TimeSet.of(@spans + other.spans)
}

pub fn TimeSet.union_of(sets: [TimeSet]) -> TimeSet {
  claim every second: Int {
    result.has(second) == any set in sets { set.has(second) }
  }

  TimeSet.of(sets.flat_map(set => set.spans))
}

pub fn TimeSet.within(self, window: Span) -> TimeSet {
  claim every second: Int { result.has(second) == (window.has(second) and @has(second)) }

  TimeSet.of(@spans.map(span => span.within(window)))
}

// Returns the seconds of `window` that aren't in this set.
pub fn TimeSet.complement(self, window: Span) -> TimeSet {
  claim every second: Int {
    result.has(second) == (window.has(second) and not @has(second))
  }

  var holes = List<Span>(), start = window.start
  for at, span in @spans {
    invariant start == if at == 0 { window.start } else { max(window.start, @spans[at - 1].end) }
    invariant every second: Int {
      any_has(holes, second) == (window.has(second) and second < start and not @has(second))
    }

    holes.push(Span { start, end: min(span.start, window.end) })
    start = max(start, span.end)
  }

  holes.push(Span { start, end: window.end })
  TimeSet.of(holes)
}

// Returns the seconds of `window` that are in this set and not in the other.
pub fn TimeSet.without(self, other: TimeSet, window: Span) -> TimeSet {
  claim every second: Int {
    result.has(second) == (window.has(second) and @has(second) and not other.has(second))
  }

  @complement(window).union(other).complement(window)
}

// Returns the seconds of `window` that are in both sets.
pub fn TimeSet.intersection(self, other: TimeSet, window: Span) -> TimeSet {
  claim every second: Int {
    result.has(second) == (window.has(second) and @has(second) and other.has(second))
  }

  @without(other.complement(window), window)
}

// Returns the seconds that are within `margin` of this set.
pub fn TimeSet.grown_by(self, margin: Size) -> TimeSet {
  claim every second: Int {
    result.has(second) == any near in second - margin..=second + margin { @has(near) }
  }

  prove every span in @spans {
    every second in span.start - margin..span.end + margin {
      @has(max(span.start, second - margin))
    }
  }

  TimeSet.of(@spans.map(span => Span { start: span.start - margin, end: span.end + margin }))
}

// Returns the seconds that have nothing but this set within `margin` of them.
pub fn TimeSet.shrunk_by(self, margin: Size) -> TimeSet {
  claim every second: Int {
    result.has(second) == every near in second - margin..=second + margin { @has(near) }
  }

  prove every span in @spans { not @has(span.start - 1) and not @has(span.end) }
  TimeSet.of(@spans.map(span => Span { start: span.start + margin, end: span.end - margin }))
}

pub fn TimeSet.overlaps(self, window: Span) -> Bool {
  first = @spans.partition_point(span => span.end <= window.start)
  @spans.get(first) is some(span) and span.within(window).seconds() > 0
}

pub fn TimeSet.seconds_in(self, window: Span) -> Int {
  claim result == window.each_second().count(second => @has(second))

  proof lengths_add_up(@spans, window)
  @spans.sum(span => span.within(window).seconds())
}

proof fn lengths_add_up(spans: [Span], window: Span) {
  require are_apart(spans)
  decreases spans.size
  claim spans.sum(span => max(min(span.end, window.end) - max(span.start, window.start), 0))
    == window.each_second().count(second => any_has(spans, second))

  if spans.is_empty() { return }
  lengths_add_up(spans[..spans.size - 1], window)
  last_span_adds_its_length(spans, window.start, window.end)
}

proof fn last_span_adds_its_length(spans: [Span], start: Int, end: Int) {
  require are_apart(spans), spans.size > 0
  decreases end - start

  spec last = spans.size - 1
  claim range_list(start, end).count(second => any_has(spans, second))
    == range_list(start, end).count(second => any_has(spans[..last], second))
      + max(min(spans[last].end, end) - max(spans[last].start, start), 0)

  if start < end { last_span_adds_its_length(spans, start, end - 1) }
}
