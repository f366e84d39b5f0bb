// When a logger was with the shipment. These are true times, so clock error doesn't move them.
import ./spans { Span }

// A handover happened at one of these two times, or between them.
pub data Window { earliest: Int, latest: Int } where earliest <= latest

pub fn Window.span(self) -> Span { Span { start: @earliest, end: @latest } }

pub fn are_in_order(joined: Window?, left: Window?) -> Bool {
  not (joined is some(joining) and left is some(leaving) and joining.latest >= leaving.earliest)
}

// Without a window, there's no limit on that side.
pub data Leg {
  joined: Window? = none,
  left: Window? = none,
  replaces: Text? = none,  // the name of the logger whose leaving was this one's joining
} where are_in_order(joined, left)

pub spec fn Leg.may_be_aboard(self, second: Int) -> Bool {
  not (@joined is some(joining) and second < joining.earliest)
    and not (@left is some(leaving) and second >= leaving.latest)
}

pub spec fn Leg.must_be_aboard(self, second: Int) -> Bool {
  not (@joined is some(joining) and second < joining.latest)
    and not (@left is some(leaving) and second >= leaving.earliest)
}

pub fn Leg.maybe_aboard(self, during: Span) -> Span {
  claim every second: Int {
    result.has(second) == (during.has(second) and @may_be_aboard(second))
  }

  limited(during, @joined?.earliest, @left?.latest)
}

pub fn Leg.surely_aboard(self, during: Span) -> Span {
  claim every second: Int {
    result.has(second) == (during.has(second) and @must_be_aboard(second))
  }

  limited(during, @joined?.latest, @left?.earliest)
}

fn limited(span: Span, start: Int?, end: Int?) -> Span {
  span.within(Span { start: start else span.start, end: end else span.end })
}
