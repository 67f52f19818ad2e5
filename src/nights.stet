// Runs of nights. A night is known by the date of its evening.
import json { Json }
import time { Date }

pub type Night = time.DayNumber

// No dog is a puppy for this long, so a longer holiday has a mistyped year.
pub const nights_in_ten_years = 3653

// A run of nights as people write it. Both ends are included.
pub data Dates { first_night: Date, last_night: Date }
  where first_night.day_number() <= last_night.day_number(), "last_night is before first_night"

pub Dates is Json

// The same as numbers, for planning.
pub data Span { first: Night, last: Night } where first <= last

pub spec fn Dates.has(self, night: Int) -> Bool {
  @first_night.day_number() <= night <= @last_night.day_number()
}

pub fn Dates.span(self) -> Span {
  claim result.first == @first_night.day_number() and result.last == @last_night.day_number()

  Span { first: @first_night.day_number(), last: @last_night.day_number() }
}

pub fn Span.dates(self) -> Dates {
  claim result.first_night.day_number() == @first and result.last_night.day_number() == @last

  Dates { first_night: Date.from_day_number(@first), last_night: Date.from_day_number(@last) }
}

pub fn Span.night_count(self) -> Size { @last - @first + 1 }

pub fn Span.has(self, night: Int) -> Bool { @first <= night <= @last }

pub fn Span.overlaps(self, other: Span) -> Bool { @first <= other.last and other.first <= @last }

// Joins the spans that overlap or follow straight on from each other, and puts them in order.
pub fn merged(spans: [Span]) -> List<Span> {
  // No night is lost or made up, and none is in two spans.
  claim every night: Int {
    result.any(span => span.has(night)) == spans.any(span => span.has(night))
  }

  claim every later in 0..result.size {
    every earlier in 0..later { result[earlier].last + 1 < result[later].first }
  }

  in_order = spans.sorted_by(span => span.first)
  var joined = List<Span>()
  for at, next in in_order {
    invariant every span in joined { at > 0 and span.first <= in_order[at - 1].first }
    invariant every night: Int {
      joined.any(span => span.has(night)) == in_order[..at].any(span => span.has(night))
    }

    if joined.last() is some(latest) and next.first <= latest.last + 1 {
      joined[joined.size - 1] = Span { first: latest.first, last: max(latest.last, next.last) }
    } else {
      joined.push(next)
    }
  }

  joined
}

// The nights that are in `spans` but not in `removed`.
pub fn without(spans: [Span], removed: [Span]) -> List<Span> {
  claim every night: Int {
    result.any(span => span.has(night))
      == (spans.any(span => span.has(night)) and not removed.any(span => span.has(night)))
  }

  var left = merged(spans)
  gaps = merged(removed)
  for at, gap in gaps {
    invariant every night: Int {
      left.any(span => span.has(night))
        == (spans.any(span => span.has(night)) and not gaps[..at].any(span => span.has(night)))
    }

    left = left.flat_map(span => span.around(gap))
  }

  left
}

// The parts of a span that come before and after a gap.
fn Span.around(self, gap: Span) -> List<Span> {
  claim every night: Int {
    result.any(part => part.has(night)) == (@has(night) and not gap.has(night))
  }

  var parts = List<Span>()
  if @first < gap.first {
    parts.push(Span { first: @first, last: min(@last, gap.first - 1) })
  }

  if gap.last < @last {
    parts.push(Span { first: max(@first, gap.last + 1), last: @last })
  }

  parts
}

pub data Run<T> { value: T, span: Span }

// Splits a span wherever the value changes. There's a value for each night.
pub fn runs<T: Equal + Plain>(span: Span, values: [T]) -> List<Run<T>> {
  require values.size == span.night_count()

  // Each night is in exactly one run, which has that night's value.
  claim every night in span.first..=span.last { result.any(run => run.span.has(night)) }
  claim every later in 0..result.size {
    every earlier in 0..later { result[earlier].span.last < result[later].span.first }
  }

  claim every run in result {
    every night in run.span.first..=run.span.last {
      span.has(night) and run.value == values[night - span.first]
    }
  }

  // A new run begins only where the value changes.
  claim every at in 1..result.size {
    result[at].value != result[at - 1].value
      and result[at].span.first == result[at - 1].span.last + 1
  }

  claim result.size - 1 == range_list(1, values.size).count(at => values[at] != values[at - 1])

  var found = List<Run<T>>()
  for offset, value in values {
    invariant found.size
      == Int(offset > 0) + range_list(1, offset).count(at => values[at] != values[at - 1])
    invariant if found.last() is some(latest) { latest.span.last == span.first + offset - 1 }
    invariant every done in span.first..span.first + offset { found.any(run => run.span.has(done)) }

    night = span.first + offset
    if found.last() is some(latest) and latest.value == value {
      found[found.size - 1].span.last = night
    } else {
      found.push(Run { value, span: Span { first: night, last: night } })
    }
  }

  found
}
