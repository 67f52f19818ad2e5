fn span(first: Night, last: Night) -> Span { Span { first, last } }

test "spans that overlap, nest or touch are joined, in any order" {
  expect merged([span(8, 9), span(1, 5), span(2, 3), span(5, 7)]) == [span(1, 9)]
}

test "one night at home keeps two spans apart" {
  expect merged([span(4, 4), span(1, 2)]) == [span(1, 2), span(4, 4)]
}

test "a span has both of its ends, and a leap day" {
  dates = json.decode<Dates>(`{"first_night": "2028-02-28", "last_night": "2028-03-01"}`)
  expect dates.span().night_count() == 3
}

test "a span is the same after it's written as dates" (nights: Span) {
  expect nights.dates().span() == nights
}

test "a gap takes both of its ends, and leaves the nights beside it" {
  expect without([span(1, 9)], [span(7, 7), span(3, 4), span(4, 5)])
    == [span(1, 2), span(6, 6), span(8, 9)]
  expect without([span(3, 5)], [each(span(3, 5), span(1, 9))]) == []
}

test "a gap adds no night, however far away it is" {
  expect without([span(4, 5)], [span(1, 1), span(8, 9)]) == [span(4, 5)]
}
