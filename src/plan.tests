test "an absence is split where its host changes" {
  expect stays(Span { first: 10, last: 15 }, [3, 3, none, none, 3, 1]) == [
    Stay { host: 3, span: Span { first: 10, last: 11 } },
    Stay { host: none, span: Span { first: 12, last: 13 } },
    Stay { host: 3, span: Span { first: 14, last: 14 } },
    Stay { host: 1, span: Span { first: 15, last: 15 } },
  ]
}
