fn span(start: Size, end: Size) -> Span { Span { start, end } }

test "a request goes around what has been asked for" {
  var missing = Missing([span(0, 100)])
  expect missing.next_request([span(40, 50), span(10, 20)]) == [span(40, 50), span(10, 20)]
  expect not missing.overlaps(span(10, 20))
  expect missing.overlaps(span(10, 21))
  expect missing.next_request([span(0, 200)]) == [span(0, 10), span(20, 40), span(50, 100)]
  expect missing.next_request([span(0, 200)]) == []
}

test "a request stops at 16 MiB" {
  whole = span(0, (16 << 20) + 1)
  var missing = Missing([whole])
  expect missing.next_request([whole]) == [span(0, 16 << 20)]
  expect missing.next_request([whole]) == [span(16 << 20, whole.end)]
}

test "a request stops at 64 ranges" {
  wanted = List.filled_by(65, i => span(2 * i, 2 * i + 1))
  var missing = Missing([span(0, 200)])
  expect missing.next_request(wanted) == wanted[..64]
  expect missing.next_request(wanted) == wanted[64..]
}
