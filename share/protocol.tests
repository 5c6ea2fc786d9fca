expect Offer.parse("UPLOAD Dune_2-b.plate 120") == Offer { name: "Dune_2-b.plate", size: 120 }
expect Offer.parse("UPLOAD {"a".repeat(200)} 0") is not none

test "a name can't leave its folder, be hidden or be too long" {
  name = each("..", ".", "../a", "a/b", "/a", `a\b`, ".a", "-rf", "é", "a".repeat(201))
  expect Offer.parse("UPLOAD {name} 1") is none
}

test "a size is just digits" {
  size = each("", "-1", "+1", "1.5", "1 2", "99999999999999999999")
  expect Offer.parse("UPLOAD a {size}") is none
}

test "a digest is 64 lowercase hex digits, and nothing follows it" {
  digest = "0123456789abcdef".repeat(4)
  offer = Offer { name: "a", size: 1, digest }
  expect Offer.parse("UPLOAD a 1 {digest}") == offer
  expect offer.line() == "UPLOAD a 1 {digest}\n"

  rest = each(copy digest[1..], "{digest}0", "A{digest[1..]}", "g{digest[1..]}", "{digest} a")
  expect Offer.parse("UPLOAD a 1 {rest}") is none
}

expect request_line([Span { start: 0, end: 32 }, Span { start: 40, end: 41 }]) == "SEND 0+32 40+1\n"
expect parse_request(each("PUBLISHED a", "SEND 1", "SEND 1+0", "SEND 1+-1")) is none

test "a request reads back" (spans: List<Span>) {
  expect parse_request(request_line(spans)) == spans
}
