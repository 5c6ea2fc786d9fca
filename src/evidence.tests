fn read(kind: Kind, bytes: [u8]) -> Evidence {
  var evidence = Evidence { pixel_bytes: 0 }
  evidence.add(kind, bytes)
  evidence
}

expect read(:dimensions, [0, 0, 1, 2, 0, 0, 0, 9, 3, 16]).dimensions
  == Dimensions { width: 258, height: 9, channels: 3, bits: 16 }

expect read(:color, "\x03\x04sRGB\0\0\0\x09\0\x09\x01\0").color
  == Color { space: "sRGB", channels: 3 }

expect read(:credits, "creator=Zoë\r\n\ntitle= \r\nnote=a=b").credits == ["creator", "note"]
expect read(:preview, [0, 3, 0, 1, 50, 200, 20]).preview_contrast == 180

fn problem(kind: Kind, bytes: [u8]) -> Text {
  _ = read(kind, bytes) catch e { return e.explain().1 }
  "none"
}

test "malformed dimensions are rejected" {
  expect problem(:dimensions, List.filled(each(9, 11), u8(1)))
    == "the DIMS section isn't 10 bytes long"

  var bytes: List<u8> = [0, 0, 0, 1, 0, 0, 0, 1, 1, 1]
  bytes[each(3, 7, 8, 9)] = 0
  expect problem(:dimensions, bytes) == "the DIMS section has a number that is 0"
}

test "a tone curve has to rise, and never fall" {
  curve = each("", "\0\x01", "\0\x01\0\x01", "\0\0\x01\0\0\x7f")
  expect problem(:color, "\x01\x04Gray{curve}")
    == "the COLR section has a tone curve that doesn't rise steadily"
}

expect problem(:color, each("\x03", "\x03\x05sRGB", "\x03\x01a\0\0\x01"))
  == "the COLR section is cut short"

expect problem(:color, each("\x03\x02a\n\0\0\0\x01", "\x03\0\0\0\0\x01"))
  == "the COLR section has a name that isn't printable ASCII"

expect problem(:credits, [255]) == "the CRED section isn't UTF-8"
expect problem(:credits, "creator") == "the CRED section has a line with no ="
expect problem(:credits, "=Ann") == "the CRED section has a name that isn't printable ASCII"
expect problem(:credits, "a=b\n".repeat(1_000)) == "none"
expect problem(:credits, "a=b\n".repeat(1_001)) == "the CRED section has over 1000 fields"
expect problem(:preview, [0, 1, 0]) == "the PREV section is cut short"

expect problem(:preview, [0, 2, 0, 2, 1, 2, 3])
  == "the PREV section doesn't have a byte for each pixel"

expect problem(:preview, [0, 0, 0, 2]) == "the PREV section has no pixels"

test "any bytes are either read or rejected" (bytes: List<u8>) {
  kind = each(Kind.dimensions, Kind.color, Kind.credits, Kind.preview)
  evidence = read(kind, bytes) catch _ { return }
  expect evidence.has(kind)
}
