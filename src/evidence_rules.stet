// What each description holds, for the claims in evidence.stet. It's written from README.md, and
// shares no code with the parsers. A malformed description holds nothing.
part of evidence

// Whether these bytes are a well-formed description of this kind, and the evidence has what it
// says.
pub spec fn Evidence.agrees_with(self, kind: Kind, bytes: [u8]) -> Bool {
  match kind {
    :dimensions => @dimensions is some(size) and holds_dimensions(bytes, size)
    :color => @color is some(color) and holds_color(bytes, color)
    :credits => @credits is some(fields) and holds_credits(bytes, fields)
    :preview => @preview_contrast is some(contrast) and holds_contrast(bytes, contrast)
    :directory | :pixels | :other => false
  }
}

pub spec fn is_malformed(kind: Kind, bytes: [u8]) -> Bool {
  every image: Evidence { not image.agrees_with(kind, bytes) }
}

// Whether `whole` says all that `part` does.
pub spec fn extends(whole: Evidence, part: Evidence) -> Bool {
  whole.pixel_bytes == part.pixel_bytes
    and (part.dimensions is none or whole.dimensions == part.dimensions)
    and (part.color is none or whole.color == part.color)
    and (part.credits is none or whole.credits == part.credits)
    and (part.preview_contrast is none or whole.preview_contrast == part.preview_contrast)
}

spec fn holds_dimensions(bytes: [u8], size: Dimensions) -> Bool {
  bytes.size == 10
    and size.width == big_endian(bytes[..4])
    and size.height == big_endian(bytes[4..8])
    and size.channels == bytes[8]
    and size.bits == bytes[9]
    and size.width > 0
    and size.height > 0
    and size.channels > 0
    and size.bits > 0
}

spec fn holds_color(bytes: [u8], color: Color) -> Bool {
  bytes.size >= 2 + color.space.size
    and color.channels == bytes[0]
    and color.space.size == bytes[1]
    and color.space.bytes == bytes[2..2 + color.space.size]
    and is_tone_curve(bytes[2 + color.space.size..])
}

spec fn is_tone_curve(curve: [u8]) -> Bool {
  count = curve.size / 2
  curve.size % 2 == 0
    and count > 0
    and level(curve, 0) < level(curve, count - 1)
    and every i in 1..count { level(curve, i - 1) <= level(curve, i) }
}

spec fn level(curve: [u8], index: Int) -> Int {
  if 0 <= index < curve.size / 2 { 256 * curve[2 * index] + curve[2 * index + 1] } else { 0 }
}

spec fn holds_credits(bytes: [u8], fields: [Label]) -> Bool {
  lines = bytes.parts('\n')
  is_utf8(bytes)
    and (every line in lines { is_credit_line(line) })
    and fields.size <= 1_000
    and are_filled_in(lines, fields)
}

spec fn are_filled_in(lines: [List<u8>], fields: [Label]) -> Bool {
  names = lines.filter(line => is_filled_in(line)).map(line => name_in(line))
  names.size == fields.size and every i in 0..names.size { names[i] == fields[i].bytes }
}

spec fn is_credit_line(line: [u8]) -> Bool {
  is_blank(line) or (line.has('=') and is_label(name_in(line)))
}

spec fn is_filled_in(line: [u8]) -> Bool {
  not is_blank(line) and line.cut('=').1 is some(value) and not is_blank(value)
}

spec fn name_in(line: [u8]) -> [u8] { line.cut('=').0 }

spec fn is_blank(text: [u8]) -> Bool {
  every char in utf8_chars(text) { is_blank_char(char) }
}

spec fn is_label(name: [u8]) -> Bool {
  1 <= name.size <= 255 and every byte in name { ' ' <= byte <= '~' }
}

spec fn holds_contrast(bytes: [u8], contrast: u8) -> Bool {
  bytes.size > 4
    and bytes.size == 4 + big_endian(bytes[..2]) * big_endian(bytes[2..4])
    and any darkest in bytes[4..], brightest in bytes[4..] {
      contrast == brightest - darkest and every gray in bytes[4..] { darkest <= gray <= brightest }
    }
}
