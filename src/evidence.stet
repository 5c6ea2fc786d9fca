// What the sections that have been read so far say about an image.
part evidence_rules

import /share/plate { Kind }
import ./rejection { Rejection }

const max_credits = 1_000

// A label is quoted in replies, so it can't hold a line break or a terminal's escape.
pub type Label = Text
  where 1 <= it.size <= 255 and it.bytes.all(c => c is ' '..='~'),
    "must be 1 to 255 printable ASCII characters"

pub data Dimensions { width: u32, height: u32, channels: u8, bits: u8 }
pub data Color { space: Label, channels: u8 }

// A field is none until its section has been read.
pub data Evidence {
  pixel_bytes: Size,
  dimensions: Dimensions? = none,
  color: Color? = none,
  credits: List<Label>? = none,  // the fields that are filled in
  preview_contrast: u8? = none,
}

pub fn Evidence.has(self, kind: Kind) -> Bool {
  match kind {
    :dimensions => @dimensions is not none
    :color => @color is not none
    :credits => @credits is not none
    :preview => @preview_contrast is not none
    :directory | :pixels | :other => false
  }
}

// Takes in one of the four descriptions, and fails if it's malformed.
pub fn Evidence.add(edit self, kind: Kind, bytes: [u8]) {
  // It takes exactly the well-formed ones, and learns just what they say.
  claim if succeeds { @agrees_with(kind, bytes) }
  claim every whole: Evidence {
    if whole.agrees_with(kind, bytes) and extends(whole, old self) {
      succeeds and extends(whole, self)
    }
  }

  // A refusal names this section, and no other.
  claim if fails rejection {
    rejection is :bad_section(named, _) and named == kind and is_malformed(kind, bytes)
  }

  match kind {
    :dimensions => @dimensions = parse_dimensions(bytes)
    :color => @color = parse_color(bytes)
    :credits => @credits = parse_credits(bytes)
    :preview => @preview_contrast = parse_contrast(bytes)
    :directory | :pixels | :other => panic("only a description is evidence")
  }
}

fn malformed(kind: Kind, problem: Str) -> Rejection { :bad_section(kind, problem) }

fn parse_dimensions(bytes: [u8]) -> Dimensions {
  claim if succeeds { holds_dimensions(bytes, result) }
  claim every held: Dimensions {
    if holds_dimensions(bytes, held) { succeeds and result == held }
  }

  (some(width), some(height), [_, _, _, _, _, _, _, _, channels, bits]) =
    (bytes.be32(0), bytes.be32(4), bytes) else fail malformed(:dimensions, "isn't 10 bytes long")
  if width == 0 or height == 0 or channels == 0 or bits == 0 {
    fail malformed(:dimensions, "has a number that is 0")
  }

  Dimensions { width, height, channels, bits }
}

fn parse_color(bytes: [u8]) -> Color {
  claim if succeeds { holds_color(bytes, result) }
  claim every held: Color {
    if holds_color(bytes, held) { succeeds and result == held }
  }

  [channels, name_size, ..] = bytes else fail malformed(:color, "is cut short")
  name = bytes.slice(2, 2 + Int(name_size)) else fail malformed(:color, "is cut short")
  space = to_label(name) else fail malformed(:color, "has a name that isn't printable ASCII")

  curve = bytes[2 + name.size..]
  if curve.size % 2 != 0 { fail malformed(:color, "is cut short") }
  levels = List.filled_by(curve.size / 2, i => u16(curve[2 * i]) * 256 + curve[2 * i + 1])
  prove every i in 0..levels.size { levels[i] == level(curve, i) }
  if not levels.is_sorted() or levels.first() == levels.last() {
    fail malformed(:color, "has a tone curve that doesn't rise steadily")
  }

  Color { space, channels }
}

fn parse_credits(bytes: [u8]) -> List<Label> {
  claim if succeeds { holds_credits(bytes, result) }
  claim every held: List<Label> {
    if holds_credits(bytes, held) { succeeds and result == held }
  }

  text = bytes.utf8() else fail malformed(:credits, "isn't UTF-8")
  var filled_in = List<Label>()
  for line in text.split('\n') {
    if line.is_blank() { continue }
    (name, some(value)) = line.cut('=') else fail malformed(:credits, "has a line with no =")
    field = to_label(name) else fail malformed(:credits, "has a name that isn't printable ASCII")
    if not value.is_blank() { filled_in.push(field) }
    if filled_in.size > max_credits { fail malformed(:credits, "has over {max_credits} fields") }
  }

  filled_in
}

// Returns the difference between the preview's brightest and darkest pixels.
fn parse_contrast(bytes: [u8]) -> u8 {
  claim if succeeds { holds_contrast(bytes, result) }
  claim every held: u8 {
    if holds_contrast(bytes, held) { succeeds and result == held }
  }

  (some(width), some(height)) =
    (bytes.be16(0), bytes.be16(2)) else fail malformed(:preview, "is cut short")
  grays = bytes[4..]
  if grays.size != Int(width) * height {
    fail malformed(:preview, "doesn't have a byte for each pixel")
  }

  (some(darkest), some(brightest)) =
    (grays.min(), grays.max()) else fail malformed(:preview, "has no pixels")
  brightest - darkest
}

fn to_label(bytes: [u8]) -> Label? { Label.of(try bytes.utf8()) }
