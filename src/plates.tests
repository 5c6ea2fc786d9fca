// Builds plates for the tests, with their parts wherever a test wants them.
import crc
import /share/plate { Kind, Pointer }

pub type Builder { bytes: List<u8> }

pub fn Builder.new() -> Builder { Builder { bytes: List.filled(plate.header_size, u8(0)) } }

// The offset at which the next part will be.
pub fn Builder.next_offset(self) -> u64 { u64(@bytes.size) }

// Adds a part at the end of the file, and returns a pointer to it.
pub fn Builder.add(edit self, kind: Kind, contents: [u8]) -> Pointer {
  offset = @next_offset()
  @bytes.extend(contents)
  Pointer { kind, offset, size: u64(contents.size), checksum: crc.crc32(0, contents) }
}

pub fn Builder.add_directory(edit self, pointers: [Pointer]) -> Pointer {
  @add(:directory, pointers.flat_map(pointer => pointer.encode()))
}

// Returns the file, which ends with a root directory of these pointers.
pub fn Builder.finish(edit self, pointers: [Pointer]) -> List<u8> {
  root = @add_directory(pointers)
  concat([plate.header(root), @bytes[plate.header_size..]])
}

// A pointer to anywhere, whatever is there.
pub fn pointer(kind: Kind, offset: u64, size: u64) -> Pointer {
  Pointer { kind, offset, size, checksum: 0 }
}

pub fn dimensions(width: u32, height: u32, channels: u8 = 3, bits: u8 = 8) -> List<u8> {
  concat([width.be_bytes(), height.be_bytes(), [channels, bits]])
}

pub fn color(space: Str, channels: u8 = 3) -> List<u8> {
  var bytes = concat([[channels, u8(space.size)], space])
  for level in 0..32 { bytes.put_be16(u16(level * 2_000)) }
  bytes
}

// A preview of 20 by 10 pixels, which are black but for the first.
pub fn preview(brightest: u8) -> List<u8> {
  var bytes: List<u8> = [0, 20, 0, 10, brightest]
  bytes.grow_by(199, 0)
  bytes
}

// The sections of a small photo, which passes every check if `min_side` is 10. Its descriptions
// take 10, 70, 27 and 204 bytes.
pub data Photo {
  dimensions: List<u8> = dimensions(40, 30),
  color: List<u8> = color("sRGB"),
  credits: List<u8> = copy "creator=Ann\ncopyright=2027\n".bytes,
  preview: List<u8> = preview(255),
  pixels: List<u8> = List.filled_by(3_600, i => u8.wrap(i)),
}

// Adds the four descriptions, and returns pointers to them.
pub fn Photo.add_descriptions(self, edit builder: Builder) -> List<Pointer> {
  [
    builder.add(:dimensions, @dimensions),
    builder.add(:color, @color),
    builder.add(:credits, @credits),
    builder.add(:preview, @preview),
  ]
}

// The descriptions are on both sides of the pixels, some in a directory of their own, and no
// pointer leads to the padding.
pub fn Photo.file(self) -> List<u8> {
  var builder = Builder()
  preview_at = builder.add(:preview, @preview)
  color_at = builder.add(:color, @color)
  pixels_at = builder.add(:pixels, @pixels)
  _ = builder.add(:other, "padding")
  credits_at = builder.add(:credits, @credits)
  inner = builder.add_directory([color_at, credits_at])
  dimensions_at = builder.add(:dimensions, @dimensions)
  concat([builder.finish([pixels_at, inner, preview_at, dimensions_at]), "padding"])
}
