// Builds plates for the tests, with their parts wherever a test wants them.
import crc
import /share/plate { Kind, Pointer }

pub type Builder { bytes: List<u8> }

pub fn Builder.new() -> Builder { Builder { bytes: List.filled(plate.header_size, u8(0)) } }

// The offset at which the next part will be.
pub fn Builder.next_offset(self) -> u64 { u64(@bytes.size) }

// Adds a part at the end of the file, and returns a pointer to it.
pub fn Builder.add(edit self, kind: Kind, contents: [u8]) -> Pointer {
  offset = @next_offset()
  @bytes.extend(contents)
  Pointer { kind, offset, size: u64(contents.size), checksum: crc.crc32(0, contents) }
}

pub fn Builder.add_directory(edit self, pointers: [Pointer]) -> Pointer {
  @add(:directory, pointers.flat_map(pointer => pointer.encode()))
}

// Returns the file, which ends with a root directory of these pointers.
pub fn Builder.finish(edit self, pointers: [Pointer]) -> List<u8> {
  root = @add_directory(pointers)
  concat([plate.header(root), @bytes[plate.header_size..]])
}

// A pointer to anywhere, whatever is there.
pub fn pointer(kind: Kind, offset: u64, size: u64) -> Pointer {
  Pointer { kind, offset, size, checksum: 0 }
}

// The sections of a small photo.
pub data Photo {
  dimensions: List<u8> = copy "dims".bytes,
  color: List<u8> = copy "color".bytes,
  credits: List<u8> = copy "credits".bytes,
  preview: List<u8> = copy "preview".bytes,
  pixels: List<u8> = List.filled_by(3_600, i => u8.wrap(i)),
}

// The descriptions are on both sides of the pixels, some in a directory of their own, and no
// pointer leads to the padding.
pub fn Photo.file(self) -> List<u8> {
  var builder = Builder()
  preview = builder.add(:preview, @preview)
  color = builder.add(:color, @color)
  pixels = builder.add(:pixels, @pixels)
  _ = builder.add(:other, "padding")
  credits = builder.add(:credits, @credits)
  inner = builder.add_directory([color, credits])
  dimensions = builder.add(:dimensions, @dimensions)
  concat([builder.finish([pixels, inner, preview, dimensions]), "padding"])
}
