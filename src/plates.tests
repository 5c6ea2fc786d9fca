// Builds plates for the tests, with their parts wherever a test wants them.
import crc
import /share/plate { Kind, Pointer }

pub type Builder { bytes: List<u8> }

pub fn Builder.new() -> Builder { Builder { bytes: List.filled(plate.header_size, u8(0)) } }

// The offset at which the next part will be.
pub fn Builder.next_offset(self) -> u64 { u64(@bytes.size) }

// Adds a part at the end of the file, and returns a pointer to it.
pub fn Builder.add(edit self, kind: Kind, contents: [u8]) -> Pointer {
  offset = @next_offset()
  @bytes.extend(contents)
  Pointer { kind, offset, size: u64(contents.size), checksum: crc.crc32(0, contents) }
}

pub fn Builder.add_directory(edit self, pointers: [Pointer]) -> Pointer {
  @add(:directory, pointers.flat_map(pointer => pointer.encode()))
}

// Returns the file, which ends with a root directory of these pointers.
pub fn Builder.finish(edit self, pointers: [Pointer]) -> List<u8> {
  root = @add_directory(pointers)
  concat([plate.header(root), @bytes[plate.header_size..]])
}

// A pointer to anywhere, whatever is there.
pub fn pointer(kind: Kind, offset: u64, size: u64) -> Pointer {
  Pointer { kind, offset, size, checksum: 0 }
}
