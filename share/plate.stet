// The plate format's header and pointers. README.md has the whole format.

pub const magic = "PLATE01\n"
pub const pointer_size = 24

// The header is the magic, and then the pointer to the first directory.
pub const header_size = magic.size + pointer_size

// What a pointer leads to. Any tag that isn't listed is read as `other`.
pub table Kind | tag: Str {
  directory    | "DIR "
  dimensions   | "DIMS"
  color        | "COLR"
  credits      | "CRED"
  preview      | "PREV"
  pixels       | "PIXL"
  other        | "MISC"
}

// Nothing about a pointer has been checked. `checksum` is the CRC-32 of what it leads to.
pub data Pointer { kind: Kind, offset: u64, size: u64, checksum: u32 }

spec fn kind_of(tag: [u8]) -> Kind {
  if tag == "DIR ".bytes { return :directory }
  if tag == "DIMS".bytes { return :dimensions }
  if tag == "COLR".bytes { return :color }
  if tag == "CRED".bytes { return :credits }
  if tag == "PREV".bytes { return :preview }
  if tag == "PIXL".bytes { :pixels } else { :other }
}

// Whether the file has this pointer at offset `at`.
pub spec fn Pointer.is_at(self, file: [u8], at: Int) -> Bool {
  0 <= at <= file.size - 24
    and @kind == kind_of(file[at..at + 4])
    and @offset == big_endian(file[at + 4..at + 12])
    and @size == big_endian(file[at + 12..at + 20])
    and @checksum == big_endian(file[at + 20..at + 24])
}

pub fn Pointer.parse(bytes: [u8]) -> Pointer? {
  claim if result is some(pointer) { pointer.is_at(bytes, 0) } else { bytes.size < 24 }

  tag = try bytes.slice(0, 4)
  Pointer {
    kind: Kind.all.first_where(kind => kind.tag.bytes == tag) else :other,
    offset: try bytes.be64(4),
    size: try bytes.be64(12),
    checksum: try bytes.be32(20),
  }
}

pub fn Pointer.encode(self) -> List<u8> {
  concat([@kind.tag, @offset.be_bytes(), @size.be_bytes(), @checksum.be_bytes()])
}

pub fn header(root: Pointer) -> List<u8> { concat([magic, root.encode()]) }

expect Pointer.parse("COLR\0\0\0\0\0\0\x01\x02\0\0\0\0\0\0\0\x03\0\0\0\x04")
  == Pointer { kind: :color, offset: 258, size: 3, checksum: 4 }

expect Pointer.parse("EXIF{"\0".repeat(20)}")?.kind == :other

test "a pointer reads back" (pointer: Pointer) {
  expect pointer.encode().size == pointer_size
  expect Pointer.parse(pointer.encode()) == pointer
}
