// Follows a file's pointers, to find where all of its parts are.
import /share/plate { Kind, Pointer, header_size, pointer_size }
import /share/span { Span }
import ./rejection { Rejection }

pub const max_pointers = 10_000

// A file has exactly one of each of these. The checks read them, so they have to fit in memory.
pub const descriptions: List<Kind> = [:dimensions, :color, :credits, :preview]
pub const max_description_size = 1 << 20

// A directory or a section, and the offset of the pointer that leads to it.
pub data Part { kind: Kind, span: Span, checksum: u32, pointer_at: Size }

// A directory comes before the parts that it points to.
pub type Layout { pub readonly file_size: Size, pub readonly parts: List<Part> = [] }
  // Every part is inside the file, and no byte is in two of them, so no directory is reached twice.
  claim every part in @parts {
    header_size <= part.span.start and part.span.end <= @file_size
  }
  claim every i in 0..@parts.size {
    every j in 0..i {
      @parts[j].span.end <= @parts[i].span.start or @parts[i].span.end <= @parts[j].span.start
    }
  }

// `read_all` returns the bytes of each of some directories. It's given a whole level of the tree at
// a time, so that a wide tree takes few round trips.
pub fn walk<E>(
  file_size: Size,
  header: [u8],
  read_all: fn([Part]) -> List<List<u8>> fails E | Rejection,
) -> Layout {
  root = Pointer.parse(header.strip_prefix(plate.magic) else fail Rejection.not_a_plate)
    else fail Rejection.not_a_plate
  if root.kind is not :directory {
    fail Rejection.bad_pointer(plate.magic.size, "doesn't lead to a directory")
  }

  var layout = Layout { file_size }, visited = 0, pointer_count = 0
  layout.follow(root, plate.magic.size)
  while visited < layout.parts.size {
    directories = layout.parts[visited..].filter(part => part.kind is :directory)
    visited = layout.parts.size

    // The pointers are counted before they're fetched, so a file can't ask for much memory.
    for directory in directories {
      pointer_count += directory.span.size() / pointer_size
      if pointer_count > max_pointers {
        fail Rejection.bad_pointer(
          directory.pointer_at,
          "takes the file past {max_pointers} pointers",
        )
      }
    }

    for index, bytes in read_all(directories) { layout.follow_all(directories[index], bytes) }
  }

  for kind in descriptions {
    if layout.find(kind) is none { fail Rejection.missing_section(kind) }
  }

  layout
}

// Returns one of the descriptions.
pub fn Layout.section(self, kind: Kind) -> Part {
  @find(kind) else panic("`walk` refuses a file that lacks a description")
}

pub fn Layout.pixel_bytes(self) -> Size {
  @parts.filter(part => part.kind is :pixels).sum(part => part.span.size())
}

fn Layout.find(self, kind: Kind) -> Part? { @parts.first_where(part => part.kind == kind) }

fn Layout.follow_all(edit self, directory: Part, bytes: [u8]) {
  for start in 0..bytes.size by pointer_size {
    pointer = Pointer.parse(bytes[start..]) else panic("a directory holds whole pointers")
    @follow(pointer, directory.span.start + start)
  }
}

// Adds the part that the pointer at offset `at` leads to.
fn Layout.follow(edit self, pointer: Pointer, at: Size) {
  // A pointer that leads outside the file is refused as such, with its offset.
  claim if pointer.offset + pointer.size > old @file_size {
    fails Rejection.pointer_outside(offset, _, _, _) and offset == at
  }

  // One that leads to a byte that has been reached before, as every loop does, is refused too.
  claim every part in old @parts {
    if part.span.has(pointer.offset) { fails }
  }

  if i128(pointer.offset) + pointer.size > @file_size {
    fail Rejection.pointer_outside(at, pointer.offset, pointer.size, @file_size)
  }

  if pointer.size == 0 { fail Rejection.bad_pointer(at, "has a size of 0") }
  span = Span { start: Size(pointer.offset), end: Size(pointer.offset + pointer.size) }
  part = Part { kind: pointer.kind, span, checksum: pointer.checksum, pointer_at: at }

  if @shared_byte(span) is some(byte) {
    if @loop_target(part) is some(directory) { fail Rejection.pointer_loop(at, directory) }
    fail Rejection.overlap(at, byte)
  }

  if @problem_with(part) is some(problem) { fail Rejection.bad_pointer(at, problem) }
  @parts.push(part)
}

// Returns a byte of the span that the header or a part already uses.
fn Layout.shared_byte(self, span: Span) -> Size? {
  if span.start < header_size { return span.start }
  other = try @parts.first_where(part => part.span.overlaps(span))
  max(span.start, other.span.start)
}

// If `part` is a directory that leads back into one on the way to it, returns that one's offset.
fn Layout.loop_target(self, part: Part) -> Size? {
  if part.kind is not :directory { return none }

  var pointer_at = part.pointer_at
  for earlier in reverse @parts {
    if earlier.span.start <= pointer_at < earlier.span.end {
      if earlier.span.overlaps(part.span) { return earlier.span.start }
      pointer_at = earlier.pointer_at
    }
  }

  none
}

fn Layout.problem_with(self, part: Part) -> Text? {
  if part.kind is :directory and part.span.size() % pointer_size != 0 {
    return "leads to a directory whose size isn't a multiple of {pointer_size}"
  }

  if not descriptions.has(part.kind) { return none }
  if @find(part.kind) is not none { return "leads to a second {part.kind.tag} section" }
  if part.span.size() > max_description_size {
    return "leads to a {part.kind.tag} section of over {max_description_size} bytes"
  }

  none
}
