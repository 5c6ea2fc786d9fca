// Follows a file's pointers, to find where all of its parts are.
part layout_rules

import crc
import /share/plate { Kind, Pointer, header_size, pointer_size }
import /share/span { Span }
import ./rejection { Rejection }

pub const max_pointers = 10_000

// A file has exactly one of each of these. The checks read them, so they have to fit in memory.
pub const descriptions: List<Kind> = [:dimensions, :color, :credits, :preview]
pub const max_description_size = 1 << 20

// A directory or a section, and the offset of the pointer that leads to it.
pub data Part { kind: Kind, span: Span, checksum: u32, pointer_at: Size }

pub type Layout { pub readonly file_size: Size, pub readonly parts: List<Part> = [] }
  // Every part is inside the file, and no byte is in two of them, so no directory is reached twice.
  claim every part in @parts {
    header_size <= part.span.start and part.span.end <= @file_size
  }
  claim every i in 0..@parts.size {
    every j in 0..i {
      @parts[j].span.end <= @parts[i].span.start or @parts[i].span.end <= @parts[j].span.start
    }
  }
  // A part's pointer is the header's, or is in a directory that comes before the part.
  claim every i in 0..@parts.size { reaches(@parts[..i], @parts[i].pointer_at) }
  // No description comes twice.
  claim every i, part in @parts {
    every j in 0..i {
      @parts[j].kind != part.kind or not descriptions.has(part.kind)
    }
  }

// `read_all` returns the bytes of each of some directories. It's given a whole level of the tree at
// a time, so that a wide tree takes few round trips.
pub fn walk<E>(
  file_size: Size,
  header: [u8],
  read_all: fn([Part]) -> List<List<u8>> fails E | Rejection,
) -> Layout {
  // **No pointer is missed.** So none in a file that gets through leads outside it, or loops.
  claim if succeeds { result.file_size == file_size }
  claim every file: List<u8> {
    if succeeds and is_walking(file, header) { result.describes(file) }
  }

  claim if succeeds {
    every kind in descriptions {
      any part in result.parts { part.kind == kind }
    }
  }

  // **A file is only refused for a fault that it has,** unless a directory can't be read. A pointer
  // that leads outside or loops is named as such, with its offset.
  claim every file: List<u8> {
    if fails Rejection(rejection) and read_level never failed and is_walking(file, header) {
      has_fault(file, file_size, rejection)
    }
  }

  // A directory that couldn't be read is one of the file's, so any damage to it is a fault too.
  claim every read_level(directories, _) failed _ {
    every file: List<u8>, rejection: Rejection {
      if is_walking(file, header) and names_damage(rejection, directories, file) {
        has_fault(file, file_size, rejection)
      }
    }
  }

  root = Pointer.parse(header.strip_prefix(plate.magic) else fail Rejection.not_a_plate)
    else fail Rejection.not_a_plate
  if root.kind is not :directory {
    fail Rejection.bad_pointer(plate.magic.size, "doesn't lead to a directory")
  }

  var layout = Layout { file_size }, visited = 0, pointer_count = 0
  layout.follow(root, plate.magic.size)
  while visited < layout.parts.size {
    invariant visited <= layout.parts.size and layout.has_followed(8)
    invariant every file: List<u8> {
      if is_walking(file, header) { layout.is_in(file) and layout.has_stopped_at(visited) }
    }

    invariant pointer_count == pointers_in(directories_in(layout.parts[..visited]))

    level_start = visited
    visited = layout.parts.size
    directories = layout.directories_from(level_start)
    proof pointers_add_up(layout.parts, level_start)

    // The pointers are counted before they're fetched, so a file can't ask for much memory.
    count_pointers(edit pointer_count, directories)
    layout.follow_level(level_start, read_level(directories, read_all))
  }

  prove every file: List<u8> {
    if is_walking(file, header) { layout.describes(file) }
  }

  for kind in descriptions {
    if layout.find(kind) is none { fail Rejection.missing_section(kind) }
  }

  layout
}

fn count_pointers(edit count: Int, directories: [Part]) {
  claim if succeeds { count == old count + pointers_in(directories) }
  claim if fails rejection {
    rejection is :bad_pointer(_, _) and old count + pointers_in(directories) > 10_000
  }

  for directory in directories {
    count += directory.span.size() / pointer_size
    if count > max_pointers {
      fail Rejection.bad_pointer(
        directory.pointer_at,
        "takes the file past {max_pointers} pointers",
      )
    }
  }
}

// Claims can't name the calls of a parameter, so they name this one's.
fn read_level<E>(
  directories: [Part],
  read_all: fn([Part]) -> List<List<u8>> fails E | Rejection,
) -> List<List<u8>> {
  read_all(directories)
}

// Returns one of the descriptions.
pub fn Layout.section(self, kind: Kind) -> Part {
  claim @parts.has(result) and result.kind == kind
  claim if descriptions.has(kind) { result.span.size() == @bytes_in(kind) }

  @find(kind) else panic("`walk` refuses a file that lacks a description")
}

pub fn Layout.pixel_bytes(self) -> Size {
  @parts.filter(part => part.kind is :pixels).sum(part => part.span.size())
}

fn Layout.find(self, kind: Kind) -> Part? { @parts.first_where(part => part.kind == kind) }

fn Layout.directories_from(self, first: Size) -> List<Part> {
  @parts[first..].filter(part => part.kind is :directory)
}

// Follows the pointers in the directories from part number `first` on, given the bytes of each.
fn Layout.follow_level(edit self, first: Size, contents: [List<u8>]) {
  require first <= @parts.size

  claim (old @parts).is_prefix_of(@parts) and @file_size == old @file_size
  claim every file: List<u8> {
    if (old self).is_in(file)
        and (old self).has_stopped_at(first)
        and are_from(file, directories_in((old @parts)[first..]), contents) {
      if fails rejection {
        @shows_fault(file, rejection)
      } else {
        @is_in(file) and @has_stopped_at(old @parts.size)
      }
    }
  }

  directories = @directories_from(first)
  for index, bytes in contents {
    invariant (old @parts).is_prefix_of(@parts)
      and @file_size == old @file_size
      and index <= directories.size
    invariant if (old self).has_stopped_at(first) {
      every part in directories[index..] { @has_followed_none(part) }
    }

    invariant every part in @parts[old @parts.size..] { @has_followed_none(part) }
    invariant every part in directories[..index] { @has_followed_all(part) }

    @follow_all(directories[index], bytes)
  }
}

fn Layout.follow_all(edit self, directory: Part, bytes: [u8]) {
  require bytes.size == directory.span.size()
  proved require @parts.has(directory) and directory.kind is :directory

  claim (old @parts).is_prefix_of(@parts) and @file_size == old @file_size
  claim every part in @parts[old @parts.size..] { directory.span.has(part.pointer_at) }
  claim if succeeds { @has_followed_all(directory) }
  claim every file: List<u8> {
    if (old self).is_in(file) and directory.span.holds(file, bytes) {
      @is_in(file)
        and if fails rejection and (old self).has_followed_none(directory) {
          @shows_fault(file, rejection)
        }
    }
  }

  for start in 0..bytes.size by pointer_size {
    invariant (old @parts).is_prefix_of(@parts) and @file_size == old @file_size
    invariant every part in @parts[old @parts.size..] {
      directory.span.start <= part.pointer_at < directory.span.start + start
        and directory.span.has(part.pointer_at)
    }

    invariant every at: Int {
      if directory.has_pointer(at) and at < directory.span.start + start { @has_followed(at) }
    }

    pointer = Pointer.parse(bytes[start..]) else panic("a directory holds whole pointers")
    prove every file: List<u8> {
      if directory.span.holds(file, bytes) { pointer.is_at(file, directory.span.start + start) }
    }

    @follow(pointer, directory.span.start + start)
  }
}

// Adds the part that the pointer at offset `at` leads to.
fn Layout.follow(edit self, pointer: Pointer, at: Size) {
  proved require reaches(@parts, at)

  // A pointer is followed exactly if the format allows it.
  claim succeeds == (old self).allows(pointer)
  claim @file_size == old @file_size
  claim if fails { @parts == old @parts }
  claim if succeeds {
    @parts.last() is some(part)
      and @parts == old @parts + [part]
      and part.is_target_of(pointer)
      and part.pointer_at == at
  }

  claim if fails rejection { (old self).is_right_refusal(pointer, at, rejection) }

  // One that leads to a byte that has been reached before, as every loop does, is refused too.
  claim every part in old @parts {
    if part.span.has(pointer.offset) { fails }
  }

  // One that would bring a reader back to itself, or to the file's first pointer, is called a loop.
  claim if pointer.kind is :directory
      and not (old self).leads_outside(pointer)
      and (leads_into(pointer, at, at + 1) or leads_into(pointer, 8, 9)) {
    fails :pointer_loop(named, _) and named == at
  }

  if i128(pointer.offset) + pointer.size > @file_size {
    fail Rejection.pointer_outside(at, pointer.offset, pointer.size, @file_size)
  }

  if pointer.size == 0 { fail Rejection.bad_pointer(at, "has a size of 0") }
  span = Span { start: Size(pointer.offset), end: Size(pointer.offset + pointer.size) }
  part = Part { kind: pointer.kind, span, checksum: pointer.checksum, pointer_at: at }

  if @shared_byte(span) is some(byte) {
    if @loop_target(part) is some(target) {
      prove @loops_to(pointer, at, target)
      fail Rejection.pointer_loop(at, target)
    }

    fail Rejection.overlap(at, byte)
  }

  if @problem_with(part) is some(problem) { fail Rejection.bad_pointer(at, problem) }
  @parts.push(part)
}

// Returns a byte of the span that the header or a part already uses.
fn Layout.shared_byte(self, span: Span) -> Size? {
  if span.start < header_size { return span.start }
  other = try @parts.first_where(part => part.span.overlaps(span))
  max(span.start, other.span.start)
}

// If `part` is a directory that leads back into one on the way to it, or into the header, where
// every way begins, returns the offset of that.
fn Layout.loop_target(self, part: Part) -> Size? {
  claim if result is some(start) {
    part.kind is :directory
      and ((start == 0 and part.span.start < header_size) or any directory in @parts {
        is_reached_through(@parts, part.pointer_at, directory)
          and directory.span.overlaps(part.span)
          and directory.span.start == start
      })
  }

  claim if result is none and part.kind is :directory {
    part.span.start >= header_size and every directory: Part {
      if is_reached_through(@parts, part.pointer_at, directory) {
        not directory.span.overlaps(part.span)
      }
    }
  }

  if part.kind is not :directory { return none }

  var pointer_at = part.pointer_at
  for index, earlier in reverse @parts {
    invariant every directory: Part {
      if directory.span.overlaps(part.span) {
        is_reached_through(@parts, part.pointer_at, directory)
          == is_reached_through(@parts[..index], pointer_at, directory)
      }
    }

    if earlier.span.start <= pointer_at < earlier.span.end {
      if earlier.span.overlaps(part.span) { return earlier.span.start }
      pointer_at = earlier.pointer_at
    }
  }

  if part.span.start < header_size { 0 } else { none }
}

fn Layout.problem_with(self, part: Part) -> Text? {
  if part.kind is :directory and part.span.size() % pointer_size != 0 {
    return "leads to a directory whose size isn't a multiple of {pointer_size}"
  }

  if not descriptions.has(part.kind) { return none }
  if @find(part.kind) is not none { return "leads to a second {part.kind.tag} section" }
  if part.span.size() > max_description_size {
    return "leads to a {part.kind.tag} section of over {max_description_size} bytes"
  }

  none
}
