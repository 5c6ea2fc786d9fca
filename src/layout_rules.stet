// What the format asks of a file's pointers, for the claims in layout.stet. It's written from
// README.md, and shares no code with the walk.
part of layout

// ## One pointer, beside the parts that have been found so far

// Whether the pointer at offset `at` is in `directory`, or is reached by way of it. Each part's own
// pointer is in a part that comes before it.
spec fn is_reached_through(parts: [Part], at: Int, directory: Part) -> Bool {
  decreases parts.size

  any i in 0..parts.size {
    parts[i].span.has(at)
      and (parts[i] == directory or is_reached_through(parts[..i], parts[i].pointer_at, directory))
  }
}

// Whether the pointer leads to at least one of these bytes.
spec fn leads_into(pointer: Pointer, start: Int, end: Int) -> Bool {
  max(pointer.offset, start) < min(pointer.offset + pointer.size, end)
}

spec fn Layout.leads_outside(self, pointer: Pointer) -> Bool {
  pointer.offset + pointer.size > @file_size
}

spec fn Layout.leads_into_used(self, pointer: Pointer) -> Bool {
  leads_into(pointer, 0, 32)
    or any part in @parts { leads_into(pointer, part.span.start, part.span.end) }
}

// Whether the pointer at offset `at` leads back into the header, or into a directory on the way to
// it, which begins at `target`.
spec fn Layout.loops_to(self, pointer: Pointer, at: Int, target: Int) -> Bool {
  pointer.kind is :directory
    and ((target == 0 and leads_into(pointer, 0, 32)) or any directory in @parts {
      directory.span.start == target
        and is_reached_through(@parts, at, directory)
        and leads_into(pointer, directory.span.start, directory.span.end)
    })
}

// Whether the format, as README.md words it, allows this pointer beside those that came before it.
spec fn Layout.allows(self, pointer: Pointer) -> Bool {
  pointer.size > 0
    and not @leads_outside(pointer)
    and not @leads_into_used(pointer)
    and match pointer.kind {
      :directory => pointer.size % 24 == 0
      :dimensions | :color | :credits | :preview =>
        pointer.size <= 1 << 20 and not (any part in @parts { part.kind == pointer.kind })
      :pixels | :other => true
    }
}

// Whether this is the right way to refuse the pointer at offset `at`. One that leads outside the
// file, loops or overlaps is named as such, and no other is.
spec fn Layout.is_right_refusal(self, pointer: Pointer, at: Int, rejection: Rejection) -> Bool {
  if @leads_outside(pointer) {
    rejection is :pointer_outside(named, offset, size, end)
      and (named, offset, size, end) == (at, pointer.offset, pointer.size, @file_size)
  } else if any target: Int { @loops_to(pointer, at, target) } {
    rejection is :pointer_loop(named, target) and named == at and @loops_to(pointer, at, target)
  } else if @leads_into_used(pointer) {
    rejection is :overlap(named, byte)
      and named == at
      and leads_into(pointer, byte, byte + 1)
      and (byte < 32 or any part in @parts { part.span.has(byte) })
  } else {
    rejection is :bad_pointer(named, _) and named == at and not @allows(pointer)
  }
}

// Whether this is the part that the pointer leads to.
spec fn Part.is_target_of(self, pointer: Pointer) -> Bool {
  @kind == pointer.kind
    and @span.start == pointer.offset
    and @span.end == pointer.offset + pointer.size
    and @checksum == pointer.checksum
}

// ## A whole file

// Whether this is a directory, and one of its pointers begins at offset `at`.
spec fn Part.has_pointer(self, at: Int) -> Bool {
  @kind is :directory and @span.has(at) and (at - @span.start) % 24 == 0
}

// Whether the header or one of the directories has a pointer at offset `at`.
spec fn reaches(parts: [Part], at: Int) -> Bool {
  at == 8 or any part in parts { part.has_pointer(at) }
}

spec fn Layout.has_followed(self, at: Int) -> Bool {
  any part in @parts { part.pointer_at == at }
}

spec fn Layout.has_followed_all(self, directory: Part) -> Bool {
  every at: Int {
    if directory.has_pointer(at) { @has_followed(at) }
  }
}

spec fn Layout.has_followed_none(self, directory: Part) -> Bool {
  every part in @parts { not directory.span.has(part.pointer_at) }
}

// Whether the pointers in the first `count` parts have been followed, and no later ones have.
spec fn Layout.has_stopped_at(self, count: Int) -> Bool {
  every i, part in @parts {
    if i < count { @has_followed_all(part) } else { @has_followed_none(part) }
  }
}

pub spec fn Layout.bytes_in(self, kind: Kind) -> Int {
  @parts.sum(part => if part.kind == kind { part.span.end - part.span.start } else { 0 })
}

spec fn directories_in(parts: [Part]) -> [Part] { parts.filter(part => part.kind is :directory) }

spec fn pointers_in(directories: [Part]) -> Int { directories.sum(part => part.span.size() / 24) }

proof fn pointers_add_up(parts: [Part], cut: Size) {
  claim if cut <= parts.size {
    pointers_in(directories_in(parts))
      == pointers_in(directories_in(parts[..cut])) + pointers_in(directories_in(parts[cut..]))
  }
}

spec fn Part.is_in(self, file: [u8]) -> Bool {
  any pointer: Pointer { pointer.is_at(file, @pointer_at) and @is_target_of(pointer) }
}

// Whether each part is what its pointer in the file leads to.
spec fn Layout.is_in(self, file: [u8]) -> Bool {
  every part in @parts { part.is_in(file) }
}

// Whether the layout has a part for each pointer of the file, and no other parts.
pub spec fn Layout.describes(self, file: [u8]) -> Bool {
  @is_in(file) and every at: Int {
    if reaches(@parts, at) { @has_followed(at) }
  }
}

// Whether these parts lead to a pointer in the file that has to be refused in this way.
spec fn Layout.shows_bad_pointer(self, file: [u8], rejection: Rejection) -> Bool {
  any pointer: Pointer, at: Size {
    reaches(@parts, at)
      and not @has_followed(at)
      and pointer.is_at(file, at)
      and @is_right_refusal(pointer, at, rejection)
  }
}

// Whether these parts, which are some of the file's, show that it has the fault that's named.
spec fn Layout.shows_fault(self, file: [u8], rejection: Rejection) -> Bool {
  @is_in(file)
    and (@shows_bad_pointer(file, rejection)
      or names_damage(rejection, directories_in(@parts), file)
      or (rejection is :bad_pointer(_, _) and pointers_in(directories_in(@parts)) > 10_000)
      or (rejection is :missing_section(kind)
        and descriptions.has(kind)
        and @describes(file)
        and every part in @parts { part.kind != kind }))
}

spec fn has_bad_header(file: [u8], rejection: Rejection) -> Bool {
  match rejection {
    :not_a_plate => not "PLATE01\n".bytes.is_prefix_of(file)
    :bad_pointer(8, _) => any root: Pointer { root.is_at(file, 8) and root.kind is not :directory }
    else => false
  }
}

// Whether the file's header or directories have the fault that the rejection names.
pub spec fn has_fault(file: [u8], file_size: Int, rejection: Rejection) -> Bool {
  has_bad_header(file, rejection) or any reached: Layout {
    reached.file_size == file_size and reached.shows_fault(file, rejection)
  }
}

// Whether the file's bytes in this part match the checksum in its pointer.
pub spec fn Part.is_intact(self, file: [u8]) -> Bool {
  @span.end <= file.size and crc.crc32_of(0, file[@span.start..@span.end]) == @checksum
}

// Whether the rejection names one of these parts, which is damaged in the file.
pub spec fn names_damage(rejection: Rejection, parts: [Part], file: [u8]) -> Bool {
  rejection is :damaged(at, offset) and any part in parts {
    part.pointer_at == at and part.span.start == offset and not part.is_intact(file)
  }
}

// Whether `contents` has the bytes of each of these parts of the file.
pub spec fn are_from(file: [u8], parts: [Part], contents: [List<u8>]) -> Bool {
  contents.size == parts.size
    and every i in 0..parts.size { parts[i].span.holds(file, contents[i]) }
}

// Whether the header, and every directory that has been read so far, came from this file.
pub spec fn is_walking(file: [u8], header: [u8]) -> Bool {
  header.size == 32
    and header.is_prefix_of(file)
    and every read_level(directories, _) returned contents { are_from(file, directories, contents) }
}
