// What the format asks of a file's pointers, for the claims in layout.stet. It's written from
// README.md, and shares no code with the walk.
part of layout

// ## One pointer, beside the parts that have been found so far

// Whether the pointer at offset `at` is in `directory`, or is reached by way of it. Each part's own
// pointer is in a part that comes before it.
spec fn is_reached_through(parts: [Part], at: Int, directory: Part) -> Bool {
  decreases parts.size

  any i in 0..parts.size {
    parts[i].span.has(at)
      and (parts[i] == directory or is_reached_through(parts[..i], parts[i].pointer_at, directory))
  }
}

// Whether the pointer leads to at least one of these bytes.
spec fn leads_into(pointer: Pointer, start: Int, end: Int) -> Bool {
  max(pointer.offset, start) < min(pointer.offset + pointer.size, end)
}

spec fn Layout.leads_outside(self, pointer: Pointer) -> Bool {
  pointer.offset + pointer.size > @file_size
}

// Whether the pointer at offset `at` leads back into `directory`, which is on the way to it.
spec fn Layout.loops_to(self, pointer: Pointer, at: Int, directory: Part) -> Bool {
  pointer.kind is :directory
    and is_reached_through(@parts, at, directory)
    and leads_into(pointer, directory.span.start, directory.span.end)
}

// Whether the format, as README.md words it, allows this pointer beside those that came before it.
spec fn Layout.allows(self, pointer: Pointer) -> Bool {
  pointer.size > 0
    and header_size <= pointer.offset
    and not @leads_outside(pointer)
    and not (any part in @parts { leads_into(pointer, part.span.start, part.span.end) })
    and match pointer.kind {
      :directory => pointer.size % 24 == 0
      :dimensions | :color | :credits | :preview =>
        pointer.size <= 1 << 20 and not (any part in @parts { part.kind == pointer.kind })
      :pixels | :other => true
    }
}

// Whether this is the part that the pointer leads to.
spec fn Part.is_target_of(self, pointer: Pointer) -> Bool {
  @kind == pointer.kind
    and @span.start == pointer.offset
    and @span.end == pointer.offset + pointer.size
    and @checksum == pointer.checksum
}

// ## A whole file

// Whether this is a directory, and one of its pointers begins at offset `at`.
spec fn Part.has_pointer(self, at: Int) -> Bool {
  @kind is :directory and @span.has(at) and (at - @span.start) % 24 == 0
}

// Whether the header or one of the directories has a pointer at offset `at`.
spec fn Layout.reaches(self, at: Int) -> Bool {
  at == 8 or any part in @parts { part.has_pointer(at) }
}

spec fn Layout.has_followed(self, at: Int) -> Bool {
  any part in @parts { part.pointer_at == at }
}

spec fn Layout.has_followed_all(self, directory: Part) -> Bool {
  every at: Int {
    if directory.has_pointer(at) { @has_followed(at) }
  }
}

spec fn Part.is_in(self, file: [u8]) -> Bool {
  any pointer: Pointer { pointer.is_at(file, @pointer_at) and @is_target_of(pointer) }
}

// Whether a pointer of the file leads to each part, from the header or one of the directories.
spec fn Layout.is_in(self, file: [u8]) -> Bool {
  every part in @parts { @reaches(part.pointer_at) and part.is_in(file) }
}

// Whether the layout has a part for each pointer of the file, and no other parts.
pub spec fn Layout.describes(self, file: [u8]) -> Bool {
  @is_in(file) and every at: Int {
    if @reaches(at) { @has_followed(at) }
  }
}

// Whether the header, and every directory that has been read so far, came from this file.
pub spec fn is_walking(file: [u8], header: [u8]) -> Bool {
  header.size == 32
    and header.is_prefix_of(file)
    and every read_level(directories, _) returned contents {
      contents.size == directories.size
        and every i in 0..contents.size { directories[i].span.holds(file, contents[i]) }
    }
}
