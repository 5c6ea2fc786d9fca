// The bytes of a file from `start` up to but not including `end`. A span is never empty.
pub data Span { start: Size, end: Size } where start < end

pub fn Span.size(self) -> Size { @end - @start }

pub spec fn Span.has(self, byte: Int) -> Bool { @start <= byte < @end }

// Whether these are the bytes that the file has in this span.
pub spec fn Span.holds(self, file: [u8], bytes: [u8]) -> Bool {
  @end <= file.size and bytes == file[@start..@end]
}

pub fn Span.overlaps(self, other: Span) -> Bool { @start < other.end and other.start < @end }

// Cuts the span into pieces of `max_size` bytes, of which the last may be shorter.
pub fn Span.pieces(self, max_size: Size) -> Pieces { Pieces { start: @start, end: @end, max_size } }

// The bytes from `start` to `end` are still to come.
pub type Pieces { pub readonly start: Size, pub readonly end: Size, max_size: Size }
  where max_size > 0

pub Pieces is Iterator {
  fn next(edit self) -> Span? {
    if @start >= @end { return none }
    piece = Span { start: @start, end: min(@start + @max_size, @end) }
    @start = piece.end
    piece
  }
}

expect Span { start: 3, end: 8 }.pieces(4).list()
  == [Span { start: 3, end: 7 }, Span { start: 7, end: 8 }]

expect Span { start: 3, end: 7 }.pieces(4).list() == [Span { start: 3, end: 7 }]
