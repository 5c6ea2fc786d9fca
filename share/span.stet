// The bytes of a file from `start` up to but not including `end`. A span is never empty.
pub data Span { start: Size, end: Size } where start < end

pub fn Span.size(self) -> Size { @end - @start }

pub spec fn Span.has(self, byte: Int) -> Bool { @start <= byte < @end }

pub fn Span.overlaps(self, other: Span) -> Bool { @start < other.end and other.start < @end }

// Cuts the span into pieces of `max_size` bytes, of which the last may be shorter.
pub fn Span.pieces(self, max_size: Size) -> List<Span> {
  require max_size > 0

  var pieces = List<Span>(), start = @start
  while start < @end {
    end = min(start + max_size, @end)
    pieces.push(Span { start, end })
    start = end
  }

  pieces
}

expect Span { start: 3, end: 8 }.pieces(4) == [Span { start: 3, end: 7 }, Span { start: 7, end: 8 }]
expect Span { start: 3, end: 7 }.pieces(4) == [Span { start: 3, end: 7 }]
