// The bytes of a file that haven't been asked for yet. Every request is cut out of them, which is
// why no byte is asked for twice.
import /share/protocol { max_request_bytes, max_request_spans }
import /share/span { Span }

// It can't be copied, since a copy would give out the same bytes again.
pub unique type Missing { gaps: List<Span> }
  claim every i in 0..@gaps.size {
    every j in 0..i { @gaps[j].end <= @gaps[i].start }
  }
  // No byte goes missing again.
  claim every method {
    every byte: Int {
      if @has(byte) { (old self).has(byte) }
    }
  }

pub spec fn covers(spans: [Span], byte: Int) -> Bool {
  any span in spans { span.has(byte) }
}

pub spec fn are_apart(spans: [Span]) -> Bool {
  every i in 0..spans.size {
    every j in 0..i {
      spans[j].end <= spans[i].start or spans[i].end <= spans[j].start
    }
  }
}

pub spec fn Missing.has(self, byte: Int) -> Bool { covers(@gaps, byte) }

pub fn Missing.new(gaps: List<Span>) -> Missing {
  require every i in 1..gaps.size { gaps[i - 1].end <= gaps[i].start }

  claim every byte: Int { result.has(byte) == covers(gaps, byte) }

  Missing { gaps }
}

pub fn Missing.spans(self) -> List<Span> { @gaps }

pub fn Missing.overlaps(self, span: Span) -> Bool {
  claim result == any byte: Int { span.has(byte) and @has(byte) }

  prove every gap in @gaps {
    if gap.overlaps(span) {
      span.has(max(gap.start, span.start)) and @has(max(gap.start, span.start))
    }
  }

  @gaps.any(gap => gap.overlaps(span))
}

// Removes and returns as many of the wanted bytes as fit in one request. It returns no spans once
// none of them is missing.
pub fn Missing.next_request(edit self, wanted: [Span]) -> List<Span> {
  // A request has only missing bytes, which are then no longer missing, and it repeats none.
  claim every byte: Int {
    if covers(result, byte) { (old self).has(byte) }
  }

  claim every byte: Int {
    @has(byte) == ((old self).has(byte) and not covers(result, byte))
  }

  claim are_apart(result)

  // It has nothing that wasn't wanted, and is only empty when there's nothing left to ask for.
  claim every byte: Int {
    if covers(result, byte) { covers(wanted, byte) }
  }

  claim every byte: Int {
    if result.is_empty() and covers(wanted, byte) { not @has(byte) }
  }

  claim result.size <= max_request_spans and result.sum(span => span.size()) <= max_request_bytes

  var request = List<Span>(), room = max_request_bytes, next = 0
  while next < wanted.size and room > 0 and request.size < max_request_spans {
    invariant every byte: Int {
      @has(byte) == ((old self).has(byte) and not covers(request, byte))
    }

    invariant every byte: Int {
      if covers(wanted[..next], byte) { not @has(byte) }
    }

    match @remove_first(wanted[next], room) {
      some(span) => {
        prove every earlier in request { not earlier.overlaps(span) } by {
          prove if earlier.overlaps(span) { covers(request, max(earlier.start, span.start)) }
        }

        request.push(span)
        room -= span.size()
      }
      none => next += 1
    }
  }

  request
}

// Removes and returns the first run of missing bytes in `wanted`, up to `max_size` of them.
fn Missing.remove_first(edit self, wanted: Span, max_size: Size) -> Span? {
  require max_size > 0

  claim if result is some(span) {
    wanted.start <= span.start and span.end <= wanted.end and span.size() <= max_size
  }

  claim if result is some(span) {
    every byte: Int {
      if span.has(byte) { (old self).has(byte) }
    }
  }

  claim if result is some(span) {
    every byte: Int { @has(byte) == ((old self).has(byte) and not span.has(byte)) }
  }

  claim if result is none {
    self == old self and every byte: Int {
      if wanted.has(byte) { not @has(byte) }
    }
  }

  index = try @gaps.find_where(gap => gap.overlaps(wanted))
  gap = @gaps.remove(index)
  start = max(gap.start, wanted.start)
  end = min(min(gap.end, wanted.end), start + max_size)
  if end < gap.end { @gaps.insert(index, Span { start: end, end: gap.end }) }
  if gap.start < start { @gaps.insert(index, Span { start: gap.start, end: start }) }
  Span { start, end }
}
