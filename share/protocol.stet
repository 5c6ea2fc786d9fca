// The lines that a client and the server exchange. README.md describes the conversation.
import ./digest { Digest }
import ./span { Span }

pub const max_line_size = 4_096

// One SEND asks for at most this much, which is the most that a damaged file can waste.
pub const max_request_bytes = 16 << 20
pub const max_request_spans = 64

const name_bytes = ascii_set_where(c => c is 'a'..='z' | 'A'..='Z' | '0'..='9' | '.' | '-' | '_')

// A name becomes a file's name on the server, so it can't be a path, be hidden or look like a flag.
pub type Name = Text where is_name(it)

fn is_name(text: Str) -> Bool {
  1 <= text.size <= 200 and text[0] is not '.' | '-' and text.bytes.all(c => name_bytes.has(c))
}

// A client's first line.
pub data Offer { name: Name, size: Size, digest: Digest? = none }

pub fn Offer.parse(line: [u8]) -> Offer? {
  words = (try line.utf8()).words().list()
  ["UPLOAD", name, size, ..] = words else return none
  digest: Digest? = match words[3..] {
    [] => none
    [word] => try Digest.of(word)
    else => return none
  }

  Offer { name: try Name.of(name), size: try parse_size(size), digest }
}

pub fn Offer.line(self) -> Text {
  digest = @digest else return "UPLOAD {@name} {@size}\n"
  "UPLOAD {@name} {@size} {digest}\n"
}

pub fn request_line(spans: [Span]) -> Text {
  ranges = spans.map(span => "{span.start}+{span.size()}")
  "SEND {ranges.join(" ")}\n"
}

// Returns none if the line isn't a request.
pub fn parse_request(line: Str) -> List<Span>? {
  var spans = List<Span>()
  for range in (try line.strip_prefix("SEND ")).words() {
    (first, rest) = range.cut('+')
    start = try parse_size(first)
    end = try Size.of(start + try parse_size(try rest))
    if end == start { return none }
    spans.push(Span { start, end })
  }

  spans
}

fn parse_size(text: Str) -> Size? { Size.of(try text.parse_digits(10)) }
