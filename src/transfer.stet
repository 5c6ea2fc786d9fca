// Asks the client for ranges of its file, and writes them to the draft.
import io
import server/listener
import /share/protocol
import /share/span { Span }
import ./missing { Missing }

// How much of a file is in memory at once, as it's copied.
const chunk_size = 64 << 10

pub type Transfer { pub readonly whole: Span, draft: read io.File, missing: Missing }

pub fn Transfer.new(whole: Span, draft: io.File) -> Transfer {
  Transfer { whole, draft, missing: Missing(whole) }
}

// Gets whichever of these bytes haven't arrived yet.
pub fn Transfer.fetch(edit self, edit connection: listener.Connection, wanted: [Span]) {
  for batch in wanted.chunks(protocol.max_request_spans) {
    while @request_next(edit connection, batch) {}
  }
}

// Makes one request and reads the answer. Returns false if there was nothing to ask for.
fn Transfer.request_next(edit self, edit connection: listener.Connection, wanted: [Span]) -> Bool {
  request = @missing.next_request(wanted)
  if request.is_empty() { return false }

  connection.send(protocol.request_line(request))
  for span in request {
    for chunk in span.pieces(chunk_size) {
      @draft.write_at(chunk.start, connection.read_exact(chunk.size()))
    }
  }

  true
}
