// Asks the client for ranges of its file, and writes them to the draft.
import io
import server/listener
import /share/protocol
import /share/span { Span }

// How much of a file is in memory at once, as it's copied.
const chunk_size = 64 << 10

pub fn receive(edit connection: listener.Connection, draft: io.File, whole: Span) {
  for span in whole.pieces(protocol.max_request_bytes) {
    connection.send(protocol.request_line([span]))
    for chunk in span.pieces(chunk_size) {
      draft.write_at(chunk.start, connection.read_exact(chunk.size()))
    }
  }
}
