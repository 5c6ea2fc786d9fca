// A client for the server, which sends the ranges of a file that it's asked for.
import cli
import io
import net
import printf
import settings
import tasks
import server/listener
import /share/digest { digest_of }
import /share/protocol { Name, Offer }

// The server may be silent for a long time at the end, while it syncs a large file.
const patience = 10m
const retry_delay = 5s
const max_reply_size = 1 << 20
const chunk_size = 256 << 10

// Uploads a plate, and prints the server's verdict.
data Options {
  file: cli.File,
  to: settings.Peer,  // the server
  name: Text?,        // the name to publish it under (the file's own by default)
  retries: Size = 0,  // how many more times to try after a lost connection or an error
}

Options is cli.Cli { file as "FILE" }

// The exit code is 0 if the file is published, 3 if it's rejected, 2 for a bad option, and 1 for
// any other failure, after which it's worth trying again.
fn main() -> u8 {
  options = cli.read<Options>("send")
  name = Name.of(options.name else last_name(options.file.text()))
    else fail cli.invalid("send", "the server can't use that name, so give another with --name")
  file = io.open(options.file.path())
  offer = Offer { name, size: file.size(), digest: digest_of(file) }

  var bytes_sent = 0, tries = 0
  loop {
    tries += 1
    verdict = try_upload(options.to, file, offer, tries, edit bytes_sent)
    if tries > options.retries or not is_worth_retrying(verdict) {
      return report(verdict else return 1, bytes_sent, offer)
    }

    _ = tasks.sleep(retry_delay)
  }
}

// Returns the server's last line, or none if the connection failed or was lost.
fn try_upload(
  server: settings.Peer,
  file: io.File,
  offer: Offer,
  number: Int,
  edit bytes_sent: Int,
) -> Text? {
  socket = net.connect(server.host, server.port) catch e {
    Log.line("try {number} failed: {e}")
    return none
  }

  var connection = listener.wrap_outgoing(socket.id(), patience)
  verdict = upload(edit connection, file, offer, edit bytes_sent) catch listener.EndReason(reason) {
    Log.line("try {number} failed: the connection was lost: {reason}")
    return none
  }

  if exit_code(verdict) == 1 { Log.line("try {number} failed: {verdict}") }
  verdict
}

fn is_worth_retrying(verdict: Text?) -> Bool {
  words = (verdict else return true).words().list()
  words is ["ERROR", ..] and words is not ["ERROR", "bad-request", ..]
}

// Prints the verdict, and returns the exit code.
fn report(verdict: Str, bytes_sent: Int, offer: Offer) -> u8 {
  Console.print(printf.replace_control_chars(verdict))
  Console.print("sent {bytes_sent.with_commas()} of {offer.size.with_commas()} bytes")
  exit_code(verdict)
}

fn exit_code(verdict: Str) -> u8 {
  match verdict.words().first() {
    some("PUBLISHED") => 0
    some("REJECTED") => 3
    else => 1
  }
}

fn last_name(path: Str) -> Str { path.cut_last('/').1 else path }

// Returns the server's last line, and counts the file's bytes as they're sent.
fn upload(
  edit connection: listener.Connection,
  file: io.File,
  offer: Offer,
  edit bytes_sent: Int,
) -> Text {
  connection.send(offer.line())
  loop {
    line = connection.read_line(max_reply_size).utf8_lossy()
    request = protocol.parse_request(line) else return line
    for span in request {
      for chunk in span.pieces(chunk_size) {
        bytes = file.read_exact(chunk.start, chunk.size()) else fail file.error(:changed)
        connection.send_while_reading(bytes, max_reply_size) catch reason {
          return last_words(connection) else fail reason
        }

        bytes_sent += bytes.size
      }
    }
  }
}

// Returns the line that the server sent before it hung up in the middle of an answer, if it did.
// The connection can't read once a write has failed, but the line may still be in its socket.
fn last_words(connection: listener.Connection) -> Text? {
  var unread = copy connection.buffered()
  _ = tasks.limit_waits(1s, () => Net.read(connection.socket, edit unread, max_reply_size))
  (line, some(_)) = unread.cut('\n') else return none
  if line.starts_with("SEND ") { none } else { line.utf8_lossy() }
}
