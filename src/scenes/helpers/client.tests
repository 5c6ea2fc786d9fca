// Plays a photographer's client, which a scene can stop at any point of an upload.
import codec
import sha256
import server/scenarios { count_files_containing, wait, write_bytes }
import /share/protocol
import /share/span { Span }
import ./photos { marked_file, master, rival_file }

pub const name_taken = "REJECTED name-taken a file with that name is already published"
pub const stale = "ERROR stale what was kept can't be used, so offer the file again"
pub const storage = "ERROR storage the server's disk failed, so the file may not be published"

// Sends bytes on the named connection, which stays open, and returns the reply.
pub fn send(connection: Str, bytes: [u8]) -> Text {
  write_bytes(connection, bytes, 10s).bytes().utf8_lossy().trim_end()
}

// One client's upload. `reply` is the server's latest line, and `sent` is the ranges so far.
pub data Upload { connection: Text, file: List<u8>, reply: Text, sent: List<Span> = [] }

// Whether an offer gives no digest, its file's own, or that of another file.
pub type Digest = without_digest | with_digest | with_digest_of(List<u8>)

pub fn sha256_hex(file: [u8]) -> Text { codec.hex(sha256.sha256(file)) }

// Sends an upload's first line, and nothing more.
pub fn offer(connection: Str, name: Str, file: [u8], digest: Digest = :without_digest) -> Upload {
  last_word = match digest {
    :without_digest => ""
    :with_digest => " {sha256_hex(file)}"
    :with_digest_of(other) => " {sha256_hex(other)}"
  }

  Upload { connection, file, reply: send(connection, "UPLOAD {name} {file.size}{last_word}\n") }
}

// Offers the file on a connection that's named after it, and answers until there's a verdict.
pub fn upload(name: Str, file: [u8], digest: Digest = :without_digest) -> Upload {
  var client = offer(name, name, file, digest)
  _ = client.finish()
  client
}

pub fn Upload.request(self) -> List<Span> {
  protocol.parse_request(@reply) else panic("{@reply} is no request")
}

// Answers one request. In every test, it has to be for new bytes that the file has.
pub fn Upload.answer(edit self) {
  // A shutdown can end the upload before the client has begun its answer.
  if @reply.cut('\n').1 is some(last_line) {
    expect last_line.starts_with("ERROR stopping ")
    @reply = copy last_line
    return
  }

  var bytes = List<u8>()
  for range in @reply.words().list()[1..] {
    [start, size] = range.split('+').filter_map(number => number.to_int()) else panic("no range")
    expect @sent.all(earlier => earlier.end <= start or start + size <= earlier.start)
    @sent.push(Span { start, end: start + size })
    bytes.extend(@file[start..start + size])
  }

  @reply = send(@connection, bytes)
}

// Answers every request, and returns the verdict.
pub fn Upload.finish(edit self) -> Text {
  while @reply.starts_with("SEND ") { @answer() }
  scenarios.close(@connection)
  @reply
}

pub fn Upload.hang_up(self) {
  scenarios.close(@connection)
  wait(100ms)
}

pub fn Upload.bytes_sent(self) -> Int { @sent.sum(span => span.size()) }

// One of the requests for a file, which is told apart by how many come before it.
pub trait Request { position(self) -> Int }

// The requests for a Photo's file, in the order that a server with fresh counts makes them.
pub type PhotoRequest =
  | header
  | root
  | inner_directory
  | dimensions
  | credits
  | color
  | preview
  | pixels

pub PhotoRequest is Request {
  fn position(self) -> Int { Int(self) }
}

// The same for `striped_file`, with how many strips have been sent once each is answered.
pub table StripedRequest | strips_sent: Int {
  header                 | 0
  root                   | 0
  first_directories      | 0
  middle_directories     | 0
  last_directories       | 0
  dimensions             | 0
  credits                | 0
  color                  | 0
  preview                | 0
  first_strips           | 64
  middle_strips          | 128
  last_strips            | 150
}

pub StripedRequest is Request {
  fn position(self) -> Int { Int(self) }
}

pub fn StripedRequest.is_after_checks(self) -> Bool { @strips_sent > 0 }

// Answers a new upload's requests until it holds this one.
pub fn Upload.answer_until(edit self, held: any Request) {
  for _ in 0..held.position() { @answer() }
}

// Returns an upload that has sent all but its last byte.
pub fn nearly_finished(connection: Str) -> Upload {
  var client = offer(connection, "dune", marked_file())
  client.answer_until(PhotoRequest.pixels)
  expect client.reply == "SEND 306+3607 {client.file.size - 7}+7"
  expect send(connection, concat([client.file[306..3_913], "paddin"])) == ""
  expect count_files_containing("markmark") == 1
  client
}

// Publishes another good file as "dune", on a connection of its own.
pub fn lose_name() {
  var rival = offer("rival", "dune", rival_file())
  expect rival.finish() == "PUBLISHED dune"
}

// The server writes and keeps a file in chunks of this size.
pub const chunk = 64 << 10

// Answers until it's asked for pixels, and sends this many of them.
pub fn Upload.send_pixels(edit self, count: Size) {
  while @request()[0].size() < 1_000 { @answer() }
  from = @request()[0].start
  expect send(@connection, @file[from..from + count]) == ""
}

// Cuts the file off just after its first chunk of pixels.
pub fn cut(name: Str, file: [u8]) {
  var client = offer(name, name, file, :with_digest)
  client.send_pixels(chunk + 100)
  client.hang_up()
}

// The request for the rest of a master, of which this many chunks were kept.
pub fn rest_after(chunks: Size) -> Text {
  "SEND {306 + chunks * chunk}+{300_007 - chunks * chunk} 300494+7"
}

// Whether an offer of the master under this name is resumed. It's then left as it was.
pub fn is_kept(name: Str) -> Bool {
  client = offer("peek", name, master(), :with_digest)
  client.hang_up()
  expect client.reply == rest_after(1) or client.reply == "SEND 0+32"
  client.reply == rest_after(1)
}
