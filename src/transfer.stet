// Asks the client for ranges of its file, and writes them to the draft. Everything is checked as
// it's read back from there, so what was checked is what gets published.
import crc
import io
import tasks
import server/listener
import /share/plate
import /share/protocol { Name }
import /share/span { Span }
import ./evidence { Evidence }
import ./folders { Folders, InPlace }
import ./in_force
import ./layout { Layout, Part, are_from, names_damage }
import ./missing { Missing, covers }
import ./progress { Keeper, Progress }
import ./rejection { Rejection }

// How much of a file is in memory at once, as it's copied.
const chunk_size = 64 << 10

// What was kept of a resumed upload can't be used.
pub data Stale {}

// `name` is what the file is to be published as, in `folders`. A resumed upload `is_rejudging`
// until it has passed its checks again.
pub type Transfer {
  whole: Span,
  draft: read io.File,
  missing: Missing,
  pub readonly folders: read Folders,
  pub readonly name: read Name,
  pub readonly is_rejudging: Bool,
  keeper: Keeper? = none,
}
  claim every byte: Int {
    if @missing.has(byte) { @whole.has(byte) }
  }

pub spec fn Transfer.is_complete(self) -> Bool {
  every byte: Int { not @missing.has(byte) }
}

// Whether nothing differs but what has arrived.
pub spec fn Transfer.is_same_upload(self, other: Transfer) -> Bool {
  @whole == other.whole
    and @folders == other.folders
    and @name == other.name
    and @is_rejudging == other.is_rejudging
}

pub spec fn Transfer.is_of_size(self, size: Size) -> Bool { @whole.size() == size }

spec fn Transfer.has_all(self, span: Span) -> Bool {
  every byte: Int {
    if span.has(byte) { not @missing.has(byte) }
  }
}

// Whether all that has been read back from the draft so far agrees with this file. No byte is read
// before it's written, or written twice, so this holds for the client's file if the disk works.
pub spec fn draft_holds(file: [u8]) -> Bool {
  every io.File.read_exact(_, at, _) returned got {
    if got is some(bytes) { appears_at(file, bytes, at) }
  }
}

// Whether the rejection says that the name is taken, and it has been seen to be.
pub spec fn reports_lost_name(rejection: Rejection) -> Bool {
  rejection is :name_taken and InPlace.is_name_published returned true
}

// Whether the rejection is by the policy that was last looked up, which doesn't take the file.
spec fn is_ruled_out(rejection: Rejection, size: Size, image: Evidence) -> Bool {
  rejection is :too_large(_, _) | :failed_check(_, _) and not in_force.is_taken(size, image)
}

pub fn Transfer.new(
  whole: Span,
  draft: io.File,
  folders: Folders,
  name: Name,
  kept: Progress?,
) -> Transfer {
  require if kept is some(progress) { whole.start == 0 and whole.end == progress.offer.size }

  missing = Missing(if kept is some(progress) { progress.missing } else { [whole] })
  Transfer { whole, draft, missing, folders, name, is_rejudging: kept is not none }
}

pub fn Transfer.missing_spans(self) -> List<Span> { @missing.spans() }

// Call this between the checks and `collect`. The keeper is told of all that arrives from here on.
pub fn Transfer.pass_checks(edit self, take keeper: Keeper?) {
  @is_rejudging = false
  @keeper = keeper
}

// Saves what has arrived, if this upload is one that can be resumed.
pub fn Transfer.save(edit self) {
  if edit @keeper is some(keeper) { keeper.save(@draft) }
}

pub fn Transfer.read_header(edit self, edit connection: listener.Connection) -> List<u8> {
  claim if succeeds { Transfer.request_next never failed }

  claim every file: List<u8> {
    if succeeds and draft_holds(file) { result.size == 32 and result.is_prefix_of(file) }
  }

  claim if fails Rejection(rejection) { reports_lost_name(rejection) }

  claim before Transfer.request_next(_, _, wanted) {
    every span in wanted { span.end <= 32 }
  }

  header = Span { start: 0, end: plate.header_size }
  @fetch(edit connection, [header])
  @read(header)
}

// Returns the bytes of each part, and fails if they don't match its checksum.
pub fn Transfer.read_parts(
  edit self,
  edit connection: listener.Connection,
  parts: [Part],
) -> List<List<u8>> {
  claim if succeeds { Transfer.request_next never failed }

  claim every file: List<u8> {
    if succeeds and draft_holds(file) {
      are_from(file, parts, result) and every part in parts { part.is_intact(file) }
    }
  }

  claim every file: List<u8> {
    if fails Rejection(rejection) and draft_holds(file) {
      names_damage(rejection, parts, file) or reports_lost_name(rejection)
    }
  }

  claim if fails Rejection(rejection) {
    rejection is :damaged(_, _) or reports_lost_name(rejection)
  }

  claim before Transfer.request_next(_, _, wanted) {
    every span in wanted {
      any part in parts { part.span == span }
    }
  }

  @fetch(edit connection, parts.map(part => part.span))
  var contents = List<List<u8>>()
  for _index, part in parts {
    invariant every file: List<u8> {
      if draft_holds(file) {
        are_from(file, parts[.._index], contents)
          and every done in parts[.._index] { done.is_intact(file) }
      }
    }

    bytes = @read(part.span)
    confirm(part, crc.crc32(0, bytes))
    contents.push(bytes)
  }

  contents
}

// Gets the rest of the file in order. Each part's checksum is tested as soon as its last byte is
// in. `image` is what passed the checks.
pub fn Transfer.collect(
  edit self,
  edit connection: listener.Connection,
  layout: Layout,
  image: Evidence,
) {
  claim if succeeds { @is_complete() }
  claim if succeeds { Transfer.request_next never failed }

  // **Every part's checksum is tested,** whatever its tag, and only real damage is refused.
  claim every file: List<u8> {
    if succeeds and draft_holds(file) {
      every part in layout.parts { part.is_intact(file) }
    }
  }

  claim every file: List<u8> {
    if fails Rejection(rejection) and draft_holds(file) {
      names_damage(rejection, layout.parts, file)
        or reports_lost_name(rejection)
        or is_ruled_out(rejection, old @whole.size(), image)
    }
  }

  // **A new policy ends the requests.** Each goes out only if the policy has just been looked up,
  // and takes the file.
  claim if succeeds { in_force.is_taken(old @whole.size(), image) }
  claim never uses Transfer.request_next except [Transfer.request_rest]
  claim before Transfer.request_rest(now, _, judged) { now.whole == old @whole and judged == image }

  claim before listener.Connection.send { not old @is_rejudging }
  claim before InPlace.is_name_published(looked_in, name) {
    looked_in.folders == old @folders and name == old @name
  }

  // Nothing more is asked for once the file has arrived as far as the end of a damaged part.
  claim before Transfer.request_next(now, _, _) {
    every file: List<u8> {
      if draft_holds(file) {
        every part in layout.parts {
          part.is_intact(file) or any byte in 0..part.span.end { now.missing.has(byte) }
        }
      }
    }
  }

  parts = layout.parts.sorted_by(part => part.span.start)
  for _index, part in parts {
    invariant every file: List<u8> {
      if draft_holds(file) {
        every done in parts[.._index] { done.is_intact(file) }
      }
    }

    confirm(part, @collect_span(edit connection, part.span, image))
  }

  while @request_rest(edit connection, image) {}  // There may be bytes after the last part.
}

// Goes on through the file until all of this span has arrived, and returns its checksum.
fn Transfer.collect_span(
  edit self,
  edit connection: listener.Connection,
  span: Span,
  image: Evidence,
) -> u32 {
  claim if succeeds { Transfer.request_next never failed }
  claim every file: List<u8> {
    if succeeds and draft_holds(file) {
      span.end <= file.size and result == crc.crc32_of(0, file[span.start..span.end])
    }
  }

  claim before Transfer.request_next(now, _, _) { not now.has_all(span) }

  var checksum: u32 = 0
  for chunk in span.pieces(chunk_size) {
    invariant if _rest.start == span.start { checksum == 0 }
    invariant every file: List<u8> {
      if draft_holds(file) and _rest.start > span.start {
        _rest.start <= file.size and checksum == crc.crc32_of(0, file[span.start.._rest.start])
      }
    }

    // A resumed upload reads all that was kept, with no request to wait for.
    if not tasks.yield_now() { fail listener.EndReason.draining }
    while @missing.overlaps(chunk) { _ = @request_rest(edit connection, image) }
    bytes = @read(chunk)
    checksum = crc.crc32(checksum, bytes)
  }

  checksum
}

// Asks for the next of the missing bytes, unless a new policy rules the file out. Returns false if
// there are none.
fn Transfer.request_rest(edit self, edit connection: listener.Connection, image: Evidence) -> Bool {
  claim before Transfer.request_next { in_force.is_taken(old @whole.size(), image) }

  in_force.enforce(@whole.size(), image) catch rejection {
    // As at any request, a move comes first. A lost name is next, since it may be this very file
    // that's published.
    in_place = @folders.confirm_in_place()
    fail if in_place.is_name_published(@name) { Rejection.name_taken } else { rejection }
  }

  @request_next(edit connection, [@whole])
}

fn confirm(part: Part, checksum: u32) {
  if checksum != part.checksum { fail Rejection.damaged(part.pointer_at, part.span.start) }
}

fn Transfer.read(self, span: Span) -> List<u8> {
  // Nothing is judged before it has arrived.
  proved require @has_all(span)

  @draft.read_exact(span.start, span.size()) else fail @draft.error(:changed)
}

// Gets whichever of these bytes haven't arrived yet.
fn Transfer.fetch(edit self, edit connection: listener.Connection, wanted: [Span]) {
  claim if succeeds {
    every span in wanted { @has_all(span) }
  }

  claim if succeeds { Transfer.request_next never failed }

  claim before Transfer.request_next(_, _, batch) {
    every span in batch { wanted.has(span) }
  }

  for batch in wanted.chunks(protocol.max_request_spans) {
    invariant every span in wanted {
      @has_all(span) or any later in _rest.remaining() { later.has(span) }
    }

    spec before = @missing
    while @request_next(edit connection, batch) {
      invariant every byte: Int {
        if @missing.has(byte) { before.has(byte) }
      }
    }
  }
}

// Makes one request and reads the answer, unless the data folder has been moved or another upload
// has taken the name. Returns false if there was nothing to ask for.
fn Transfer.request_next(edit self, edit connection: listener.Connection, wanted: [Span]) -> Bool {
  claim every byte: Int {
    if @missing.has(byte) { (old @missing).has(byte) }
  }

  claim if succeeds and not result {
    every span in wanted { @has_all(span) }
  }

  // All that it sends is one line, with the ranges that it has just cut out of the missing bytes.
  claim never uses network except [listener.Connection.send, listener.Connection.read_exact]
  claim listener.Connection.send.calls.size <= 1
  claim before listener.Connection.send(_, line) {
    last Missing.next_request(_, asked) returned spans
      and asked == wanted
      and line == protocol.request_line(spans).bytes
  }

  // **A lost name ends the requests.** Each goes out only if the name has just been seen to be
  // free.
  claim before listener.Connection.send { last InPlace.is_name_published returned false }

  // **A data folder that has been moved or replaced ends the requests.**
  claim before listener.Connection.send { last Folders.is_in_place returned true }

  // The draft gets the bytes that stop being missing, and no others. If the client answers with
  // those ranges of a file, each is written where that file has it.
  claim never uses files except [
    io.File.write_at,
    Folders.is_in_place,
    InPlace.is_name_published,
    Keeper.save,
  ]
  claim before store(_, _, draft, _) { draft.name == old @draft.name }
  claim if succeeds {
    every byte: Int {
      was_written(byte) == ((old @missing).has(byte) and not @missing.has(byte))
    }
  }

  claim every file: List<u8> {
    if succeeds
        and last Missing.next_request returned spans
        and is_answer(old connection.consumed, connection.consumed, spans, file) {
      writes_are_from(file)
    }
  }

  request = @missing.next_request(wanted)
  if request.is_empty() { return false }
  in_place = @folders.confirm_in_place()
  if in_place.is_name_published(@name) { fail Rejection.name_taken }

  // All that the checks read was kept, so only a pointer that has rotted leads to a missing byte.
  if @is_rejudging { fail Stale {} }

  connection.send(protocol.request_line(request))
  for index, span in request {
    invariant every byte: Int { was_written(byte) == covers(request[..index], byte) }
    invariant every file: List<u8> {
      if is_answer(old connection.consumed, connection.consumed, request[..index], file) {
        writes_are_from(file)
      }
    }

    store(edit connection, span, @draft, edit @keeper)
  }

  true
}

// Copies the connection's next bytes to this span of the draft.
fn store(edit connection: listener.Connection, span: Span, draft: io.File, edit keeper: Keeper?) {
  claim before io.File.write_at(file, _, _) { file.name == draft.name }
  claim if succeeds {
    every byte: Int { was_written(byte) == span.has(byte) }
  }

  claim if succeeds {
    (old connection.consumed).is_prefix_of(connection.consumed)
      and connection.consumed.size == old connection.consumed.size + span.size()
  }

  claim every file: List<u8> {
    if succeeds and span.holds(file, connection.consumed[old connection.consumed.size..]) {
      writes_are_from(file)
    }
  }

  for chunk in span.pieces(chunk_size) {
    // The connection and the draft advance together. Without this the proof needs a long search.
    invariant (old connection.consumed).is_prefix_of(connection.consumed)
      and span.start <= _rest.start <= span.end
      and _rest.end == span.end
      and connection.consumed.size == old connection.consumed.size + _rest.start - span.start

    invariant every file: List<u8> {
      if span.end <= file.size
          and connection.consumed[old connection.consumed.size..] == file[span.start.._rest.start] {
        writes_are_from(file)
      }
    }

    draft.write_at(chunk.start, connection.read_exact(chunk.size()))
    if edit keeper is some(active) { active.add(chunk, draft) }
  }
}

spec fn was_written(byte: Int) -> Bool {
  any io.File.write_at(_, at, data) returned _ { at <= byte < at + data.size }
}

// Whether each write so far has put this file's bytes where the file has them.
spec fn writes_are_from(file: [u8]) -> Bool {
  every io.File.write_at(_, at, data) returned _ { appears_at(file, data, at) }
}

// Whether what has been received has grown by just these spans of the file, in order.
spec fn is_answer(before: [u8], after: [u8], spans: [Span], file: [u8]) -> Bool {
  span = spans.last() else return after == before
  cut = after.size - (span.end - span.start)
  cut >= 0
    and span.holds(file, after[cut..])
    and is_answer(before, after[..cut], spans[..spans.size - 1], file)
}
