// One upload, from the offer to the published file.
import io
import server/listener
import /share/plate
import /share/protocol { Offer }
import /share/span { Span }
import ./folders { Folders }
import ./history { History }
import ./layout { Layout }
import ./missing { Missing }
import ./policy { Policy }
import ./probe { Findings }
import ./rejection { Rejection }
import ./state
import ./transfer { Transfer }

pub data Site { policy: Policy, folders: Folders }

// The disk can't hold the file just now, which is no fault of the file's.
pub data NoRoom {}

// Publishes the file, or fails with the reason that it can't.
pub fn run(edit connection: listener.Connection, site: Site, offer: Offer) {
  // **No byte is asked for twice.** An upload has one `Missing`, which begins as the whole file,
  // and it has no other way to ask for anything.
  claim before Missing.new(file) {
    Missing.new never called and file.start == 0 and file.end == offer.size
  }

  claim never uses network except [Transfer.request_next]
  claim never uses Missing.next_request except [Transfer.request_next]

  claim if succeeds { io.rename_new returned _ }

  if offer.size < plate.header_size { fail Rejection.not_a_plate }
  if offer.size > site.policy.max_file_bytes {
    fail Rejection.too_large(offer.size, site.policy.max_file_bytes)
  }

  if site.folders.is_published(offer.name) { fail Rejection.name_taken }
  if not site.folders.has_room_for(offer.size) { fail NoRoom {} }
  site.folders.publish(
    offer.name,
    draft => receive(edit connection, site.policy, offer.size, draft),
  )
}

// Fills the draft: first the directories, then what the checks need, and only then the rest.
fn receive(edit connection: listener.Connection, policy: Policy, size: Size, draft: io.File) {
  // Only the answers to requests are written to the draft.
  claim never uses files except [files.read, Transfer.request_next, state.record]

  claim if succeeds { Transfer.request_next never failed }

  var transfer = Transfer(Span { start: 0, end: size }, draft)
  found = find_parts(edit transfer, edit connection, size)
  findings = run_checks(edit transfer, edit connection, policy, found, state.current_history())
  state.record(findings)
  if findings.failure is some(failure) { fail failure.rejection }

  transfer.collect(edit connection, found)
}

fn find_parts(edit transfer: Transfer, edit connection: listener.Connection, size: Size) -> Layout {
  claim if succeeds { Transfer.request_next never failed }

  header = transfer.read_header(edit connection)
  layout.walk(size, header, parts => transfer.read_parts(edit connection, parts))
}

fn run_checks(
  edit transfer: Transfer,
  edit connection: listener.Connection,
  policy: Policy,
  found: Layout,
  history: History,
) -> Findings {
  claim if succeeds { Transfer.request_next never failed }

  probe.run(policy, found, history, part => transfer.read_parts(edit connection, [part])[0])
}
