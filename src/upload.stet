// One upload, from the offer to the published file.
import io
import server/listener
import /share/plate
import /share/protocol { Offer }
import /share/span { Span }
import ./drafts { Draft }
import ./evidence { Evidence }
import ./folders { Folders, InPlace, Moved, is_as_offered }
import ./history { History }
import ./in_force { InForce }
import ./layout { Layout, are_from, has_fault, names_damage }
import ./missing { Missing }
import ./policy { Policy }
import ./probe { Findings, has_malformed, meets_policy, speaks_for }
import ./rejection { Rejection }
import ./state
import ./transfer { Stale, Transfer, draft_holds, reports_lost_name }

// The disk can't hold the file just now, which is no fault of the file's.
pub data NoRoom {}

// Returns once the file is published, by this upload or another, or fails with the reason that it
// can't be.
pub fn run(edit connection: listener.Connection, folders: Folders, offer: Offer) {
  claim never uses network except [attempt]
  claim before attempt(_, _, attempted) { attempt never called and attempted == offer }
  claim if succeeds {
    attempt returned _
      or any Folders.verify_and_sync_published(_, found) returned true { found == offer }
  }

  // However it ends, it may have published its name, or have found it published.
  attempt(edit connection, folders, offer) catch e {
    drafts.remove_superseded(folders, offer.name)
    if e is Rejection(:name_taken) and folders.verify_and_sync_published(offer) { return }
    fail e
  }

  drafts.remove_superseded(folders, offer.name)
}

// Publishes the file, or else decides whether its draft is kept.
fn attempt(edit connection: listener.Connection, folders: Folders, offer: Offer) {
  claim never uses network except [publish]
  claim before publish(_, used_folders, used_offer, _) {
    publish never called and used_folders == folders and used_offer == offer
  }

  claim if succeeds { publish returned _ }

  // **What was kept never gets a file rejected.** Neither of these turns on the file's bytes.
  claim if fails Rejection(rejection) {
    rejection is :name_taken | :too_large(_, _)
      or every drafts.begin returned begun { begun.kept is none }
  }

  // An offer is refused at once if it has nowhere to go, or the data folder has been moved. That
  // comes before the draft is begun, so that what's kept for it outlasts the refusal.
  folders.confirm_in_place().make_published_folder() catch e {
    refuse_if_short_or_large(offer)
    fail e
  }

  draft = drafts.begin(folders, offer)
  publish(edit connection, folders, offer, draft) catch e {
    match e {
      Rejection(:name_taken | :too_large(_, _)) | Stale(_) | Moved(_) => {}
      Rejection(_) => if draft.kept is not none { fail Stale {} }
      NoRoom(_) => draft.keep()
      listener.EndReason(reason) => if reason is :closed | :aborted | :idle | :draining {
        draft.keep()
      }
      // That's a shutdown.
      io.Error(error) => if error.reason is :canceled { draft.keep() }
    }

    fail e
  }
}

fn refuse_if_short_or_large(offer: Offer) {
  if offer.size < plate.header_size { fail Rejection.not_a_plate }
  in_force.enforce_max_file_bytes(InForce.policy().value, offer.size)
}

// Publishes the file, or fails with the reason that it can't.
fn publish(edit connection: listener.Connection, folders: Folders, offer: Offer, draft: Draft) {
  // **No byte is asked for twice.** An upload has one `Missing`, which begins as the whole file or
  // as what wasn't kept, and it has no other way to ask for anything.
  claim before Missing.new(gaps) {
    Missing.new never called and match draft.kept {
      some(kept) => gaps == kept.missing
      none => gaps is [file] and file.start == 0 and file.end == offer.size
    }
  }

  claim never uses network except [Transfer.request_next]
  claim never uses Missing.next_request except [Transfer.request_next]

  // The name that each request looks for is the one that was offered.
  claim before InPlace.is_name_published(looked_in, name) {
    looked_in.folders == folders and name == offer.name
  }

  // The file is published only if `receive` has taken it.
  claim before io.rename_new {
    any receive(_, used_folders, used_offer, _, _) returned _ {
      used_folders == folders and used_offer == offer
    }
  }

  // **A published file passes the policy in force,** which is looked up once more after all of it
  // has arrived and been hashed. The hold lasts until the rename is over.
  claim before io.rename_new {
    last receive returned image and in_force.is_taken(offer.size, image)
  }

  claim before io.rename_new { in_force.approve returned _ and InForce.release never called }
  claim before is_as_offered { in_force.approve never called }
  claim before receive { in_force.approve never called }

  claim if succeeds { io.rename_new returned _ }

  // It opens one draft, so the one that's filled and checked is the one that's renamed.
  claim before io.open_to_write { io.open_to_write never called }
  claim before Transfer.new(_, filled) {
    any io.open_to_write returned opened { opened.name == filled.name }
  }

  claim before Folders.publish(_, _, renamed, synced) {
    any io.open_to_write(path, _, _) returned opened {
      path == renamed and opened.name == synced.name
    }
  }

  // **A published file has the digest that was offered.** It's hashed once it has all arrived.
  claim before Folders.publish(_, _, _, renamed) {
    offer.digest is none or any is_as_offered(hashed, matched) returned true {
      hashed.name == renamed.name and matched == offer
    }
  }

  claim before receive { is_as_offered never called }

  refuse_if_short_or_large(offer)
  in_place = folders.confirm_in_place()
  if in_place.is_name_published(offer.name) { fail Rejection.name_taken }
  if not in_place.has_disk_space_for(draft.missing_bytes()) { fail NoRoom {} }

  path = draft.prepare()
  file = io.open_to_write(path, durable: false)
  image = receive(edit connection, folders, offer, draft, file)
  if offer.digest is not none and not is_as_offered(file, offer) { fail Rejection.wrong_digest }
  _hold = in_force.approve(offer.size, image)
  folders.publish(offer.name, path, file)
}

// Whether the site takes a file that has these parts. No order of the checks comes into it.
spec fn is_acceptable(policy: Policy, found: Layout, file: [u8]) -> Bool {
  found.file_size <= policy.max_file_bytes
    and (every part in found.parts { part.is_intact(file) })
    and meets_policy(policy, found, file)
}

// Fills the draft: first the directories, then what the checks need, and only then the rest.
// Returns what the file's descriptions say.
fn receive(
  edit connection: listener.Connection,
  folders: Folders,
  offer: Offer,
  draft: Draft,
  opened: io.File,
) -> Evidence {
  // Only the answers to requests are written to the draft.
  claim never uses files except [files.read, Transfer.request_next, Transfer.save, state.record]

  claim if succeeds { Transfer.request_next never failed }
  claim if succeeds {
    last probe.run returned findings and findings.failure is none and Transfer.collect returned _
  }

  // **The verdict depends only on the file and the latest policy.** A file that gets through is
  // acceptable, and one whose parts were found is only rejected if it isn't, or has lost its name.
  claim every file: List<u8> {
    if succeeds and draft_holds(file) {
      last InForce.policy returned policy and any find_parts returned found {
        found.file_size == offer.size
          and found.describes(file)
          and is_acceptable(policy.value, found, file)
          and speaks_for(result, found, file)
      }
    }
  }

  claim every file: List<u8> {
    if fails Rejection(rejection) and draft_holds(file) {
      reports_lost_name(rejection)
        or find_parts never returned _
        or (last InForce.policy returned policy
          and every find_parts returned found { not is_acceptable(policy.value, found, file) })
    }
  }

  // Otherwise the rejection names a fault in its pointers, or a damaged directory.
  claim every file: List<u8> {
    if fails Rejection(rejection) and find_parts never returned _ and draft_holds(file) {
      has_fault(file, offer.size, rejection) or reports_lost_name(rejection)
    }
  }

  // **A section that's called malformed is.**
  claim every file: List<u8> {
    if fails Rejection(rejection) and rejection is :bad_section(kind, _) and draft_holds(file) {
      any find_parts returned found { found.describes(file) and has_malformed(kind, found, file) }
    }
  }

  // **A bad file fails early.** Until every check has passed, only the header, the directories and
  // the descriptions are asked for.
  claim never uses Transfer.request_next except [
    Transfer.read_header,
    Transfer.read_parts,
    Transfer.collect,
  ]
  claim before Transfer.collect { last judge returned findings and findings.failure is none }

  claim never uses Transfer.read_parts except [find_parts, run_checks]

  // A resumed upload is asked for nothing until it has passed the checks again.
  claim before listener.Connection.send { draft.kept is none or Transfer.pass_checks called }
  claim before Transfer.pass_checks { last judge returned findings and findings.failure is none }

  // Nothing is saved for a later try until the checks have passed, and a later try isn't counted.
  claim before Draft.keeper { last judge returned findings and findings.failure is none }

  claim before state.record { draft.kept is none }
  claim before InPlace.is_name_published(looked_in, name) {
    looked_in.folders == folders and name == offer.name
  }

  whole = Span { start: 0, end: offer.size }
  var transfer = Transfer(whole, opened, folders, offer.name, draft.kept)
  found = find_parts(edit transfer, edit connection, offer.size)
  findings = judge(edit transfer, edit connection, found, state.current_history())

  if draft.kept is none { count_checks(folders, offer, findings) }
  if findings.failure is some(failure) { fail failure.rejection }

  transfer.pass_checks(draft.keeper(transfer.missing_spans()))
  prove transfer.is_of_size(offer.size)
  transfer.collect(edit connection, found, findings.evidence) catch e {
    prove last InForce.policy returned _
    prove every file: List<u8> {
      if draft_holds(file) { speaks_for(findings.evidence, found, file) }
    }

    if e is not Rejection(_) { transfer.save() }
    fail e
  }

  transfer.save()  // A shutdown can still come while the file is hashed.
  findings.evidence
}

// Checks aren't counted while the data folder is away, which doesn't stop a rejection. Nor are they
// if the name was lost before they finished, even during their last request.
fn count_checks(folders: Folders, offer: Offer, findings: Findings) {
  in_place = folders.confirm_in_place() catch Moved(_) { return }
  if not in_place.is_name_published(offer.name) { state.record(findings) }
}

// This and `run_checks` are functions of their own so that each proof has only one loop to follow.
fn find_parts(edit transfer: Transfer, edit connection: listener.Connection, size: Size) -> Layout {
  claim never uses state.current_history
  claim if succeeds { Transfer.request_next never failed }
  claim if succeeds { result.file_size == size }
  claim transfer.is_same_upload(old transfer)
  claim before listener.Connection.send { not old transfer.is_rejudging }
  claim before InPlace.is_name_published(looked_in, name) {
    looked_in.folders == old transfer.folders and name == old transfer.name
  }

  claim before Transfer.read_parts(_, _, parts) {
    every part in parts { part.kind is :directory }
  }

  claim every file: List<u8> {
    if succeeds and draft_holds(file) { result.describes(file) }
  }

  claim every file: List<u8> {
    if fails Rejection(rejection) and draft_holds(file) {
      has_fault(file, size, rejection) or reports_lost_name(rejection)
    }
  }

  // Those rest on the walk being given the draft's own bytes.
  claim every layout.read_level(parts, _) returned contents {
    every file: List<u8> {
      if draft_holds(file) { are_from(file, parts, contents) }
    }
  }

  claim every file: List<u8> {
    if fails Rejection(rejection)
        and not reports_lost_name(rejection)
        and layout.read_level failed _
        and draft_holds(file) {
      any layout.read_level(parts, _) failed _ { names_damage(rejection, parts, file) }
    }
  }

  header = transfer.read_header(edit connection)
  layout.walk(size, header, parts => transfer.read_parts(edit connection, parts))
}

// Runs the checks under the policy in force. If that has been replaced by the time they end, they
// run again, on the sections that are already in the draft and any others that they then need.
fn judge(
  edit transfer: Transfer,
  edit connection: listener.Connection,
  found: Layout,
  history: History,
) -> Findings {
  claim if succeeds { last run_checks returned findings and findings == result }
  claim if succeeds { last probe.run returned findings and findings == result }
  claim if succeeds { Transfer.request_next never failed }

  claim every file: List<u8> {
    if succeeds and draft_holds(file) {
      last InForce.policy returned policy
        and (result.failure is none) == meets_policy(policy.value, found, file)
    }
  }

  claim every file: List<u8> {
    if succeeds and result.failure is none and draft_holds(file) {
      speaks_for(result.evidence, found, file)
    }
  }

  claim every file: List<u8> {
    if fails Rejection(rejection) and draft_holds(file) {
      InForce.policy called
        and (names_damage(rejection, found.parts, file) or reports_lost_name(rejection))
    }
  }

  claim every file: List<u8> {
    if succeeds
        and result.failure is some(failure)
        and failure.rejection is :bad_section(kind, _)
        and draft_holds(file) {
      has_malformed(kind, found, file)
    }
  }

  claim transfer.is_same_upload(old transfer)
  claim before listener.Connection.send { not old transfer.is_rejudging }
  claim before InPlace.is_name_published(looked_in, name) {
    looked_in.folders == old transfer.folders and name == old transfer.name
  }

  loop {
    invariant Transfer.request_next never failed
    invariant transfer.is_same_upload(old transfer)

    policy = InForce.policy()
    findings = run_checks(edit transfer, edit connection, policy.value, found, history)
    if InForce.policy() == policy { return findings }
  }
}

fn run_checks(
  edit transfer: Transfer,
  edit connection: listener.Connection,
  policy: Policy,
  found: Layout,
  history: History,
) -> Findings {
  claim if succeeds { last probe.run returned findings and findings == result }
  claim if succeeds { Transfer.request_next never failed }

  claim every file: List<u8> {
    if succeeds and draft_holds(file) {
      (result.failure is none) == meets_policy(policy, found, file)
    }
  }

  claim every file: List<u8> {
    if succeeds and result.failure is none and draft_holds(file) {
      speaks_for(result.evidence, found, file)
    }
  }

  claim every file: List<u8> {
    if fails Rejection(rejection) and draft_holds(file) {
      names_damage(rejection, found.parts, file) or reports_lost_name(rejection)
    }
  }

  claim every file: List<u8> {
    if succeeds
        and result.failure is some(failure)
        and failure.rejection is :bad_section(kind, _)
        and draft_holds(file) {
      has_malformed(kind, found, file)
    }
  }

  claim transfer.is_same_upload(old transfer)
  claim before listener.Connection.send { not old transfer.is_rejudging }
  claim before InPlace.is_name_published(looked_in, name) {
    looked_in.folders == old transfer.folders and name == old transfer.name
  }

  // Nothing is fetched but the sections of the check whose turn it is.
  claim before Transfer.read_parts(_, _, parts) {
    last probe.most_revealing returned some(next) and every part in parts {
      next.needs.has(part.kind) and part.kind is not :pixels | :other
    }
  }

  // Those rest on the checks being given the draft's own bytes.
  claim every probe.read_section(part, _) returned bytes {
    every file: List<u8> {
      if draft_holds(file) { part.span.holds(file, bytes) }
    }
  }

  probe.run(policy, found, history, part => transfer.read_parts(edit connection, [part])[0])
}
