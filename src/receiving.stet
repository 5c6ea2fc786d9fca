// Reads a file from its client into a draft, and judges it on the way.
import io
import server/listener
import /share/protocol { Offer }
import /share/span { Span }
import ./drafts { Draft }
import ./evidence { Evidence }
import ./folders { Folders, InPlace, Moved }
import ./history { History }
import ./in_force { InForce }
import ./layout { Layout, are_from, has_fault, names_damage }
import ./policy { Policy }
import ./probe { Findings, has_malformed, meets_policy, speaks_for }
import ./rejection { Rejection }
import ./state
import ./transfer { Transfer, draft_holds, reports_lost_name }

// Whether the site takes a file that has these parts. No order of the checks comes into it.
spec fn is_acceptable(policy: Policy, found: Layout, file: [u8]) -> Bool {
  found.file_size <= policy.max_file_bytes
    and (every part in found.parts { part.is_intact(file) })
    and meets_policy(policy, found, file)
}

// Fills the draft: first the directories, then what the checks need, and only then the rest.
// Returns what the file's descriptions say.
pub fn receive(
  edit connection: listener.Connection,
  folders: Folders,
  offer: Offer,
  draft: Draft,
  opened: io.File,
) -> Evidence {
  // Only the answers to requests are written to the draft.
  claim never uses files except [files.read, Transfer.request_next, Transfer.save, state.record]

  claim if succeeds { Transfer.request_next never failed }
  claim if succeeds {
    last probe.run returned findings and findings.failure is none and Transfer.collect returned _
  }

  // **The verdict depends only on the file and the latest policy.** A file that gets through is
  // acceptable, and one whose parts were found is only rejected if it isn't, or has lost its name.
  claim every file: List<u8> {
    if succeeds and draft_holds(file) {
      last InForce.policy returned policy and any find_parts returned found {
        found.file_size == offer.size
          and found.describes(file)
          and is_acceptable(policy.value, found, file)
          and speaks_for(result, found, file)
      }
    }
  }

  claim every file: List<u8> {
    if fails Rejection(rejection) and draft_holds(file) {
      reports_lost_name(rejection)
        or find_parts never returned _
        or (last InForce.policy returned policy
          and every find_parts returned found { not is_acceptable(policy.value, found, file) })
    }
  }

  // Otherwise the rejection names a fault in its pointers, or a damaged directory.
  claim every file: List<u8> {
    if fails Rejection(rejection) and find_parts never returned _ and draft_holds(file) {
      has_fault(file, offer.size, rejection) or reports_lost_name(rejection)
    }
  }

  // **A section that's called malformed is.**
  claim every file: List<u8> {
    if fails Rejection(rejection) and rejection is :bad_section(kind, _) and draft_holds(file) {
      any find_parts returned found { found.describes(file) and has_malformed(kind, found, file) }
    }
  }

  // **A bad file fails early.** Until every check has passed, only the header, the directories and
  // the descriptions are asked for.
  claim never uses Transfer.request_next except [
    Transfer.read_header,
    Transfer.read_parts,
    Transfer.collect,
  ]
  claim before Transfer.collect { last judge returned findings and findings.failure is none }

  claim never uses Transfer.read_parts except [find_parts, run_checks]

  // A resumed upload is asked for nothing until it has passed the checks again.
  claim before listener.Connection.send { draft.kept is none or Transfer.pass_checks called }
  claim before Transfer.pass_checks { last judge returned findings and findings.failure is none }

  // Nothing is saved for a later try until the checks have passed, and a later try isn't counted.
  claim before Draft.keeper { last judge returned findings and findings.failure is none }

  claim before state.record { draft.kept is none }
  claim before InPlace.is_name_published(looked_in, name) {
    looked_in.folders == folders and name == offer.name
  }

  whole = Span { start: 0, end: offer.size }
  var transfer = Transfer(whole, opened, folders, offer.name, draft.kept)
  found = find_parts(edit transfer, edit connection, offer.size)
  findings = judge(edit transfer, edit connection, found, state.current_history())

  if draft.kept is none { count_checks(folders, offer, findings) }
  if findings.failure is some(failure) { fail failure.rejection }

  transfer.pass_checks(draft.keeper(transfer.missing_spans()))
  prove transfer.is_of_size(offer.size)
  transfer.collect(edit connection, found, findings.evidence) catch e {
    prove last InForce.policy returned _
    prove every file: List<u8> {
      if draft_holds(file) { speaks_for(findings.evidence, found, file) }
    }

    if e is not Rejection(_) { transfer.save() }
    fail e
  }

  transfer.save()  // A shutdown can still come while the file is hashed.
  findings.evidence
}

// Checks aren't counted while the data folder is away, which doesn't stop a rejection. Nor are they
// if the name was lost before they finished, even during their last request.
fn count_checks(folders: Folders, offer: Offer, findings: Findings) {
  in_place = folders.confirm_in_place() catch Moved(_) { return }
  if not in_place.is_name_published(offer.name) { state.record(findings) }
}

// This and `run_checks` are functions of their own so that each proof has only one loop to follow.
fn find_parts(edit transfer: Transfer, edit connection: listener.Connection, size: Size) -> Layout {
  claim never uses state.current_history
  claim if succeeds { Transfer.request_next never failed }
  claim if succeeds { result.file_size == size }
  claim transfer.is_same_upload(old transfer)
  claim before listener.Connection.send { not old transfer.is_rejudging }
  claim before InPlace.is_name_published(looked_in, name) {
    looked_in.folders == old transfer.folders and name == old transfer.name
  }

  claim before Transfer.read_parts(_, _, parts) {
    every part in parts { part.kind is :directory }
  }

  claim every file: List<u8> {
    if succeeds and draft_holds(file) { result.describes(file) }
  }

  claim every file: List<u8> {
    if fails Rejection(rejection) and draft_holds(file) {
      has_fault(file, size, rejection) or reports_lost_name(rejection)
    }
  }

  // Those rest on the walk being given the draft's own bytes.
  claim every layout.read_level(parts, _) returned contents {
    every file: List<u8> {
      if draft_holds(file) { are_from(file, parts, contents) }
    }
  }

  claim every file: List<u8> {
    if fails Rejection(rejection)
        and not reports_lost_name(rejection)
        and layout.read_level failed _
        and draft_holds(file) {
      any layout.read_level(parts, _) failed _ { names_damage(rejection, parts, file) }
    }
  }

  header = transfer.read_header(edit connection)
  layout.walk(size, header, parts => transfer.read_parts(edit connection, parts))
}

// Runs the checks under the policy in force. If that has been replaced by the time they end, they
// run again, on the sections that are already in the draft and any others that they then need.
fn judge(
  edit transfer: Transfer,
  edit connection: listener.Connection,
  found: Layout,
  history: History,
) -> Findings {
  claim if succeeds { last run_checks returned findings and findings == result }
  claim if succeeds { last probe.run returned findings and findings == result }
  claim if succeeds { Transfer.request_next never failed }

  claim every file: List<u8> {
    if succeeds and draft_holds(file) {
      last InForce.policy returned policy
        and (result.failure is none) == meets_policy(policy.value, found, file)
    }
  }

  claim every file: List<u8> {
    if succeeds and result.failure is none and draft_holds(file) {
      speaks_for(result.evidence, found, file)
    }
  }

  claim every file: List<u8> {
    if fails Rejection(rejection) and draft_holds(file) {
      InForce.policy called
        and (names_damage(rejection, found.parts, file) or reports_lost_name(rejection))
    }
  }

  claim every file: List<u8> {
    if succeeds
        and result.failure is some(failure)
        and failure.rejection is :bad_section(kind, _)
        and draft_holds(file) {
      has_malformed(kind, found, file)
    }
  }

  claim transfer.is_same_upload(old transfer)
  claim before listener.Connection.send { not old transfer.is_rejudging }
  claim before InPlace.is_name_published(looked_in, name) {
    looked_in.folders == old transfer.folders and name == old transfer.name
  }

  loop {
    invariant Transfer.request_next never failed
    invariant transfer.is_same_upload(old transfer)

    policy = InForce.policy()
    findings = run_checks(edit transfer, edit connection, policy.value, found, history)
    if InForce.policy() == policy { return findings }
  }
}

fn run_checks(
  edit transfer: Transfer,
  edit connection: listener.Connection,
  policy: Policy,
  found: Layout,
  history: History,
) -> Findings {
  claim if succeeds { last probe.run returned findings and findings == result }
  claim if succeeds { Transfer.request_next never failed }

  claim every file: List<u8> {
    if succeeds and draft_holds(file) {
      (result.failure is none) == meets_policy(policy, found, file)
    }
  }

  claim every file: List<u8> {
    if succeeds and result.failure is none and draft_holds(file) {
      speaks_for(result.evidence, found, file)
    }
  }

  claim every file: List<u8> {
    if fails Rejection(rejection) and draft_holds(file) {
      names_damage(rejection, found.parts, file) or reports_lost_name(rejection)
    }
  }

  claim every file: List<u8> {
    if succeeds
        and result.failure is some(failure)
        and failure.rejection is :bad_section(kind, _)
        and draft_holds(file) {
      has_malformed(kind, found, file)
    }
  }

  claim transfer.is_same_upload(old transfer)
  claim before listener.Connection.send { not old transfer.is_rejudging }
  claim before InPlace.is_name_published(looked_in, name) {
    looked_in.folders == old transfer.folders and name == old transfer.name
  }

  // Nothing is fetched but the sections of the check whose turn it is.
  claim before Transfer.read_parts(_, _, parts) {
    last probe.most_revealing returned some(next) and every part in parts {
      next.needs.has(part.kind) and part.kind is not :pixels | :other
    }
  }

  // Those rest on the checks being given the draft's own bytes.
  claim every probe.read_section(part, _) returned bytes {
    every file: List<u8> {
      if draft_holds(file) { part.span.holds(file, bytes) }
    }
  }

  probe.run(policy, found, history, part => transfer.read_parts(edit connection, [part])[0])
}
