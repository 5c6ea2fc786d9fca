// How an upload begins and ends: which offers are refused, when the file is published, and what
// becomes of its draft if it isn't. receiving.stet does the work in between.
import io
import server/listener
import /share/plate
import /share/protocol { Offer }
import ./drafts { Draft }
import ./folders { Folders, InPlace, Moved, is_as_offered }
import ./in_force { InForce }
import ./missing { Missing }
import ./receiving { receive }
import ./rejection { Rejection }
import ./transfer { Stale, Transfer }

// The disk can't hold the file just now, which is no fault of the file's.
pub data NoRoom {}

// Returns once the file is published, by this upload or another, or fails with the reason that it
// can't be.
pub fn ensure_published(edit connection: listener.Connection, folders: Folders, offer: Offer) {
  claim never uses network except [attempt]
  claim before attempt(_, _, attempted) { attempt never called and attempted == offer }
  claim if succeeds {
    attempt returned _
      or any Folders.verify_and_sync_published(_, found) returned true { found == offer }
  }

  // However it ends, it may have published its name, or have found it published.
  attempt(edit connection, folders, offer) catch e {
    drafts.remove_superseded(folders, offer.name)
    if e is Rejection(:name_taken) and folders.verify_and_sync_published(offer) { return }
    fail e
  }

  drafts.remove_superseded(folders, offer.name)
}

// Makes one try at the offer, and if that fails, decides whether its draft is kept for the next.
fn attempt(edit connection: listener.Connection, folders: Folders, offer: Offer) {
  claim never uses network except [receive_and_publish]
  claim before receive_and_publish(_, used_folders, used_offer, _) {
    receive_and_publish never called and used_folders == folders and used_offer == offer
  }

  claim if succeeds { receive_and_publish returned _ }

  // The name that's looked for, at the offer and before each request, is the one that was offered.
  claim before InPlace.is_name_published(looked_in, name) {
    looked_in.folders == folders and name == offer.name
  }

  // **What was kept never gets a file rejected.** Neither of these turns on the file's bytes.
  claim if fails Rejection(rejection) {
    rejection is :name_taken | :too_large(_, _)
      or every drafts.begin returned begun { begun.kept is none }
  }

  draft = begin_draft(folders, offer)
  {
    admit(folders, offer, draft)
    receive_and_publish(edit connection, folders, offer, draft)
  } catch e {
    // A draft that isn't kept is removed as it's dropped.
    match e {
      // No later try could be published, whatever its bytes are.
      Rejection(:name_taken | :too_large(_, _)) => {}
      // Its bytes are refused. If some had been kept, they may be a liar's or have rotted, so the
      // client gets a fresh try and not a verdict.
      Rejection(_) => if draft.kept is not none { fail Stale {} }
      // What was kept can't be used, and the next try has to start without it.
      Stale(_) => {}
      // The draft is out of reach, so it stays in the old folder for a later start to deal with.
      Moved(_) => {}
      // Nothing was written, and there may be room later.
      NoRoom(_) => draft.keep()
      // It was only cut off, by a hang-up, a timeout or a shutdown. One that the listener ended for
      // any other reason, such as a limit, could end that way again.
      listener.EndReason(reason) => if reason is :closed | :aborted | :idle | :draining {
        draft.keep()
      }
      // A canceled call is a shutdown too. After any other failure the draft can't be trusted.
      io.Error(error) => if error.reason is :canceled { draft.keep() }
    }

    fail e
  }
}

// An offer hears the first refusal that applies, in the order of `begin_draft` and then `admit`:
// - If there's somewhere to publish it, that's `busy`, its size, `name-taken` and `no-room`.
// - If there isn't, that's its size and then `storage`. No draft is begun then, so what's kept for
//   the offer outlasts the refusal.
fn begin_draft(folders: Folders, offer: Offer) -> Draft {
  match (prepare_storage(folders), size_fault(offer)) {
    (:ready, _) => drafts.begin(folders, offer)
    (_, some(rejection)) => fail rejection
    (:moved, none) => fail Moved {}
    (:failed(error), none) => fail error
  }
}

fn admit(folders: Folders, offer: Offer, draft: Draft) {
  if size_fault(offer) is some(rejection) { fail rejection }
  in_place = folders.confirm_in_place()
  if in_place.is_name_published(offer.name) { fail Rejection.name_taken }
  if not in_place.has_disk_space_for(draft.missing_bytes()) { fail NoRoom {} }
}

// Whether there's somewhere to publish a file.
type Storage = ready | moved | failed(io.Error)

fn prepare_storage(folders: Folders) -> Storage {
  folders.confirm_in_place().make_published_folder() catch e {
    return match e {
      Moved(_) => :moved
      io.Error(error) => :failed(error)
    }
  }

  :ready
}

// The rejection for a file that's too short to be a plate, or too large for the policy in force.
fn size_fault(offer: Offer) -> Rejection? {
  if offer.size < plate.header_size { return :not_a_plate }
  in_force.enforce_max_file_bytes(InForce.policy().value, offer.size) catch rejection {
    return rejection
  }

  none
}

// Fills the draft, judges it a last time and gives it its public name.
fn receive_and_publish(
  edit connection: listener.Connection,
  folders: Folders,
  offer: Offer,
  draft: Draft,
) {
  // **No byte is asked for twice.** An upload has one `Missing`, which begins as the whole file or
  // as what wasn't kept, and it has no other way to ask for anything.
  claim before Missing.new(gaps) {
    Missing.new never called and match draft.kept {
      some(kept) => gaps == kept.missing
      none => gaps is [file] and file.start == 0 and file.end == offer.size
    }
  }

  claim never uses network except [Transfer.request_next]
  claim never uses Missing.next_request except [Transfer.request_next]

  // The file is published only if `receive` has taken it.
  claim before io.rename_new {
    any receive(_, used_folders, used_offer, _, _) returned _ {
      used_folders == folders and used_offer == offer
    }
  }

  // **A published file passes the policy in force,** which is looked up once more after all of it
  // has arrived and been hashed. The hold lasts until the rename is over.
  claim before io.rename_new {
    last receive returned image and in_force.is_taken(offer.size, image)
  }

  claim before io.rename_new { in_force.approve returned _ and InForce.release never called }
  claim before is_as_offered { in_force.approve never called }
  claim before receive { in_force.approve never called }

  claim if succeeds { io.rename_new returned _ }

  // It opens one draft, so the one that's filled and checked is the one that's renamed.
  claim before io.open_to_write { io.open_to_write never called }
  claim before Transfer.new(_, filled) {
    any io.open_to_write returned opened { opened.name == filled.name }
  }

  claim before Folders.publish(_, _, renamed, synced) {
    any io.open_to_write(path, _, _) returned opened {
      path == renamed and opened.name == synced.name
    }
  }

  // **A published file has the digest that was offered.** It's hashed once it has all arrived.
  claim before Folders.publish(_, _, _, renamed) {
    offer.digest is none or any is_as_offered(hashed, matched) returned true {
      hashed.name == renamed.name and matched == offer
    }
  }

  claim before receive { is_as_offered never called }

  path = draft.prepare()
  file = io.open_to_write(path, durable: false)
  image = receive(edit connection, folders, offer, draft, file)
  if offer.digest is not none and not is_as_offered(file, offer) { fail Rejection.wrong_digest }
  _hold = in_force.approve(offer.size, image)
  folders.publish(offer.name, path, file)
}
