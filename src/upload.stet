// How an upload begins and ends: which offers are refused, when the file is published, and what
// becomes of its draft if it isn't. receiving.stet does the work in between.
import io
import server/listener
import /share/plate
import /share/protocol { Offer }
import ./drafts { Draft }
import ./folders { Folders, InPlace, Moved, is_as_offered }
import ./in_force { InForce }
import ./missing { Missing }
import ./receiving { receive }
import ./rejection { Rejection }
import ./transfer { Stale, Transfer }

// The disk can't hold the file just now, which is no fault of the file's.
pub data NoRoom {}

// Returns once the file is published, by this upload or another, or fails with the reason that it
// can't be.
pub fn run(edit connection: listener.Connection, folders: Folders, offer: Offer) {
  claim never uses network except [attempt]
  claim before attempt(_, _, attempted) { attempt never called and attempted == offer }
  claim if succeeds {
    attempt returned _
      or any Folders.verify_and_sync_published(_, found) returned true { found == offer }
  }

  // However it ends, it may have published its name, or have found it published.
  attempt(edit connection, folders, offer) catch e {
    drafts.remove_superseded(folders, offer.name)
    if e is Rejection(:name_taken) and folders.verify_and_sync_published(offer) { return }
    fail e
  }

  drafts.remove_superseded(folders, offer.name)
}

// Publishes the file, or else decides whether its draft is kept.
fn attempt(edit connection: listener.Connection, folders: Folders, offer: Offer) {
  claim never uses network except [publish]
  claim before publish(_, used_folders, used_offer, _) {
    publish never called and used_folders == folders and used_offer == offer
  }

  claim if succeeds { publish returned _ }

  // **What was kept never gets a file rejected.** Neither of these turns on the file's bytes.
  claim if fails Rejection(rejection) {
    rejection is :name_taken | :too_large(_, _)
      or every drafts.begin returned begun { begun.kept is none }
  }

  // An offer is refused at once if it has nowhere to go, or the data folder has been moved. That
  // comes before the draft is begun, so that what's kept for it outlasts the refusal.
  folders.confirm_in_place().make_published_folder() catch e {
    refuse_if_short_or_large(offer)
    fail e
  }

  draft = drafts.begin(folders, offer)
  publish(edit connection, folders, offer, draft) catch e {
    match e {
      Rejection(:name_taken | :too_large(_, _)) | Stale(_) | Moved(_) => {}
      Rejection(_) => if draft.kept is not none { fail Stale {} }
      NoRoom(_) => draft.keep()
      listener.EndReason(reason) => if reason is :closed | :aborted | :idle | :draining {
        draft.keep()
      }
      // That's a shutdown.
      io.Error(error) => if error.reason is :canceled { draft.keep() }
    }

    fail e
  }
}

fn refuse_if_short_or_large(offer: Offer) {
  if offer.size < plate.header_size { fail Rejection.not_a_plate }
  in_force.enforce_max_file_bytes(InForce.policy().value, offer.size)
}

// Publishes the file, or fails with the reason that it can't.
fn publish(edit connection: listener.Connection, folders: Folders, offer: Offer, draft: Draft) {
  // **No byte is asked for twice.** An upload has one `Missing`, which begins as the whole file or
  // as what wasn't kept, and it has no other way to ask for anything.
  claim before Missing.new(gaps) {
    Missing.new never called and match draft.kept {
      some(kept) => gaps == kept.missing
      none => gaps is [file] and file.start == 0 and file.end == offer.size
    }
  }

  claim never uses network except [Transfer.request_next]
  claim never uses Missing.next_request except [Transfer.request_next]

  // The name that each request looks for is the one that was offered.
  claim before InPlace.is_name_published(looked_in, name) {
    looked_in.folders == folders and name == offer.name
  }

  // The file is published only if `receive` has taken it.
  claim before io.rename_new {
    any receive(_, used_folders, used_offer, _, _) returned _ {
      used_folders == folders and used_offer == offer
    }
  }

  // **A published file passes the policy in force,** which is looked up once more after all of it
  // has arrived and been hashed. The hold lasts until the rename is over.
  claim before io.rename_new {
    last receive returned image and in_force.is_taken(offer.size, image)
  }

  claim before io.rename_new { in_force.approve returned _ and InForce.release never called }
  claim before is_as_offered { in_force.approve never called }
  claim before receive { in_force.approve never called }

  claim if succeeds { io.rename_new returned _ }

  // It opens one draft, so the one that's filled and checked is the one that's renamed.
  claim before io.open_to_write { io.open_to_write never called }
  claim before Transfer.new(_, filled) {
    any io.open_to_write returned opened { opened.name == filled.name }
  }

  claim before Folders.publish(_, _, renamed, synced) {
    any io.open_to_write(path, _, _) returned opened {
      path == renamed and opened.name == synced.name
    }
  }

  // **A published file has the digest that was offered.** It's hashed once it has all arrived.
  claim before Folders.publish(_, _, _, renamed) {
    offer.digest is none or any is_as_offered(hashed, matched) returned true {
      hashed.name == renamed.name and matched == offer
    }
  }

  claim before receive { is_as_offered never called }

  refuse_if_short_or_large(offer)
  in_place = folders.confirm_in_place()
  if in_place.is_name_published(offer.name) { fail Rejection.name_taken }
  if not in_place.has_disk_space_for(draft.missing_bytes()) { fail NoRoom {} }

  path = draft.prepare()
  file = io.open_to_write(path, durable: false)
  image = receive(edit connection, folders, offer, draft, file)
  if offer.digest is not none and not is_as_offered(file, offer) { fail Rejection.wrong_digest }
  _hold = in_force.approve(offer.size, image)
  folders.publish(offer.name, path, file)
}
