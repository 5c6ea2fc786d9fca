// An upload's draft, which is put together in a private folder of its own, and may be kept there if
// the upload is cut off.
import codec
import io
import tasks
import /share/protocol { Offer }
import /share/span { Span }
import ./folders { Folders }
import ./progress { Keeper, Progress }
import ./shelf { Kept, Uploads }

// While this exists, the upload is in progress. Dropping it removes its folder, whose name is never
// used again, so the same offer can begin afresh meanwhile. `kept` is what's being resumed.
pub unique type Draft { offer: Offer, id: Text, folder: Path, pub readonly kept: Progress? = none }
  cleanup discard(offer, id, folder)

// Fails if the same offer is in progress. It changes nothing on the disk.
pub fn begin(folders: Folders, offer: Offer) -> Draft {
  new_id = codec.hex(Random.bytes(16))
  id = Uploads.begin(offer, new_id)
  parent = if offer.digest is none { folders.incoming } else { folders.kept }
  var draft = Draft { offer, id, folder: "{parent}/{id}" }
  if id != new_id { draft.kept = draft.saved_progress() }
  draft
}

pub fn Draft.missing_bytes(self) -> Size { @kept?.missing_bytes() else @offer.size }

// Returns the path for the draft's file, which only exists if it's being resumed.
pub fn Draft.prepare(self) -> Path {
  if @kept is none {
    remove_folder(@offer, @folder)  // What was kept in it couldn't be read.
    io.make_private_folders(@folder, durable: @offer.digest is not none)
  }

  progress.draft_path(@folder)
}

// For an upload that has passed its checks and lacks these bytes. Nothing is kept without a digest.
pub fn Draft.keeper(self, missing: List<Span>) -> Keeper? {
  if @offer.digest is none { none } else { Keeper(@folder, @offer, missing, @kept) }
}

// Ends the upload, and keeps whatever it has saved.
pub fn Draft.keep(take self) {
  saved = @saved_progress() else return
  Uploads.keep(Kept { offer: @offer, id: @id, last_byte_at: saved.last_byte_at })
  @cancel_cleanup()
}

fn Draft.saved_progress(self) -> Progress? {
  saved = try progress.load(@folder)
  if saved.offer == @offer { saved } else { none }
}

fn discard(offer: Offer, id: Text, folder: Path) {
  Uploads.end(offer, id)
  tasks.uncanceled(forever, () => remove_folder(offer, folder)) catch e {
    Log.line("can't remove an unfinished upload: {e}")
  }
}

// A power failure mustn't bring back a folder that the next start would keep.
fn remove_folder(offer: Offer, folder: Path) {
  if io.exists(folder) { io.remove_tree(folder, durable: offer.digest is not none) }
}
