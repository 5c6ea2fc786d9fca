// An upload's draft, which is put together in a private folder of its own, and may be kept there if
// the upload is cut off.
import codec
import io
import tasks
import /share/protocol { Name, Offer }
import /share/span { Span }
import ./folders { Area, DraftId, Folders }
import ./policy { Policy }
import ./progress { Keeper, Progress }
import ./shelf { Kept, Uploads }
import ./superseded { is_superseded }

// While this exists, the upload is in progress. Dropping it removes its folder, whose name is never
// used again, so the same offer can begin afresh meanwhile. `kept` is what's being resumed.
pub unique type Draft {
  folders: Folders,
  offer: Offer,
  id: DraftId,
  pub readonly kept: Progress? = none,
} cleanup discard(folders, offer, id)

// Fails if the same offer is in progress. It changes nothing on the disk.
pub fn begin(folders: Folders, offer: Offer) -> Draft {
  new_id: DraftId = codec.hex(Random.bytes(16))
  id = Uploads.begin(offer, new_id, Clock.now())
  var draft = Draft { folders, offer, id }
  if id != new_id { draft.kept = draft.saved_progress() }
  draft
}

fn area_for(offer: Offer) -> Area {
  if offer.digest is none { :incoming } else { :kept }
}

pub fn Draft.missing_bytes(self) -> Size { @kept?.missing_bytes() else @offer.size }

// Returns the path for the draft's file, which only exists if it's being resumed.
pub fn Draft.prepare(self) -> Path {
  area = area_for(@offer)

  // The folder may already be there, with kept bytes that couldn't be read.
  if @kept is none { @folders.make_draft(area, @id) }
  progress.draft_path(@folders.confirm_in_place().draft_folder(area, @id))
}

// For an upload that has passed its checks and lacks these bytes. Nothing is kept without a digest.
pub fn Draft.keeper(self, missing: List<Span>) -> Keeper? {
  if @offer.digest is none { none } else { Keeper(@folders, @id, @offer, missing, @kept) }
}

// Ends the upload, and keeps whatever it has saved, as far as the limits allow and unless its name
// has been published.
pub fn Draft.keep(take self) {
  claim before Uploads.keep(upload, _) { is_superseded(_, upload.offer.name) returned false }

  saved = @saved_progress() else return

  // There's no wait from here until it's on the shelf, so no upload publishes a name meanwhile.
  if is_superseded(@folders, @offer.name) { return }
  given_up = shelve(@folders, Kept { offer: @offer, id: @id, last_byte_at: saved.last_byte_at })
  folders = @folders
  @cancel_cleanup()
  remove_kept(folders, given_up)
}

// Returns the uploads that go to make room, which may include this one. Superseded ones go first,
// but finding them takes a look for every kept name, so that's only done if the room is needed.
fn shelve(folders: Folders, upload: Kept) -> List<DraftId> {
  fits = Uploads.fits_max_kept_bytes(upload.offer.size)
  given_up = if fits { [] } else { superseded.take_from_shelf(folders) }
  given_up + Uploads.keep(upload, Clock.now())
}

fn Draft.saved_progress(self) -> Progress? {
  saved = try progress.load(@folders, @id)
  if saved.offer == @offer { saved } else { none }
}

// Finds what was kept when the server last ran, and removes the drafts that can't be read. Take
// the data folder's lock first. It can't fail, so no damage there keeps the server from starting.
pub fn find_kept(folders: Folders) -> List<Kept> {
  ids = folders.confirm_in_place().draft_ids(:kept) catch e {
    if e is not io.Error { reason: :missing, .. } { Log.line("can't look for kept uploads: {e}") }
    return []
  }

  var found = List<Kept>()
  for id in ids {
    if progress.load(folders, id) is some(saved) {
      found.push(Kept { offer: saved.offer, id, last_byte_at: saved.last_byte_at })
    } else {
      remove_or_log(folders, :kept, id)
    }
  }

  found
}

// Removes what has expired or doesn't fit.
pub fn trim(folders: Folders) {
  // The shelf forgets what it gives up, so that's left for later unless the data folder is known to
  // be in place. If the disk can't even say, a removal would fail too.
  _ = folders.confirm_in_place() catch _ { return }
  remove_kept(folders, Uploads.trim(Clock.now()))
}

// The limits change before this first waits. What they rule out is then removed, and superseded
// uploads take up no room under them.
pub fn set_limits(folders: Folders, policy: Frozen<Policy>) {
  given_up = superseded.take_from_shelf(folders)
  remove_kept(folders, given_up + Uploads.set_limits(policy, Clock.now()))
}

pub fn trim_until_canceled(folders: Folders) {
  while tasks.sleep(5s) is :woke { trim(folders) }
}

// Removes the superseded uploads, or just those with this name.
pub fn remove_superseded(folders: Folders, only_name: Name? = none) {
  remove_kept(folders, superseded.take_from_shelf(folders, only_name))
}

// The last removal syncs the folder for them all.
fn remove_kept(folders: Folders, ids: [DraftId]) {
  for index, id in ids {
    remove_or_log(folders, :kept, id, durable: index == ids.size - 1)
  }
}

fn discard(folders: Folders, offer: Offer, id: DraftId) {
  Uploads.end(offer, id)
  remove_or_log(folders, area_for(offer), id, durable: offer.digest is not none)
}

// Unless that's `durable`, a power failure could bring back a folder for the next start to keep.
fn remove_or_log(folders: Folders, area: Area, id: DraftId, durable: Bool = true) {
  tasks.uncanceled(forever, () => folders.remove_draft(area, id, durable)) catch e {
    Log.line("can't remove an unfinished upload: {e}")
  }
}
