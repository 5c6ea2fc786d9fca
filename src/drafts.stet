// An upload's draft, which is put together in a private folder of its own.
import codec
import io
import tasks
import /share/protocol { Offer }
import ./folders { Folders }
import ./shelf { Uploads }

// While this exists, the upload is in progress. Dropping it removes its folder, whose name is never
// used again, so the same offer can begin afresh meanwhile.
pub unique type Draft { offer: Offer, id: Text, folder: Path } cleanup discard(offer, id, folder)

// Fails if the same offer is in progress. It makes nothing on the disk.
pub fn begin(folders: Folders, offer: Offer) -> Draft {
  id = codec.hex(Random.bytes(16))
  Uploads.begin(offer, id)
  Draft { offer, id, folder: "{folders.incoming}/{id}" }
}

// Makes the draft's folder, and returns the path for its file.
pub fn Draft.prepare(self) -> Path {
  io.make_private_folders(@folder, durable: false)
  "{@folder}/draft"
}

fn discard(offer: Offer, id: Text, folder: Path) {
  Uploads.end(offer, id)
  remove(folder)
}

fn remove(folder: Path) {
  tasks.uncanceled(forever, () => io.remove_tree(folder, durable: false)) catch e {
    Log.line("can't remove an unfinished upload: {e}")
  }
}
