// An upload is superseded once its name has been published, by any upload or by the operator. It
// can't be published then, so nothing is kept for it. Only this module looks for such uploads, and
// nothing here waits, so no upload publishes a name between the look and the caller's next step.
import /share/protocol { Name }
import ./folders { DraftId, Folders, InPlace }
import ./shelf { Uploads }

// For an upload that isn't on the shelf yet.
pub fn is_superseded(folders: Folders, name: Name) -> Bool {
  claim InPlace.published_among called or Folders.confirm_in_place failed _
  claim before InPlace.published_among(looked_in, names) {
    looked_in.folders == folders and names.has(name)
  }

  claim result == any InPlace.published_among returned published { published.has(name) }

  find_published(folders, [name]).has(name)
}

// For the uploads on the shelf, or just those with this name. It stops keeping the superseded ones,
// and the caller removes them from the disk.
pub fn take_from_shelf(folders: Folders, only_name: Name? = none) -> List<DraftId> {
  names = Uploads.names(only_name)
  if names.is_empty() { return [] }
  Uploads.take_named(find_published(folders, names))
}

// If the disk can't say, the bytes stay until they expire. A resume looks for its name again.
fn find_published(folders: Folders, names: [Name]) -> Set<Name> {
  as_cleanup(() => folders.confirm_in_place().published_among(names)) catch _ { Set() }
}
