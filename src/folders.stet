// Where files are kept. An upload is put together in DATA/incoming, or in DATA/kept if it has a
// digest. One rename moves it to DATA/published, so that folder never holds a part of a file.
import error
import io
import unix { FileInfo }
import /share/digest { digest_of, is_digest_of }
import /share/protocol { Name, Offer }
import ./rejection { Rejection }

// The name of a draft's folder. Anything else in `incoming` or `kept` is the operator's.
pub type DraftId = Text where it.size == 32 and it.bytes.all(c => c is '0'..='9' | 'a'..='f')

pub type Folders { pub readonly incoming: Path, pub readonly kept: Path, published: Path }

// Keeps any other server out of the data folder until the result is dropped.
pub fn lock(data: Path) -> io.Lock {
  io.lock("{data}/", 0s) catch io.Error { reason: :busy, .. } {
    fail error.failed("another server is using the data folder", :busy, :system)
  }
}

// Creates the folders, and removes the uploads that a crash left unfinished. Take the lock first,
// which keeps a second server from removing the uploads that this one has in progress.
pub fn open(data: Path) -> Folders {
  incoming: Path = "{data}/incoming"
  kept: Path = "{data}/kept"
  for folder in [incoming, kept] {
    if io.exists(folder) and io.stat(folder)?.kind != :folder {
      fail io.Error { path: folder.display(), reason: :not_folder }
    }
  }

  io.make_folders("{data}/published")

  // The operator's folder needn't be private, since each draft's own is.
  if not io.exists(incoming) { io.make_private_folders(incoming) }
  for id in draft_ids(incoming) { remove_draft(incoming, id, durable: false) }
  Folders { incoming, kept, published: "{data}/published" }
}

// The names in `parent` that a draft's folder could have.
pub fn draft_ids(parent: Path) -> List<DraftId> {
  io.list_names(parent).filter_map(name => DraftId.of(name))
}

pub fn draft_folder(parent: Path, id: DraftId) -> Path { "{parent}/{id}" }

// Removes a draft's folder, if it's there. A file or a link that has its name is left alone.
pub fn remove_draft(parent: Path, id: DraftId, durable: Bool) {
  claim never uses files except [files.read, io.remove_tree]
  claim before io.remove_tree(path) {
    path == draft_folder(parent, id)
      and last io.stat_no_follow(path) returned some(found)
      and found.kind is :folder
  }

  path = draft_folder(parent, id)
  if io.stat_no_follow(path)?.kind == :folder { io.remove_tree(path, durable) }
}

pub fn Folders.is_published(self, name: Name) -> Bool { io.exists("{@published}/{name}") }

// Whether the very file that's offered is published under its name, and safely on disk. Without a
// digest, there's no telling.
pub fn Folders.has_published(self, offer: Offer) -> Bool {
  claim if succeeds and result {
    any io.open(path) returned opened {
      (any is_as_offered(read, matched) returned true {
        read.name == opened.name and matched == offer
      })
        and io.sync(path) returned _
        and io.sync_parent(path) returned _
    }
  }

  if offer.digest is none { return false }
  path: Path = "{@published}/{offer.name}"
  if io.stat_no_follow(path)?.kind != :file or not is_as_offered(io.open(path), offer) {
    return false
  }

  // Whoever put it there may not have synced it yet, or may have been killed first.
  io.sync(path)
  io.sync_parent(path)
  true
}

// Whether the file has the offer's size and digest.
pub fn is_as_offered(file: io.File, offer: Offer) -> Bool {
  claim never uses files except [files.read]
  claim every contents: List<u8> {
    if succeeds and io.holds(file.name, contents) {
      result
        == (contents.size == offer.size
          and offer.digest is some(digest)
          and is_digest_of(digest, contents))
    }
  }

  file.size() == offer.size and digest_of(file) == offer.digest
}

// Nothing is reserved, so a client can't hold space that it never fills. If the system doesn't say
// how much is free, the writes will find out.
pub fn Folders.has_room_for(self, size: Size) -> Bool {
  :ok(space) = FileInfo.disk_space(@incoming) else return true
  space.total == 0 or size <= space.available
}

// Publishes the file, which is open at `draft`, durably.
pub fn Folders.publish(self, name: Name, draft: Path, take file: io.File) {
  // What's renamed is the draft that was synced, and its new name is synced too.
  claim before io.rename_new(from, _, is_durable) {
    is_durable
      and from == draft
      and any io.File.sync(synced) returned _ { synced.name == file.name }
  }

  claim if succeeds { io.rename_new returned _ }

  file.sync()
  file.close()

  // Another upload may have taken the name since this one began.
  io.rename_new(draft, "{@published}/{name}") catch io.Error { reason: :exists, .. } {
    fail Rejection.name_taken
  }
}
