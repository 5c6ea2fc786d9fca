// Where files are kept. An upload is put together in DATA/incoming, or in DATA/kept if it has a
// digest. One rename moves it to DATA/published, so that folder never holds a part of a file.
import error
import file_details
import io
import tasks
import unix { FileInfo }
import /share/digest { digest_of, is_digest_of }
import /share/protocol { Name, Offer }
import ./rejection { Rejection }

// The name of a draft's folder. Anything else in `incoming` or `kept` is the operator's.
pub type DraftId = Text where it.size == 32 and it.bytes.all(c => c is '0'..='9' | 'a'..='f')

// The folder that a draft's own is in.
pub type Area = incoming | kept

// `device` and `inode` are those of the data folder that was locked. Its name can come to lead to
// another, so it has no paths of its own. They all come from `confirm_in_place`.
pub type Folders { data: Path, device: Int, inode: Int }

// The data folder, just after it was seen to be in place. It can be moved during any wait, so
// confirm it again after each. The methods of `Folders` that wait do that themselves.
pub type InPlace { pub readonly folders: read Folders }

// The data folder's name doesn't lead to the folder that the server started on.
pub data Moved {}

pub Moved is Shown {
  fn text(self) -> LogLine { "the data folder has been moved or replaced" }
}

// Keeps any other server out of the data folder until the result is dropped.
pub fn lock(data: Path) -> io.Lock {
  io.lock("{data}/", 0s) catch io.Error { reason: :busy, .. } {
    fail error.failed("another server is using the data folder", :busy, :system)
  }
}

// Creates the folders, and removes the uploads that a crash left unfinished. The lock keeps a
// second server from removing the uploads that this one has in progress. It also holds the data
// folder open, so that no new one can be given its inode.
pub fn open(data: Path, held: io.Lock) -> Folders {
  locked = file_details.metadata_of(held.file)
  folders = Folders { data, device: locked.device, inode: locked.inode }
  for area in Area.all {
    path = folders.confirm_in_place().area(area)
    if io.exists(path) and io.stat(path)?.kind != :folder {
      fail io.Error { path: path.display(), reason: :not_folder }
    }
  }

  io.make_folders(folders.confirm_in_place().published())

  // The operator's folder needn't be private, since each draft's own is.
  incoming = folders.confirm_in_place().area(:incoming)
  if not io.exists(incoming) { io.make_private_folders(incoming) }
  for id in folders.confirm_in_place().draft_ids(:incoming) {
    folders.remove_draft(:incoming, id, durable: false)
  }

  folders
}

pub fn Folders.is_in_place(self) -> Bool {
  claim if succeeds and result {
    last io.stat(path) returned some(found)
      and path == @data
      and found.device == @device
      and found.inode == @inode
  }

  io.stat(@data) is some(found) and found.device == @device and found.inode == @inode
}

// This is the only place that fails with `Moved`.
pub fn Folders.confirm_in_place(self) -> InPlace {
  if not @is_in_place() { fail Moved {} }
  InPlace { folders: self }
}

fn InPlace.published(self) -> Path { "{@folders.data}/published" }

fn InPlace.area(self, area: Area) -> Path { "{@folders.data}/{area.name}" }

pub fn InPlace.draft_folder(self, area: Area, id: DraftId) -> Path { "{@area(area)}/{id}" }

// Makes a draft's folder, in place of any that's there.
pub fn Folders.make_draft(self, area: Area, id: DraftId) {
  @remove_draft(area, id, durable: false)

  // With `durable`, this would wait for the disk first, and the data folder could be swapped then.
  io.make_private_folders(@confirm_in_place().draft_folder(area, id), durable: false)
  if area is :kept {
    io.sync_parent(@confirm_in_place().area(area))
    io.sync_parent(@confirm_in_place().draft_folder(area, id))
  }
}

// The names there that a draft's folder could have.
pub fn InPlace.draft_ids(self, area: Area) -> List<DraftId> {
  io.list_names(@area(area)).filter_map(name => DraftId.of(name))
}

// Removes a draft's folder, if it's there. A file or a link that has its name is left alone.
pub fn Folders.remove_draft(self, area: Area, id: DraftId, durable: Bool) {
  claim never uses files except [files.read, io.remove_tree]
  claim before io.remove_tree(path) {
    last Folders.confirm_in_place(self) returned in_place
      and path == in_place.draft_folder(area, id)
      and last io.stat_no_follow(path) returned some(found)
      and found.kind is :folder
  }

  path = @confirm_in_place().draft_folder(area, id)
  if io.stat_no_follow(path)?.kind == :folder { io.remove_tree(path, durable) }
}

// The operator may have archived that folder. This doesn't wait for the disk, so call
// `sync_published_folder` before a file in it is confirmed.
pub fn InPlace.make_published_folder(self) { io.make_folders(@published(), durable: false) }

// Makes that folder's own name durable, whoever made it. A shutdown waits.
fn Folders.sync_published_folder(self) {
  tasks.uncanceled(forever, () => io.sync_parent(@confirm_in_place().published()))
}

pub fn InPlace.is_name_published(self, name: Name) -> Bool { io.exists("{@published()}/{name}") }

// This is for superseded.stet, which may have thousands of names. It opens the folder just once,
// which makes it several times as fast as `is_name_published` for each.
pub fn InPlace.published_among(self, names: [Name]) -> Set<Name> {
  folder = io.Folder.open_to_read(@published())
  Set.of(names.filter(name => folder.exists(name)))
}

// Whether the very file that's offered is published under its name, and safely on disk. Without a
// digest, there's no telling.
pub fn Folders.verify_and_sync_published(self, offer: Offer) -> Bool {
  claim if succeeds and result {
    any io.open(path) returned opened {
      (any is_as_offered(read, matched) returned true {
        read.name == opened.name and matched == offer
      })
        and io.sync(path) returned _
        and io.sync_parent(path) returned _
    }
  }

  if offer.digest is none { return false }
  path: Path = "{@confirm_in_place().published()}/{offer.name}"
  if io.stat_no_follow(path)?.kind != :file or not is_as_offered(io.open(path), offer) {
    return false
  }

  // Whoever put it there may not have synced it yet, or may have been killed first.
  io.sync(path)
  io.sync_parent(path)
  @sync_published_folder()
  true
}

// Whether the file has the offer's size and digest.
pub fn is_as_offered(file: io.File, offer: Offer) -> Bool {
  claim never uses files except [files.read]
  claim every contents: List<u8> {
    if succeeds and io.holds(file.name, contents) {
      result
        == (contents.size == offer.size
          and offer.digest is some(digest)
          and is_digest_of(digest, contents))
    }
  }

  file.size() == offer.size and digest_of(file) == offer.digest
}

// Nothing is reserved, so a client can't hold space that it never fills. If the system doesn't say
// how much is free, the writes will find out.
pub fn InPlace.has_disk_space_for(self, size: Size) -> Bool {
  :ok(space) = FileInfo.disk_space(@area(:incoming)) else return true
  space.total == 0 or size <= space.available
}

// Publishes the file, which is open at `draft`, durably.
pub fn Folders.publish(self, name: Name, draft: Path, take file: io.File) {
  // What's renamed is the draft that was synced, and its new name is synced too.
  claim before io.rename_new(from, _, is_durable) {
    is_durable
      and from == draft
      and any io.File.sync(synced) returned _ { synced.name == file.name }
  }

  claim if succeeds { io.rename_new returned _ }

  claim before io.rename_new {
    after io.File.sync returned _ { Folders.is_in_place returned true }
  }

  file.sync()
  file.close()
  @confirm_in_place().make_published_folder()

  // Another upload may have taken the name since this one began.
  path: Path = "{@confirm_in_place().published()}/{name}"
  io.rename_new(draft, path) catch io.Error { reason: :exists, .. } { fail Rejection.name_taken }

  @sync_published_folder()
}
