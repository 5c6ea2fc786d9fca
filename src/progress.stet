// How far an upload has got. That's saved beside its draft, so that it can be resumed.
import bytes { Bytes }
import crc
import io
import tasks
import /share/protocol { Offer }
import /share/span { Span }
import ./folders { DraftId, Folders }
import ./missing { covers }

// This has room for a gap beside each of the parts that a file may have.
const max_saved_size = 1 << 20

// A crash may lose 64 MiB, which includes whatever arrives while this much is being saved.
const save_interval = 32 << 20

// The draft has every byte of the offered file but those in `missing`, which are in order.
pub data Progress is Bytes { offer: Offer, missing: List<Span>, last_byte_at: Moment }
  where every i in 1..missing.size { missing[i - 1].end <= missing[i].start }
    and every gap in missing { gap.end <= offer.size }

pub fn Progress.missing_bytes(self) -> Size { @missing.sum(gap => gap.size()) }

// Where the last byte that has arrived ends.
fn Progress.kept_end(self) -> Size {
  if @missing.last() is some(gap) and gap.end == @offer.size { gap.start } else { @offer.size }
}

// The checksum keeps damage from changing an upload's size or age, which could push out others.
fn Progress.encode(self) -> List<u8> {
  body = bytes.encode(self)
  concat([crc.crc32(0, body).be_bytes(), body])
}

fn decode(saved: [u8]) -> Progress? {
  if try saved.be32(0) != crc.crc32(0, saved[4..]) { return none }
  bytes.try_decode<Progress>(saved[4..])
}

pub fn draft_path(folder: Path) -> Path { "{folder}/draft" }

fn saved_path(folder: Path) -> Path { "{folder}/progress" }

// Syncs the draft first, so that nothing is called kept until it's on the disk. A shutdown waits.
fn Progress.save(self, folders: Folders, id: DraftId, draft: io.File) {
  claim before io.save {
    any io.File.sync(synced) returned _ { synced.name == draft.name }
  }

  claim before io.save {
    after io.File.sync returned _ { Folders.is_in_place returned true }
  }

  tasks.uncanceled(forever, () => {
    draft.sync()
    io.save(saved_path(folders.confirm_in_place().draft_folder(:kept, id)), @encode())
  })
}

// Returns none if nothing was saved for this draft, or it can't be used. The draft's own bytes
// aren't looked at.
pub fn load(folders: Folders, id: DraftId) -> Progress? {
  tasks.uncanceled(forever, () => read(folders, id)) catch _ { none }
}

fn read(folders: Folders, id: DraftId) -> Progress? {
  folder = folders.confirm_in_place().draft_folder(:kept, id)

  // Reading a pipe would never end, and neither a link nor what it leads to may be published.
  if io.stat_no_follow(folder)?.kind != :folder { return none }
  for path in [saved_path(folder), draft_path(folder)] {
    if io.stat_no_follow(path)?.kind != :file { return none }
  }

  saved = try decode(io.read(saved_path(folder), max_saved_size))
  size = io.open_to_write(draft_path(folder), create: false).size()
  if saved.kept_end() <= size <= saved.offer.size { saved } else { none }
}

// Follows an upload that has passed its checks, and so is collected from front to back. It has all
// of the file but the bytes of `start.missing` from `arrived_to` on.
pub type Keeper {
  folders: Folders,
  id: DraftId,
  start: Progress,
  arrived_to: Size = 0,
  last_byte_at: Moment,
  unsaved_bytes: Size,
}

// `saved` is what the upload was resumed from, if it was.
pub fn Keeper.new(
  folders: Folders,
  id: DraftId,
  offer: Offer,
  missing: List<Span>,
  saved: Progress?,
) -> Keeper {
  start = Progress { offer, missing, last_byte_at: saved?.last_byte_at else Clock.now() }
  unsaved_bytes = if saved is none { offer.size - start.missing_bytes() } else { 0 }
  Keeper { folders, id, start, last_byte_at: start.last_byte_at, unsaved_bytes }
}

// Call this once the chunk has been written to the draft.
pub fn Keeper.add(edit self, chunk: Span, draft: io.File) {
  @arrived_to = chunk.end
  @last_byte_at = Clock.now()
  @unsaved_bytes += chunk.size()
  if @unsaved_bytes >= save_interval { @save(draft) }
}

pub fn Keeper.save(edit self, draft: io.File) {
  claim never uses files except [io.File.sync, Folders.is_in_place, io.save]

  if @unsaved_bytes == 0 { return }
  missing = from_offset(@start.missing, @arrived_to)

  // allow(slow-guard): it goes through the gaps once for each save, which writes them all.
  Progress { offer: @start.offer, missing, last_byte_at: @last_byte_at }.save(@folders, @id, draft)
  @unsaved_bytes = 0
}

// Returns the gaps without their bytes before `offset`.
fn from_offset(gaps: [Span], offset: Size) -> List<Span> {
  claim every byte: Int {
    covers(result, byte) == (covers(gaps, byte) and byte >= offset)
  }

  gaps.filter(gap => gap.end > offset).map(gap => Span { ..gap, start: max(gap.start, offset) })
}
