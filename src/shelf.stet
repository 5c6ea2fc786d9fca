// Which uploads with a digest are in progress, and which have been cut off and are kept.
must only panic explicitly

import /share/protocol { Name, Offer }

pub shared port Uploads = Shelf { begin, end, keep, has_named, take_named }

// An upload with the same name, size and digest is in progress.
pub data Busy {}

// `id` names the draft's folder.
pub data Kept { offer: Offer, id: Text, last_byte_at: Moment }

// An upload in progress has the id of its draft, and isn't in `kept`.
pub type Shelf { in_progress: Map<Offer, Text> = Map(), kept: List<Kept> = [] }

pub fn Shelf.new(kept: List<Kept>) -> Shelf { Shelf { kept } }

// Returns the id of the draft that was kept for this offer, or else `new_id`.
fn Shelf.begin(edit self, offer: Offer, new_id: Text) -> Text fails Busy {
  if offer.digest is none { return new_id }
  if @in_progress.has(offer) { fail Busy {} }

  index = @kept.find_last_where(upload => upload.offer == offer)
  id = if index is some(found) { @kept.remove(found).id } else { new_id }
  @in_progress[offer] = id
  id
}

// This is safe to repeat, even once the offer has been made again.
fn Shelf.end(edit self, offer: Offer, id: Text) {
  if @in_progress.get(offer) == id { _ = @in_progress.swap_remove(offer) }
}

// Ends an upload whose draft stays on the disk.
fn Shelf.keep(edit self, upload: Kept) {
  @end(upload.offer, upload.id)
  @kept.push(upload)
}

fn Shelf.has_named(self, name: Name) -> Bool { @kept.any(upload => upload.offer.name == name) }

// Returns the kept uploads that have this name, whose folders the caller has to remove.
fn Shelf.take_named(edit self, name: Name) -> List<Kept> {
  named = @kept.filter(upload => upload.offer.name == name)
  @kept.retain(upload => upload.offer.name != name)
  named
}
