// Which uploads with a digest are in progress.
must only panic explicitly

import /share/protocol { Offer }

pub shared port Uploads = Shelf { begin, end }

// An upload with the same name, size and digest is in progress.
pub data Busy {}

// Each upload has the id of its draft.
pub type Shelf { in_progress: Map<Offer, Text> = Map() }

pub fn Shelf.new() -> Shelf { Shelf {} }

fn Shelf.begin(edit self, offer: Offer, id: Text) fails Busy {
  if @in_progress.has(offer) { fail Busy {} }
  if offer.digest is not none { @in_progress[offer] = id }
}

// This is safe to repeat, even once the offer has been made again.
fn Shelf.end(edit self, offer: Offer, id: Text) {
  if @in_progress.get(offer) == id { _ = @in_progress.swap_remove(offer) }
}
