// Which uploads with a digest are in progress, and which have been cut off and are kept. A method
// that stops keeping some returns their ids, and its caller removes them from the disk.
must only panic explicitly

import /share/protocol { Name, Offer }
import ./folders { DraftId }
import ./policy { Policy }

pub shared port Uploads = Shelf {
  begin,
  end,
  keep,
  trim,
  set_limits,
  fits_max_kept_bytes,
  names,
  take_named,
}

// An upload with the same name, size and digest is in progress.
pub data Busy {}

// `id` names the draft's folder.
pub data Kept { offer: Offer, id: DraftId, last_byte_at: Moment }

data Limits { time: Duration, bytes: Size }

fn Limits.new(policy: Policy) -> Limits {
  Limits { time: Duration.from_seconds(policy.keep_seconds), bytes: policy.max_kept_bytes }
}

// Whether the upload could be kept if it were the only one. The clock may have gone back, so a time
// of 0 needs its own test.
fn Limits.allows(self, upload: Kept, now: Moment) -> Bool {
  @time > 0s and now - upload.last_byte_at < @time and upload.offer.size <= @bytes
}

// An upload in progress has the id of its draft, and isn't in `kept`, which has the oldest first.
pub type Shelf { limits: Limits, in_progress: Map<Offer, DraftId> = Map(), kept: List<Kept> }

// Call `trim` next, since the limits may have changed.
pub fn Shelf.new(policy: Policy, found: List<Kept>) -> Shelf {
  Shelf { limits: Limits(policy), kept: found.sorted_by(upload => upload.last_byte_at) }
}

// Returns the id of the draft that was kept for this offer, or else `new_id`.
fn Shelf.begin(edit self, offer: Offer, new_id: DraftId, now: Moment) -> DraftId fails Busy {
  if offer.digest is none { return new_id }
  if @in_progress.has(offer) { fail Busy {} }

  index = @kept.find_last_where(upload => upload.offer == offer and @limits.allows(upload, now))
  id = if index is some(found) { @kept.remove(found).id } else { new_id }
  @in_progress[offer] = id
  id
}

// This is safe to repeat, even once the offer has been made again.
fn Shelf.end(edit self, offer: Offer, id: DraftId) {
  if @in_progress.get(offer) == id { _ = @in_progress.swap_remove(offer) }
}

// Ends an upload whose draft stays on the disk, unless it's among those that are returned.
fn Shelf.keep(edit self, upload: Kept, now: Moment) -> List<DraftId> {
  // **An upload that isn't kept displaces nothing.**
  claim if total_size(old @kept) <= @limits.bytes
      and every other in old @kept { @limits.allows(other, now) } {
    @kept.has(upload) or @kept == old @kept
  }

  @end(upload.offer, upload.id)
  index = @kept.find_where(other => other.last_byte_at > upload.last_byte_at) else @kept.size
  @kept.insert(index, upload)

  // If its own turn to go would come, the older ones needn't go before it.
  if not @limits.allows(upload, now) or count_surplus(@kept, @limits.bytes) > index {
    _ = @kept.remove(index)
    return [upload.id] + @trim(now)
  }

  @trim(now)
}

fn Shelf.set_limits(edit self, policy: Frozen<Policy>, now: Moment) -> List<DraftId> {
  // **A new policy's limits hold for what's already kept.**
  claim total_size(@kept) <= policy.max_kept_bytes
  claim every upload in @kept {
    now - upload.last_byte_at < Duration.from_seconds(policy.keep_seconds)
  }

  claim if policy.keep_seconds == 0 { @kept.is_empty() }

  @limits = Limits(policy.value)
  @trim(now)
}

// Gives up the uploads that the limits rule out, and then the oldest until the rest fit.
fn Shelf.trim(edit self, now: Moment) -> List<DraftId> {
  // **What's kept is within the limits.**
  claim total_size(@kept) <= @limits.bytes
  claim every upload in @kept { now - upload.last_byte_at < @limits.time }
  claim if @limits.time <= 0s { @kept.is_empty() }

  // Nothing is given up while they all are.
  claim if @limits.time > 0s
      and total_size(old @kept) <= @limits.bytes
      and every upload in old @kept { now - upload.last_byte_at < @limits.time } {
    result.is_empty() and @kept == old @kept
  }

  // If none is ruled out alone, just the surplus goes.
  claim if every upload in old @kept { @limits.allows(upload, now) } {
    @kept == (old @kept)[count_surplus(old @kept, @limits.bytes)..]
  }

  limits = @limits
  var ids = @kept.filter(upload => not limits.allows(upload, now)).map(upload => upload.id)
  @kept.retain(upload => limits.allows(upload, now))

  surplus = count_surplus(@kept, limits.bytes)
  ids.append(@kept[..surplus].map(upload => upload.id))
  @kept.remove_range(0, surplus)
  ids
}

spec fn total_size(uploads: [Kept]) -> Int { uploads.sum(upload => upload.offer.size) }

// How many of the first uploads have to go for the rest to fit.
fn count_surplus(uploads: [Kept], max_bytes: Size) -> Size {
  claim result <= uploads.size and total_size(uploads[result..]) <= max_bytes
  claim result == 0 or total_size(uploads[result - 1..]) > max_bytes

  var count = uploads.size, room = max_bytes
  while count > 0 and uploads[count - 1].offer.size <= room {
    invariant count <= uploads.size and room == max_bytes - total_size(uploads[count..])

    count -= 1
    room -= uploads[count].offer.size
  }

  count
}

// Whether an upload of this size could be kept beside all of the others.
fn Shelf.fits_max_kept_bytes(self, size: Size) -> Bool {
  size <= @limits.bytes and count_surplus(@kept, @limits.bytes - size) == 0
}

// This and `take_named` are for superseded.stet.
fn Shelf.names(self, only_name: Name?) -> List<Name> {
  name = only_name else return @kept.map(upload => upload.offer.name)
  if @kept.any(upload => upload.offer.name == name) { [name] } else { [] }
}

fn Shelf.take_named(edit self, names: Set<Name>) -> List<DraftId> {
  ids = @kept.filter(upload => names.has(upload.offer.name)).map(upload => upload.id)
  @kept.retain(upload => not names.has(upload.offer.name))
  ids
}
