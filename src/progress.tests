import system { FakeDisk }
import unix { FileControl, FileInfo }
import ./layout

with Fs, Disk, FileInfo, FileControl = FakeDisk.new()

fn span(start: Size, end: Size) -> Span { Span { start, end } }

fn progress_of(size: Size, missing: List<Span>) -> Progress {
  offer = Offer { name: "a".repeat(200), size, digest: "0".repeat(64) }
  Progress { offer, missing, last_byte_at: Moment.from_seconds(1_800_000_000) }
}

test "what's saved is loaded, if the draft has all that's kept and no more than the file" {
  saved = progress_of(100, [span(10, 20), span(60, 100)])
  id: DraftId = "0".repeat(32)
  io.make_folders("data/kept/{id}")
  opened = folders.open("data", folders.lock("data"))
  draft = io.create_new(draft_path("data/kept/{id}"), none)
  expect load(opened, id) is none

  (size, is_usable) = each((0, false), (59, false), (60, true), (100, true), (101, false))
  draft.resize(size)
  saved.save(opened, id, draft)
  expect load(opened, id) == if is_usable { saved } else { none }
}

test "any damage to the saved progress is noticed" {
  saved = progress_of(100, [span(10, 20)]).encode()
  expect decode(saved) is not none
  for at in 0..saved.size {
    var damaged = copy saved
    damaged[at] ^= 1
    expect decode(damaged) is none and decode(saved[..at]) is none
  }
}

test "the most gaps that a file can have are saved in a size that can be loaded" {
  gaps =
    List.filled_by(layout.max_pointers + 2, i => span((1 << 55) + 2 * i, (1 << 55) + 2 * i + 1))
  expect progress_of(1 << 56, gaps).encode().size <= max_saved_size
}

expect from_offset([span(0, 10), span(20, 30), span(40, 50)], 25) == [span(25, 30), span(40, 50)]
expect from_offset([span(0, 10), span(20, 30)], each(10, 20)) == [span(20, 30)]
