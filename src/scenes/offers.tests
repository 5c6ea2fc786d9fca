// What's refused at the first line, before anything is asked for.
import io
import tasks
import server/scenarios { count_files_containing, write_bytes, write_file }
import /src/checks { Check }
import /src/plates { Photo }
import ./helpers/client { StripedRequest, cut, name_taken, offer, send, storage }
import ./helpers/disk { published, saved_tally }
import ./helpers/photos { changed, master, striped_file }
import ./helpers/server { reload_with, start_with, with_server }

with scenarios

test "a line that isn't an offer closes the connection" {
  with_server(() => {
    line = each(
      "HELLO",
      "UPLOAD ../dune 5",
      "a".repeat(5_000),
      "UPLOAD dune 5000 {"a".repeat(63)}",
      "UPLOAD dune 5000 {"a".repeat(63)}A",
      "UPLOAD dune 5000 {"a".repeat(64)} more",
    )
    reply = write_bytes("stranger", "{line}\n", 1s)
    expect reply.bytes().starts_with("ERROR bad-request ")
    expect reply.is_closed()
  })
}

test "a file that's too short or too long is rejected at once" {
  with_server(() => {
    expect send("bo", "UPLOAD dune 100000\n") == "SEND 0+32"
    expect send("cy", "UPLOAD dune 100001\n")
      == "REJECTED too-large the file has 100001 bytes, but the site takes at most 100000"
    expect send("ann", "UPLOAD dune {each(0, 31)}\n").starts_with("REJECTED not-a-plate ")
  })
}

test "an offer that's in progress is busy, and no other is" {
  with_server(() => {
    var first = offer("ann", "dune", striped_file().0, :with_digest)
    first.answer_until(each(StripedRequest.header, :middle_strips))

    for connection in ["bo", "cy"] {
      expect offer(connection, "dune", first.file, :with_digest).reply.starts_with("ERROR busy ")
    }

    expect offer("other-name", "mesa", first.file, :with_digest).reply == "SEND 0+32"
    expect offer("other-size", "dune", first.file[1..], :with_digest_of(first.file)).reply
      == "SEND 0+32"
    expect offer("other-digest", "dune", changed(first.file), :with_digest).reply == "SEND 0+32"
    expect offer("no-digest", "dune", first.file).reply == "SEND 0+32"

    expect first.finish() == "PUBLISHED dune" and published("dune") == first.file
    expect offer("di", "dune", first.file, :with_digest).reply == "PUBLISHED dune"
    expect Check.all.all(check => saved_tally(check) == (1, 0))
  })
}

test "of several offers of one file at once, one is taken up" {
  with_server(() => {
    replies = simulate(
      only: [],
      () => tasks.map_index(
        3,
        i => offer("client-{i}", "dune", Photo {}.file(), :with_digest).reply,
      ),
    )

    expect replies.count(reply => reply == "SEND 0+32") == 1
    expect replies.count(reply => reply.starts_with("ERROR busy ")) == 2
  })
}

// Reasons to refuse the offer of a master that was cut off as "dune".
data Obstacles {
  is_in_progress: Bool,
  is_too_large: Bool,
  is_name_taken: Bool,
  is_disk_full: Bool,
  is_data_moved: Bool,
}

// Returns the start of the reply, and whether the bytes are still kept after it.
fn Obstacles.outcome(self) -> (Str, Bool) {
  if @is_data_moved {
    return (if @is_too_large { "REJECTED too-large " } else { storage }, true)
  }

  if @is_in_progress { return ("ERROR busy ", true) }
  if @is_too_large { return ("REJECTED too-large ", false) }
  if @is_name_taken { return (name_taken, false) }
  (if @is_disk_full { "ERROR no-room " } else { "SEND " }, true)
}

test "whichever reasons there are to refuse an offer, it hears the first" {
  with_server(() => {
    obstacles = Obstacles {
      is_in_progress: each(false, true),
      is_too_large: each(false, true),
      is_name_taken: each(false, true),
      is_disk_full: each(false, true),
      is_data_moved: each(false, true),
    }

    start_with()
    cut("dune", master())
    if obstacles.is_in_progress { _ = offer("first", "dune", master(), :with_digest) }
    if obstacles.is_too_large { reload_with(`"max_file_bytes": 1000`) }
    if obstacles.is_name_taken { write_file("data/published/dune", "mine") }
    if obstacles.is_data_moved { io.rename("data", "old") }
    if obstacles.is_disk_full {
      scenarios.main_host().edit_disk(disk => { disk.free_bytes = 0 })
    }

    (reply, is_still_kept) = obstacles.outcome()
    expect offer("ann", "dune", master(), :with_digest).reply.starts_with(reply)
    expect (count_files_containing("markmark") == 1) == is_still_kept
  })
}
