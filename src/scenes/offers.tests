// What's refused at the first line, before anything is asked for.
import tasks
import server/scenarios { write_bytes }
import /src/checks { Check }
import /src/plates { Photo }
import ./helpers/client { StripedRequest, offer, send }
import ./helpers/disk { published, saved_tally }
import ./helpers/photos { changed, striped_file }
import ./helpers/server { with_server }

with scenarios

test "a line that isn't an offer closes the connection" {
  with_server(() => {
    line = each(
      "HELLO",
      "UPLOAD ../dune 5",
      "a".repeat(5_000),
      "UPLOAD dune 5000 {"a".repeat(63)}",
      "UPLOAD dune 5000 {"a".repeat(63)}A",
      "UPLOAD dune 5000 {"a".repeat(64)} more",
    )
    reply = write_bytes("stranger", "{line}\n", 1s)
    expect reply.bytes().starts_with("ERROR bad-request ")
    expect reply.is_closed()
  })
}

test "a file that's too short or too long is rejected at once" {
  with_server(() => {
    expect send("bo", "UPLOAD dune 100000\n") == "SEND 0+32"
    expect send("cy", "UPLOAD dune 100001\n")
      == "REJECTED too-large the file has 100001 bytes, but the site takes at most 100000"
    expect send("ann", "UPLOAD dune {each(0, 31)}\n").starts_with("REJECTED not-a-plate ")
  })
}

test "an offer that's in progress is busy, and no other is" {
  with_server(() => {
    var first = offer("ann", "dune", striped_file().0, :with_digest)
    first.answer_until(each(StripedRequest.header, :middle_strips))

    for connection in ["bo", "cy"] {
      expect offer(connection, "dune", first.file, :with_digest).reply.starts_with("ERROR busy ")
    }

    expect offer("other-name", "mesa", first.file, :with_digest).reply == "SEND 0+32"
    expect offer("other-size", "dune", first.file[1..], :with_digest_of(first.file)).reply
      == "SEND 0+32"
    expect offer("other-digest", "dune", changed(first.file), :with_digest).reply == "SEND 0+32"
    expect offer("no-digest", "dune", first.file).reply == "SEND 0+32"

    expect first.finish() == "PUBLISHED dune" and published("dune") == first.file
    expect offer("di", "dune", first.file, :with_digest).reply == "PUBLISHED dune"
    expect Check.all.all(check => saved_tally(check) == (1, 0))
  })
}

test "of several offers of one file at once, one is taken up" {
  with_server(() => {
    replies = simulate(
      only: [],
      () => tasks.map_index(
        3,
        i => offer("client-{i}", "dune", Photo {}.file(), :with_digest).reply,
      ),
    )

    expect replies.count(reply => reply == "SEND 0+32") == 1
    expect replies.count(reply => reply.starts_with("ERROR busy ")) == 2
  })
}
