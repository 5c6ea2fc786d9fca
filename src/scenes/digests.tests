// What an offer's digest changes, apart from resuming.
import server/scenarios { count_files_containing, power_loss, send_sigterm, start, write_file }
import /share/plate
import /src/plates { Photo }
import ./helpers/client { StripedRequest, name_taken, offer, upload }
import ./helpers/disk { overwrite_counts, published, saved_tally }
import ./helpers/photos { changed, damaged_at, marked_file, rival_file, striped_file }
import ./helpers/server { reload_with, with_server }

with scenarios

test "an upload with a digest gets the same requests and verdict as one without" {
  file = each(striped_file().0, Photo { color: plates.color("CMYK") }.file(), damaged_at(2_000))
  with_server(() => {
    first = upload("dune", file, :with_digest)
    expect (published("dune") == file) == (first.reply == "PUBLISHED dune")

    // The counts go too, since they decide the order of the requests.
    send_sigterm()
    overwrite_counts()
    if published("dune") is not none { scenarios.remove_file("data/published/dune") }
    start([])

    second = upload("dune", file)
    expect first.reply == second.reply and first.sent == second.sent
  })
}

test "a file that doesn't match its digest is rejected for that, unless it has another fault" {
  with_server(() => {
    (file, verdict) = each(
      (changed(marked_file()), "wrong-digest the file doesn't match the digest that was offered"),
      (damaged_at(2_000), "damaged "),
      (Photo { color: plates.color("CMYK") }.file(), "color "),
    )

    var client = offer("ann", "dune", file, :with_digest_of(marked_file()))
    expect client.finish().starts_with("REJECTED {verdict}")
    expect count_files_containing(plate.magic) == 0
  })
}

type Publisher = upload_with_digest | upload_without_digest | operator

test "a file that's published already is confirmed, however it got there, and no other file is" {
  with_server(() => {
    file = Photo {}.file()
    match each(Publisher.all) {
      :upload_with_digest => _ = upload("dune", file, :with_digest)
      :upload_without_digest => _ = upload("dune", file)
      :operator => write_file("data/published/dune", file)
    }

    tally = saved_tally(:color)
    expect offer("ann", "dune", file, :with_digest).reply == "PUBLISHED dune"
    expect offer("bo", "dune", file).reply == name_taken
    expect offer("cy", "dune", changed(file), :with_digest).reply == name_taken
    expect offer("di", "dune", file[1..], :with_digest_of(file)).reply == name_taken
    expect saved_tally(:color) == tally and published("dune") == file
  })
}

test "a file that's published already isn't checked again, though too-large comes first" {
  with_server(() => {
    file = Photo {}.file()
    expect upload("a", file).reply == "PUBLISHED a"

    reload_with(min_side: 5_000)
    expect offer("ann", "a", file, :with_digest).reply == "PUBLISHED a"
    expect offer("bo", "a", file).reply == name_taken

    reload_with(`"max_file_bytes": 1000`)
    expect offer("cy", "a", file, :with_digest).reply
      == "REJECTED too-large the file has 4101 bytes, but the site takes at most 1000"
    expect published("a") == file
  })
}

test "an upload that loses its name to the same file hears that it's published" {
  with_server(() => {
    var client = offer("ann", "dune", striped_file().0, :with_digest)
    client.answer_until(each(StripedRequest.header, :preview, :last_strips))
    is_same = each(true, false)
    expect upload("dune", if is_same { copy client.file } else { rival_file() }).reply
      == "PUBLISHED dune"

    client.answer()
    expect client.reply == if is_same { "PUBLISHED dune" } else { name_taken }
  })
}

test "whatever failed before, a retry that's told that its file is published can rely on it" {
  with_server(() => {
    file = Photo {}.file()
    _ = simulate(() => upload("dune", file, :with_digest).reply)
    verdict = upload("dune", file, :with_digest).reply
    expect not verdict.starts_with("REJECTED")

    power_loss()
    start([])
    expect published("dune") == file or (published("dune") is none and verdict != "PUBLISHED dune")
  })
}
