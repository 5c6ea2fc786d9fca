// Uploads that want the same name.
import file_details
import tasks
import server/scenarios { count_files_containing, write_file }
import /share/plate
import /src/checks { Check }
import /src/plates { Photo }
import ./helpers/client {
  PhotoRequest, StripedRequest, lose_name, name_taken, nearly_finished, offer, upload,
}
import ./helpers/disk { published, saved_tally }
import ./helpers/photos { damaged_at, rival_file, striped_file }
import ./helpers/server { with_server }

with scenarios

test "of several uploads with one name, exactly one is published" {
  with_server(() => {
    files = List.filled_by(3, i => Photo { pixels: List.filled(3_600, u8(i)) }.file())
    verdicts = simulate(only: [], () => tasks.map_index(3, i => {
      var client = offer("client-{i}", "dune", files[i])
      client.finish()
    }))

    winner = verdicts.find("PUBLISHED dune") else panic("nobody won")
    expect verdicts.count(verdict => verdict.starts_with("REJECTED name-taken ")) == 2
    expect published("dune") == files[winner]

    late = upload("dune", files[0])
    expect late.reply.starts_with("REJECTED name-taken ") and late.bytes_sent() == 0
  })
}

test "an upload that loses its name during its first request sends only the header" {
  with_server(() => {
    var client = offer("ann", "dune", Photo {}.file())
    expect client.reply == "SEND 0+32"
    lose_name()

    expect client.finish() == name_taken
    expect client.bytes_sent() == 32
    expect published("dune") == rival_file()
    expect count_files_containing(plate.magic) == 1
    expect Check.all.all(check => saved_tally(check) == (1, 0))
  })
}

test "whichever request an upload holds when it loses its name, that's its last" {
  with_server(() => {
    held = each(StripedRequest.all)
    var client = offer("ann", "dune", striped_file().0)
    client.answer_until(held)
    lose_name()

    client.answer()
    expect client.reply == name_taken
    expect (client.bytes_sent() == client.file.size) == (held is :last_strips)
    expect published("dune") == rival_file()
    expect count_files_containing(plate.magic) == 1

    runs = if held.is_after_checks() { 2 } else { 1 }
    expect Check.all.all(check => saved_tally(check) == (runs, 0))
  })
}

test "a fault in the answer that's under way is reported, though the name is lost" {
  with_server(() => {
    // Each fault is in the answer to the request that's held. A COLR section of one byte is the
    // cheapest to read, so it's asked for where the dimensions usually are.
    (file, held, verdict, runs) = each(
      (
        damaged_at(0),
        PhotoRequest.header,
        "not-a-plate the file doesn't begin with a plate's header",
        1,
      ),
      (
        damaged_at(4_093),
        PhotoRequest.root,
        "damaged the part at offset 3998 doesn't match the checksum in the pointer at offset 8",
        1,
      ),
      (
        Photo { color: [1] }.file(),
        PhotoRequest.dimensions,
        "bad-section the COLR section is cut short",
        1,
      ),
      (
        Photo { color: plates.color("CMYK") }.file(),
        PhotoRequest.color,
        "color the color space is CMYK, but the site takes sRGB, Adobe RGB, Display P3, ProPhoto RGB, Gray",
        1,
      ),
      (
        damaged_at(2_000),
        PhotoRequest.pixels,
        "damaged the part at offset 306 doesn't match the checksum in the pointer at offset 3998",
        2,
      ),
    )

    var client = offer("ann", "dune", file)
    client.answer_until(held)
    lose_name()

    client.answer()
    expect client.reply == "REJECTED {verdict}"
    expect Check.all.all(check => saved_tally(check) == (runs, 0))
  })
}

test "an upload goes on if its rival hangs up, or another name is published" {
  with_server(() => {
    var client = offer("ann", "dune", striped_file().0)
    client.answer_until(StripedRequest.first_strips)

    _ = nearly_finished("rival")
    scenarios.close("rival")
    expect upload("mesa", rival_file()).reply == "PUBLISHED mesa"

    expect client.finish() == "PUBLISHED dune"
    expect published("dune") == client.file
  })
}

test "a name that's taken by something other than a file is just taken" {
  with_server(() => {
    if each(true, false) {
      write_file("data/published/dune/note", "keep")
    } else {
      file_details.make_symlink("/elsewhere", "data/published/dune")
    }

    expect offer("ann", "dune", Photo {}.file(), :with_digest).reply == name_taken
  })
}
