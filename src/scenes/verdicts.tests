// What a bad file hears, and how little of it is sent first.
import server/scenarios
import /share/plate { Kind, Pointer }
import /src/plates { Builder, Photo, pointer }
import ./helpers/client { upload }
import ./helpers/disk { published }
import ./helpers/photos { striped_file }
import ./helpers/server { with_server }

with scenarios

test "a file that fails a check is told why, and none of its pixels is asked for" {
  with_server(() => {
    // The header and the two directories take 176 bytes.
    (photo, code, bytes) = each(
      (Photo { dimensions: plates.dimensions(9, 9) }, "dimensions", 176 + 10),
      (Photo { credits: copy "creator=Ann".bytes }, "credits", 176 + 10 + 11),
      (Photo { color: plates.color("CMYK") }, "color", 176 + 10 + 27 + 70),
      (Photo { color: [1] }, "bad-section", 176 + 1),
      (Photo { preview: plates.preview(0) }, "preview", 176 + 10 + 27 + 70 + 204),
    )

    client = upload("dune", photo.file())
    expect client.reply.starts_with("REJECTED {code} the ")
    expect client.bytes_sent() == bytes
    expect published("dune") is none
  })
}

test "a malformed section is named, with what's wrong with it" {
  with_server(() => {
    (photo, sentence) = each(
      (
        Photo { credits: concat([Photo {}.credits, "créateur=Ann\n"]) },
        "the CRED section has a name that isn't printable ASCII",
      ),
      (Photo { preview: [0, 0, 0, 0] }, "the PREV section has no pixels"),
    )

    expect upload("dune", photo.file()).reply == "REJECTED bad-section {sentence}"
  })
}

test "a bad pointer is named once just the header and the directory have been sent" {
  with_server(() => {
    (bad, verdict) = each(
      (
        pointer(:directory, 1_032, 48),
        "pointer-loop the pointer at offset 1056 loops back to the directory at offset 1032",
      ),
      (
        pointer(:pixels, 1_080, 1),
        "pointer-outside the pointer at offset 1056 leads to 1 bytes at offset 1080, but the file ends at 1080",
      ),
    )

    var builder = Builder()
    pixels = builder.add(:pixels, List.filled(1_000, u8(7)))
    client = upload("dune", builder.finish([pixels, bad]))
    expect client.reply == "REJECTED {verdict}"
    expect client.bytes_sent() == 32 + 48
    expect published("dune") is none
  })
}

test "a header whose pointer leads to itself is a loop" {
  with_server(() => {
    expect upload("dune", plate.header(pointer(:directory, 8, 24))).reply
      == "REJECTED pointer-loop the pointer at offset 8 loops back to the header"
  })
}

test "damage to a directory or a section is found" {
  with_server(() => {
    var file = Photo {}.file()
    at = each(32, 2_000, file.size - 8)
    file[at] ^= 1
    expect upload("dune", file).reply.starts_with("REJECTED damaged ")
    expect published("dune") is none
  })
}

// Returns a good file that has every kind of part, and the pointers in its root directory.
fn file_with_every_kind() -> (List<u8>, List<Pointer>) {
  photo = Photo {}
  var builder = Builder()
  var pointers = photo.add_descriptions(edit builder)
  pointers.push(builder.add(:other, "an unknown tag's contents"))
  for strip in photo.pixels.chunks(1_800) { pointers.push(builder.add(:pixels, strip)) }
  nested = builder.add(:other, "x")
  pointers.push(builder.add_directory([nested]))
  (builder.finish(pointers), pointers)
}

test "damage at either end of any kind of part is named, with the part's pointer" {
  with_server(() => {
    (file, pointers) = file_with_every_kind()
    expect Kind.all.all(kind => pointers.any(part => part.kind == kind))

    root_offset = file.size - 24 * pointers.size
    for index, part in pointers {
      for at in [part.offset, part.offset + part.size - 1] {
        var damaged = copy file
        damaged[Int(at)] ^= 1
        expect upload("dune", damaged).reply
          == "REJECTED damaged the part at offset {part.offset} doesn't match the checksum in the pointer at offset {root_offset + 24 * index}"
        expect published("dune") is none
      }
    }

    expect upload("dune", file).reply == "PUBLISHED dune"
  })
}

test "nothing more is asked for once a damaged strip of pixels has arrived" {
  with_server(() => {
    (intact, strips) = striped_file()
    var file = copy intact
    (index, strips_sent) = each((0, 64), (63, 64), (64, 128), (149, 150))
    file[Int(strips[index].offset)] ^= 1

    client = upload("dune", file)
    expect client.reply.starts_with("REJECTED damaged the part at offset {strips[index].offset} ")
    expect client.bytes_sent() == file.size - 24 * (150 - strips_sent)
  })
}

test "whichever section is read first, a malformed or damaged description is refused" {
  with_server(() => {
    // Each of these photos fails a check on its own section, until that section is read first.
    (trainer, first_size) = each(
      (Photo { dimensions: plates.dimensions(9, 9) }, 10),
      (Photo { credits: copy "creator=Ann\ncopyleft=20277\n".bytes }, 27),
      (Photo { color: plates.color("CMYK") }, 70),
      (Photo { preview: plates.preview(0) }, 204),
    )

    for _ in 0..24 { _ = upload("dune", trainer.file()) }
    expect upload("dune", trainer.file()).bytes_sent() == 176 + first_size

    (file, pointers) = file_with_every_kind()
    for description in pointers[..4] {
      var damaged = copy file
      damaged[Int(description.offset)] ^= 1
      expect upload("dune", damaged).reply
        .starts_with("REJECTED damaged the part at offset {description.offset} ")
    }

    malformed = [
      (Photo { dimensions: List.filled(10, u8(0)) }, "DIMS"),
      (Photo { credits: List.filled(27, u8(255)) }, "CRED"),
      (Photo { color: List.filled(70, u8(0)) }, "COLR"),
      (Photo { preview: List.filled(204, u8(0)) }, "PREV"),
    ]

    for (photo, tag) in malformed {
      expect upload("dune", photo.file()).reply.starts_with("REJECTED bad-section the {tag} ")
    }

    expect upload("dune", file).reply == "PUBLISHED dune"
  })
}
