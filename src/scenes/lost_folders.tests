// Folders inside the data folder that go while the server runs, as when published is archived.
import file_details
import io
import tasks
import server/scenarios { checkpoint, power_loss, read_file_bytes, set_disk_fault, write_file }
import /src/plates { Photo }
import ./helpers/client {
  Digest, PhotoRequest, StripedRequest, Upload, cut, offer, rest_after, send, storage, upload,
}
import ./helpers/disk { data_now, published }
import ./helpers/photos { marked_file, master, rival_file, striped_file }
import ./helpers/server { start_with, with_server }

with scenarios

test "once the published files are archived, uploads go to a new folder, and the names are free" {
  with_server(() => {
    mode = file_details.metadata("data/published", follow: false)?.mode
    expect upload("x", rival_file()).reply == "PUBLISHED x"
    var paused = offer("ann", "y", striped_file().0, :with_digest)
    paused.answer_until(StripedRequest.middle_strips)
    io.rename("data/published", "archive")

    expect paused.finish() == "PUBLISHED y" and published("y") == paused.file
    expect paused.bytes_sent() == paused.file.size
    expect file_details.metadata("data/published", follow: false)?.mode == mode
    expect upload("x", marked_file()).reply == "PUBLISHED x" and published("x") == marked_file()
    expect read_file_bytes("archive/x") == rival_file()
  })
}

test "while the published folder can't be made, an offer is refused at once, and loses nothing" {
  with_server(() => {
    start_with()
    cut("dune", master())
    io.remove("data/published")
    is_file = each(true, false)
    if is_file {
      write_file("data/published", "mine")
    } else {
      file_details.make_symlink("nowhere", "data/published")
    }

    before = data_now()
    for name in ["dune", "mesa"] {
      since = checkpoint()
      client = upload(name, master(), :with_digest)
      expect client.reply == storage and client.sent == []
      expect since.was_logged("data/published")
    }

    expect data_now() == before
    io.remove("data/published")
    var client = offer("ann", "dune", master(), :with_digest)
    expect client.reply == rest_after(1) and client.finish() == "PUBLISHED dune"
  })
}

test "uploads that are under way go on to their last byte while the published folder can't be made" {
  with_server(() => {
    file = striped_file().0
    var clients = ["a", "b"].map(name => offer(name, name, file, :with_digest))
    for edit client in clients { client.answer_until(StripedRequest.middle_strips) }
    io.remove("data/published")
    write_file("data/published", "mine")

    expect clients[0].finish() == storage and clients[0].bytes_sent() == file.size
    expect send("cy", "UPLOAD c 31\n").starts_with("REJECTED not-a-plate ")

    io.remove("data/published")
    expect clients[1].finish() == "PUBLISHED b" and clients[1].bytes_sent() == file.size
    expect offer("di", "a", file, :with_digest).reply == "SEND 0+32"
  })
}

test "emptying data/kept costs just the uploads with a digest that are under way" {
  with_server(() => {
    file = striped_file().0
    expect upload("x", file).reply == "PUBLISHED x"
    var clients: List<Upload> = [offer("a", "a", file, :with_digest), offer("b", "b", file)]
    for edit client in clients { client.answer_until(StripedRequest.middle_strips) }
    for name in io.list_names("data/kept") { io.remove_tree("data/kept/{name}") }

    expect clients[0].finish() == storage and clients[1].finish() == "PUBLISHED b"
    var retry = offer("ann", "a", file, :with_digest)
    expect retry.reply == "SEND 0+32" and retry.finish() == "PUBLISHED a"
    expect ["a", "b", "x"].all(name => published(name) == file)
  })
}

type Clearing = archived | archived_and_made_anew | removed

fn Clearing.apply(self, folder: Path) {
  match self {
    :removed => io.remove_tree(folder)
    else => io.rename(folder, "archive")
  }

  if self is :archived_and_made_anew { io.make_folders(folder, durable: false) }
}

test "whichever of its folders an idle server loses, the next uploads are published for good" {
  with_server(() => {
    expect upload("first", rival_file(), :with_digest).reply == "PUBLISHED first"
    each(Clearing.all).apply("data/{each("published", "incoming", "kept", "tallies")}")

    file = Photo {}.file()
    client = upload("dune", file, each(Digest.without_digest, :with_digest))
    expect client.reply == "PUBLISHED dune"
    power_loss()
    expect published("dune") == file
  })
}

test "whichever request an upload holds when the published folder goes, it's published for good" {
  with_server(() => {
    var client = offer("ann", "dune", striped_file().0, :with_digest)
    client.answer_until(each(StripedRequest.all))
    each(Clearing.all).apply("data/published")

    expect client.finish() == "PUBLISHED dune" and client.bytes_sent() == client.file.size
    power_loss()
    expect published("dune") == client.file
  })
}

test "an upload is published though the files are archived while the server waits for the disk" {
  with_server(() => {
    file = Photo {}.file()
    set_disk_fault(:slow(1s))
    delay = 500ms + 1s * each(0..16)
    (verdict, _) = tasks.all(
      () => upload("dune", file, :with_digest).reply,
      () => {
        _ = tasks.sleep(delay)
        io.rename("data/published", "archive", durable: false)
      },
    )

    expect verdict == "PUBLISHED dune"
    expect (published("dune") else read_file_bytes("archive/dune")) == file
  })
}

// Returns two uploads that each hold their last request, with the published files archived.
fn race_after_archiving() -> List<Upload> {
  var clients = ["a", "b"].map(name => offer(name, name, Photo {}.file()))
  for edit client in clients { client.answer_until(PhotoRequest.pixels) }

  io.rename("data/published", "archive")
  clients
}

test "uploads that race to make the published folder are all published" {
  with_server(() => {
    var clients = race_after_archiving()
    simulate(only: [], () => tasks.each(edit clients, (_, client) => { _ = client.finish() }))
    expect clients.map(client => client.reply) == ["PUBLISHED a", "PUBLISHED b"]
  })
}

// This runs many times, with a crash, a power loss, a full disk or a failed sync at each step.
test "whatever fails as uploads race to make the published folder, a confirmed file is kept" {
  with_server(() => {
    var clients = race_after_archiving()
    simulate(() => tasks.each(edit clients, (_, client) => { _ = client.finish() }))

    // A retry may find its file already there.
    clients.push(upload("a", Photo {}.file(), :with_digest))
    power_loss()
    for client in clients {
      if client.reply.starts_with("PUBLISHED ") {
        expect published(client.connection) == client.file
      }
    }
  })
}
