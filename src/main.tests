// These tests run the real main on a simulated network, disk and clock.
import file_details
import io
import tasks
import server/scenarios {
  becomes_true, checkpoint, power_loss, read_file_bytes, send_sigterm, set_disk_fault, wait,
  write_file,
}
import ./plates { Photo }
import ./scenes/helpers/client {
  Digest, PhotoRequest, StripedRequest, Upload, chunk, cut, lose_name, offer, rest_after, send,
  storage, upload,
}
import ./scenes/helpers/disk { data_now, kept_files, published }
import ./scenes/helpers/photos { marked_file, master, rival_file, striped_file }
import ./scenes/helpers/server { Interruption, reload_exactly, start_with, with_server }

with scenarios

test "a good file is sent once, and published only when all of it has arrived" {
  with_server(() => {
    file = Photo {}.file()
    var client = offer("ann", "dune", file)
    while client.reply.starts_with("SEND ") {
      expect published("dune") is none
      client.answer()
    }

    expect client.reply == "PUBLISHED dune"
    expect client.bytes_sent() == file.size
    expect published("dune") == file
  })
}

const moved = "has been moved or replaced"

// Starts a server on the same data folder's name, which the connection "second" leads to.
fn start_second() {
  server = scenarios.start_command("--listen 127.0.0.1:7070 --policy policy.json")
  expect becomes_true(10s, () => server.stdout().starts_with("listening"))
  scenarios.connect_to("second", 7070)
}

test "a server whose data folder is moved leaves the new one to a second server" {
  with_server(() => {
    io.rename("data", "old")
    start_second()

    since = checkpoint()
    expect offer("ann", "one", Photo {}.file(), :with_digest).reply == storage
    expect since.was_logged(moved)

    var client = offer("second", "two", Photo {}.file(), :with_digest)
    expect client.finish() == "PUBLISHED two"
    expect io.list_names("data/published") == ["two"]
  })
}

type Swap = taken_away | emptied | copied | copied_and_removed | relinked

// Restarts the server with room for a master, and with data as a link if this swap needs that.
fn Swap.prepare(self) {
  if self is :relinked {
    send_sigterm()
    io.rename("data", "old")
    file_details.make_symlink("old", "data")
  }

  start_with(`"keep_seconds": 600`)
}

// It syncs nothing, so a slow disk doesn't hold it up.
fn Swap.apply(self) {
  if self is :relinked {
    io.remove("data", durable: false)
    io.make_folders("new", durable: false)
    file_details.make_symlink("new", "data")
  } else {
    io.rename("data", "old", durable: false)
    if self is not :taken_away { io.make_folders("data", durable: false) }
  }

  if self is :taken_away | :emptied { return }
  data: Path = "data"
  for entry in io.walk("old", enter: _ => true) {
    path = data.inside(entry.name) else panic("no path")
    if entry.stat.kind is :folder {
      io.make_folders(path, durable: false)
    } else {
      io.copy_file(entry.path, path, durable: false)
    }
  }

  if self is :copied_and_removed { io.remove_tree("old", durable: false) }
}

test "however its data folder is swapped, a server takes no offer, and leaves the new one alone" {
  with_server(() => {
    swap = each(Swap.all)
    swap.prepare()
    lose_name()
    cut("kept", master())
    swap.apply()
    before = data_now()

    // These would be asked for, resumed, confirmed and told that the name is taken.
    for (name, file) in [
      ("mesa", master()),
      ("kept", master()),
      ("dune", rival_file()),
      ("dune", master()),
    ] {
      since = checkpoint()
      expect upload(name, file).reply == storage
        and upload(name, file, :with_digest).reply == storage
      expect since.was_logged(moved)
    }

    // What's kept expires or is ruled out, and the store does its upkeep.
    if each(true, false) { wait(3 * scenarios.day) } else { reload_exactly(`{"keep_seconds": 0}`) }
    since = checkpoint()
    send_sigterm()
    expect since.exit_codes() == [0] and data_now() == before
  })
}

test "whichever request an upload holds when the data folder is swapped, that's its last" {
  with_server(() => {
    swap = each(Swap.all)
    swap.prepare()
    file = striped_file().0
    var client = offer("ann", "dune", file, each(Digest.with_digest, :without_digest))

    client.answer_until(each(StripedRequest.all))
    swap.apply()
    before = data_now()

    since = checkpoint()
    client.answer()
    expect client.reply == storage and since.was_logged(moved)
    send_sigterm()
    expect data_now() == before
  })
}

test "however an upload is cut off after a swap, the new data folder is left alone" {
  with_server(() => {
    swap = each(Swap.all)
    swap.prepare()
    cut("dune", master())
    var resumed = offer("ann", "dune", master(), :with_digest)
    resumed.send_pixels(each(0, chunk))
    _ = offer("bo", "mesa", master())
    swap.apply()
    before = data_now()

    interruption = each(Interruption.hang_up, :silence, :shutdown)
    interruption.apply(["ann", "bo"])
    if not interruption.stops_server { send_sigterm() }
    expect data_now() == before
  })
}

test "a swap that comes while the server waits for the disk is noticed too" {
  with_server(() => {
    swap = each(Swap.taken_away, :copied)
    file = Photo {}.file()
    if each(true, false) { write_file("data/published/dune", file) }

    set_disk_fault(:slow(1s))
    delay = 500ms + 1s * each(0..16)
    (verdict, (is_over, before)) = tasks.all(
      () => upload("dune", file, :with_digest).reply,
      () => {
        since = checkpoint()
        _ = tasks.sleep(delay)
        has_verdict = since.was_logged("upload dune")
        swap.apply()
        (has_verdict, data_now())
      },
    )

    expect verdict == if is_over { "PUBLISHED dune" } else { storage }
    if delay > 15s { expect is_over }  // So no wait was left out.
    send_sigterm()
    expect data_now() == before
  })
}

test "a server whose data folder is put back goes on where it was" {
  with_server(() => {
    start_with(`"keep_seconds": 100`)
    cut("expiring", master("gone"))
    wait(60s)
    cut("dune", master())
    io.rename("data", "old")
    expect upload("dune", master(), :with_digest).reply == storage
    wait(40s)

    io.rename("old", "data")
    var client = offer("ann", "dune", master(), :with_digest)
    expect client.reply == rest_after(1) and client.finish() == "PUBLISHED dune"
    expect becomes_true(60s, () => kept_files() == [])
  })
}

test "a file that the site doesn't take still hears why, though the data folder has been moved" {
  with_server(() => {
    var client = offer("ann", "print", Photo { color: plates.color("CMYK") }.file())
    client.answer_until(PhotoRequest.color)
    io.rename("data", "old")

    expect client.finish().starts_with("REJECTED color ")
    expect send("bo", "UPLOAD dune 100001\n").starts_with("REJECTED too-large ")
    expect send("cy", "UPLOAD dune 31\n").starts_with("REJECTED not-a-plate ")
  })
}

test "once the published files are archived, uploads go to a new folder, and the names are free" {
  with_server(() => {
    mode = file_details.metadata("data/published", follow: false)?.mode
    expect upload("x", rival_file()).reply == "PUBLISHED x"
    var paused = offer("ann", "y", striped_file().0, :with_digest)
    paused.answer_until(StripedRequest.middle_strips)
    io.rename("data/published", "archive")

    expect paused.finish() == "PUBLISHED y" and published("y") == paused.file
    expect paused.bytes_sent() == paused.file.size
    expect file_details.metadata("data/published", follow: false)?.mode == mode
    expect upload("x", marked_file()).reply == "PUBLISHED x" and published("x") == marked_file()
    expect read_file_bytes("archive/x") == rival_file()
  })
}

test "while the published folder can't be made, an offer is refused at once, and loses nothing" {
  with_server(() => {
    start_with()
    cut("dune", master())
    io.remove("data/published")
    is_file = each(true, false)
    if is_file {
      write_file("data/published", "mine")
    } else {
      file_details.make_symlink("nowhere", "data/published")
    }

    before = data_now()
    for name in ["dune", "mesa"] {
      since = checkpoint()
      client = upload(name, master(), :with_digest)
      expect client.reply == storage and client.sent == []
      expect since.was_logged("data/published")
    }

    expect data_now() == before
    io.remove("data/published")
    var client = offer("ann", "dune", master(), :with_digest)
    expect client.reply == rest_after(1) and client.finish() == "PUBLISHED dune"
  })
}

type Clearing = archived | archived_and_made_anew | removed

fn Clearing.apply(self, folder: Path) {
  match self {
    :removed => io.remove_tree(folder)
    else => io.rename(folder, "archive")
  }

  if self is :archived_and_made_anew { io.make_folders(folder, durable: false) }
}

test "whichever of its folders an idle server loses, the next uploads are published for good" {
  with_server(() => {
    expect upload("first", rival_file(), :with_digest).reply == "PUBLISHED first"
    each(Clearing.all).apply("data/{each("published", "incoming", "kept", "tallies")}")

    file = Photo {}.file()
    client = upload("dune", file, each(Digest.without_digest, :with_digest))
    expect client.reply == "PUBLISHED dune"
    power_loss()
    expect published("dune") == file
  })
}

test "whichever request an upload holds when the published folder goes, it's published for good" {
  with_server(() => {
    var client = offer("ann", "dune", striped_file().0, :with_digest)
    client.answer_until(each(StripedRequest.all))
    each(Clearing.all).apply("data/published")

    expect client.finish() == "PUBLISHED dune" and client.bytes_sent() == client.file.size
    power_loss()
    expect published("dune") == client.file
  })
}

test "an upload is published though the files are archived while the server waits for the disk" {
  with_server(() => {
    file = Photo {}.file()
    set_disk_fault(:slow(1s))
    delay = 500ms + 1s * each(0..16)
    (verdict, _) = tasks.all(
      () => upload("dune", file, :with_digest).reply,
      () => {
        _ = tasks.sleep(delay)
        io.rename("data/published", "archive", durable: false)
      },
    )

    expect verdict == "PUBLISHED dune"
    expect (published("dune") else read_file_bytes("archive/dune")) == file
  })
}

// Returns two uploads that each hold their last request, with the published files archived.
fn race_after_archiving() -> List<Upload> {
  var clients = ["a", "b"].map(name => offer(name, name, Photo {}.file()))
  for edit client in clients { client.answer_until(PhotoRequest.pixels) }

  io.rename("data/published", "archive")
  clients
}

test "uploads that race to make the published folder are all published" {
  with_server(() => {
    var clients = race_after_archiving()
    simulate(only: [], () => tasks.each(edit clients, (_, client) => { _ = client.finish() }))
    expect clients.map(client => client.reply) == ["PUBLISHED a", "PUBLISHED b"]
  })
}

// This runs many times, with a crash, a power loss, a full disk or a failed sync at each step.
test "whatever fails as uploads race to make the published folder, a confirmed file is kept" {
  with_server(() => {
    var clients = race_after_archiving()
    simulate(() => tasks.each(edit clients, (_, client) => { _ = client.finish() }))

    // A retry may find its file already there.
    clients.push(upload("a", Photo {}.file(), :with_digest))
    power_loss()
    for client in clients {
      if client.reply.starts_with("PUBLISHED ") {
        expect published(client.connection) == client.file
      }
    }
  })
}
