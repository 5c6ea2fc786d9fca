// A data folder that's moved or replaced while the server runs.
import file_details
import io
import tasks
import server/scenarios {
  becomes_true, checkpoint, send_sigterm, set_disk_fault, start, wait, write_file,
}
import /src/plates { Photo }
import ./helpers/client {
  Digest, PhotoRequest, StripedRequest, chunk, cut, lose_name, nearly_finished, offer, rest_after,
  send, storage, upload,
}
import ./helpers/disk { data_now, kept_files }
import ./helpers/photos { master, rival_file, striped_file }
import ./helpers/server { Interruption, reload_exactly, start_with, with_server }

with scenarios

const moved = "has been moved or replaced"

// Starts a server on the same data folder's name, which the connection "second" leads to.
fn start_second() {
  server = scenarios.start_command("--listen 127.0.0.1:7070 --policy policy.json")
  expect becomes_true(10s, () => server.stdout().starts_with("listening"))
  scenarios.connect_to("second", 7070)
}

test "a server whose data folder is moved leaves the new one to a second server" {
  with_server(() => {
    io.rename("data", "old")
    start_second()

    since = checkpoint()
    expect offer("ann", "one", Photo {}.file(), :with_digest).reply == storage
    expect since.was_logged(moved)

    var client = offer("second", "two", Photo {}.file(), :with_digest)
    expect client.finish() == "PUBLISHED two"
    expect io.list_names("data/published") == ["two"]
  })
}

type Swap = taken_away | emptied | copied | copied_and_removed | relinked

// Restarts the server with room for a master, and with data as a link if this swap needs that.
fn Swap.prepare(self) {
  if self is :relinked {
    send_sigterm()
    io.rename("data", "old")
    file_details.make_symlink("old", "data")
  }

  start_with(`"keep_seconds": 600`)
}

// It syncs nothing, so a slow disk doesn't hold it up.
fn Swap.apply(self) {
  if self is :relinked {
    io.remove("data", durable: false)
    io.make_folders("new", durable: false)
    file_details.make_symlink("new", "data")
  } else {
    io.rename("data", "old", durable: false)
    if self is not :taken_away { io.make_folders("data", durable: false) }
  }

  if self is :taken_away | :emptied { return }
  data: Path = "data"
  for entry in io.walk("old", enter: _ => true) {
    path = data.inside(entry.name) else panic("no path")
    if entry.stat.kind is :folder {
      io.make_folders(path, durable: false)
    } else {
      io.copy_file(entry.path, path, durable: false)
    }
  }

  if self is :copied_and_removed { io.remove_tree("old", durable: false) }
}

test "however its data folder is swapped, a server takes no offer, and leaves the new one alone" {
  with_server(() => {
    swap = each(Swap.all)
    swap.prepare()
    lose_name()
    cut("kept", master())
    swap.apply()
    before = data_now()

    // These would be asked for, resumed, confirmed and told that the name is taken.
    for (name, file) in [
      ("mesa", master()),
      ("kept", master()),
      ("dune", rival_file()),
      ("dune", master()),
    ] {
      since = checkpoint()
      expect upload(name, file).reply == storage
        and upload(name, file, :with_digest).reply == storage
      expect since.was_logged(moved)
    }

    // What's kept expires or is ruled out, and the store does its upkeep.
    if each(true, false) { wait(3 * scenarios.day) } else { reload_exactly(`{"keep_seconds": 0}`) }
    since = checkpoint()
    send_sigterm()
    expect since.exit_codes() == [0] and data_now() == before
  })
}

test "whichever request an upload holds when the data folder is swapped, that's its last" {
  with_server(() => {
    swap = each(Swap.all)
    swap.prepare()
    file = striped_file().0
    var client = offer("ann", "dune", file, each(Digest.with_digest, :without_digest))

    client.answer_until(each(StripedRequest.all))
    swap.apply()
    before = data_now()

    since = checkpoint()
    client.answer()
    expect client.reply == storage and since.was_logged(moved)
    send_sigterm()
    expect data_now() == before
  })
}

test "however an upload is cut off after a swap, the new data folder is left alone" {
  with_server(() => {
    swap = each(Swap.all)
    swap.prepare()
    cut("dune", master())
    var resumed = offer("ann", "dune", master(), :with_digest)
    resumed.send_pixels(each(0, chunk))
    _ = offer("bo", "mesa", master())
    swap.apply()
    before = data_now()

    interruption = each(Interruption.hang_up, :silence, :shutdown)
    interruption.apply(["ann", "bo"])
    if not interruption.stops_server { send_sigterm() }
    expect data_now() == before
  })
}

test "a swap that comes while the server waits for the disk is noticed too" {
  with_server(() => {
    swap = each(Swap.taken_away, :copied)
    file = Photo {}.file()
    if each(true, false) { write_file("data/published/dune", file) }

    set_disk_fault(:slow(1s))
    delay = 500ms + 1s * each(0..16)
    (verdict, (is_over, before)) = tasks.all(
      () => upload("dune", file, :with_digest).reply,
      () => {
        since = checkpoint()
        _ = tasks.sleep(delay)
        has_verdict = since.was_logged("upload dune")
        swap.apply()
        (has_verdict, data_now())
      },
    )

    expect verdict == if is_over { "PUBLISHED dune" } else { storage }
    if delay > 15s { expect is_over }  // So no wait was left out.
    send_sigterm()
    expect data_now() == before
  })
}

test "a server whose data folder is put back goes on where it was" {
  with_server(() => {
    start_with(`"keep_seconds": 100`)
    cut("expiring", master("gone"))
    wait(60s)
    cut("dune", master())
    io.rename("data", "old")
    expect upload("dune", master(), :with_digest).reply == storage
    wait(40s)

    io.rename("old", "data")
    var client = offer("ann", "dune", master(), :with_digest)
    expect client.reply == rest_after(1) and client.finish() == "PUBLISHED dune"
    expect becomes_true(60s, () => kept_files() == [])
  })
}

test "the draft of an upload that ends while the data folder is away stays until the next start" {
  with_server(() => {
    client = nearly_finished("ann")
    io.rename("data", "old")
    client.hang_up()
    io.rename("old", "data")

    wait(6s)
    expect io.list_names("data/incoming").size == 1
    start([])
    expect io.list_names("data/incoming") == []
  })
}

test "a file that the site doesn't take still hears why, though the data folder has been moved" {
  with_server(() => {
    var client = offer("ann", "print", Photo { color: plates.color("CMYK") }.file())
    client.answer_until(PhotoRequest.color)
    io.rename("data", "old")

    expect client.finish().starts_with("REJECTED color ")
    expect send("bo", "UPLOAD dune 100001\n").starts_with("REJECTED too-large ")
    expect send("cy", "UPLOAD dune 31\n").starts_with("REJECTED not-a-plate ")
  })
}
