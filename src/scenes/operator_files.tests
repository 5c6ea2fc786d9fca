// The server leaves alone whatever else is in its data folder.
import file_details
import io
import server/scenarios {
  count_files_containing, kill, read_file_bytes, send_sigterm, start, write_file,
}
import /src/main
import ./helpers/client { chunk, cut, is_kept, offer, rest_after, upload }
import ./helpers/disk { inventory, kept_files }
import ./helpers/photos { damaged_at, master }
import ./helpers/server { reload_exactly, start_with, with_server }

with scenarios

test "the operator's photographs in incoming and kept outlast starts, uploads and reloads" {
  with_server(() => {
    send_sigterm()
    photographs: List<Text> = [
      "data/incoming/wedding/one.plate", "data/incoming/two.plate", "data/kept/one.plate",
    ]
    for path in photographs { write_file(path, path) }

    start_with()
    cut("a", master())
    var paused = offer("b", "b", master("left"))
    paused.send_pixels(chunk)
    kill()
    start([])
    expect photographs.all(path => scenarios.read_file(path) == path)
    expect count_files_containing("leftleft") == 0

    var resumed = offer("ann", "a", master(), :with_digest)
    expect resumed.reply == rest_after(1) and resumed.finish() == "PUBLISHED a"
    reload_exactly(`{"keep_seconds": 0}`)
    send_sigterm()
    expect photographs.all(path => scenarios.read_file(path) == path)
  })
}

test "a file in the place of incoming or kept is named and left, and the server exits" {
  scenarios.run(main.main, autostart: false, () => {
    path = each("site/incoming", "site/kept")
    write_file(path, "mine")
    server = scenarios.start_command("--listen 127.0.0.1:8090 --data site")
    expect server.wait_for_exit(10s) == 1 and server.stderr().contains(path)
    expect scenarios.read_file(path) == "mine"
  })
}

type Belonging = file | empty_folder | album | copy_of_upload | link_to_upload | broken_link

// `upload` has the name and the contents of each file of a kept upload.
fn Belonging.make(self, folder: Path, name: Str, upload: [(Text, List<u8>)]) {
  path: Path = "{folder}/{name}"
  match self {
    :file => io.save(path, "mine")
    :empty_folder => io.make_folders(path)
    :album => write_file("{folder}/{name}/{"0".repeat(32)}/draft", "mine")
    :copy_of_upload => for (file, bytes) in upload { write_file("{folder}/{name}/{file}", bytes) }
    :link_to_upload => {
      for (file, bytes) in upload { write_file("data/backup/{file}", bytes) }
      file_details.make_symlink("../backup", path)
    }
    :broken_link => file_details.make_symlink("nowhere", path)
  }
}

// Removes the file, and returns what it held.
fn take_file(path: Str) -> List<u8> {
  bytes = read_file_bytes(path) else panic("there's no {path}")
  scenarios.remove_file(path)
  bytes
}

// With no upload under way or kept, that's all but the counts and the published files.
fn outside_own_places() -> List<Text> {
  inventory("data")
    .filter(line => not line.starts_with("tallies") and not line.starts_with("published"))
}

test "whatever the operator has beside the server's own folders, it's never used or changed" {
  with_server(() => {
    start_with()
    cut("dune", master())
    send_sigterm()
    upload_files = kept_files().map(path => (copy path.cut_last('/').1 else "", take_file(path)))

    // Only a folder with the last of these names would be the server's.
    belonging = each(Belonging.all)
    hex = "0123456789abcdef".repeat(2)
    var names: List<Text> = ["wedding", ".hidden", hex[1..], "{hex}0", "{hex[1..]}g", "{hex[1..]}A"]
    if belonging is :file | :link_to_upload | :broken_link { names.push(hex) }

    io.remove_tree("data/kept")
    for folder in ["incoming", "kept", "other"] {
      io.make_folders("data/{folder}")
      for name in names { belonging.make("data/{folder}", name, upload_files) }
    }

    before = outside_own_places()

    // Uploads are published, rejected, cut off, left by a crash, pushed out and expired.
    start_with(`"max_kept_bytes": 400000`)
    expect upload("dune", master(), :with_digest).bytes_sent() == master().size
    expect upload("print", damaged_at(2_000)).reply.starts_with("REJECTED ")
    for name in ["a", "b"] { cut(name, master()) }
    _ = offer("paused", "paused", master())
    kill()
    start([])
    expect is_kept("b")
    reload_exactly(`{"keep_seconds": 0}`)
    send_sigterm()
    expect outside_own_places() == before
  })
}
