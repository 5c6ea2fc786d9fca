// Kept bytes that can't be used, since they're false, damaged or ruled out.
import server/scenarios { count_files_containing, read_file_bytes, send_sigterm, start, write_file }
import /share/plate
import /src/checks { Check }
import /src/plates { Photo, pointer }
import ./helpers/client { chunk, cut, offer, stale, upload }
import ./helpers/disk { Damage, kept_files, published, saved_tally }
import ./helpers/photos { master }
import ./helpers/server { start_with, with_server }

with scenarios

test "what a liar left makes the real file stale, and its next try is published" {
  with_server(() => {
    start_with()
    file = master()
    var liar = offer("liar", "dune", master("fake"), :with_digest_of(file))
    liar.send_pixels(chunk)
    liar.hang_up()

    expect upload("dune", file, :with_digest).reply == stale
    expect count_files_containing(plate.magic) == 0

    retry = upload("dune", file, :with_digest)
    expect retry.reply == "PUBLISHED dune" and retry.bytes_sent() == file.size
    expect published("dune") == file
  })
}

test "kept bytes are judged under the policy that's now in force, before anything is asked for" {
  with_server(() => {
    start_with()
    file = master()
    cut("dune", file)

    (settings, min_side, first, second) = each(
      ("", 5_000, stale, "REJECTED dimensions "),
      (`"color_spaces": ["Gray"]`, 10, stale, "REJECTED color "),
      (`"max_file_bytes": 1000`, 10, "REJECTED too-large ", "REJECTED too-large "),
    )

    start_with(settings, min_side)
    expect offer("ann", "dune", file, :with_digest).reply.starts_with(first)
    expect count_files_containing(plate.magic) == 0
    expect Check.all.all(check => saved_tally(check) == (1, 0))
    expect upload("dune", file, :with_digest).reply.starts_with(second)
  })
}

test "however what's kept is damaged, the server starts, and the file is published in two tries" {
  with_server(() => {
    start_with()
    file = master()
    cut("dune", file)
    paths = kept_files()
    expect paths.size == 2

    is_running = each(true, false)
    if not is_running { send_sigterm() }
    damage = each(Damage.all)
    for path in each([paths[0]], [paths[1]], paths) { damage.apply(path) }
    if not is_running { start([]) }

    var verdict = upload("dune", file, :with_digest).reply
    if verdict == stale { verdict = upload("dune", file, :with_digest).reply }
    expect verdict == "PUBLISHED dune" and published("dune") == file
    expect kept_files() == []
  })
}

test "a kept draft that has rotted in any one place is never published, and never rejected" {
  with_server(() => {
    start_with()
    file = master()
    cut("dune", file)
    path = kept_files().first_where(path => path.ends_with("draft")) else panic("no draft")
    var draft = read_file_bytes(path) else panic("no draft")

    // The header's pointer has no checksum, and this one leads to pixels that are missing.
    (at, bytes, is_asked) = each(
      (0, copy "x".bytes, false),
      (8, pointer(:directory, 200_000, 96).encode(), false),
      (40, copy "x".bytes, false),
      (draft.size - 1, copy "x".bytes, false),
      (1_000, copy "x".bytes, true),
    )

    for index, byte in bytes { draft[at + index] = byte }
    write_file(path, draft)
    client = upload("dune", file, :with_digest)
    expect client.reply == stale and (client.bytes_sent() > 0) == is_asked
    expect kept_files() == [] and published("dune") is none
  })
}

test "the server starts whatever else is in a kept upload's folder, and removes it" {
  with_server(() => {
    send_sigterm()
    write_file("data/kept/{"a".repeat(32)}/{each("stray", "progress/b")}", "litter")
    start([])
    expect count_files_containing("litter") == 0
    expect upload("dune", Photo {}.file(), :with_digest).reply == "PUBLISHED dune"
  })
}
