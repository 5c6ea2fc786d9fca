// How long uploads are kept, and which go when there's no room.
import tasks
import server/scenarios {
  becomes_true, count_files_containing, set_disk_fault, start, wait, write_file,
}
import /share/plate
import ./helpers/client {
  StripedRequest, chunk, cut, is_kept, name_taken, offer, rest_after, upload,
}
import ./helpers/disk { kept_files, published }
import ./helpers/photos { master, rival_file, striped_file }
import ./helpers/server { Interruption, reload_with, start_with, with_server }

with scenarios

test "kept bytes expire on time, and then leave the disk by themselves" {
  with_server(() => {
    start_with(`"keep_seconds": 2`)
    cut("dune", master())
    if each(true, false) {
      wait(3s)
      expect not is_kept("dune")
    }

    expect becomes_true(60s, () => count_files_containing("markmark") == 0)
  })
}

test "the time runs from the last byte, through a timeout, a restart and an offer that brings none" {
  with_server(() => {
    start_with(`"keep_seconds": 200`)
    var client = offer("ann", "dune", master(), :with_digest)
    client.send_pixels(0)
    wait(40s)
    client.send_pixels(chunk)
    wait(100s)
    start([])
    wait(70s)
    expect is_kept("dune")
    wait(25s)
    expect not is_kept("dune")
  })
}

test "by default an upload is kept for a day, and with 0 seconds not at all" {
  with_server(() => {
    start_with()
    cut("dune", master())
    scenarios.move_clock(24h - 1m)
    expect is_kept("dune")
    scenarios.move_clock(1m)
    expect not is_kept("dune")

    start_with(`"keep_seconds": 0`)
    cut("dune", master())
    expect count_files_containing("markmark") == 0 and not is_kept("dune")
  })
}

test "kept uploads that don't fit go, oldest first, whether the limit is old or new" {
  with_server(() => {
    (limit, expected) = each((601_002, "bc"), (601_001, "c"), (300_500, ""))
    is_new = each(true, false)
    start_with(if is_new { "" } else { "\"max_kept_bytes\": {limit}" })
    for name in ["a", "b", "c"] { cut(name, master()) }
    if is_new { start_with("\"max_kept_bytes\": {limit}") }

    expect count_files_containing("markmark") == expected.size
    expect ["a", "b", "c"].all(name => is_kept(name) == expected.contains(name))
  })
}

test "an upload in progress doesn't expire, isn't displaced and displaces nothing" {
  with_server(() => {
    start_with(`"keep_seconds": 20, "max_kept_bytes": 400000`)
    cut("dune", master())
    var resumed = offer("ann", "dune", master(), :with_digest)
    cut("mesa", master())
    expect is_kept("mesa")

    wait(40s)
    expect resumed.reply == rest_after(1)
    expect resumed.finish() == "PUBLISHED dune" and published("dune") == master()
  })
}

test "uploads that are cut off at once stay within the limit, and those that are kept resume" {
  with_server(() => {
    file = striped_file().0
    start_with("\"max_kept_bytes\": {2 * file.size}")
    var clients = List.filled_by(3, i => offer("client-{i}", "dune-{i}", file, :with_digest))
    for edit client in clients { client.answer_until(StripedRequest.middle_strips) }

    simulate(only: [], () => tasks.each_index(3, i => clients[i].hang_up()))
    wait(1s)
    expect count_files_containing(plate.magic) == 2

    retries = tasks.map_index(3, i => upload("dune-{i}", file, :with_digest))
    expect retries.map(retry => retry.bytes_sent() == file.size) == [true, false, false]
    expect retries.all(retry => retry.reply.starts_with("PUBLISHED ")) and kept_files() == []
  })
}

// Why the upload "c" can't be kept.
type Hindrance = name_taken | name_placed | too_large | too_old

test "for whatever reason an upload can't be kept, and however it ends, it displaces nothing" {
  with_server(() => {
    // There's room for a small file beside a master, and the small one is the oldest.
    start_with(`"max_kept_bytes": 400000`)
    var small = offer("small", "a", striped_file().0, :with_digest)
    small.answer_until(StripedRequest.middle_strips)
    small.hang_up()

    hindrance = each(Hindrance.all)
    if hindrance is not :too_old { cut("b", master()) }
    padding = List.filled(if hindrance is :too_large { 100_000 } else { 0 }, u8(0))
    var paused = offer("ann", "c", master() + padding, :with_digest)
    paused.send_pixels(chunk)
    match hindrance {
      :name_taken => expect upload("c", rival_file()).reply == "PUBLISHED c"
      :name_placed => write_file("data/published/c", "mine")
      :too_large => {}
      :too_old => cut("b", master())
    }

    // Saving its progress then outlasts the time that a shutdown gives to cleanups.
    interruption = each(Interruption.all)
    if interruption is :shutdown { set_disk_fault(:slow(each(1ms, 3s))) }
    interruption.apply(["ann"])
    interruption.recover()

    expect kept_files().size == 4 and is_kept("b")
    expect offer("bo", "a", small.file, :with_digest).reply == small.reply
  })
}

test "new limits apply to what's already kept, and to what's cut off later" {
  with_server(() => {
    start_with()
    for name in ["a", "b", "c"] { cut(name, master()) }

    reload_with(`"max_kept_bytes": 700000`)
    expect not is_kept("a") and is_kept("b")
    expect count_files_containing("markmark") == 2

    reload_with(`"keep_seconds": 0`)
    expect kept_files() == []
    cut("d", master())
    expect kept_files() == []
  })
}

test "a new time to keep uploads runs from their last byte, whether it's shorter or longer" {
  with_server(() => {
    start_with(`"keep_seconds": 100`)
    cut("dune", master())
    wait(30s)  // `cut` listens for 10 s after its last byte, which makes 40.
    seconds = each(60, 200)
    reload_with("\"keep_seconds\": {seconds}")

    wait(Duration.from_seconds(seconds - 45))
    expect is_kept("dune")
    expect becomes_true(15s, () => kept_files() == [])
  })
}

test "new limits leave an upload that has been resumed alone, until it's cut off" {
  with_server(() => {
    start_with()
    cut("dune", master())
    var resumed = offer("ann", "dune", master(), :with_digest)
    reload_with(`"keep_seconds": 0, "max_kept_bytes": 0`)
    if each(true, false) {
      expect resumed.finish() == "PUBLISHED dune" and published("dune") == master()
    } else {
      resumed.hang_up()
    }

    expect kept_files() == []
  })
}
