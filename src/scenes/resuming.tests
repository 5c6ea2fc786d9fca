// Which endings keep an upload, and what its next try is asked for.
import tasks
import server/scenarios {
  count_files_containing, power_loss, send_sigterm, set_disk_fault, start, wait,
}
import /share/plate
import /src/checks { Check }
import /src/plates { Photo }
import ./helpers/client {
  PhotoRequest, StripedRequest, chunk, cut, offer, rest_after, send, sha256_hex, stale, storage,
  upload,
}
import ./helpers/disk { kept_files, published, saved_tally }
import ./helpers/photos { changed, master, striped_file }
import ./helpers/server { Interruption, start_with, with_server }

with scenarios

test "an upload that's cut off again and again is only asked for the rest, and is counted once" {
  with_server(() => {
    start_with()
    file = master()
    cut("dune", file)

    var second = offer("ann", "dune", file, :with_digest)
    expect second.reply == rest_after(1)
    second.send_pixels(2 * chunk)
    wait(61s)
    expect send("ann", "").starts_with("ERROR timeout ")

    third = offer("bo", "dune", file, :with_digest)
    expect third.reply == rest_after(3)
    third.hang_up()
    expect count_files_containing(sha256_hex(file)) == 1

    var last = offer("cy", "dune", file, :with_digest)
    expect last.reply == rest_after(3)
    expect last.finish() == "PUBLISHED dune" and published("dune") == file
    expect count_files_containing(sha256_hex(file)) == 0 and count_files_containing("markmark") == 1
    expect Check.all.all(check => saved_tally(check) == (1, 0))
  })
}

test "whichever request an upload is cut off at, it's resumed if it had passed its checks" {
  with_server(() => {
    held = each(StripedRequest.all)
    var first = offer("ann", "dune", striped_file().0, :with_digest)
    first.answer_until(held)
    first.hang_up()
    expect (count_files_containing(plate.magic) == 1) == held.is_after_checks()

    var second = offer("bo", "dune", first.file, :with_digest)
    expect second.reply == if held.is_after_checks() { first.reply } else { "SEND 0+32" }
    if held.is_after_checks() { second.sent = first.sent }
    expect second.finish() == "PUBLISHED dune" and published("dune") == first.file
    expect second.bytes_sent() == first.file.size
  })
}

test "any other offer starts from nothing" {
  with_server(() => {
    start_with()
    file = master()
    cut("dune", file)
    expect offer("other-name", "mesa", file, :with_digest).reply == "SEND 0+32"
    expect offer("other-size", "dune", file[1..], :with_digest_of(file)).reply == "SEND 0+32"
    expect offer("other-digest", "dune", changed(file), :with_digest).reply == "SEND 0+32"
    expect offer("no-digest", "dune", file).reply == "SEND 0+32"
    expect offer("same", "dune", file, :with_digest).reply == rest_after(1)
  })
}

test "a full disk leaves what was kept at the offer, but not once it has failed the upload" {
  with_server(() => {
    start_with()
    file = master()
    cut("dune", file)
    set_disk_fault(:full)
    expect upload("dune", file, :with_digest).reply.starts_with("ERROR no-room ")

    set_disk_fault(:ok)
    var client = offer("ann", "dune", file, :with_digest)
    expect client.reply == rest_after(1)
    set_disk_fault(:full)
    expect client.finish().starts_with("ERROR storage ")
    expect count_files_containing(plate.magic) == 0
  })
}

test "a resumed upload only needs room for the bytes that are missing" {
  with_server(() => {
    start_with()
    cut("dune", master())
    missing = 300_014 - chunk
    (free, reply) = each((missing - 1, "ERROR no-room "), (missing, "SEND "))
    scenarios.main_host().edit_disk(disk => { disk.free_bytes = free })
    expect offer("ann", "dune", master(), :with_digest).reply.starts_with(reply)
    expect offer("bo", "mesa", master(), :with_digest).reply.starts_with("ERROR no-room ")
    expect count_files_containing("markmark") == 1
  })
}

test "what's kept outlasts a shutdown, a kill and a power failure" {
  with_server(() => {
    start_with()
    file = master()
    cut("dune", file)
    each(Interruption.shutdown, :crash, :power_failure).apply([])

    start([])
    var client = offer("ann", "dune", file, :with_digest)
    expect client.reply == rest_after(1)
    expect client.finish() == "PUBLISHED dune" and published("dune") == file
    expect count_files_containing(plate.magic) == 1
    expect Check.all.all(check => saved_tally(check) == (1, 0))
  })
}

test "a shutdown keeps what has arrived, however slow the disk is" {
  with_server(() => {
    start_with()
    var client = offer("ann", "dune", master(), :with_digest)
    client.send_pixels(2 * chunk)
    set_disk_fault(:slow(each(100ms, 3s)))
    Interruption.shutdown.apply(["ann"])
    expect send("ann", "").starts_with("ERROR stopping ")

    Interruption.shutdown.recover()
    expect offer("bo", "dune", master(), :with_digest).reply == rest_after(2)
  })
}

test "a shutdown that comes after the last byte leaves nothing to send again" {
  with_server(() => {
    var client = offer("ann", "dune", Photo {}.file(), :with_digest)
    client.answer_until(PhotoRequest.pixels)
    set_disk_fault(:slow(100ms), optional: true)
    delay = 2_850ms + 100ms * each(0..6)
    _ = tasks.all(
      () => send_sigterm(),
      () => {
        _ = tasks.sleep(delay)
        _ = send("ann", concat([client.file[306..3_913], "padding"]))
      },
    )

    set_disk_fault(:ok)
    start([])
    expect offer("bo", "dune", client.file, :with_digest).reply == "PUBLISHED dune"
  })
}

// This runs many times, with a crash, a power loss, a full disk or a failed sync at each step.
test "whatever fails as an upload is cut off and resumed, the right file is published in the end" {
  with_server(() => {
    file = striped_file().0
    var first = offer("ann", "dune", file, :with_digest)
    first.answer_until(StripedRequest.middle_strips)
    verdict = simulate(() => {
      first.hang_up()
      upload("dune", file, :with_digest).reply
    })

    expect not verdict.starts_with("REJECTED") and verdict != stale

    power_loss()
    start([])
    expect published("dune") == file or (published("dune") is none and verdict != "PUBLISHED dune")
    expect upload("dune", file, :with_digest).reply == "PUBLISHED dune"
    expect published("dune") == file and kept_files() == []
  })
}

test "a power failure in the middle of the pixels loses no more than their last 64 MiB" {
  set_time_limit(120s)
  with_server(() => {
    start_with()
    pixels = List.filled(72_000_000, u8(7))
    file = Photo { dimensions: plates.dimensions(6_000, 4_000), pixels }.file()
    var first = offer("ann", "dune", file, :with_digest)
    while first.bytes_sent() < 64 << 20 { first.answer() }
    first.send_pixels(1 << 20)
    power_loss()
    start([])

    arrived_to = 306 + (65 << 20)
    var second = offer("bo", "dune", file, :with_digest)
    expect arrived_to - (64 << 20) <= second.request()[0].start <= arrived_to
    expect second.finish() == "PUBLISHED dune" and published("dune") == file
  })
}
