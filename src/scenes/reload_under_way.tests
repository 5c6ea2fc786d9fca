// What a new policy does to the uploads that are under way.
import tasks
import server/scenarios { checkpoint, count_files_containing, set_disk_fault }
import /share/plate
import /src/checks { Check }
import /src/plates { Photo }
import ./helpers/client {
  Digest, PhotoRequest, StripedRequest, cut, nearly_finished, offer, send, stale, storage, upload,
}
import ./helpers/disk { published, saved_tally }
import ./helpers/photos { changed, master, striped_file }
import ./helpers/server {
  only_cmyk, policy_with, reload_exactly, reload_with, send_sighup, start_with, with_server,
  write_policy,
}

with scenarios

test "whichever request an upload holds, it outlasts a reload that still takes its file" {
  with_server(() => {
    file = striped_file().0
    var client = offer("ann", "dune", file, each(Digest.with_digest, :without_digest))

    client.answer_until(each(StripedRequest.all))
    reload_with(only_cmyk)
    reload_with(`"color_spaces": ["sRGB", "CMYK"]`)

    expect client.finish() == "PUBLISHED dune" and published("dune") == file
    expect client.bytes_sent() == file.size
    expect Check.all.all(check => saved_tally(check) == (1, 0))
  })
}

test "whichever request an upload holds, a reload that rules it out ends it before more pixels" {
  with_server(() => {
    held = each(StripedRequest.all)
    (file, strips) = striped_file()
    var client = offer("ann", "dune", file, :with_digest)
    client.answer_until(held)
    reload_with(only_cmyk)

    expect client.finish() == "REJECTED color the color space is sRGB, but the site takes CMYK"
    expect strips.count(strip => client.sent.any(span => span.start == Int(strip.offset)))
      == held.strips_sent
    expect count_files_containing(plate.magic) == 0
    expect saved_tally(:dimensions) == (1, 0)
    expect saved_tally(:color) == if held.is_after_checks() { (1, 0) } else { (1, 1) }
  })
}

test "each of a new policy's settings applies to an upload that has passed its checks" {
  with_server(() => {
    (policy, code) = each(
      (policy_with(min_side: 31), "dimensions"),
      (policy_with(`"max_side": 39`), "dimensions"),
      (policy_with(`"max_aspect_ratio": 1`), "shape"),
      (policy_with(`"bit_depths": [16]`), "depth"),
      (policy_with(`"color_spaces": []`), "color"),
      (policy_with(`"required_credits": ["title"]`), "credits"),
      (policy_with(`"min_preview_contrast": 101`), "preview"),
      (policy_with(`"max_file_bytes": 4100`), "too-large"),
    )

    // It doesn't match its digest either, but that's tested last.
    file = Photo { preview: plates.preview(100) }.file()
    var client = offer("ann", "dune", file, :with_digest_of(changed(file)))
    client.answer_until(PhotoRequest.pixels)
    reload_exactly(policy)
    expect client.finish().starts_with("REJECTED {code} ")
  })
}

test "a reload during the checks judges the file by the new policy alone, and never by a mix" {
  with_server(() => {
    // The old policy refuses only the color, so that's the last request that it would make.
    var client = offer("ann", "print", Photo { color: plates.color("CMYK") }.file())
    client.answer_until(each(PhotoRequest.all[..PhotoRequest.color.position() + 1]))
    (min_side, verdict, tally) =
      each((10, "PUBLISHED print", (1, 0)), (31, "REJECTED dimensions ", (1, 1)))
    reload_with(only_cmyk, min_side)

    expect client.finish().starts_with(verdict)
    expect saved_tally(:dimensions) == tally and saved_tally(:color).1 == 0
  })
}

test "a resumed upload that a reload rules out is stale, whether it's kept or under way" {
  with_server(() => {
    start_with()
    cut("dune", master())
    is_under_way = each(true, false)
    if not is_under_way { reload_with(only_cmyk) }
    var client = offer("ann", "dune", master(), :with_digest)
    if is_under_way { reload_with(only_cmyk) }

    expect client.finish() == stale
    expect count_files_containing(plate.magic) == 0
    expect upload("dune", master(), :with_digest).reply.starts_with("REJECTED color ")
  })
}

test "an upload that a reload rules out still hears that its very file has been published" {
  with_server(() => {
    var client = offer("ann", "dune", striped_file().0, :with_digest)
    client.answer_until(StripedRequest.first_strips)
    expect upload("dune", client.file).reply == "PUBLISHED dune"
    reload_with(only_cmyk)
    expect client.finish() == "PUBLISHED dune"
  })
}

// Reloads with a policy that takes no sRGB, and returns the names that are published as soon as the
// server has said so.
fn published_at_reload(names: [Text]) -> List<Text> {
  write_policy(policy_with(only_cmyk))
  since = checkpoint()
  send_sighup()
  while not since.was_logged("policy reloaded") { _ = tasks.sleep(1ms) }
  names.filter(name => published(name) is not none)
}

test "however late a reload catches an upload, no file that it rules out appears after its line" {
  with_server(() => {
    file = Photo {}.file()
    var client = offer("ann", "dune", file, each(Digest.with_digest, :without_digest))

    client.answer_until(PhotoRequest.pixels)

    set_disk_fault(:slow(1s))
    delay = 500ms + 1s * each(0..8)
    (verdict, names) = tasks.all(
      () => client.finish(),
      () => {
        _ = tasks.sleep(delay)
        published_at_reload(["dune"])
      },
    )

    if names.is_empty() {
      expect verdict.starts_with("REJECTED color ") and published("dune") is none
    } else {
      expect verdict == "PUBLISHED dune" and published("dune") == file
    }
  })
}

test "of uploads that race a reload, just those that are published by its line ever are" {
  with_server(() => {
    names: List<Text> = ["a", "b", "c"]
    var clients = names.map(name => offer(name, name, Photo {}.file(), :with_digest))
    for edit client in clients { client.answer_until(PhotoRequest.pixels) }

    set_disk_fault(:slow(10ms))
    delay = 10ms * each(0..8)
    (_, early) = simulate(
      only: [],
      () => tasks.all(
        () => tasks.each(edit clients, (_, client) => { _ = client.finish() }),
        () => {
          _ = tasks.sleep(delay)
          published_at_reload(names)
        },
      ),
    )

    for index, name in names {
      verdict = if early.has(name) { "PUBLISHED " } else { "REJECTED color " }
      expect clients[index].reply.starts_with(verdict)
      expect (published(name) is not none) == early.has(name)
    }
  })
}

test "an upload that fails as it's being published doesn't hold up a reload" {
  with_server(() => {
    _ = nearly_finished("ann")
    set_disk_fault(:error)
    expect send("ann", "g").starts_with("ERROR storage ")
    set_disk_fault(:ok)
    reload_with(only_cmyk)
  })
}
