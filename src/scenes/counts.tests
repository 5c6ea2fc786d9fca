// The checks' counts, which decide their order, and what becomes of damaged ones.
import tasks
import server/scenarios {
  checkpoint, power_loss, run_command, send_sigterm, set_disk_fault, start, write_file,
}
import /src/checks { Check }
import /src/plates { Photo }
import ./helpers/client { lose_name, name_taken, nearly_finished, send, upload }
import ./helpers/disk {
  Damage, discarded, overwrite_counts, published, read_counts, saved_tally, tally_files,
}
import ./helpers/photos { rival_file }
import ./helpers/server { start_another, with_server }

with scenarios

test "a check that keeps failing moves to the front, and stays there after a power failure" {
  with_server(() => {
    bad = Photo { color: plates.color("CMYK") }.file()
    expect upload("dune", bad).bytes_sent() == 176 + 10 + 27 + 70
    for _ in 0..8 {
      expect upload("dune", bad).reply.starts_with("REJECTED color ")
    }

    power_loss()
    start([])
    expect upload("dune", bad).bytes_sent() == 176 + 70
    expect upload("dune", Photo {}.file()).reply == "PUBLISHED dune"
  })
}

test "each check that runs is counted once, in a good upload as in a bad one" {
  with_server(() => {
    (photo, passed, failed): (Photo, List<Check>, Check?) = each(
      (Photo {}, copy Check.all, none),
      (Photo { dimensions: plates.dimensions(120, 10) }, [:dimensions], :shape),
      (
        Photo { credits: List.filled(27, u8(255)) },
        [:dimensions, :shape, :depth, :pixels],
        :credits,
      ),
    )

    _ = upload("dune", photo.file())
    for check in Check.all {
      expected = if check == failed { (1, 1) } else if passed.has(check) { (1, 0) } else { (0, 0) }
      expect saved_tally(check) == expected
    }
  })
}

test "uploads that run at once are all counted" {
  with_server(() => {
    bad = Photo { dimensions: plates.dimensions(9, 9) }.file()
    _ = simulate(only: [], () => tasks.map_index(3, i => upload("dune-{i}", bad).reply))
    expect scenarios.stored_rows("tallies").map(row => (row.key, row.value))
      == [("dimensions", `{"failures":3,"runs":3}`)]
  })
}

test "an upload goes on if the checks' counts can't be saved" {
  with_server(() => {
    since = checkpoint()
    set_disk_fault(:error)
    _ = nearly_finished("ann")
    expect since.was_logged("can't save the checks' tallies")

    set_disk_fault(:ok)
    expect send("ann", "g") == "PUBLISHED dune"
  })
}

test "damaged counts are discarded once, and fresh ones are saved" {
  with_server(() => {
    // These put the color check first, which a new server doesn't.
    first = upload("dune", Photo {}.file())
    for _ in 0..9 {
      _ = upload("print", Photo { color: plates.color("CMYK") }.file())
    }

    send_sigterm()
    overwrite_counts()

    damaged_start = checkpoint()
    start([])
    expect damaged_start.was_logged(discarded)
    expect published("dune") == first.file
    expect upload("dune", rival_file()).reply == name_taken

    second = upload("mesa", rival_file())
    expect second.reply == "PUBLISHED mesa" and second.sent == first.sent

    next_start = checkpoint()
    start([])
    expect not next_start.was_logged(discarded)
    expect Check.all.all(check => saved_tally(check) == (1, 0))
  })
}

// Checks that "dune" is as `lose_name` left it, and that another upload is published and counted.
fn expect_service() {
  expect published("dune") == rival_file()
  (runs, _) = saved_tally(:color)
  expect upload("mesa", Photo {}.file()).reply == "PUBLISHED mesa"

  since = checkpoint()
  start([])
  expect not since.was_logged(discarded)
  expect saved_tally(:color) == (runs + 1, 0)
}

test "however the counts are damaged, the server starts, and keeps what was published" {
  with_server(() => {
    lose_name()
    send_sigterm()
    damage = each(Damage.all)
    for name in each(tally_files.map(name => List.filled(1, name)) + [tally_files]) {
      damage.apply("data/tallies/{name}")
    }

    start([])
    expect_service()
  })
}

test "counts that the store can still read aren't discarded" {
  with_server(() => {
    lose_name()
    send_sigterm()
    Damage.overwritten.apply("data/tallies/{each("state.end", "state.repeats", "state.room")}")

    since = checkpoint()
    start([])
    expect not since.was_logged(discarded)
    expect Check.all.all(check => saved_tally(check) == (1, 0))
  })
}

test "whatever fails while counts are being discarded, the next start opens the data" {
  with_server(() => {
    lose_name()
    send_sigterm()
    overwrite_counts()

    // The store's log tells the operator to set DATA_THERE, which refuses a store that's missing.
    settings = each(List<Text>(), ["DATA_THERE=1"])
    simulate(() => start(settings))

    power_loss()
    start([])
    expect saved_tally(:color) == (0, 0)
    expect_service()
  })
}

test "any other failure to open the data stops the server, and discards nothing" {
  with_server(() => {
    lose_name()
    send_sigterm()

    // A folder takes the place of one of the store's files.
    (name, code) = each(("state.0", 2), ("state.1", 1))
    scenarios.remove_file("data/tallies/{name}")
    write_file("data/tallies/{name}/note", "keep")

    counts = read_counts()
    expect start_another().wait_for_exit(10s) == code
    expect read_counts() == counts
  })
}

test "with DATA_THERE set, counts that are missing still stop the server" {
  with_server(() => {
    send_sigterm()
    for name in tally_files { scenarios.remove_file("data/tallies/{name}") }
    expect run_command("DATA_THERE=1 --listen 127.0.0.1:8090").exit_code == 2
  })
}
