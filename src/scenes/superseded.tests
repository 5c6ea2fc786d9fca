// Nothing stays kept for a name that has been published.
import file_details
import io
import tasks
import server/scenarios { count_files_containing, set_disk_fault, start, write_file }
import ./helpers/client { Digest, chunk, cut, is_kept, name_taken, offer, rest_after, upload }
import ./helpers/disk { kept_files, published }
import ./helpers/photos { changed, master, rival_file }
import ./helpers/server { Interruption, reload_with, room_for_two, start_with, with_server }

with scenarios

test "what's kept is removed when anyone publishes its name, and nothing else is" {
  with_server(() => {
    start_with()
    cut("mesa", master("mesa"))
    cut("dune", master())
    var running = offer("ann", "dune", master("also"), :with_digest)
    running.send_pixels(chunk)

    file = changed(master("last"))
    rival = upload("dune", file, each(Digest.without_digest, :with_digest))
    expect rival.reply == "PUBLISHED dune" and rival.bytes_sent() == file.size
    expect published("dune") == file
    expect count_files_containing("markmark") == 0

    running.hang_up()
    expect count_files_containing("alsoalso") == 0
    expect offer("bo", "mesa", master("mesa"), :with_digest).reply == rest_after(1)
  })
}

test "what's kept for a name that was published behind the server's back is removed" {
  with_server(() => {
    start_with()
    cut("dune", master())
    write_file("data/published/dune", rival_file())
    if each(true, false) {
      start([])
    } else {
      expect offer("ann", "dune", master(), :with_digest).reply == name_taken
    }

    expect count_files_containing("markmark") == 0
  })
}

type Occasion = start | reload | offer | cut_off

test "on each occasion, a broken link takes a name, even in a published folder that's a link" {
  with_server(() => {
    start_with()
    cut("mesa", master("mesa"))
    var paused = offer("ann", "dune", master(), :with_digest)
    paused.send_pixels(chunk)
    occasion = each(Occasion.all)
    if occasion is not :cut_off { paused.hang_up() }

    if each(true, false) {
      io.rename("data/published", "data/site")
      file_details.make_symlink("site", "data/published")
    }

    file_details.make_symlink("/elsewhere", "data/published/dune")
    match occasion {
      :start => start([])
      :reload => reload_with()
      :offer => expect offer("bo", "dune", master()).reply == name_taken
      :cut_off => paused.hang_up()
    }

    expect count_files_containing("markmark") == 0 and count_files_containing("mesamesa") == 1
  })
}

test "an upload whose name is published when it's cut off keeps nothing, and displaces nothing" {
  with_server(() => {
    start_with(room_for_two)
    for name in ["a", "b"] { cut(name, master()) }
    var paused = offer("ann", "c", master(), :with_digest)
    paused.send_pixels(chunk)
    is_lost = each(true, false)
    if is_lost { expect upload("c", rival_file()).reply == "PUBLISHED c" }

    interruption = each(Interruption.hang_up, :silence, :shutdown)
    interruption.apply(["ann"])
    interruption.recover()
    expect kept_files().size == 4
    expect is_kept("a") == is_lost and is_kept("b") and (is_lost or is_kept("c"))
  })
}

test "what's kept for a name that has since been published takes up no room" {
  with_server(() => {
    is_by_reload = each(true, false)
    start_with(if is_by_reload { "" } else { room_for_two })
    for name in ["a", "c"] { cut(name, master()) }
    var paused = offer("ann", "b", master(), :with_digest)
    paused.send_pixels(chunk)
    if is_by_reload { paused.hang_up() }

    write_file("data/published/c", "mine")
    if is_by_reload { reload_with(room_for_two) } else { paused.hang_up() }
    expect kept_files().size == 4 and is_kept("a") and is_kept("b")
  })
}

test "what's kept for a name takes up no room from the moment that a rival publishes it" {
  with_server(() => {
    start_with(room_for_two)

    // "b" is resumed and brings nothing new, so it has no need of the disk when it hangs up.
    for name in ["a", "b"] { cut(name, master()) }
    paused = offer("ann", "b", master(), :with_digest)
    cut("c", master())

    set_disk_fault(:slow(1s))
    (verdict, _) = tasks.all(
      () => upload("c", rival_file()).reply,
      () => {
        while published("c") is none { _ = tasks.sleep(1ms) }
        paused.hang_up()
      },
    )

    set_disk_fault(:ok)
    expect verdict == "PUBLISHED c" and is_kept("a") and is_kept("b")
  })
}
