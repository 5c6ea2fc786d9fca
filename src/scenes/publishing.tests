// A file is published whole or not at all, whatever becomes of its upload.
import tasks
import server/scenarios { count_files_containing, power_loss, send_sigterm, set_disk_fault, start }
import /src/plates { Photo }
import ./helpers/client { nearly_finished, send, storage, upload }
import ./helpers/disk { published }
import ./helpers/photos { marked_file }
import ./helpers/server { Interruption, with_server }

with scenarios

test "an upload that's cut off leaves nothing behind, and can be made again" {
  with_server(() => {
    _ = nearly_finished("ann")
    interruption = each(Interruption.all)
    interruption.apply(["ann"])
    if interruption is :silence { expect send("ann", "").starts_with("ERROR timeout ") }
    if interruption is :shutdown { expect send("ann", "").starts_with("ERROR stopping ") }

    interruption.recover()
    expect published("dune") is none
    expect upload("dune", Photo {}.file()).reply == "PUBLISHED dune"
    expect count_files_containing("markmark") == 0
  })
}

// Sends an upload's last byte this long after SIGTERM, on a disk that's slow but works.
fn finish_during_shutdown(delay: Duration) -> Text {
  _ = nearly_finished("ann")
  set_disk_fault(:slow(100ms), optional: true)
  (_, verdict) = tasks.all(
    () => send_sigterm(),
    () => {
      _ = tasks.sleep(delay)
      send("ann", "g")
    },
  )

  verdict
}

test "a shutdown that interrupts the last sync isn't blamed on the disk" {
  with_server(() => {
    expect finish_during_shutdown(3_350ms) == "ERROR stopping the server is shutting down"
  })
}

test "whenever a shutdown catches an upload, its client is told what became of the file" {
  with_server(() => {
    verdict = finish_during_shutdown(50ms + 100ms * each(0..36))
    if published("dune") is some(file) {
      expect verdict == "PUBLISHED dune" and file == marked_file()
    } else {
      expect verdict == "ERROR stopping the server is shutting down"
      expect count_files_containing("markmark") == 0
    }
  })
}

test "a full disk is reported before anything is sent, or as soon as it fills" {
  with_server(() => {
    _ = nearly_finished("ann")
    set_disk_fault(:full)
    expect send("bo", "UPLOAD mesa 5000\n").starts_with("ERROR no-room ")
    expect send("ann", "g").starts_with("ERROR storage ")
    expect published("dune") is none

    set_disk_fault(:ok)
    expect upload("dune", marked_file()).reply == "PUBLISHED dune"
  })
}

// This runs many times, with a crash, a power loss, a full disk or a failed sync at each step.
test "whatever fails, a file is published whole or not at all, and a confirmed one is kept" {
  with_server(() => {
    file = Photo {}.file()
    verdict = simulate(() => upload("dune", file).reply)
    expect not verdict.starts_with("REJECTED")

    power_loss()
    start([])
    expect published("dune") == file or (published("dune") is none and verdict != "PUBLISHED dune")
  })
}
