// Handles one connection, which offers one file and ends with the verdict on it.
import io
import net
import tasks
import server/listener
import /share/protocol { Offer }
import ./folders { Folders, Moved }
import ./missing { Missing }
import ./rejection { Rejection }
import ./shelf
import ./transfer
import ./upload

pub const options: listener.Options = listener.Options {
  shutdown_timeout: 4s,
  files_per_connection: 4,
  memory_per_connection: 4 << 20,
  limits: tasks.Limits { cpu: :per_slice(10s), memory: 16 << 20 },
}

const bad_request = "ERROR bad-request expected UPLOAD NAME SIZE, where NAME is up to 200 letters, digits, dots, dashes and underscores, and doesn't begin with a dot or a dash, and then at most a SHA-256 in 64 lowercase hex digits\n"

pub fn handle_connection(edit connection: listener.Connection, folders: Folders) {
  // All that it sends is one upload's requests and verdict, or else that the first line is bad.
  claim never uses network except [
    listener.Connection.read_line,
    listener.Connection.send,
    verdict_on,
  ]
  claim before verdict_on { verdict_on never called }
  claim before listener.Connection.send(_, line) {
    line == bad_request.bytes
      or (last Missing.next_request returned spans and line == protocol.request_line(spans).bytes)
      or (last verdict_on returned verdict and line == "{verdict}\n".bytes)
  }

  connection.mark_idle()  // A shutdown doesn't wait for a client that hasn't offered anything.
  line = connection.read_line(protocol.max_line_size)
  offer = Offer.parse(line) else return connection.send(bad_request)
  verdict = verdict_on(edit connection, folders, offer)
  Log.line("upload {offer.name}: {verdict}")
  connection.send("{verdict}\n")
}

fn verdict_on(edit connection: listener.Connection, folders: Folders, offer: Offer) -> Text {
  // A client is only told that its file is published once it has its public name.
  claim if succeeds and result.starts_with("PUBLISHED") {
    io.rename_new returned _ or Folders.verify_and_sync_published returned true
  }

  // Nor is it told so unless the data folder is still in place when all of that is over.
  claim if succeeds and result.starts_with("PUBLISHED") {
    after upload.ensure_published returned _ { Folders.is_in_place returned true }
  }

  {
    upload.ensure_published(edit connection, folders, offer)
    _ = folders.confirm_in_place()
  } catch e {
    match e {
      Rejection(rejection) => {
        (code, sentence) = rejection.explain()
        return "REJECTED {code} {sentence}"
      }
      shelf.Busy(_) => return "ERROR busy the same file is already being uploaded"
      transfer.Stale(_) => return "ERROR stale what was kept can't be used, so offer the file again"
      upload.NoRoom(_) => return "ERROR no-room the server's disk has no room for the file"
      // Only a shutdown cancels an upload, and it doesn't cancel the rename.
      io.Error { reason: :canceled, .. } => fail listener.EndReason.draining
      io.Error(_) | Moved(_) => {
        cause: LogLine = if is_known_to_be_moved(folders) { "{Moved {}}" } else { "{e}" }
        Log.line("can't store {offer.name}: {cause}")
        return "ERROR storage the server's disk failed, so the file may not be published"
      }
      listener.EndReason(reason) => fail reason
    }
  }

  "PUBLISHED {offer.name}"
}

// Removing the data folder also makes the draft's own calls fail, so the log blames a move that can
// be seen. If the disk can't say, the upload's own failure is the better clue.
fn is_known_to_be_moved(folders: Folders) -> Bool {
  is_in_place = folders.is_in_place() catch _ { return false }
  not is_in_place
}

// The listener calls this whenever a connection ends, unless handle_connection returned normally.
pub fn send_goodbye(socket: net.Conn, reason: listener.EndReason) {
  _ = Net.write(socket, match reason {
    :full => "ERROR busy the server has too many uploads in progress\n"
    :draining => "ERROR stopping the server is shutting down\n"
    :idle => "ERROR timeout nothing arrived for too long\n"
    :too_long => bad_request
    :stopped(_) | :closed | :aborted => return
  })
}
