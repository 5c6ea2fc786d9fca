// A server that asks for the most revealing parts of an image first, so that a bad upload fails
// before most of it has been sent. README.md has the protocol and the file format.
import cli
import io
import net
import settings
import tasks
import server/listener
import server/saved_state
import ./drafts
import ./folders { Folders }
import ./in_force { Current, InForce }
import ./probe
import ./policy { Policy }
import ./reload
import ./shelf { Shelf, Uploads }
import ./state { database }
import ./talk
import ./transfer
import ./upload

// **Publishing.** A file gets its public name only after its checks have found no failure, the rest
// of it has been collected, and it has been synced.
claim before io.rename_new(_, _, _) inside upload.ensure_published {
  last probe.run returned findings
    and findings.failure is none
    and transfer.Transfer.collect returned _
    and io.File.sync returned _
}

// Nothing is missing then, and every request has been answered in full.
claim before io.rename_new(_, _, _) inside upload.ensure_published {
  transfer.Transfer.request_next never failed
    and any transfer.Transfer.collect(done, _, _, _) returned _ { done.is_complete() }
}

// Nothing is written after the last sync, which `Folders.publish` makes.
claim never uses io.rename_new except [folders.Folders.publish]

claim before transfer.Transfer.request_next inside upload.ensure_published {
  folders.Folders.publish never called
}

// **One server.** Neither the counts nor the drafts are touched until the data folder is locked.
claim before state.open(data) { folders.lock(data) returned _ }
claim before folders.open(data, _) { folders.lock(data) returned _ }
claim before drafts.find_kept { folders.lock returned _ }

// **The operator's files are left alone.** All that's removed is drafts' folders and the counts.
// A save or a rename only removes the old name of the file that it puts in place.
claim never uses Fs.remove except [
  Folders.remove_draft,
  state.open,
  saved_state.Database.attend,
  io.save,
  io.rename_new,
]

// **One policy.** Only a reload changes it, or the limits on what's kept.
claim never uses InForce.replace except [reload.reload]
claim never uses Uploads.set_limits except [reload.reload]

// Checks image files as they're uploaded, and publishes those that pass.
data Options is cli.Cli {
  listen: net.Address,  // where clients connect
  data: cli.File?,      // the folder for the server's files (data by default)
  policy: cli.File?,    // a JSON file that says what the site accepts, read again at SIGHUP
}

// The exit code is 2 for a bad option or policy, 3 if the data is in use, and 1 for any other
// failure.
fn main() {
  options = cli.read<Options>("server")
  data: Path = options.data?.path() else "data"
  policy_file = options.policy?.path()
  policy = if policy_file is some(file) { settings.json_file<Policy>(file) } else { Policy {} }

  // If the store made this folder, it would be private, and hide the published files inside it.
  io.make_folders(data)
  lock = folders.lock(data)
  with saved_state.Store = state.open(data) {
    opened = folders.open(data, lock)
    with Uploads = Shelf(policy, drafts.find_kept(opened)), InForce = Current(policy) {
      drafts.remove_superseded(opened)
      drafts.trim(opened)
      database.upkeep().run(() => serve(options.listen, opened, policy_file))
    }
  }
}

fn serve(address: net.Address, opened: Folders, policy_file: Path?) {
  reload.catch_signal()
  has_listened = listener.serve(
    address.host,
    address.port,
    talk.options,
    port => Console.line("listening on {address.line_with_port(port)}"),
    connection => talk.handle_connection(edit connection, opened),
    talk.send_goodbye,
    background: () => tasks.cancel_when(
      () => drafts.trim_until_canceled(opened),
      () => reload.on_signal_until_canceled(policy_file, opened),
    ),
  )
  if not has_listened { tasks.quit(1) }
}
