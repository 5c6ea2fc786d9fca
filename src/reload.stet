// Reads the policy file again at each SIGHUP.
import io
import net { Reload }
import settings
import tasks
import ./drafts
import ./folders { Folders }
import ./in_force { InForce }
import ./policy { Policy }
import ./shelf { Uploads }

// `settings.json_file` refuses anything larger, but unless it's told this, it reads it all first.
const max_json_size = (1 << 30) - 1

// From here on, SIGHUP doesn't end the process.
pub fn catch_signal() { _ = Reload.wait(-1) }

pub fn on_signal_until_canceled(file: Path?, folders: Folders) {
  var seen = 0
  while Reload.wait(seen) is :again(total) {
    seen = total
    if file is some(path) {
      reload(path, folders)
    } else {
      Log.line("policy not reloaded: the server was started without --policy")
    }
  }
}

fn reload(file: Path, folders: Folders) {
  // **A bad file changes nothing,** and a good one changes every setting.
  claim before InForce.replace(policy) {
    last try_read(path) returned some(loaded) and path == file and loaded == policy
  }

  claim before Uploads.set_limits(policy, _) {
    last InForce.replace(new) returned _ and new == policy
  }

  claim after InForce.replace returned _ { Uploads.set_limits called }

  policy = try_read(file) else return

  // There's no wait between these, so all of the settings change together.
  InForce.replace(policy)
  drafts.set_limits(folders, policy)
  if in_force.wait_until_settled() { Log.line("policy reloaded") }
}

// Returns none, and logs why, if the file can't be used, even if that's for lack of memory.
fn try_read(file: Path) -> Frozen<Policy>? {
  claim if result is some(policy) {
    any settings.json_file<Policy>(path, _) returned loaded {
      path == file and loaded == policy.value
    }
  }

  tasks.isolated(() => Frozen.of(read(file))) catch e {
    Log.line("policy not reloaded: {e}")
    none
  }
}

fn read(file: Path) -> Policy {
  // Reading a pipe could block the server forever.
  if io.stat(file) is some(found) and found.kind != :file {
    fail settings.invalid("--policy", "isn't an ordinary file")
  }

  settings.json_file<Policy>(file, max_json_size)
}
