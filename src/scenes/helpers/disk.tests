// Looks at the server's data folder, and damages it.
import file_details
import io
import json { Json }
import server/scenarios { read_file_bytes, write_file }
import /src/checks { Check }
import ./client { sha256_hex }

pub fn published(name: Str) -> List<u8>? { read_file_bytes("data/published/{name}") }

// The paths of the files in data/kept.
pub fn kept_files() -> List<Text> {
  scenarios.main_host()
    .edit_disk(disk => disk.files.keys().filter(path => path.contains("data/kept/")))
}

data SavedTally is Json { runs: Int, failures: Int }

// Returns the saved numbers of runs and failures.
pub fn saved_tally(check: Check) -> (Int, Int) {
  row = scenarios.stored_rows("tallies").first_where(row => row.key == check.name)
    else return (0, 0)
  tally = json.decode<SavedTally>(row.value) catch _ { panic("that's no tally") }
  (tally.runs, tally.failures)
}

// The files that the store has while it's stopped.
pub const tally_files: List<Text> = [
  "state.0", "state.1", "state.end", "state.repeats", "state.room",
]

pub fn read_counts() -> List<List<u8>?> {
  tally_files.map(name => read_file_bytes("data/tallies/{name}"))
}

// Overwrites each file of the counts with as many x's.
pub fn overwrite_counts() {
  for name in tally_files {
    path = "data/tallies/{name}"
    if read_file_bytes(path) is some(bytes) { write_file(path, "x".repeat(bytes.size)) }
  }
}

pub const discarded = "the checks' counts are damaged, so they're being discarded"

pub type Damage = overwritten | zeroed | flipped | cut_short | emptied | removed

pub fn Damage.apply(self, path: Str) {
  var bytes = read_file_bytes(path) else panic("the store has no {path}")
  match self {
    :overwritten => bytes = List.filled(bytes.size, u8('x'))
    :zeroed => bytes = List.filled(bytes.size, u8(0))
    :flipped => bytes[min(100, bytes.size / 2)] ^= 1
    :cut_short => bytes.truncate(min(100, bytes.size / 2))
    :emptied => bytes.clear()
    :removed => return scenarios.remove_file(path)
  }

  write_file(path, bytes)
}

// One line for each entry below the folder, which differs once that entry has been changed.
pub fn inventory(folder: Path) -> List<Text> {
  io.walk(folder, enter: _ => true).map(entry => {
    mode = file_details.metadata(entry.path, follow: false)?.mode else 0
    digest = if entry.stat.kind is :file { sha256_hex(io.read(entry.path)) } else { "" }
    "{entry.name} {entry.stat.kind} {mode} {entry.stat.inode} {digest}"
  })
}

pub fn data_now() -> List<Text>? {
  if io.exists("data") { inventory("data") } else { none }
}
