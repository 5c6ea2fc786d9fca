// The saved data, which is a tally for each check.
import error
import io
import system { Setting }
import server/rules
import server/saved_state
import server/store
import ./checks { Check }
import ./history { History, Tally }
import ./probe { Findings }

// A tally's key is its check's name.
pub type State { tallies: store.Table<Text, Tally> = store.Table() }
pub State is store.Tables

pub const database = saved_state.Database<State>.new()

pub State is saved_state.Stored {
  fn rules(_before: State, _after: State, edit _tx: saved_state.Tx) {}
}

fn store_folder(data: Path) -> Path { "{data}/tallies" }

// While this file exists, the store is being discarded. After a crash, that begins again.
fn marker(data: Path) -> Path { "{data}/tallies.damaged" }

// Opens the store, and starts it afresh if it's damaged. The caller has to hold the data folder's
// lock, since a store that fails to open gives up its own.
pub fn open(data: Path) -> saved_state.OpenStore<State> {
  // **Only damaged counts are discarded.** The marker is only made if the store says that it's
  // damaged, and nothing is removed but the store's folder and the marker.
  claim before io.save(path) {
    path == marker(data)
      and (io.exists(path) returned true
        or any saved_state.Database.open_in failed e { e.cause is :damaged })
  }

  claim before io.remove_tree(path) { path == store_folder(data) and io.save returned _ }
  claim before io.remove(path) {
    path == marker(data) and saved_state.Database.open_in returned _
  }

  claim never uses files except [
    saved_state.Database.open_in,
    io.exists,
    io.save,
    io.remove_tree,
    io.remove,
  ]

  if not io.exists(marker(data)) {
    { return database.open_in(store_folder(data)) } catch error.Error { cause: :damaged, .. } {}
  }

  Log.line("the checks' counts are damaged, so they're being discarded")
  io.save(marker(data), "")

  // A folder that's a mount point is emptied, but then can't be removed.
  io.remove_tree(store_folder(data)) catch io.Error { reason: :busy, .. } {}
  fresh = with Env = AllowNewStore {} { database.open_in(store_folder(data)) }
  io.remove(marker(data))
  fresh
}

// Hides DATA_THERE, which the store's log tells operators to set, and which forbids a new store.
type AllowNewStore {}

AllowNewStore is Env {
  fn get(self, name: Literal) -> Setting? {
    if name == "DATA_THERE" { none } else { Env.get(name) }
  }

  forward get_hidden, get_any, args, names
}

pub fn current_history() -> History {
  state = database.state()
  Map.of(Check.all, check => (check, state.tally(check)))
}

// The tallies only decide the order of the checks, so an upload goes on if they can't be saved.
pub fn record(findings: Findings) {
  database.change(rules.no_caller(), (state, _) => {
    for check in findings.passed { state.count_run(check, false) }
    if findings.failure is some(failure) { state.count_run(failure.check, true) }
  }) catch e {
    Log.line("can't save the checks' tallies: {e}")
  }
}

fn State.tally(self, check: Check) -> Tally { @tallies.get(check.name) else Tally {} }

fn State.count_run(edit self, check: Check, has_failed: Bool) {
  @tallies.put(check.name, @tally(check).after_run(has_failed))
}
