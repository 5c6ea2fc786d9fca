// The saved data, which is a tally for each check.
import server/rules
import server/saved_state
import server/store
import ./checks { Check }
import ./history { History, Tally }
import ./probe { Findings }

// A tally's key is its check's name.
pub type State { tallies: store.Table<Text, Tally> = store.Table() }
pub State is store.Tables

pub const database = saved_state.Database<State>.new()

pub State is saved_state.Stored {
  fn rules(_before: State, _after: State, edit _tx: saved_state.Tx) {}
}

pub fn current_history() -> History {
  state = database.state()
  Map.of(Check.all, check => (check, state.tally(check)))
}

// The tallies only decide the order of the checks, so an upload goes on if they can't be saved.
pub fn record(findings: Findings) {
  database.change(rules.no_caller(), (state, _) => {
    for check in findings.passed { state.count_run(check, false) }
    if findings.failure is some(failure) { state.count_run(failure.check, true) }
  }) catch e {
    Log.line("can't save the checks' tallies: {e}")
  }
}

fn State.tally(self, check: Check) -> Tally { @tallies.get(check.name) else Tally {} }

fn State.count_run(edit self, check: Check, has_failed: Bool) {
  @tallies.put(check.name, @tally(check).after_run(has_failed))
}
