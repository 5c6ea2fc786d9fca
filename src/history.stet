// How often each check has failed, which decides the order that they run in.
import ./checks { Check }

// Both counts are halved when a check has run this often, so that recent uploads weigh the most.
const max_runs = 1_000

pub data Tally { runs: u16 = 0, failures: u16 = 0 } where failures <= runs < max_runs

pub type History = Map<Check, Tally>

pub fn Tally.after_run(self, has_failed: Bool) -> Tally {
  runs = @runs + 1
  failures = if has_failed { @failures + 1 } else { @failures }
  if runs < max_runs {
    Tally { runs, failures }
  } else {
    Tally { runs: runs / 2, failures: failures / 2 }
  }
}

// How many bytes it takes, on average, to find a failure with a check that costs this many. One
// failure and one pass are assumed, so a new check is given even odds and no check is written off.
pub fn Tally.bytes_per_failure(self, cost: Size) -> i128 {
  i128(cost) * (@runs + 2) / (@failures + 1)
}

expect Tally {}.after_run(true).after_run(false) == Tally { runs: 2, failures: 1 }
expect Tally { runs: 999, failures: 99 }.after_run(true) == Tally { runs: 500, failures: 50 }
expect Tally {}.bytes_per_failure(10) == 20
expect Tally { runs: 98, failures: 24 }.bytes_per_failure(10) == 40
