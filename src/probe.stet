// Runs the checks, the most revealing first, and reads each section only when a check needs it.
import /share/plate { Kind }
import ./checks { Check, passes }
import ./evidence { Evidence, extends }
import ./history { History, Tally }
import ./layout { Layout, Part }
import ./policy { Policy }
import ./rejection { Rejection }

// A malformed section counts as a failure of the check that it was read for.
pub data Failure { check: Check, rejection: Rejection }

// `passed` is in the order that the checks ran, and `evidence` is what was read for them.
pub data Findings { passed: List<Check>, failure: Failure?, evidence: Evidence }

// Stops at the first check that fails. `read` returns a section's bytes.
pub fn run<E>(
  policy: Policy,
  layout: Layout,
  history: History,
  read: fn(Part) -> List<u8> fails E | Rejection,
) -> Findings {
  // **Order doesn't matter.** Whatever the history and the sizes are, and whatever is in the
  // sections that weren't read, no failure is found exactly when the whole file passes every check.
  // A malformed section is left out, since no order gets through the checks without reading it.
  claim if succeeds and result.failure?.rejection is not some(:bad_section(_, _)) {
    every whole: Evidence {
      if extends(whole, result.evidence) {
        (result.failure is none) == every check: Check { passes(check, policy, whole) }
      }
    }
  }

  var evidence = Evidence { pixel_bytes: layout.pixel_bytes() }
  var passed = List<Check>()
  while most_revealing(passed, layout, history, evidence) is some(check) {
    invariant every done in passed { passes(done, policy, evidence) }

    for kind in check.needs {
      if evidence.has(kind) { continue }
      bytes = read(layout.section(kind))
      evidence.add(kind, bytes) catch rejection {
        return Findings { passed, failure: Failure { check, rejection }, evidence }
      }
    }

    if check.problem(policy, evidence) is some(problem) {
      rejection = Rejection.failed_check(check, problem)
      return Findings { passed, failure: Failure { check, rejection }, evidence }
    }

    passed.push(check)
  }

  Findings { passed, failure: none, evidence }
}

// Returns the check to run next, or none if they've all passed.
fn most_revealing(passed: [Check], layout: Layout, history: History, evidence: Evidence) -> Check? {
  claim (result is none) == every check: Check { passed.has(check) }
  claim if result is some(next) {
    not passed.has(next) and every check: Check {
      passed.has(check)
        or price(next, layout, history, evidence) <= price(check, layout, history, evidence)
    }
  }

  Check.all
    .filter(check => not passed.has(check))
    .min_by(check => price(check, layout, history, evidence))
}

// The bytes that a check costs for each failure that it finds. A section that has been read is
// free.
fn price(check: Check, layout: Layout, history: History, evidence: Evidence) -> i128 {
  cost =
    check.needs.sum(kind => if evidence.has(kind) { 0 } else { layout.section(kind).span.size() })
  (history.get(check) else Tally {}).bytes_per_failure(cost)
}
