// Runs the checks, the most revealing first, and reads each section only when a check needs it.
import /share/plate { Kind }
import ./checks { Check, passes }
import ./evidence { Evidence, extends, is_malformed }
import ./history { History, Tally }
import ./layout { Layout, Part, descriptions }
import ./policy { Policy }
import ./rejection { Rejection }

// A malformed section counts as a failure of the check that it was read for.
pub data Failure { check: Check, rejection: Rejection }

// `passed` is in the order that the checks ran. If none failed, `evidence` is complete.
pub data Findings { passed: List<Check>, failure: Failure?, evidence: Evidence }

// Whether this is all that the file's parts say about the image. No evidence is, if a description
// is malformed.
spec fn is_evidence_of(whole: Evidence, layout: Layout, file: [u8]) -> Bool {
  whole.pixel_bytes == layout.bytes_in(:pixels) and every part in layout.parts {
    if descriptions.has(part.kind) {
      part.span.end <= file.size
        and whole.agrees_with(part.kind, file[part.span.start..part.span.end])
    }
  }
}

// Whether the file's descriptions are well formed, and pass every check. No order comes into it.
pub spec fn meets_policy(policy: Policy, layout: Layout, file: [u8]) -> Bool {
  any whole: Evidence {
    is_evidence_of(whole, layout, file) and every check: Check { passes(check, policy, whole) }
  }
}

// Whether any policy at all can judge the file by this evidence alone.
pub spec fn speaks_for(image: Evidence, layout: Layout, file: [u8]) -> Bool {
  every policy: Policy {
    meets_policy(policy, layout, file) == every check: Check { passes(check, policy, image) }
  }
}

// Whether the file has a description of this kind, which is malformed.
pub spec fn has_malformed(kind: Kind, layout: Layout, file: [u8]) -> Bool {
  descriptions.has(kind) and any part in layout.parts {
    part.kind == kind
      and part.span.end <= file.size
      and is_malformed(kind, file[part.span.start..part.span.end])
  }
}

// Whether every section that has been read so far came from this file.
pub spec fn is_probing(file: [u8]) -> Bool {
  every read_section(part, _) returned bytes { part.span.holds(file, bytes) }
}

// Stops at the first check that fails. `read` returns a section's bytes.
pub fn run<E>(
  policy: Policy,
  layout: Layout,
  history: History,
  read: fn(Part) -> List<u8> fails E | Rejection,
) -> Findings {
  // **Order doesn't matter.** Whatever the history and the sizes are, no failure is found exactly
  // when the file meets the policy, even where that turns on a section that wasn't read.
  claim every file: List<u8> {
    if succeeds and is_probing(file) {
      (result.failure is none) == meets_policy(policy, layout, file)
    }
  }

  claim every file: List<u8> {
    if succeeds and result.failure is none and is_probing(file) {
      speaks_for(result.evidence, layout, file)
    }
  }

  // The check that's blamed is one that the file doesn't pass.
  claim every file: List<u8>, whole: Evidence {
    if succeeds
        and result.failure is some(failure)
        and is_probing(file)
        and is_evidence_of(whole, layout, file) {
      failure.rejection is :failed_check(named, _)
        and named == failure.check
        and not passes(named, policy, whole)
    }
  }

  // The section that's blamed is one that's malformed.
  claim every file: List<u8> {
    if succeeds
        and result.failure is some(failure)
        and failure.rejection is :bad_section(kind, _)
        and is_probing(file) {
      has_malformed(kind, layout, file)
    }
  }

  claim fails == read_section failed _

  // Each check is chosen by its price just before it runs, and only its own sections are read.
  claim before Check.problem(check, _, _) {
    last most_revealing returned some(next) and next == check
  }

  claim before read_section(part, _) {
    last most_revealing returned some(next) and next.needs.has(part.kind)
  }

  claim before most_revealing(_, used_layout, used_history, _) {
    identical(used_layout, layout) and identical(used_history, history)
  }

  var evidence = Evidence { pixel_bytes: layout.pixel_bytes() }
  var passed = List<Check>()
  while most_revealing(passed, layout, history, evidence) is some(check) {
    invariant every done in passed { passes(done, policy, evidence) }
    invariant evidence.pixel_bytes == layout.pixel_bytes()
    invariant every file: List<u8> {
      if is_probing(file) { is_partial(evidence, layout, file) }
    }

    for kind in check.needs {
      invariant every done in passed { passes(done, policy, evidence) }
      invariant evidence.pixel_bytes == layout.pixel_bytes()
      invariant every file: List<u8> {
        if is_probing(file) { is_partial(evidence, layout, file) }
      }

      if evidence.has(kind) { continue }
      bytes = read_section(layout.section(kind), read)
      evidence.add(kind, bytes) catch rejection {
        return Findings { passed, failure: Failure { check, rejection }, evidence }
      }
    }

    if check.problem(policy, evidence) is some(problem) {
      rejection = Rejection.failed_check(check, problem)
      return Findings { passed, failure: Failure { check, rejection }, evidence }
    }

    passed.push(check)
  }

  Findings { passed, failure: none, evidence }
}

// Whether the evidence so far is right about this file, though it may not be all.
spec fn is_partial(evidence: Evidence, layout: Layout, file: [u8]) -> Bool {
  (every whole: Evidence {
    if is_evidence_of(whole, layout, file) { extends(whole, evidence) }
  })
    and every part in layout.parts {
      if evidence.has(part.kind) {
        part.span.end <= file.size
          and evidence.agrees_with(part.kind, file[part.span.start..part.span.end])
      }
    }
}

// Claims can't name the calls of a parameter, so they name this one's.
fn read_section<E>(part: Part, read: fn(Part) -> List<u8> fails E | Rejection) -> List<u8> {
  read(part)
}

// Returns the check to run next, or none if they've all passed.
fn most_revealing(passed: [Check], layout: Layout, history: History, evidence: Evidence) -> Check? {
  claim (result is none) == every check: Check { passed.has(check) }
  claim if result is some(next) {
    not passed.has(next) and every check: Check {
      passed.has(check)
        or price(next, layout, history, evidence) <= price(check, layout, history, evidence)
    }
  }

  Check.all
    .filter(check => not passed.has(check))
    .min_by(check => price(check, layout, history, evidence))
}

// The bytes that a check costs for each failure that it finds. A section that has been read is
// free.
fn price(check: Check, layout: Layout, history: History, evidence: Evidence) -> i128 {
  spec tally = history.get(check) else Tally {}
  spec unread = check.needs.sum(kind => if evidence.has(kind) { 0 } else { layout.bytes_in(kind) })
  claim result == unread * (tally.runs + 2) / (tally.failures + 1)

  var cost: Size = 0
  for kind in check.needs {
    if not evidence.has(kind) { cost += layout.section(kind).span.size() }
  }

  (history.get(check) else Tally {}).bytes_per_failure(cost)
}
