// The policy that's in force, which a reload replaces while uploads are under way.
must only panic explicitly

import ./checks { Check }
import ./evidence { Evidence }
import ./policy { Policy }
import ./rejection { Rejection }

pub shared port InForce = Current { policy, replace }

pub type Current { current: Frozen<Policy> }

pub fn Current.new(take policy: Policy) -> Current { Current { current: Frozen.of(policy) } }

fn Current.policy(self) -> Frozen<Policy> { @current }

fn Current.replace(edit self, take policy: Frozen<Policy>) { @current = policy }

pub fn enforce_size(policy: Policy, size: Size) {
  if size > policy.max_file_bytes { fail Rejection.too_large(size, policy.max_file_bytes) }
}

// Fails unless the policy that's now in force takes a file of this size, whose descriptions have
// all been read into `image`. It never waits, so no reload comes in the middle.
pub fn enforce(size: Size, image: Evidence) {
  policy = InForce.policy()
  enforce_size(policy.value, size)
  for check in Check.all {
    if check.problem(policy.value, image) is some(problem) {
      fail Rejection.failed_check(check, problem)
    }
  }
}
