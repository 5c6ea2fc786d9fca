// The policy that's in force, which a reload replaces while uploads are under way.
must only panic explicitly

import tasks
import ./checks { Check, passes }
import ./evidence { Evidence }
import ./policy { Policy }
import ./rejection { Rejection }

pub shared port InForce = Current { policy, replace, hold, release, is_settled }

const released = tasks.Notify.new()

// `holds` has the id of each `Hold`. Those below `first_id` were given under an earlier policy.
pub type Current {
  current: Frozen<Policy>,
  holds: Set<Int> = Set(),
  first_id: Int = 0,
  next_id: Int = 0,
}

// While this exists, a file is being published under the policy that was in force as it began.
pub unique type Hold { id: Int } cleanup InForce.release(id)

pub fn Current.new(take policy: Policy) -> Current { Current { current: Frozen.of(policy) } }

fn Current.policy(self) -> Frozen<Policy> { @current }

fn Current.replace(edit self, take policy: Frozen<Policy>) {
  claim @policy() == old policy

  @current = policy
  @first_id = @next_id
}

fn Current.hold(edit self) -> Hold {
  claim @policy() == old @policy()

  id = @next_id
  @next_id += 1
  _ = @holds.add(id)
  Hold { id }
}

fn Current.release(edit self, id: Int) {
  claim @policy() == old @policy()

  _ = @holds.swap_remove(id)
  released.wake_all()
}

fn Current.is_settled(self) -> Bool { @holds.all(id => id >= @first_id) }

// Waits until no file is being published under an earlier policy. Returns false if it's canceled.
pub fn wait_until_settled() -> Bool { released.wait_until(() => InForce.is_settled()) }

// Whether the policy that was last looked up takes a file of this size, with these descriptions.
pub spec fn is_taken(size: Size, image: Evidence) -> Bool {
  last InForce.policy returned policy
    and size <= policy.max_file_bytes
    and every check: Check { passes(check, policy.value, image) }
}

pub fn enforce_max_file_bytes(policy: Policy, size: Size) {
  if size > policy.max_file_bytes { fail Rejection.too_large(size, policy.max_file_bytes) }
}

// Fails unless the policy that's now in force takes a file of this size, whose descriptions have
// all been read into `image`. It never waits, so no reload comes in the middle.
pub fn enforce(size: Size, image: Evidence) {
  claim InForce.policy called and succeeds == is_taken(size, image)
  claim if fails rejection { rejection is :too_large(_, _) | :failed_check(_, _) }

  policy = InForce.policy()
  enforce_max_file_bytes(policy.value, size)
  for check in Check.all {
    if check.problem(policy.value, image) is some(problem) {
      fail Rejection.failed_check(check, problem)
    }
  }
}

// Judges a file for the last time. Syncing and renaming it may wait, so keep the result until then.
pub fn approve(size: Size, image: Evidence) -> Hold {
  claim succeeds == is_taken(size, image)
  claim before InForce.policy { InForce.hold called }

  hold = InForce.hold()
  enforce(size, image)
  hold
}
