// The policy that's in force, which a reload replaces while uploads are under way.
must only panic explicitly

import ./policy { Policy }

pub shared port InForce = Current { policy, replace }

pub type Current { current: Frozen<Policy> }

pub fn Current.new(take policy: Policy) -> Current { Current { current: Frozen.of(policy) } }

fn Current.policy(self) -> Frozen<Policy> { @current }

fn Current.replace(edit self, take policy: Frozen<Policy>) { @current = policy }
