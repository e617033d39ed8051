// The laws of the membrane. This file is only here for its proofs, and users can't import it.
//
// Each law is about one value. If that is an object, `owner` is the realm that the heap has as its
// owner.
import ./vm/membrane { RealmId, Value, cross }

pub fn sent(value: Value, owner: RealmId, from: RealmId, to: RealmId) -> Value {
  cross(value, from, to, _ => owner == to)
}

// A realm holds its own objects unwrapped, and everyone else's wrapped.
pub spec fn can_hold(holder: RealmId, value: Value, owner: RealmId) -> Bool {
  if holder == owner { not value.is_wrapper() } else { not value.is_local() }
}

pub proof fn only_the_owner_gets_it_unwrapped(
  value: Value,
  owner: RealmId,
  from: RealmId,
  to: RealmId,
) {
  require can_hold(from, value, owner)

  claim can_hold(to, sent(value, owner, from, to), owner)
}

// What arrives is the object that was sent.
pub proof fn crossing_keeps_the_object(value: Value, owner: RealmId, from: RealmId, to: RealmId) {
  require value.is_local() or value.is_wrapper()

  spec arrived = sent(value, owner, from, to)

  claim arrived.is_local() or arrived.is_wrapper()
  claim arrived.place() == value.place()
}

pub proof fn plain_values_cross_unchanged(
  value: Value,
  owner: RealmId,
  from: RealmId,
  to: RealmId,
) {
  require not value.is_local(), not value.is_wrapper()

  claim sent(value, owner, from, to) == value
}

pub proof fn returns_home_as_the_original(
  value: Value,
  owner: RealmId,
  home: RealmId,
  away: RealmId,
) {
  require can_hold(home, value, owner)

  claim sent(sent(value, owner, home, away), owner, away, home) == value
}

pub proof fn the_route_makes_no_difference(
  value: Value,
  owner: RealmId,
  from: RealmId,
  via: RealmId,
  to: RealmId,
) {
  require can_hold(from, value, owner)

  claim sent(sent(value, owner, from, via), owner, via, to) == sent(value, owner, from, to)
}

pub proof fn different_values_stay_different(
  a: Value,
  a_owner: RealmId,
  b: Value,
  b_owner: RealmId,
  from: RealmId,
  to: RealmId,
) {
  require can_hold(from, a, a_owner), can_hold(from, b, b_owner)
  require a.place() != b.place() or a_owner == b_owner

  claim (sent(a, a_owner, from, to) == sent(b, b_owner, from, to)) == (a == b)
}
