// The laws of the membrane. This file is only here for its proofs, and users can't import it.
import ./vm/membrane { ObjectId, RealmId, Value, cross }

// No realm holds a wrapper for an object of its own. `cross` alone makes wrappers, and
// `own_objects_are_never_wrapped` shows that it keeps to this.
pub spec fn can_hold(holder: RealmId, value: Value) -> Bool {
  not (value is :wrapper(wrapper) and wrapper.owner == holder)
}

// Whether a value, in the hands of `holder`, stands for this object of this owner.
pub spec fn stands_for(value: Value, holder: RealmId, object: ObjectId, owner: RealmId) -> Bool {
  match value {
    :local(target) => target == object and holder == owner
    :wrapper(wrapper) => wrapper.target == object and wrapper.owner == owner
    else => false
  }
}

pub proof fn own_objects_are_never_wrapped(value: Value, from: RealmId, to: RealmId) {
  claim can_hold(to, cross(value, from, to))
}

// What arrives is the object that was sent, with the same owner. So nobody but the owner ever gets
// it unwrapped, and a plain value never turns into an object.
pub proof fn crossing_keeps_the_object(
  value: Value,
  from: RealmId,
  to: RealmId,
  object: ObjectId,
  owner: RealmId,
) {
  claim stands_for(cross(value, from, to), to, object, owner)
    == stands_for(value, from, object, owner)
}

pub proof fn plain_values_cross_unchanged(value: Value, from: RealmId, to: RealmId) {
  require value is not (:local(_) | :wrapper(_))

  claim cross(value, from, to) == value
}

pub proof fn returns_home_as_the_original(value: Value, home: RealmId, away: RealmId) {
  require can_hold(home, value)

  claim cross(cross(value, home, away), away, home) == value
}

pub proof fn the_route_makes_no_difference(value: Value, from: RealmId, via: RealmId, to: RealmId) {
  require can_hold(from, value)

  claim cross(cross(value, from, via), via, to) == cross(value, from, to)
}

pub proof fn different_values_stay_different(a: Value, b: Value, from: RealmId, to: RealmId) {
  require can_hold(from, a), can_hold(from, b)

  claim (cross(a, from, to) == cross(b, from, to)) == (a == b)
}
