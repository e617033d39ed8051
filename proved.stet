// The laws of the membrane. This file is only here for its proofs, and users can't import it.
//
// They are about `Heap.cross`, which the runtime calls. `quick_cross` claims the same results.
import ./vm/heap { Heap, Survivors }
import ./vm/membrane { RealmId, Value }

pub proof fn only_the_owner_gets_it_unwrapped(
  heap: Heap,
  value: Value,
  from: RealmId,
  to: RealmId,
) {
  require heap.is_sound(), heap.can_hold(from, value)

  claim heap.can_hold(to, heap.cross(value, from, to))
}

// What arrives is the object that was sent.
pub proof fn crossing_keeps_the_object(heap: Heap, value: Value, from: RealmId, to: RealmId) {
  require value.is_local() or value.is_wrapper()

  claim if heap.cross(value, from, to) returns arrived {
    (arrived.is_local() or arrived.is_wrapper()) and arrived.place() == value.place()
  }
}

pub proof fn plain_values_cross_unchanged(heap: Heap, value: Value, from: RealmId, to: RealmId) {
  require not value.is_local(), not value.is_wrapper()

  claim heap.cross(value, from, to) == value
}

pub proof fn returns_home_as_the_original(heap: Heap, value: Value, home: RealmId, away: RealmId) {
  require heap.is_sound(), heap.can_hold(home, value)

  claim heap.cross(heap.cross(value, home, away), away, home) == value
}

pub proof fn the_route_makes_no_difference(
  heap: Heap,
  value: Value,
  from: RealmId,
  via: RealmId,
  to: RealmId,
) {
  require heap.is_sound(), heap.can_hold(from, value)

  claim heap.cross(heap.cross(value, from, via), via, to) == heap.cross(value, from, to)
}

pub proof fn different_values_stay_different(
  heap: Heap,
  a: Value,
  b: Value,
  from: RealmId,
  to: RealmId,
) {
  require heap.is_sound(), heap.can_hold(from, a), heap.can_hold(from, b)

  claim (heap.cross(a, from, to) == heap.cross(b, from, to)) == (a == b)
}

// No crossing makes a view or undoes one, even when it goes home.
pub proof fn a_view_stays_a_view(heap: Heap, value: Value, from: RealmId, to: RealmId) {
  require heap.is_sound(), heap.can_hold(from, value)

  claim heap.cross(value, from, to).is_view() == value.is_view()
}

// Whether a reference is a view makes no difference to what it equals.
pub proof fn references_are_equal_just_if_their_objects_are(
  heap: Heap,
  holder: RealmId,
  a: Value,
  b: Value,
) {
  require a.is_object(), heap.can_hold(holder, a), heap.can_hold(holder, b)

  claim heap.are_equal(a, b) == (b.is_object() and a.place() == b.place())
  claim heap.can_hold(holder, a.read_only()) and heap.are_equal(a, a.read_only())
}

// `Heap.collect` claims these conditions of the heap that it leaves, and of each root.
pub proof fn a_collection_keeps_owners_and_identities(
  before: Heap,
  after: Heap,
  survivors: Survivors,
  holder: RealmId,
  a: Value,
  b: Value,
) {
  require before.is_sound(), after.is_sound(), after.is_after_collection(before, survivors)
  require every value in [a, b] {
    value.is_object() and before.can_hold(holder, value) and survivors.keeps(value)
  }

  claim if survivors.moved(a) returns new_a and survivors.moved(b) returns new_b {
    after.can_hold(holder, new_a)
      and after.owner(new_a.place()) == before.owner(a.place())
      and new_a.is_view() == a.is_view()
      and (new_a.place() == new_b.place()) == (a.place() == b.place())
      and (new_a == new_b) == (a == b)
  }

  heap.survivors_stay_apart(survivors, a, b)

  // The object has a header at both places, so its owner's cell says whom it was made for.
  prove before.owner(a.place()) == before.maker(a.place())
  prove if survivors.moved(a) returns new_a {
    after.can_hold(holder, new_a) and after.maker(new_a.place()) == before.maker(a.place())
  }
}
