// Decides whether something that didn't fit in `max_memory` gets a full collection and another try.
//
// A collection is slow, so a mini app that kept trying could stall the host. After ten refusals,
// the rest are therefore quick. But one that removes an item has to get its room back, or it would
// go on to remove them all, so a removal earns one more collection.

const max_slow_refusals = 10

// What has happened in the host's current call from outside.
pub type Refusals {
  slow_count: Size = 0,       // The refusals that stood after a collection.
  has_removal: Bool = false,  // Whether an item has been removed since something last got one.
}

pub fn Refusals.new() -> Refusals { Refusals {} }

pub fn Refusals.must_be_quick(self) -> Bool {
  @slow_count >= max_slow_refusals and not @has_removal
}

pub inline fn Refusals.note_removal(edit self) { @has_removal = true }

// Something that didn't fit has had its collection.
pub fn Refusals.note_collection(edit self, is_refused: Bool) {
  @has_removal = false
  if is_refused { @slow_count += 1 }
}
