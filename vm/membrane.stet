// Values, and what happens to one when it passes from a realm to another.
//
// A wrapper isn't an object in the heap. It is a value of its own kind, which names the object that
// it forwards to. So making one allocates nothing, and no table is needed to make the same one
// again.
//
// A view is a wrapper that only reads. It is the same value in every realm, even its object's own.

pub type RealmId = distinct u32

// The host is a realm too, so that what it exchanges with mini apps crosses in the same way.
pub const host = RealmId(0)

// The errors that the runtime itself throws. They are plain values, which any realm can compare.
pub table Fault        | message: Str {
  disconnected         | "the object's realm is disconnected"
  wrong_type           | "the value is of the wrong type"
  out_of_range         | "the index is outside the list"
  wrong_argument_count | "the function takes another number of arguments"
  overflow             | "the number doesn't fit in 64 bits"
  division_by_zero     | "a number was divided by zero"
  too_deep             | "the calls are nested deeper than the runtime's options allow"
  out_of_steps         | "the steps ran out, so the call was stopped or never started"
  out_of_memory        | "there isn't room for it within Options.max_memory"
  read_only            | "the object was shared for reading only"
}

// Where an object starts among the heap's cells, or a blob among its blobs.
pub type Place = Int

// A value only has a meaning along with the realm that holds it. Its low bits say what it is:
//
//      …0  A small number, of up to 63 bits.
//    …001  The place of a record, a list or a function of the realm that holds this value.
//    …011  A wrapper, with the place of another realm's. A view has the complement of any realm's
//          place, so it is negative, and fits in a cell whenever a wrapper would.
//    …101  The place of a text. It can't change and refers to nothing, so all realms share it.
//   …0111  Nil, a Bool or a fault.
//   …1111  The place of a number that isn't small, which is kept like a text.
pub type Value = distinct Int

const local_tag = 1
const wrapper_tag = 3
const text_tag = 5
const constant_tag = 7
const large_tag = 15

pub const nil_value = Value(0x07)
pub const false_value = Value(0x17)
pub const true_value = Value(0x27)
const first_fault = 3

// A constant that is no value at all, for the heap to use as a marker.
pub const no_value = Value(-9)

pub inline fn is_small(n: Int) -> Bool { -(1 << 62) <= n < 1 << 62 }

pub inline fn Value.small(n: Int) -> Value { Value(n * 2) }

pub inline fn Value.bool(truth: Bool) -> Value {
  if truth { true_value } else { false_value }
}

pub fn Value.fault(fault: Fault) -> Value { Value((first_fault + Int(fault)) * 16 + constant_tag) }
pub inline fn Value.local(place: Size) -> Value { Value(place * 8 + local_tag) }
pub inline fn Value.text(place: Size) -> Value { Value(place * 8 + text_tag) }
pub fn Value.large(place: Size) -> Value { Value(place * 16 + large_tag) }

pub inline fn Value.is_small(self) -> Bool { Int(self) & 1 == 0 }
pub inline fn Value.is_local(self) -> Bool { Int(self) & 7 == local_tag }
pub inline fn Value.is_wrapper(self) -> Bool { Int(self) & 7 == wrapper_tag }

// A view is a wrapper too, so it is cut, kept alive and counted as any other is. Testing the
// sign first is quicker for other values.
pub inline fn Value.is_view(self) -> Bool { Int(self) < 0 and @is_wrapper() }

pub inline fn Value.is_object(self) -> Bool {
  claim result == (@is_local() or @is_wrapper())

  Int(self) & 5 == local_tag
}

pub inline fn Value.is_text(self) -> Bool { Int(self) & 7 == text_tag }
pub inline fn Value.is_large(self) -> Bool { Int(self) & 15 == large_tag }

pub inline fn Value.number(self) -> Int { Int(self) >> 1 }  // For a small number.
pub inline fn Value.large_place(self) -> Place { Int(self) >> 4 }

// For an object or a text.
pub inline fn Value.place(self) -> Place {
  if @is_view() { -1 - @direct_place() } else { @direct_place() }
}

// The same but quicker, for one that isn't a view.
pub inline fn Value.direct_place(self) -> Place { Int(self) >> 3 }

// A view of an object. A view or a plain value is returned as it is.
pub inline fn Value.read_only(self) -> Value {
  claim result.is_view() == @is_object()
  claim if @is_view() or not @is_object() { result == self }
  claim if @is_object() and @place() >= 0 { result.place() == @place() }

  if not @is_object() { return self }
  place = @direct_place()
  Value((if place < 0 { place } else { -1 - place }) * 8 + wrapper_tag)
}

// Nothing can be written through it.
pub spec fn Value.is_view_or_plain(self) -> Bool { @is_view() or not @is_object() }

// One is a view, and the other is an ordinary reference to its object.
pub inline fn differ_only_in_access(a: Value, b: Value) -> Bool {
  (Int(a) < 0) != (Int(b) < 0) and a.is_object() and b.is_object() and a.place() == b.place()
}

// An object as its owner has it, with full access even if this is a view.
pub inline fn Value.original(self) -> Value {
  claim result.is_local() and result.place() == @place()

  Value(@place() * 8 + local_tag)
}

// The same object, as an ordinary wrapper or as itself.
pub spec fn Value.wrapped_if(self, is_wrapped: Bool) -> Value {
  claim result.is_object()
  claim if @place() >= 0 { result.place() == @place() and not result.is_view() }
  claim result.is_wrapper() == is_wrapped and result.is_local() != is_wrapped

  Value(@place() * 8 + if is_wrapped { wrapper_tag } else { local_tag })
}

// The same object or text, after the collector has moved it down by this much.
pub inline fn Value.moved_down(self, distance: Int) -> Value {
  Value(if @is_view() { Int(self) + distance * 8 } else { Int(self) - distance * 8 })
}

pub fn Value.to_fault(self) -> Fault? {
  if Int(self) & 15 == constant_tag { Fault.all.get((Int(self) >> 4) - first_fault) } else { none }
}

// Returns what the realm `to` receives when the realm `from` gives it a value. `is_home` says
// whether `to` owns the object at a place.
pub inline fn cross(value: Value, from: RealmId, to: RealmId, is_home: fn(Place) -> Bool) -> Value {
  if from == to { value } else { cross_boundary(value, is_home) }
}

// The same, for two realms that are known to differ.
pub inline fn cross_boundary(value: Value, is_home: fn(Place) -> Bool) -> Value {
  if not value.is_object() { return value }

  // Only a view is negative.
  changes = Int(value) >= 0 and (value.is_local() or is_home(value.direct_place()))
  if changes { value ^ (local_tag ^ wrapper_tag) } else { value }
}
