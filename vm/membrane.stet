// Values, and what happens to one when it passes from a realm to another.
//
// A wrapper isn't an object in the heap. It is a value of its own kind that names an object and the
// realm that owns it. So making one allocates nothing, and no table is needed to make the same one
// again. Only `cross` can make one.

pub type RealmId = distinct u32
pub type ObjectId = distinct u32

// The host is a realm too, so that what it exchanges with mini apps crosses in the same way.
pub const host = RealmId(0)

// The errors that the runtime itself throws. They are plain values, which any realm can compare.
pub table Fault        | message: Str {
  disconnected         | "the object's realm is disconnected"
  wrong_type           | "the value is of the wrong type"
  out_of_range         | "the index is outside the list"
  wrong_argument_count | "the function takes another number of arguments"
  overflow             | "the number doesn't fit in 64 bits"
  division_by_zero     | "a number was divided by zero"
  too_deep             | "the calls are nested deeper than the runtime's options allow"
}

pub type Wrapper { pub readonly target: ObjectId, pub readonly owner: RealmId }

// A value only has a meaning along with the realm that holds it.
pub type Value =
  | nil
  | bool(Bool)
  | int(Int)
  | fault(Fault)
  | text(ObjectId)   // A text can't change and refers to nothing, so all realms share it.
  | local(ObjectId)  // A record, a list or a function of the realm that holds this value.
  | wrapper(Wrapper)

// Returns what the realm `to` receives when the realm `from` gives it a value.
pub fn cross(value: Value, from: RealmId, to: RealmId) -> Value {
  match value {
    :local(target) if from != to => :wrapper(Wrapper { target, owner: from })
    :wrapper(wrapper) if wrapper.owner == to => :local(wrapper.target)
    else => value
  }
}
