// The objects of all realms, and every way to use one.
//
// Each operation tries `:local` first, and that path looks at no realm and no wrapper. The other
// path checks that the owner is connected, and crosses whatever goes in or comes out.
part collector

import ./bytecode { Entry, Symbol }
import ./membrane { Fault, ObjectId, RealmId, Value, Wrapper, cross }

pub data Field { key: Symbol, value: Value }

pub type Object =
  | record(List<Field>)
  | list(List<Value>)
  | text(Text)
  | function(Entry, List<Value>)  // The list has the values that it captured.
  | empty

pub type Heap {
  objects: List<Object> = [],
  vacant: List<ObjectId> = [],
  pub readonly bytes_used: Int = 0,
  collect_above: Int,
  pace: Pace,
  connected: List<Bool> = [true],  // By RealmId, starting with the host. An id is never reused.
}

pub fn Heap.new(pace: Pace) -> Heap { Heap { collect_above: pace.min_bytes, pace } }

pub fn Heap.add_realm(edit self) -> RealmId {
  @connected.push(true)
  RealmId(u32(@connected.size - 1))
}

pub fn Heap.is_connected(self, realm: RealmId) -> Bool { @connected[u32(realm)] }

// Cuts every wrapper for the realm's objects, since each use of one reads this flag.
pub fn Heap.disconnect(edit self, realm: RealmId) {
  claim not @is_connected(realm)
  claim identical(self, Heap { ..old self, connected: @connected })
  claim @connected.size == old @connected.size
  claim every other in 0..@connected.size {
    other == u32(realm) or @connected[other] == (old @connected)[other]
  }

  @connected[u32(realm)] = false
}

spec fn Heap.is_cut(self, value: Value) -> Bool {
  value is :wrapper(wrapper)
    and u32(wrapper.owner) < @connected.size
    and not @connected[u32(wrapper.owner)]
}

// Every use of a value that isn't local starts here.
inline fn Heap.live_wrapper(self, subject: Value) -> Wrapper fails Fault {
  :wrapper(wrapper) = subject else fail Fault.wrong_type
  if not @is_connected(wrapper.owner) { fail Fault.disconnected }
  wrapper
}

// ---- Making objects

inline fn Heap.allocate(edit self, take object: Object) -> ObjectId {
  @bytes_used += object.bytes()
  if @vacant.pop() is some(id) {
    @objects[u32(id)] = object
    return id
  }

  @objects.push(object)
  ObjectId(u32(@objects.size - 1))
}

pub fn Heap.new_text(edit self, take text: Text) -> Value { :text(@allocate(:text(text))) }

// The result belongs to the realm that it is given to, which has to be the one that held the
// values.
pub fn Heap.new_record(edit self, take fields: List<Field>) -> Value {
  :local(@allocate(:record(fields)))
}

pub fn Heap.new_list(edit self, take items: List<Value>) -> Value {
  :local(@allocate(:list(items)))
}

pub fn Heap.new_function(edit self, entry: Entry) -> Value {
  :local(@allocate(:function(entry, [])))
}

// ---- Functions

pub data Callee { owner: RealmId, entry: Entry }

pub inline fn Heap.callee(self, user: RealmId, subject: Value) -> Callee fails Fault {
  claim (fails Fault.disconnected) == @is_cut(subject)

  if subject is :local(id) { return Callee { owner: user, entry: @entry(id) } }
  wrapper = @live_wrapper(subject)
  Callee { owner: wrapper.owner, entry: @entry(wrapper.target) }
}

inline fn Heap.entry(self, id: ObjectId) -> Entry {
  :function(entry, _) = @objects[u32(id)] else fail Fault.wrong_type
  entry
}

pub inline fn Heap.capture(edit self, function: Value, value: Value) {
  @captures(function).push(value)
  @bytes_used += value_bytes
}

pub inline fn Heap.captures(self, function: Value) -> edit List<Value> {
  :local(id) = function else panic("a function runs in its own realm")
  :function(_, captures) = edit @objects[u32(id)] else panic("only a function captures")
  captures
}

// ---- Texts

pub fn Heap.text(self, id: ObjectId) -> Str {
  :text(text) = @objects[u32(id)] else panic("a text value refers to a text")
  text
}

pub fn Heap.join(edit self, a: Value, b: Value) -> Value fails Fault {
  var joined = ""
  for part in [a, b] {
    match part {
      :text(id) => joined.add(@text(id))
      :int(n) => joined.add_int(n)
      else => fail Fault.wrong_type
    }
  }

  @new_text(joined)
}

// Compares two values that one realm holds: texts by content, and objects by identity.
pub inline fn Heap.are_equal(self, a: Value, b: Value) -> Bool {
  if a is :text(left) and b is :text(right) { @text(left) == @text(right) } else { a == b }
}

// ---- Records
//
// `hint` is where the field was the last time that this instruction ran. It is checked before it is
// trusted, so any number will do.

// A field that was never set reads as nil.
pub inline fn Heap.get(self, user: RealmId, subject: Value, key: Symbol, edit hint: u32) -> Value
    fails Fault {
  claim (fails Fault.disconnected) == @is_cut(subject)

  if subject is :local(id) { return @read_field(id, key, edit hint) }
  wrapper = @live_wrapper(subject)
  cross(@read_field(wrapper.target, key, edit hint), wrapper.owner, user)
}

pub inline fn Heap.set(
  edit self,
  user: RealmId,
  subject: Value,
  key: Symbol,
  edit hint: u32,
  value: Value,
) fails Fault {
  claim (fails Fault.disconnected) == (old self).is_cut(subject)
  claim if fails { identical(self, old self) }

  if subject is :local(id) { return @write_field(id, key, edit hint, value) }
  wrapper = @live_wrapper(subject)
  @write_field(wrapper.target, key, edit hint, cross(value, user, wrapper.owner))
}

// Skips the search, for a record literal's fields, which the compiler knows to be distinct.
pub inline fn Heap.add_field(edit self, record: Value, key: Symbol, value: Value) {
  :local(id) = record else panic("a record under construction is local")
  :record(fields) = edit @objects[u32(id)] else panic("a record literal makes a record")
  fields.push(Field { key, value })
  @bytes_used += field_bytes
}

inline fn Heap.read_field(self, id: ObjectId, key: Symbol, edit hint: u32) -> Value {
  :record(fields) = @objects[u32(id)] else fail Fault.wrong_type
  if find_field(fields, key, edit hint) { fields[hint].value } else { :nil }
}

inline fn Heap.write_field(edit self, id: ObjectId, key: Symbol, edit hint: u32, value: Value) {
  :record(fields) = edit @objects[u32(id)] else fail Fault.wrong_type
  if find_field(fields, key, edit hint) {
    fields[hint].value = value
  } else {
    fields.push(Field { key, value })
    @bytes_used += field_bytes
  }
}

// Says whether the field is there, and if so leaves its position in `hint`.
inline fn find_field(fields: [Field], key: Symbol, edit hint: u32) -> Bool {
  if hint < fields.size and fields[hint].key == key { return true }
  hint = u32(fields.find_where(field => field.key == key) else return false)
  true
}

// ---- Lists

pub inline fn Heap.item(self, user: RealmId, subject: Value, index: Value) -> Value fails Fault {
  claim (fails Fault.disconnected) == @is_cut(subject)

  if subject is :local(id) { return @read_item(id, index) }
  wrapper = @live_wrapper(subject)
  cross(@read_item(wrapper.target, index), wrapper.owner, user)
}

pub inline fn Heap.set_item(edit self, user: RealmId, subject: Value, index: Value, value: Value)
    fails Fault {
  claim (fails Fault.disconnected) == (old self).is_cut(subject)
  claim if fails { identical(self, old self) }

  if subject is :local(id) { return @write_item(id, index, value) }
  wrapper = @live_wrapper(subject)
  @write_item(wrapper.target, index, cross(value, user, wrapper.owner))
}

pub inline fn Heap.push(edit self, user: RealmId, subject: Value, value: Value) fails Fault {
  claim (fails Fault.disconnected) == (old self).is_cut(subject)
  claim if fails { identical(self, old self) }

  if subject is :local(id) { return @append_item(id, value) }
  wrapper = @live_wrapper(subject)
  @append_item(wrapper.target, cross(value, user, wrapper.owner))
}

// Returns the number of a list's items, or of a text's bytes.
pub inline fn Heap.size(self, subject: Value) -> Size fails Fault {
  claim (fails Fault.disconnected) == @is_cut(subject)

  id = match subject {
    :local(id) | :text(id) => id
    else => @live_wrapper(subject).target
  }

  match @objects[u32(id)] {
    :list(items) => items.size
    :text(text) => text.size
    else => fail Fault.wrong_type
  }
}

inline fn Heap.read_item(self, id: ObjectId, index: Value) -> Value {
  :list(items) = @objects[u32(id)] else fail Fault.wrong_type
  items[position(index, items.size)]
}

inline fn Heap.write_item(edit self, id: ObjectId, index: Value, value: Value) {
  :list(items) = edit @objects[u32(id)] else fail Fault.wrong_type
  items[position(index, items.size)] = value
}

inline fn Heap.append_item(edit self, id: ObjectId, value: Value) {
  :list(items) = edit @objects[u32(id)] else fail Fault.wrong_type
  items.push(value)
  @bytes_used += value_bytes
}

inline fn position(index: Value, size: Size) -> Size {
  :int(at) = index else fail Fault.wrong_type
  if not 0 <= at < size { fail Fault.out_of_range }
  at
}
