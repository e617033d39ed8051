// The objects of all realms, and every way to use one.
//
// Using a local object looks at no realm. Using a wrapper checks that the owner is connected, and
// crosses whatever goes in or comes out.
part collector
part holders
part shortcuts
part soundness
part proofs/census, proofs/full_operations
part proofs/growing
part proofs/marking, proofs/moving

import ./blobs { Blobs, unit_bytes }
import ./bytecode { Entry, Hint, Shape, Sources, Symbol, max_sources }
import ./cells { Cells, card_size, spilled }
import ./forecast { Forecast, large_list }
import ./layout { Kind, arity_of, capture_count, captures_offset, cells_for, contents_offset }
import ./layout { detail_of, function_detail, has_kind, is_any_list, owner_offset }
import ./marks { Marks, keeps_order, moves_runs, one_more }
import ./membrane { Fault, Place, RealmId, Value, nil_value, no_value }

pub data Field { key: Symbol, value: Value }

pub type Heap {
  cells: Cells = Cells {},
  blobs: Blobs = Blobs {},
  shapes: List<List<Symbol>> = [],  // The keys of each record literal that has been loaded.
  shape_ids: Map<List<Symbol>, Shape> = Map(),
  digits: Text = "",  // Scratch space for `join`.
  other_bytes: Int = 0,
  collect_above: Int,
  collect_all_above: Int,
  pace: Pace,
  connected: List<Bool> = [true],  // By RealmId, starting with the host. An id is never reused.
  stored_owners: List<RealmSet> = [0],  // Whose wrappers each realm's objects have ever held.
  deeds: ProofOnly<List<Deed>> = proof_only([]),  // One for each cell in use.
}
  claim @is_live(membrane.host)
  claim every method except [add_realm, disconnect] { @connected == old @connected }
  // The exceptions each say what they need in order to keep it sound.
  claim every pub method except [
    blank_record,
    blank_list,
    blank_function,
    new_record,
    new_list,
    fill,
    set,
    set_item,
    push,
    collect,
    quick_literal,
    quick_fill,
    quick_set,
    quick_set_item,
    quick_push,
  ] {
    if (old self).is_sound() { @is_sound() and @keeps_cells(old self) }
  }

pub fn Heap.new(pace: Pace) -> Heap {
  claim result.is_sound()

  Heap { collect_above: pace.min_bytes, collect_all_above: pace.min_bytes, pace }
}

pub fn Heap.narrow_cells(self) -> [i32] { @cells.narrow }

pub fn Heap.add_realm(edit self) -> RealmId {
  // A new realm never takes the id of an earlier one.
  claim u32(result) == old @connected.size and @connected == old @connected + [true]

  @connected.push(true)
  @stored_owners.push(0)
  RealmId(u32(@connected.size - 1))
}

pub fn Heap.is_connected(self, realm: RealmId) -> Bool { @connected[u32(realm)] }

pub spec fn Heap.is_live(self, realm: RealmId) -> Bool { @connected.get(u32(realm)) == true }
pub spec fn Heap.is_cut_off(self, realm: RealmId) -> Bool { @connected.get(u32(realm)) == false }

// Cuts every wrapper for the realm's objects, since each use of one reads this flag.
pub fn Heap.disconnect(edit self, realm: RealmId) {
  proved require realm != membrane.host

  claim not @is_connected(realm)
  claim identical(self, Heap { ..old self, connected: @connected })
  claim @connected.size == old @connected.size
  claim every other in 0..@connected.size {
    other == u32(realm) or @connected[other] == (old @connected)[other]
  }

  @connected[u32(realm)] = false
}

// ---- The membrane

pub inline fn Heap.owner(self, place: Place) -> RealmId {
  claim if @is_sound() and @starts_object(place) { result == @maker(place) }

  RealmId(u32(@cells.get(place + owner_offset).number()))
}

// Returns what the realm `to` receives when the realm `from` gives it a value.
pub inline fn Heap.cross(self, value: Value, from: RealmId, to: RealmId) -> Value {
  claim if @is_sound() and @can_hold(from, value) { result == @seen_by(to, value) }

  membrane.cross(value, from, to, place => @owner(place) == to)
}

spec fn Heap.is_cut(self, value: Value) -> Bool {
  value.is_wrapper() and @connected.get(u32(@owner(value.place()))) == false
}

// The claims on cut wrappers go by an object's header. This says that the header is right.
pub proof fn a_disconnect_cuts_just_its_own(heap: Heap, user: RealmId, subject: Value) {
  require heap.is_fair_use(user, subject)

  claim heap.is_cut(subject)
    == (subject.is_object() and heap.is_cut_off(heap.maker(subject.place())))
}

// Every use of an object starts here. Returns its owner.
inline fn Heap.reach(self, user: RealmId, subject: Value) -> RealmId fails Fault {
  claim if @is_fair_use(user, subject) and succeeds {
    subject.is_object() and result == @maker(subject.place()) and @is_live(result)
  }

  if subject.is_local() { return user }
  if not subject.is_wrapper() { fail Fault.wrong_type }
  owner = @owner(subject.place())
  if not @is_connected(owner) { fail Fault.disconnected }
  owner
}

// ---- Making objects. Each is returned as its owner sees it, and holds its owner's values.

// Makes an object whose contents are this many zeros.
fn Heap.allocate(
  edit self,
  owner: RealmId,
  kind: Kind,
  detail: Size,
  count: Size,
  role: ProofOnly<Role>,
) -> Value {
  claim result.is_local() and result.place() == old @cells.top
  claim @cells.top == result.place() + contents_offset + max(count, 1)
  claim if (old self).is_sound() {
    @keeps_cells(old self)
      and @role(result.place()) == role
      and @maker(result.place()) == owner
      and @cells.value(result.place()) == layout.header(kind, detail)
      and are_values(@deeds, owner, result.place() + contents_offset, @cells.top)
  }

  claim if (old self).is_sound()
      and @is_live(owner)
      and role is :header | :store_header(_)
      and match kind {
        :list => count == detail
        :record => role == :header and detail < @shapes.size and count == @shapes[detail].size
        :function => role == :header and count == 1 + detail / 256
        else => false
      } {
    @is_sound()
  }

  place = @cells.allocate(cells_for(count))
  @cells.set(place, layout.header(kind, detail))
  @cells.set(place + owner_offset, Value.small(u32(owner)))
  @cells.narrow[place + contents_offset..place + cells_for(count)].fill(0)
  @deeds = proof_only(@deeds + new_deeds(owner, role, count))
  proof if (old self).is_sound() { earlier_cells_stay_sound(old self, self) }
  prove every at in place + contents_offset..@cells.top { @cells.value(at) == Value(0) }
  Value.local(place)
}

// Puts a value in a cell of one of the owner's objects.
inline fn Heap.put(edit self, owner: RealmId, at: Place, value: Value) {
  claim @cells.is_after_write(old @cells, at, value)
  claim if (old self).is_sound() and @is_value_of(owner, at) and @can_hold(owner, value) {
    @is_sound()
  }

  @note_stored(owner, value)
  @write(at, value)
}

// The same, for a value that has been noted already.
inline fn Heap.write(edit self, at: Place, value: Value) {
  claim @cells.is_after_write(old @cells, at, value)
  claim if (old self).can_write(at, value) { @is_sound() }

  @cells.set(at, value)
  proof if (old self).can_write(at, value) { writing_keeps_it_sound(old self, self, at, value) }
}

// Sets one of an object's cells. A literal's values are given this way, after it is made.
pub inline fn Heap.fill(edit self, object: Value, offset: Int, value: Value) {
  spec owner = (old self).maker(object.place())

  claim if (old self).is_usable(object)
      and (old self).is_value_of(owner, object.place() + offset)
      and (old self).can_hold(owner, value) {
    @is_after_change(old self, owner) and @cells.value(object.place() + offset) == value
  }

  @put(@owner(object.place()), object.place() + offset, value)
}

pub fn Heap.shape(edit self, take keys: List<Symbol>) -> Shape {
  if @shape_ids.get(keys) is some(known) { return known }
  shape = Shape(u32(@shapes.size))
  @shape_ids[keys] = shape
  @shapes.push(keys)
  shape
}

pub fn Heap.blank_record(edit self, owner: RealmId, shape: Shape) -> Value {
  claim if (old self).is_sound() and @is_live(owner) { @has_made(old self, owner, result) }

  @allocate(owner, :record, u32(shape), @shapes[u32(shape)].size, proof_only(:header))
}

pub fn Heap.blank_list(edit self, owner: RealmId, size: Size) -> Value {
  claim if (old self).is_sound() and @is_live(owner) { @has_made(old self, owner, result) }

  @allocate(owner, :list, size, size, proof_only(:header))
}

pub fn Heap.blank_function(edit self, owner: RealmId, entry: Entry, captures: u32) -> Value {
  claim if (old self).is_sound() and @is_live(owner) { @has_made(old self, owner, result) }

  detail = function_detail(entry.arity, captures)
  function = @allocate(owner, :function, detail, 1 + Int(captures), proof_only(:header))
  @fill(function, contents_offset, Value.small(entry.address))
  function
}

// The keys have to differ. They aren't given a shape, since shapes are never freed.
pub fn Heap.new_record(edit self, owner: RealmId, fields: [Field]) -> Value {
  spec is_fair = (old self).is_sound()
    and (old self).is_live(owner)
    and every field in fields { (old self).can_hold(owner, field.value) }

  claim if is_fair { @has_made(old self, owner, result) }

  record = @blank_list(owner, 0)
  store = @blank_store(record, 2 * fields.size)
  @attach_store(record, store, :grown_record, 0)
  for field in fields {
    invariant if is_fair {
      @has_made(old self, owner, record) and @is_a(record, :grown_record)
    }

    @add_field(owner, record, field)
  }

  record
}

pub fn Heap.new_list(edit self, owner: RealmId, items: [Value]) -> Value {
  spec is_fair = (old self).is_sound()
    and (old self).is_live(owner)
    and every item in items { (old self).can_hold(owner, item) }

  claim if is_fair { @has_made(old self, owner, result) }

  list = @blank_list(owner, items.size)
  for index, item in items { @fill(list, contents_offset + index, item) }

  list
}

// ---- Stores

// A store up to this size grows quickly, and the collector takes back the room that it didn't use.
const small_store = 64

// Returns the first of the cells that hold a grown list's or record's contents.
inline fn Heap.stored_contents(self, object: Value) -> Place {
  claim if @is_usable(object) and is_grown(@cells.value(object.place())) {
    result == @first_cell(object)
      and @item_count(object) <= @room(object)
      and are_values(@deeds, @maker(object.place()), result, result + @room(object))
  }

  @cells.get(object.place() + contents_offset).place() + contents_offset
}

// Makes a store for this object, and no other.
inline fn Heap.blank_store(edit self, object: Value, size: Size) -> Value {
  claim if (old self).is_usable(object) {
    (owner, first) = (@maker(object.place()), result.place() + contents_offset)
    @is_sound()
      and @keeps_cells(old self)
      and result.is_local()
      and result.place() == old @cells.top
      and @role(result.place()) == :store_header(object.place() + contents_offset)
      and @maker(result.place()) == owner
      and @item_count(result) == size
      and are_values(@deeds, owner, first, first + size)
  }

  @allocate(
    @owner(object.place()),
    :list,
    size,
    size,
    proof_only(:store_header(object.place() + contents_offset)),
  )
}

// Makes the object a grown one, whose contents are the first `count` of the store's values.
inline fn Heap.attach_store(edit self, object: Value, store: Value, kind: Kind, count: Size) {
  spec owner = (old self).maker(object.place())
  spec link = object.place() + contents_offset
  spec is_fair = (old self).is_usable(object)
    and store.is_local()
    and (old self).role(store.place()) == :store_header(link)
    and (old self).maker(store.place()) == owner
    and can_store(kind, count)
    and count <= (old self).item_count(store)

  claim if is_fair { @is_after_change(old self, owner) }

  @cells.set(object.place(), layout.header(kind, count))
  @cells.set(object.place() + contents_offset, store)
  @deeds = proof_only(
    if 0 <= link < @deeds.size {
      @deeds.with_item_at(link, Deed { maker: owner, role: :link })
    } else {
      @deeds
    }
  )
  prove if is_fair { (old self).is_sound_at(object.place()) }
  prove every at in 0..@cells.top {
    if is_fair { @is_sound_at(at) }
  } by {
    prove (old self).is_sound_at(at)
    cases (old self).role(at)
  }
}

// Gives the object a new store with room to spare, which starts with a copy of these cells.
fn Heap.move_to_store(edit self, object: Value, kind: Kind, from: Place, count: Size) {
  spec owner = (old self).maker(object.place())
  spec is_fair = (old self).is_usable(object)
    and can_store(kind, count)
    and are_values(old @deeds, owner, from, from + count)

  claim if is_fair {
    @is_after_change(old self, owner)
      and @is_a(object, kind)
      and @room(object) >= count + 2
      and every index in 0..count { @item_at(object, index) == (old @cells).value(from + index) }
  }

  store = @blank_store(object, max((count * 4).clamp(8, small_store), count * 2))
  first = store.place() + contents_offset
  spec blank = self
  for index in 0..count {
    invariant if is_fair { @is_sound() and @cells.agrees_below(first, blank.cells) }
    invariant if is_fair {
      every done in 0..index {
        @cells.value(first + done) == (old @cells).value(from + done)
      }
    }

    @write(first + index, @cells.get(from + index))
  }

  @attach_store(object, store, kind, count)
}

// Sees that a grown object has room for one or two more values, and returns the first's cell.
inline fn Heap.make_room(edit self, object: Value, kind: Kind, count: Size, more: Size) -> Place {
  claim if (old self).is_usable(object)
      and (old self).is_a(object, kind)
      and count == (old self).item_count(object)
      and can_store(kind, count)
      and more <= 2 {
    @is_after_change(old self, @maker(object.place()))
      and @is_a(object, kind)
      and result == @first_cell(object) + count
      and count + more <= @room(object)
      and are_values(@deeds, @maker(object.place()), @first_cell(object), result + more)
      and @role(object.place() + contents_offset) == :link
      and @role(@first_cell(object) - contents_offset) != :value
      and every index in 0..count { @item_at(object, index) == (old self).item_at(object, index) }
  }

  claim if (old self).is_usable(object)
      and is_grown((old @cells).value(object.place()))
      and count + more <= (old self).room(object) {
    identical(self, old self) and result == @first_cell(object) + count
  }

  first = @stored_contents(object)
  if count + more > detail_of(@cells.get(first - contents_offset)) {
    @move_to_store(object, kind, first, count)
  }

  @stored_contents(object) + count
}

// The object has to have cells for this many values.
inline fn Heap.resize(edit self, object: Value, kind: Kind, count: Size) {
  spec first = object.place() + contents_offset
  spec has_room = if kind == :list {
    are_values(old @deeds, (old self).maker(object.place()), first, first + count)
      and (count <= 1 or object.place() >= old @cells.survived_top)
  } else {
    can_store(kind, count) and count <= (old self).room(object)
  }

  spec is_fair = (old self).is_usable(object) and (old self).is_a(object, kind) and has_room

  claim @cells.is_after_write(old @cells, object.place(), layout.header(kind, count))
  claim if is_fair { @is_sound() }

  @cells.set(object.place(), layout.header(kind, count))
  prove every at in 0..@cells.top {
    if is_fair { @is_sound_at(at) }
  } by {
    prove (old self).is_sound_at(at)
  }
}

// ---- Functions

pub data Callee { owner: RealmId, entry: Entry }

pub inline fn Heap.callee(self, user: RealmId, subject: Value) -> Callee fails Fault {
  claim (fails Fault.disconnected) == @is_cut(subject)
  claim if @is_fair_use(user, subject) and succeeds { result.owner == @maker(subject.place()) }

  owner = @reach(user, subject)
  header = @cells.get(subject.place())
  if not has_kind(header, :function) { fail Fault.wrong_type }
  address = u32(@cells.get(subject.place() + contents_offset).number())
  Callee { owner, entry: Entry { address, arity: arity_of(header) } }
}

pub fn Heap.captured(self, function: Value, index: u32) -> Value {
  claim every user: RealmId {
    if @is_fair_use(user, function)
        and function.is_local()
        and @is_a(function, :function)
        and index < capture_count(@cells.value(function.place())) {
      @can_hold(user, result)
    }
  }

  @cells.get(function.place() + captures_offset + index)
}

// ---- Numbers and texts

pub inline fn Heap.new_number(edit self, n: Int) -> Value {
  if membrane.is_small(n) {
    Value.small(n)
  } else {
    Value.large(@blobs.add(u64.wrap(n).le_bytes()))
  }
}

pub inline fn Heap.to_number(self, value: Value) -> Int? {
  if value.is_small() { return value.number() }
  if value.is_large() { @blobs.get(value.large_place()).le_i64(0) } else { none }
}

pub fn Heap.new_text(edit self, text: Str) -> Value { Value.text(@blobs.add(text)) }

pub fn Heap.text(self, text: Value) -> Str {
  @blobs.get(text.place()).utf8() else panic("a text is made of whole texts and numbers")
}

pub fn Heap.join(edit self, a: Value, b: Value) -> Value fails Fault {
  @digits.clear()
  (left, right) = (@spell(a), @spell(b))
  (place, start) = @blobs.allocate(left.size + right.size)
  @write_spelling(left, start)
  @write_spelling(right, start + left.size)
  Value.text(place)
}

// Some bytes of the blobs if it is a text's, and otherwise of `digits`.
type Spelling { is_text: Bool, start: Size, size: Size }

inline fn Heap.spell(edit self, part: Value) -> Spelling fails Fault {
  if part.is_text() {
    (start, size) = @blobs.span(part.place())
    return Spelling { is_text: true, start, size }
  }

  start = @digits.size
  @digits.add_int(@to_number(part) else fail Fault.wrong_type)
  Spelling { is_text: false, start, size: @digits.size - start }
}

inline fn Heap.write_spelling(edit self, part: Spelling, to: Size) {
  if part.is_text {
    @blobs.bytes.copy_items(part.start, to, part.size)
  } else {
    @blobs.bytes[to..to + part.size].copy_from(@digits.bytes[part.start..part.start + part.size])
  }
}

// Compares two values that one realm holds: texts by content, and objects by identity.
pub fn Heap.are_equal(self, a: Value, b: Value) -> Bool {
  if a == b { return true }
  if a.is_text() and b.is_text() { return @blobs.are_equal(a.place(), b.place()) }
  a.is_large() and @to_number(a) == @to_number(b)
}

// ---- Records

// A field that was never set reads as nil.
pub fn Heap.get(self, user: RealmId, subject: Value, key: Symbol, edit hint: Hint) -> Value
    fails Fault {
  claim (fails Fault.disconnected) == @is_cut(subject)
  claim if @is_fair_use(user, subject) { succeeds == @is_live_record(subject) }
  claim if @is_fair_use(user, subject) and succeeds {
    @can_hold(user, result)
      and if any at in 0..@cells.top { @is_field(subject, key, at) } {
        any at in 0..@cells.top {
          @is_field(subject, key, at) and result == @seen_by(user, @cells.value(at))
        }
      } else {
        result == nil_value
      }
  }

  owner = @reach(user, subject)
  at = @find_field(subject, key, edit hint) else return nil_value
  @cross(@cells.get(at), owner, user)
}

pub fn Heap.set(
  edit self,
  user: RealmId,
  subject: Value,
  key: Symbol,
  edit hint: Hint,
  value: Value,
) fails Fault {
  claim (fails Fault.disconnected) == (old self).is_cut(subject)
  claim if (old self).is_fair_use(user, subject) { succeeds == (old self).is_live_record(subject) }
  claim if fails { identical(self, old self) }
  claim if (old self).is_fair_use(user, subject) and (old self).can_hold(user, value) and succeeds {
    owner = @maker(subject.place())
    @is_after_change(old self, owner) and any at in 0..@cells.top {
      @is_field(subject, key, at) and @cells.value(at) == @seen_by(owner, value)
    }
  }

  owner = @reach(user, subject)
  stored = @cross(value, user, owner)
  if @find_field(subject, key, edit hint) is some(at) {
    @put(owner, at, stored)
  } else {
    @add_field(owner, subject, Field { key, value: stored })
  }
}

// Returns the cell of a field's value. A hint must always be used with the same key.
inline fn Heap.find_field(self, record: Value, key: Symbol, edit hint: Hint) -> Place? fails Fault {
  claim if @is_usable(record) and succeeds {
    if result is some(at) {
      @is_field(record, key, at) and @is_value_of(@maker(record.place()), at)
    } else {
      every at in 0..@cells.top { not @is_field(record, key, at) }
    }
  }

  claim if @is_usable(record) {
    succeeds == (@is_a(record, :record) or @is_a(record, :grown_record))
  }

  claim if @is_usable(record)
      and @is_a(record, :grown_record)
      and @is_field(record, key, @hinted_cell(record, old hint)) {
    succeeds and result == @hinted_cell(record, old hint)
  }

  claim if @can_trust(old hint, key) { @can_trust(hint, key) }

  claim never fails Fault.disconnected

  header = @cells.get(record.place())
  if has_kind(header, :record) {
    keys = @shapes[detail_of(header)]
    position = if keys.get(hint.position) == key { hint.position } else { u32(try keys.find(key)) }
    if i32.of(Int(header)) is some(cell) { hint = Hint { header: cell, position } }
    return record.place() + contents_offset + position
  }

  if not has_kind(header, :grown_record) { fail Fault.wrong_type }
  (first, count, wanted) = (@stored_contents(record), detail_of(header) / 2, Value.small(u32(key)))
  if hint.position >= count or @cells.get(first + 2 * Int(hint.position)) != wanted {
    var position = 0
    while position < count and @cells.get(first + 2 * position) != wanted {
      invariant if @is_usable(record) {
        every at in first..first + 2 * position { not @is_field(record, key, at) }
      }

      position += 1
    }

    if position == count { return none }
    hint = Hint { position: u32(position) }
  }

  first + 2 * Int(hint.position) + 1
}

fn Heap.add_field(edit self, owner: RealmId, record: Value, field: Field) {
  claim if (old self).can_change(owner, record, field.value)
      and ((old self).is_a(record, :record) or (old self).is_a(record, :grown_record)) {
    last = @first_cell(record) + @item_count(record) - 1
    @is_after_change(old self, owner)
      and @is_a(record, :grown_record)
      and @is_field(record, field.key, last)
      and @cells.value(last) == field.value
  }

  if has_kind(@cells.get(record.place()), :record) { @drop_shape(record) }
  count = detail_of(@cells.get(record.place()))
  at = @make_room(record, :grown_record, count, 2)
  @put(owner, at, Value.small(u32(field.key)))
  @put(owner, at + 1, field.value)
  @resize(record, :grown_record, count + 2)
}

// Turns a record into a grown one, with room for four more fields.
fn Heap.drop_shape(edit self, record: Value) {
  spec is_fair = (old self).is_usable(record) and (old self).is_a(record, :record)

  claim if is_fair {
    @is_after_change(old self, @maker(record.place())) and @is_a(record, :grown_record)
  }

  shape = detail_of(@cells.get(record.place()))
  count = @shapes[shape].size
  first = record.place() + contents_offset
  prove if is_fair { @is_sound_at(record.place()) }
  prove if is_fair {
    are_values(@deeds, @maker(record.place()), first, first + count)
  }

  store = @blank_store(record, 2 * (count + 4))
  spec blank = self
  for index in 0..count {
    invariant if is_fair {
      @is_sound() and @cells.agrees_below(store.place() + contents_offset, blank.cells)
    }

    at = store.place() + contents_offset + 2 * index
    key = Value.small(u32(@shapes[shape][index]))
    prove if is_fair { @can_write(at, key) }
    @write(at, key)
    prove if is_fair {
      @is_value_of(@maker(record.place()), first + index) and @is_sound_at(first + index)
    }

    value = @cells.get(first + index)
    prove if is_fair { @can_write(at + 1, value) }
    @write(at + 1, value)
  }

  @attach_store(record, store, :grown_record, 2 * count)
}

// ---- Lists

pub fn Heap.item(self, user: RealmId, subject: Value, index: Value) -> Value fails Fault {
  claim (fails Fault.disconnected) == @is_cut(subject)
  claim if @is_fair_use(user, subject) and index.is_small() {
    succeeds == @has_item(subject, index.number())
  }

  claim if @is_fair_use(user, subject) and succeeds {
    @can_hold(user, result)
      and @to_number(index) is some(at)
      and result == @seen_by(user, @item_at(subject, at))
  }

  owner = @reach(user, subject)
  @cross(@cells.get(@find_item(subject, index)), owner, user)
}

pub fn Heap.set_item(edit self, user: RealmId, subject: Value, index: Value, value: Value)
    fails Fault {
  claim (fails Fault.disconnected) == (old self).is_cut(subject)
  claim if (old self).is_fair_use(user, subject) and index.is_small() {
    succeeds == (old self).has_item(subject, index.number())
  }

  claim if fails { identical(self, old self) }
  claim if (old self).is_fair_use(user, subject) and (old self).can_hold(user, value) and succeeds {
    owner = @maker(subject.place())
    @is_after_change(old self, owner)
      and @to_number(index) is some(at)
      and @cells.is_after_write(old @cells, @first_cell(subject) + at, @seen_by(owner, value))
  }

  owner = @reach(user, subject)
  @put(owner, @find_item(subject, index), @cross(value, user, owner))
}

pub fn Heap.push(edit self, user: RealmId, subject: Value, value: Value) fails Fault {
  claim (fails Fault.disconnected) == (old self).is_cut(subject)
  claim if (old self).is_fair_use(user, subject) { succeeds == (old self).is_live_list(subject) }
  claim if fails { identical(self, old self) }
  claim if (old self).is_fair_use(user, subject) and (old self).can_hold(user, value) and succeeds {
    owner = @maker(subject.place())
    @is_after_change(old self, owner) and @has_appended(old self, subject, @seen_by(owner, value))
  }

  owner = @reach(user, subject)
  @append_item(owner, subject, @list_header(subject), @cross(value, user, owner))
}

// Returns the number of a list's items, or of a text's bytes.
pub fn Heap.size(self, user: RealmId, subject: Value) -> Size fails Fault {
  claim (fails Fault.disconnected) == @is_cut(subject)
  claim if @is_fair_use(user, subject) { succeeds == (subject.is_text() or @is_live_list(subject)) }
  claim if @is_fair_use(user, subject) and succeeds and subject.is_object() {
    result == @item_count(subject)
  }

  if subject.is_text() { return @blobs.span(subject.place()).1 }
  _ = @reach(user, subject)
  detail_of(@list_header(subject))
}

inline fn Heap.list_header(self, list: Value) -> Value fails Fault {
  header = @cells.get(list.place())
  if is_any_list(header) { header } else { fail Fault.wrong_type }
}

inline fn Heap.find_item(self, list: Value, index: Value) -> Place fails Fault {
  claim if @is_usable(list) and succeeds {
    @to_number(index) is some(at)
      and 0 <= at < @item_count(list)
      and result == @first_cell(list) + at
      and @is_value_of(@maker(list.place()), result)
  }

  header = @list_header(list)
  at = @to_number(index) else fail Fault.wrong_type
  if not 0 <= at < detail_of(header) { fail Fault.out_of_range }
  at + if has_kind(header, :list) { list.place() + contents_offset } else { @stored_contents(list) }
}

fn Heap.append_item(edit self, owner: RealmId, list: Value, header: Value, value: Value) {
  spec is_fair = (old self).can_change(owner, list, value)
    and header == (old @cells).value(list.place())
    and is_any_list(header)

  claim if is_fair {
    @is_after_change(old self, owner) and @has_appended(old self, list, value)
  }

  // If the list has room, this only writes two cells.
  claim if is_fair
      and detail_of(header) < if has_kind(header, :list) { 1 } else { (old self).room(list) } {
    last = (old self).first_cell(list) + detail_of(header)
    identical(
      @cells,
      (old @cells).after_set(last, value).after_set(list.place(), layout.with_one_more(header)),
    )
      and @stored_owners == (old self).notes_with(owner, value)
      and @deeds == old @deeds
  }

  (size, first) = (detail_of(header), list.place() + contents_offset)
  if has_kind(header, :list) {
    // An empty list has a spare cell, and the newest object can grow where it is, unless its cells
    // would then be of two ages.
    if size == 0 or (first + size == @cells.top and first > @cells.survived_top) {
      return @append_in_place(owner, list, size, value)
    }

    prove if is_fair {
      @is_sound_at(list.place()) and are_values(@deeds, owner, first, first + size)
    }

    @move_to_store(list, :grown_list, first, size)
  }

  prove if is_fair {
    @is_after_change(old self, owner) and @is_a(list, :grown_list) and @item_count(list) == size
  }

  at = @make_room(list, :grown_list, size, 1)
  prove if is_fair {
    @is_after_change(old self, owner) and @is_value_of(owner, at)
  }

  @put(owner, at, value)
  prove if is_fair {
    @is_usable(list) and @is_a(list, :grown_list) and size < @room(list)
  }

  @resize(list, :grown_list, size + 1)
}

inline fn Heap.append_in_place(edit self, owner: RealmId, list: Value, size: Size, value: Value) {
  spec first = list.place() + contents_offset
  spec is_fair = (old self).can_change(owner, list, value)
    and (old self).is_a(list, :list)
    and size == (old self).item_count(list)
    and (size == 0 or (first + size == old @cells.top and first > old @cells.survived_top))

  claim if is_fair {
    @is_after_change(old self, owner) and @has_appended(old self, list, value)
  }

  prove if is_fair {
    @is_sound_at(list.place()) and @length(list.place()) == contents_offset + max(size, 1)
  }

  if size > 0 { @add_cell(owner) }

  @put(owner, list.place() + contents_offset + size, value)
  @resize(list, :list, size + 1)
}

// Gives the newest object another cell.
inline fn Heap.add_cell(edit self, _owner: RealmId) {
  claim if (old self).is_sound() {
    @is_sound() and @keeps_cells(old self) and @is_value_of(_owner, old @cells.top)
  }

  at = @cells.allocate(1)
  @cells.set(at, Value.small(0))
  @deeds = proof_only(@deeds + [Deed { maker: _owner, role: :value }])
}
