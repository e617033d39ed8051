// The objects of all realms, and every way to use one.
//
// Using a local object looks at no realm. Using a wrapper checks that the owner is connected, and
// crosses whatever goes in or comes out. Nothing goes in through a view, and only views come out.
part budget, collector, holders, lists, records, shortcuts, soundness, spare_room, stores
part proofs/census, proofs/full_operations, proofs/growing, proofs/marking, proofs/moving

import ./blobs { Blobs, blob_bytes, unit_bytes }
import ./bytecode { Entry, Hint, Shape, Sources, Symbol, max_sources }
import ./cells { Cells, card_size, cell_bytes, page_size, spilled }
import ./forecast { Forecast, large_list }
import ./layout { Kind, arity_of, capture_count, captures_offset, cells_for, contents_offset }
import ./layout { detail_of, function_detail, has_kind, is_any_list, owner_offset }
import ./marks { Marks, keeps_order, moves_runs, one_more }
import ./membrane { Fault, Place, RealmId, Value, nil_value, no_value }
import ./refusals { Refusals }

pub data Field { key: Symbol, value: Value }

pub type Heap {
  cells: Cells = Cells {},
  blobs: Blobs = Blobs {},
  shapes: List<List<Symbol>> = [],  // The keys of each record literal that has been loaded.
  shape_ids: Map<List<Symbol>, Shape> = Map(),
  digits: Text = "",  // Scratch space for `join`.
  other_bytes: Int = 0,
  collect_above: Int,
  collect_all_above: Int,
  pace: Pace,
  max_bytes: Size?,  // No mini app may take `bytes_used` above this.
  pub readonly refusals: Refusals = Refusals(),
  connected: List<Bool> = [true],  // By RealmId, starting with the host. An id is never reused.
  stored_owners: List<RealmSet> = [0],  // Whose wrappers each realm's objects have ever held.
  deeds: ProofOnly<List<Deed>> = proof_only([]),  // One for each cell in use.
}
  claim @is_live(membrane.host)
  claim every method except [add_realm, disconnect] { @connected == old @connected }
  // The exceptions each say what they need in order to keep it sound.
  claim every pub method except [
    blank_record,
    blank_list,
    blank_function,
    new_record,
    new_list,
    fill,
    set,
    set_item,
    push,
    remove_item,
    collect,
    quick_literal,
    quick_fill,
    quick_set,
    quick_set_item,
    quick_push,
  ] {
    if (old self).is_sound() { @is_sound() and @keeps_cells(old self) }
  }

pub fn Heap.new(pace: Pace, max_bytes: Size? = none) -> Heap {
  claim result.is_sound()

  Heap { collect_above: pace.min_bytes, collect_all_above: pace.min_bytes, pace, max_bytes }
}

pub fn Heap.narrow_cells(self) -> [i32] { @cells.narrow }

pub fn Heap.add_realm(edit self) -> RealmId {
  // A new realm never takes the id of an earlier one.
  claim u32(result) == old @connected.size and @connected == old @connected + [true]

  @connected.push(true)
  @stored_owners.push(0)
  RealmId(u32(@connected.size - 1))
}

pub fn Heap.is_connected(self, realm: RealmId) -> Bool { @connected[u32(realm)] }

pub spec fn Heap.is_live(self, realm: RealmId) -> Bool { @connected.get(u32(realm)) == true }
pub spec fn Heap.is_cut_off(self, realm: RealmId) -> Bool { @connected.get(u32(realm)) == false }

// The realm is cut off, and nothing else has changed.
pub spec fn Heap.has_only_cut_off(self, before: Heap, realm: RealmId) -> Bool {
  @is_cut_off(realm)
    and identical(self, Heap { ..before, connected: @connected })
    and @connected.size == before.connected.size
    and every other in 0..@connected.size {
      other == u32(realm) or @connected[other] == before.connected[other]
    }
}

// Cuts every wrapper for the realm's objects, since each use of one reads this flag.
pub fn Heap.disconnect(edit self, realm: RealmId) {
  proved require realm != membrane.host

  claim @has_only_cut_off(old self, realm)

  @connected[u32(realm)] = false
}

// ---- The membrane

pub inline fn Heap.owner(self, place: Place) -> RealmId {
  claim if @is_sound() and @starts_object(place) { result == @maker(place) }

  RealmId(u32(@cells.get(place + owner_offset).number()))
}

// Returns what the realm `to` receives when the realm `from` gives it a value.
pub inline fn Heap.cross(self, value: Value, from: RealmId, to: RealmId) -> Value {
  claim if @is_sound() and @can_hold(from, value) { result == @seen_by(to, value) }

  membrane.cross(value, from, to, place => @owner(place) == to)
}

// Returns what the realm `to` receives when the value comes out of an object of the realm `from`.
pub inline fn Heap.cross_out(
  self,
  value: Value,
  from: RealmId,
  to: RealmId,
  by_view: Bool,
) -> Value {
  claim if @is_sound() and @can_hold(from, value) {
    result == @received_by(to, value, by_view) and @can_hold(to, result)
  }

  if by_view { value.read_only() } else { @cross(value, from, to) }
}

// Returns a view's original, to its owner alone.
pub fn Heap.writable(self, user: RealmId, value: Value) -> Value fails Fault {
  claim if not value.is_view() { succeeds and result == value }
  claim if value.is_view() and @is_fair_use(user, value) {
    owner = @maker(value.place())
    if owner == user {
      succeeds and result.is_local() and result.place() == value.place()
    } else if @is_live(owner) {
      fails Fault.read_only
    } else {
      fails Fault.disconnected
    }
  }

  if not value.is_view() { return value }
  if @reach(user, value) != user { fail Fault.read_only }
  value.original()
}

spec fn Heap.is_cut(self, value: Value) -> Bool {
  value.is_wrapper() and @connected.get(u32(@owner(value.place()))) == false
}

// The claims on cut wrappers go by an object's header. This says that the header is right.
pub proof fn a_disconnect_cuts_just_its_own(heap: Heap, user: RealmId, subject: Value) {
  require heap.is_fair_use(user, subject)

  claim heap.is_cut(subject)
    == (subject.is_object() and heap.is_cut_off(heap.maker(subject.place())))
}

// Every use of an object starts here. Returns its owner.
inline fn Heap.reach(self, user: RealmId, subject: Value) -> RealmId fails Fault {
  claim if @is_fair_use(user, subject) and succeeds {
    subject.is_object() and result == @maker(subject.place()) and @is_live(result)
  }

  if subject.is_local() { return user }
  if not subject.is_wrapper() { fail Fault.wrong_type }
  owner = @owner(subject.place())
  if not @is_connected(owner) { fail Fault.disconnected }
  owner
}

// ---- Making objects. Each is returned as its owner sees it, and holds its owner's values.

// Makes an object whose contents are this many zeros.
fn Heap.allocate(
  edit self,
  owner: RealmId,
  kind: Kind,
  detail: Size,
  count: Size,
  role: ProofOnly<Role>,
) -> Value {
  claim result.is_local() and result.place() == old @cells.top
  claim @cells.top == result.place() + contents_offset + max(count, 1)
  claim if (old self).is_sound() {
    @keeps_cells(old self)
      and @role(result.place()) == role
      and @maker(result.place()) == owner
      and @cells.value(result.place()) == layout.header(kind, detail)
      and are_values(@deeds, owner, result.place() + contents_offset, @cells.top)
  }

  claim if (old self).is_sound()
      and @is_live(owner)
      and role is :header | :store_header(_)
      and match kind {
        :list => count == detail
        :record => role == :header and detail < @shapes.size and count == @shapes[detail].size
        :function => role == :header and count == 1 + detail / 256
        else => false
      } {
    @is_sound()
  }

  place = @cells.allocate(cells_for(count))
  @cells.set(place, layout.header(kind, detail))
  @cells.set(place + owner_offset, Value.small(u32(owner)))
  @cells.narrow[place + contents_offset..place + cells_for(count)].fill(0)
  @deeds = proof_only(@deeds + new_deeds(owner, role, count))
  proof if (old self).is_sound() { earlier_cells_stay_sound(old self, self) }
  Value.local(place)
}

// Puts a value in a cell of one of the owner's objects.
inline fn Heap.put(edit self, owner: RealmId, at: Place, value: Value) {
  claim @cells.is_after_write(old @cells, at, value)
  claim if (old self).is_sound() and @is_value_of(owner, at) and @can_hold(owner, value) {
    @is_sound()
  }

  @note_stored(owner, value)
  @write(at, value)
}

// The same, for a value that has been noted already.
inline fn Heap.write(edit self, at: Place, value: Value) {
  claim @cells.is_after_write(old @cells, at, value)
  claim if (old self).can_write(at, value) { @is_sound() }

  @cells.set(at, value)
  proof if (old self).can_write(at, value) { writing_keeps_it_sound(old self, self, at, value) }
}

// Sets one of an object's cells. A literal's values are given this way, after it is made.
pub inline fn Heap.fill(edit self, object: Value, offset: Int, value: Value) {
  spec owner = (old self).maker(object.place())

  claim if (old self).is_usable(object)
      and (old self).is_value_of(owner, object.place() + offset)
      and (old self).can_hold(owner, value) {
    @is_after_change(old self, owner) and @cells.value(object.place() + offset) == value
  }

  @put(@owner(object.place()), object.place() + offset, value)
}

pub fn Heap.shape(edit self, take keys: List<Symbol>) -> Shape {
  if @shape_ids.get(keys) is some(known) { return known }
  shape = Shape(u32(@shapes.size))
  @shape_ids[keys] = shape
  @shapes.push(keys)
  shape
}

pub fn Heap.blank_record(edit self, owner: RealmId, shape: Shape) -> Value {
  claim if (old self).is_sound() and @is_live(owner) { @has_made(old self, owner, result) }

  @allocate(owner, :record, u32(shape), @shapes[u32(shape)].size, proof_only(:header))
}

pub fn Heap.blank_list(edit self, owner: RealmId, size: Size) -> Value {
  claim if (old self).is_sound() and @is_live(owner) { @has_made(old self, owner, result) }

  @allocate(owner, :list, size, size, proof_only(:header))
}

pub fn Heap.blank_function(edit self, owner: RealmId, entry: Entry, captures: u32) -> Value {
  claim if (old self).is_sound() and @is_live(owner) { @has_made(old self, owner, result) }

  detail = function_detail(entry.arity, captures)
  function = @allocate(owner, :function, detail, 1 + Int(captures), proof_only(:header))
  @fill(function, contents_offset, Value.small(entry.address))
  function
}

// The keys have to differ. They aren't given a shape, since shapes are never freed.
pub fn Heap.new_record(edit self, owner: RealmId, fields: [Field]) -> Value {
  spec is_fair = (old self).is_sound()
    and (old self).is_live(owner)
    and every field in fields { (old self).can_hold(owner, field.value) }

  claim if is_fair { @has_made(old self, owner, result) }

  record = @blank_list(owner, 0)
  store = @blank_store(record, 2 * fields.size)
  @attach_store(record, store, :grown_record, 0)
  for field in fields {
    invariant if is_fair {
      @has_made(old self, owner, record) and @is_a(record, :grown_record)
    }

    @add_field(owner, record, field, unlimited)
  }

  record
}

pub fn Heap.new_list(edit self, owner: RealmId, items: [Value]) -> Value {
  spec is_fair = (old self).is_sound()
    and (old self).is_live(owner)
    and every item in items { (old self).can_hold(owner, item) }

  claim if is_fair { @has_made(old self, owner, result) }

  list = @blank_list(owner, items.size)
  for index, item in items { @fill(list, contents_offset + index, item) }

  list
}

// ---- Functions

pub data Callee { owner: RealmId, entry: Entry }

pub inline fn Heap.callee(self, user: RealmId, subject: Value) -> Callee fails Fault {
  claim (fails Fault.disconnected) == @is_cut(subject)
  claim if @is_fair_use(user, subject) and succeeds { result.owner == @maker(subject.place()) }

  owner = @reach(user, subject)
  header = @cells.get(subject.place())
  if not has_kind(header, :function) { fail Fault.wrong_type }
  address = u32(@cells.get(subject.place() + contents_offset).number())
  Callee { owner, entry: Entry { address, arity: arity_of(header) } }
}

pub fn Heap.captured(self, function: Value, index: u32) -> Value {
  claim every user: RealmId {
    if @is_fair_use(user, function)
        and function.is_local()
        and @is_a(function, :function)
        and index < capture_count(@cells.value(function.place())) {
      @can_hold(user, result)
    }
  }

  @cells.get(function.direct_place() + captures_offset + index)
}

// ---- Numbers and texts

pub inline fn Heap.new_number(edit self, n: Int) -> Value {
  if membrane.is_small(n) {
    Value.small(n)
  } else {
    Value.large(@blobs.add(u64.wrap(n).le_bytes()))
  }
}

// The same, for a mini app, which may be refused.
pub inline fn Heap.checked_number(edit self, n: Int) -> Value fails Fault {
  claim @keeps_to_limit(old self)
  claim if fails {
    identical(self, old self) and @max_bytes is not none and not membrane.is_small(n)
  }

  if not membrane.is_small(n) { @check_room(@max_bytes, () => large_number_bytes) }
  @new_number(n)
}

pub inline fn Heap.to_number(self, value: Value) -> Int? {
  if value.is_small() { return value.number() }
  if value.is_large() { @blobs.get(value.large_place()).le_i64(0) } else { none }
}

pub fn Heap.new_text(edit self, text: Str) -> Value { Value.text(@blobs.add(text)) }

pub fn Heap.text(self, text: Value) -> Str {
  @blobs.get(text.place()).utf8() else panic("a text is made of whole texts and numbers")
}

pub fn Heap.join(edit self, a: Value, b: Value) -> Value fails Fault {
  claim @keeps_to_limit(old self)
  claim if fails { identical(self, Heap { ..old self, digits: @digits }) }
  claim if fails Fault.out_of_memory { @max_bytes is not none }

  @digits.clear()
  (left, right) = (@spell(a), @spell(b))
  @check_room(@max_bytes, () => blob_bytes(left.size + right.size))
  (place, start) = @blobs.allocate(left.size + right.size)
  @write_spelling(left, start)
  @write_spelling(right, start + left.size)
  Value.text(place)
}

// Some bytes of the blobs if it is a text's, and otherwise of `digits`.
type Spelling { is_text: Bool, start: Size, size: Size }

inline fn Heap.spell(edit self, part: Value) -> Spelling fails Fault {
  if part.is_text() {
    (start, size) = @blobs.span(part.place())
    return Spelling { is_text: true, start, size }
  }

  start = @digits.size
  @digits.add_int(@to_number(part) else fail Fault.wrong_type)
  Spelling { is_text: false, start, size: @digits.size - start }
}

inline fn Heap.write_spelling(edit self, part: Spelling, to: Size) {
  if part.is_text {
    @blobs.bytes.copy_items(part.start, to, part.size)
  } else {
    @blobs.bytes[to..to + part.size].copy_from(@digits.bytes[part.start..part.start + part.size])
  }
}

// Compares two values that one realm holds: texts by content, and objects by identity.
pub fn Heap.are_equal(self, a: Value, b: Value) -> Bool {
  if a == b or membrane.differ_only_in_access(a, b) { return true }
  if a.is_text() and b.is_text() { return @blobs.are_equal(a.place(), b.place()) }
  a.is_large() and @to_number(a) == @to_number(b)
}
