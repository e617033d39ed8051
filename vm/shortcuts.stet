// The usual case of each of the heap's operations, for the quick loop.
//
// These make no calls, so that the loop keeps its state in registers. Each either does just what
// the full operation would, or changes nothing that is in use and fails with `Unusual`.
//
// So that other values don't pay for views, the helpers that look inside an object are never given
// one. A view is read by way of its original.
part of heap

pub data Unusual {}

const max_quick_realms = 1 << 30

// The shortcuts never collect, and take it that no owner's id has been spilled.
pub inline fn Heap.allows_shortcuts(self) -> Bool {
  not @is_collection_due() and @connected.size <= max_quick_realms
}

pub spec fn Heap.is_quick_use(self, user: RealmId, value: Value) -> Bool {
  @is_fair_use(user, value) and @connected.size <= max_quick_realms
}

// No cell has changed, and `holders` has at most more places to look.
pub spec fn Heap.has_only_taken_notes(self, before: Heap) -> Bool {
  identical(self, Heap { ..before, stored_owners: @stored_owners })
    and (@is_sound() or not before.is_sound())
}

inline fn Heap.quick_write(edit self, at: Place, value: Value) {
  if not @cells.set_in_place(at, value) { fail Unusual {} }
}

// A spilled header needs no test of its own, since the marker has none of the kinds.
inline fn Heap.quick_header(self, object: Value) -> Value { @cells.peek(object.direct_place()) }

inline fn narrowed(value: Value) -> i32 {
  cell = i32.wrap(Int(value))
  if Value(cell) != value { fail Unusual {} }
  cell
}

// ---- The membrane

// Returns the owner of an ordinary wrapper that isn't cut.
pub inline fn Heap.quick_owner(self, subject: Value) -> RealmId {
  claim if @is_cut(subject) or subject.is_view() { fails }
  claim every user: RealmId {
    if @is_quick_use(user, subject) and succeeds {
      result == @maker(subject.place()) and result != user
    }
  }

  if not subject.is_wrapper() or subject.is_view() { fail Unusual {} }
  @quick_live_owner(subject)
}

// Returns the owner of an object, if it is connected.
pub inline fn Heap.quick_live_owner(self, object: Value) -> RealmId {
  owner = @cells.peek(object.direct_place() + owner_offset).number()
  if not (@connected.get(owner) else false) { fail Unusual {} }
  RealmId(u32(owner))
}

// Crosses a value to another realm.
pub inline fn Heap.quick_cross(self, value: Value, to: RealmId) -> Value {
  claim every from: RealmId {
    if @is_quick_use(from, value) and from != to { result == @seen_by(to, value) }
  }

  prove if @is_sound() and @role(value.place()) == :header {
    @is_sound_at(value.place()) and @is_sound_at(value.place() + owner_offset)
  }

  membrane.cross_boundary(value, place => @cells.peek(place + owner_offset) == Value.small(u32(to)))
}

// Returns the value as one of the subject's fields or items would hold it.
inline fn Heap.quick_stored(edit self, user: RealmId, subject: Value, value: Value) -> Value {
  claim @has_only_taken_notes(old self)
  claim if (old self).is_quick_use(user, subject)
      and (old self).can_hold(user, value)
      and succeeds {
    owner = @maker(subject.place())
    subject.is_object()
      and @is_live(owner)
      and result == @seen_by(owner, value)
      and @stored_owners == (old self).notes_with(owner, result)
  }

  if subject.is_local() { return @quick_noted(user, value) }
  owner = @quick_owner(subject)
  @quick_noted(owner, @quick_cross(value, owner))
}

// Does what `note_stored` does. It is harmless if the value then isn't stored.
inline fn Heap.quick_noted(edit self, owner: RealmId, value: Value) -> Value {
  claim result == value and @has_only_taken_notes(old self)
  claim if (old self).is_quick_use(owner, value) { @has_noted(owner, value) }
  claim if (old self).is_quick_use(owner, value) {
    @stored_owners == (old self).notes_with(owner, value)
  }

  claim every other: Value {
    if (old self).has_noted(owner, other) { @has_noted(owner, other) }
  }

  if value.is_wrapper() {
    @stored_owners[u32(owner)] |= realm_set(@cells.peek(value.place() + owner_offset).number())
  }

  value
}

// ---- Making objects

const max_quick_cells = contents_offset + max_sources

// The last place for a new object at which the cells have room, no collection becomes due, and
// memory stays within its limit.
pub inline fn Heap.quick_limit(self) -> Int {
  most = min(@collect_above, @max_bytes else unlimited)
  min(@cells.narrow.size, @cells.top + ((most - @bytes_used()) >> 2)) - max_quick_cells
}

pub inline fn Heap.quick_literal(
  edit self,
  limit: Int,
  owner: RealmId,
  header: Value,
  sources: Sources,
  window: [Value],
) -> Value fails Unusual {
  // The compiler gives it a header that is for this many values.
  spec is_fair = (old self).is_quick_use(owner, nil_value)
    and (old self).is_literal_header(header, sources.count)
    and sources.count <= max_sources
    and window.size >= bytecode.window_size
    and every index in 0..sources.count {
      (old self).can_hold(owner, window[sources.registers[index]])
    }

  claim if is_fair { @is_sound() and @keeps_cells(old self) }
  claim if fails { @cells.top == old @cells.top }
  claim if is_fair and succeeds {
    @has_made(old self, owner, result)
      and @cells.value(result.place()) == header
      and every index in 0..sources.count {
        @cells.value(result.place() + contents_offset + index) == window[sources.registers[index]]
      }
  }

  place = @cells.top
  if place > limit { fail Unusual {} }

  @quick_draft(place, header)
  @quick_draft(place + owner_offset, Value.small(u32(owner)))
  @quick_draft(place + contents_offset, Value.small(0))
  sources.each((index, from) => {
    invariant if is_fair {
      @is_sound() and @keeps_cells(old self) and @has_draft(owner, header, index)
    }

    invariant if is_fair {
      index <= sources.count and every done in 0..index {
        @cells.value(place + contents_offset + done) == window[sources.registers[done]]
      }
    }

    value = @quick_noted(owner, window[from])
    @quick_draft(place + contents_offset + index, value)
  })

  spec drafted = self
  @cells.top = place + cells_for(sources.count)
  @deeds = proof_only(@deeds + new_deeds(owner, :header, sources.count))
  proof if is_fair {
    a_draft_becomes_an_object(drafted, self, owner, header, sources.count)
  }

  Value.local(place)
}

// Writes one of the free cells, which `quick_literal` only takes once they are all written.
inline fn Heap.quick_draft(edit self, at: Place, value: Value) {
  claim if fails { identical(self, old self) }
  claim if succeeds and (old self).is_sound() and at >= @cells.top {
    @is_sound() and at < @cells.narrow.size and @cells.is_after_write(old @cells, at, value)
  }

  @cells.narrow[at] = narrowed(value)
  proof if (old self).is_sound() and at >= @cells.top { earlier_cells_stay_sound(old self, self) }
}

pub inline fn Heap.quick_fill(edit self, user: RealmId, object: Value, offset: Size, value: Value)
    fails Unusual {
  claim if fails { @has_only_taken_notes(old self) }
  claim if (old self).is_quick_use(user, object)
      and object.is_local()
      and (old self).can_hold(user, value)
      and succeeds {
    identical(self, (old self).after_fill(object, offset, value))
  }

  @quick_write(object.direct_place() + offset, @quick_noted(user, value))
}

// ---- Functions

pub inline fn Heap.quick_entry(self, function: Value, arity: u8) -> u32 fails Unusual {
  claim every user: RealmId {
    if @is_quick_use(user, function)
        and function.is_object()
        and @is_usable(function)
        and succeeds {
      @callee(user, function).entry == Entry { address: result, arity }
    }
  }

  if not layout.is_function_of(@quick_header(function), arity) { fail Unusual {} }
  u32.of(@cells.peek(function.place() + contents_offset).number()) else fail Unusual {}
}

pub inline fn Heap.quick_captured(self, function: Value, index: u32) -> Value fails Unusual {
  claim succeeds and result == @captured(function, index)

  @cells.get(function.direct_place() + captures_offset + index)
}

// ---- Texts

pub inline fn Heap.quick_equal(self, a: Value, b: Value) -> Bool fails Unusual {
  claim if succeeds { result == @are_equal(a, b) }

  if a == b or membrane.differ_only_in_access(a, b) { return true }
  if a.is_text() and b.is_text() { return @blobs.are_equal(a.place(), b.place()) }
  if a.is_large() { fail Unusual {} }
  false
}

// ---- Records

pub inline fn Heap.quick_get(self, user: RealmId, subject: Value, key: Symbol, hint: Hint) -> Value
    fails Unusual {
  claim if @is_cut(subject) { fails }
  claim if subject.is_view() and succeeds { result.is_view_or_plain() }
  claim if @is_quick_use(user, subject) and @can_trust(hint, key) and succeeds {
    if @full_get(user, subject, key, hint) returns full { full == result }
  }

  if subject.is_local() { return @quick_read_field(subject, key, hint) }
  if subject.is_view() {
    _ = @quick_live_owner(subject.original())
    return @quick_read_field(subject.original(), key, hint).read_only()
  }

  _ = @quick_owner(subject)
  @quick_cross(@quick_read_field(subject, key, hint), user)
}

pub inline fn Heap.quick_set(
  edit self,
  user: RealmId,
  subject: Value,
  key: Symbol,
  hint: Hint,
  value: Value,
) fails Unusual {
  claim if (old self).is_cut(subject) or subject.is_view() { fails }
  claim if fails { @has_only_taken_notes(old self) }
  claim if (old self).is_quick_use(user, subject)
      and (old self).can_hold(user, value)
      and (old self).can_trust(hint, key)
      and succeeds {
    if (old self).after_set(user, subject, key, hint, value) returns full { @matches(full) }
  }

  stored = @quick_stored(user, subject, value)
  at = @quick_field(subject, key, hint) else fail Unusual {}
  spec is_fair = (old self).is_quick_use(user, subject)
    and (old self).can_hold(user, value)
    and (old self).can_trust(hint, key)
  prove if is_fair {
    @is_usable(subject) and @can_trust(hint, key) and (old self).is_field(subject, key, at)
  }

  prove if is_fair {
    (old self).is_sound_at(subject.place()) and 0 <= at < @cells.top
  }

  @quick_write(at, stored)
}

inline fn Heap.quick_read_field(self, record: Value, key: Symbol, hint: Hint) -> Value {
  @cells.get(@quick_field(record, key, hint) else return nil_value)
}

// A record with more fields is left to the full operation, which also updates the hint.
const max_quick_search = 8

inline fn Heap.quick_field(self, record: Value, key: Symbol, hint: Hint) -> Place? {
  spec is_fair = @is_usable(record) and not record.is_view() and @can_trust(hint, key)

  claim if is_fair and succeeds {
    if @is_a(record, :record) {
      if result is some(at) {
        @is_field(record, key, at)
      } else {
        every at in 0..@cells.top { not @is_field(record, key, at) }
      }
    } else {
      result == @hinted_cell(record, hint) and @is_field(record, key, @hinted_cell(record, hint))
    }
  }

  claim if is_fair and succeeds and result is some(at) { 0 <= at < @cells.top }

  header = @quick_header(record)
  if header == Value(hint.header) {
    return record.direct_place() + contents_offset + hint.position
  }

  if has_kind(header, :record) {
    keys = @shapes[detail_of(header)]
    if keys.size > max_quick_search { fail Unusual {} }
    for position, found in keys {
      if found != key { continue }
      if hint.is_blank() { fail Unusual {} }
      return record.direct_place() + contents_offset + position
    }

    return none
  }

  offset = 2 * Int(hint.position)
  if not has_kind(header, :grown_record) or offset >= detail_of(header) { fail Unusual {} }
  at = @quick_store(record) + contents_offset + offset
  if @cells.peek(at) != Value.small(u32(key)) { fail Unusual {} }
  at + 1
}

inline fn Heap.quick_store(self, object: Value) -> Place {
  store = @cells.peek(object.direct_place() + contents_offset)
  if store == no_value { fail Unusual {} }
  store.direct_place()
}

// ---- Lists

pub inline fn Heap.quick_item(
  self,
  user: RealmId,
  subject: Value,
  index: Value,
  edit forecast: Forecast,
) -> Value fails Unusual {
  claim if @is_cut(subject) { fails }
  claim if subject.is_view() and succeeds { result.is_view_or_plain() }
  claim if @is_quick_use(user, subject) and succeeds { result == @item(user, subject, index) }

  if subject.is_local() { return @quick_read_item(subject, index, edit forecast) }
  if subject.is_view() {
    _ = @quick_live_owner(subject.original())
    return @quick_read_item(subject.original(), index, edit forecast).read_only()
  }

  _ = @quick_owner(subject)
  @quick_cross(@quick_read_item(subject, index, edit forecast), user)
}

inline fn Heap.quick_read_item(self, list: Value, index: Value, edit forecast: Forecast) -> Value {
  at = @quick_item_place(list, index)
  if detail_of(@quick_header(list)) >= large_list and not forecast.note_read(at) { fail Unusual {} }
  @cells.get(at)
}

pub inline fn Heap.quick_set_item(
  edit self,
  user: RealmId,
  subject: Value,
  index: Value,
  value: Value,
) fails Unusual {
  claim if (old self).is_cut(subject) or subject.is_view() { fails }
  claim if fails { @has_only_taken_notes(old self) }
  claim if (old self).is_quick_use(user, subject)
      and (old self).can_hold(user, value)
      and succeeds {
    if (old self).after_set_item(user, subject, index, value) returns full { @matches(full) }
  }

  stored = @quick_stored(user, subject, value)
  at = @quick_item_place(subject, index)
  spec is_fair = (old self).is_quick_use(user, subject) and (old self).can_hold(user, value)
  prove if is_fair { (old self).is_sound_at(subject.place()) }
  prove if is_fair {
    (old self).has_item(subject, index.number())
      and at == (old self).first_cell(subject) + index.number()
  }

  @quick_write(at, stored)
}

pub inline fn Heap.quick_push(edit self, user: RealmId, subject: Value, value: Value)
    fails Unusual {
  claim if (old self).is_cut(subject) or subject.is_view() { fails }
  claim if fails { @has_only_taken_notes(old self) }
  claim if (old self).is_quick_use(user, subject)
      and (old self).can_hold(user, value)
      and succeeds {
    if (old self).after_push(user, subject, value) returns full { @matches(full) }
  }

  stored = @quick_stored(user, subject, value)
  header = @quick_header(subject)
  size = detail_of(header)
  var at = subject.direct_place() + contents_offset
  if has_kind(header, :grown_list) {
    store = @quick_store(subject)
    if size >= detail_of(@cells.peek(store)) { fail Unusual {} }
    at = store + contents_offset + size
  } else if header != layout.header(:list, 0) {
    fail Unusual {}
  }

  longer = narrowed(layout.with_one_more(header))
  spec is_fair = (old self).is_quick_use(user, subject) and (old self).can_hold(user, value)
  spec kind = if has_kind(header, :list) { Kind.list } else { Kind.grown_list }
  prove not subject.is_view() and subject.place() == subject.direct_place()
  prove if is_fair {
    @is_sound_at(subject.place()) and header == @cells.value(subject.place())
  }

  prove if is_fair {
    at == @first_cell(subject) + size and Value(longer) == layout.header(kind, size + 1)
  }

  prove if is_fair {
    if kind == :list { size == 0 } else { @is_a(subject, kind) and size < @room(subject) }
  }

  prove if is_fair {
    (old self).is_live_list(subject)
      and (old self).can_change(@maker(subject.place()), subject, stored)
  }

  @quick_write(at, stored)
  prove if is_fair and (old self).bytes_to_append(subject, header, stored) returns bytes {
    bytes == 0
  }

  @cells.narrow[subject.direct_place()] = longer
  prove identical(
    @cells,
    (old @cells).after_set(at, stored).after_set(subject.place(), layout.with_one_more(header)),
  )
}

pub inline fn Heap.quick_size(self, subject: Value) -> Value fails Unusual {
  claim if @is_cut(subject) { fails }
  claim every user: RealmId {
    if @is_quick_use(user, subject) and succeeds { result == Value.small(@size(user, subject)) }
  }

  var list = subject
  if subject.is_wrapper() {
    list = subject.original()
    _ = @quick_live_owner(list)
  } else if not subject.is_local() {
    if not subject.is_text() { fail Unusual {} }
    return Value.small(@blobs.span(subject.place()).1)
  }

  header = @quick_header(list)
  if not is_any_list(header) { fail Unusual {} }
  Value.small(detail_of(header))
}

inline fn Heap.quick_item_place(self, list: Value, index: Value) -> Place {
  header = @quick_header(list)
  if not index.is_small() or not 0 <= index.number() < detail_of(header) { fail Unusual {} }
  if has_kind(header, :grown_list) { return @quick_store(list) + contents_offset + index.number() }
  if not has_kind(header, :list) { fail Unusual {} }
  list.direct_place() + contents_offset + index.number()
}
