// Reading and writing a record's fields, whether it is local, wrapped or a view.
part of heap

// A field that was never set reads as nil.
pub fn Heap.get(self, user: RealmId, subject: Value, key: Symbol, edit hint: Hint) -> Value
    fails Fault {
  claim (fails Fault.disconnected) == @is_cut(subject)
  claim if @is_fair_use(user, subject) { succeeds == @is_live_record(subject) }
  claim if subject.is_view() and succeeds { result.is_view_or_plain() }
  claim if @is_fair_use(user, subject) and succeeds {
    @can_hold(user, result)
      and if any at in 0..@cells.top { @is_field(subject, key, at) } {
        any at in 0..@cells.top {
          @is_field(subject, key, at)
            and result == @received_by(user, @cells.value(at), subject.is_view())
        }
      } else {
        result == nil_value
      }
  }

  owner = @reach(user, subject)
  at = @find_field(subject, key, edit hint) else return nil_value
  @cross_out(@cells.get(at), owner, user, subject.is_view())
}

pub fn Heap.set(
  edit self,
  user: RealmId,
  subject: Value,
  key: Symbol,
  edit hint: Hint,
  value: Value,
) fails Fault {
  claim (fails Fault.disconnected) == (old self).is_cut(subject)
  claim if (old self).is_fair_use(user, subject) {
    is_record = (old self).is_live_record(subject)
    (succeeds or fails Fault.out_of_memory) == (is_record and not subject.is_view())
      and (fails Fault.read_only) == (is_record and subject.is_view())
  }

  claim if subject.is_view() { fails }
  claim if fails Fault.out_of_memory { @is_limited(user) }
  claim if fails { identical(self, old self) }
  claim if (old self).is_fair_use(user, subject) and (old self).can_hold(user, value) and succeeds {
    owner = @maker(subject.place())
    @is_after_change(old self, owner) and any at in 0..@cells.top {
      @is_field(subject, key, at) and @cells.value(at) == @seen_by(owner, value)
    }
  }

  owner = @reach(user, subject)
  found = @find_field(subject, key, edit hint)
  if subject.is_view() { fail Fault.read_only }
  stored = @cross(value, user, owner)
  if found is some(at) {
    @check_room(@limit_for(user), () => @cells.bytes_to_set(at, stored))
    @put(owner, at, stored)
  } else {
    field = Field { key, value: stored }
    spare = @room_after(@limit_for(user), () => @bytes_to_add_field(subject, field))
    @add_field(owner, subject, field, spare)
  }
}

// Returns the cell of a field's value. A hint must always be used with the same key.
inline fn Heap.find_field(self, record: Value, key: Symbol, edit hint: Hint) -> Place? fails Fault {
  claim if @is_usable(record) and succeeds {
    if result is some(at) {
      @is_field(record, key, at) and @is_value_of(@maker(record.place()), at)
    } else {
      every at in 0..@cells.top { not @is_field(record, key, at) }
    }
  }

  claim if @is_usable(record) {
    succeeds == (@is_a(record, :record) or @is_a(record, :grown_record))
  }

  claim if @is_usable(record)
      and @is_a(record, :grown_record)
      and @is_field(record, key, @hinted_cell(record, old hint)) {
    succeeds and result == @hinted_cell(record, old hint)
  }

  claim if @can_trust(old hint, key) { @can_trust(hint, key) }

  claim never fails Fault.disconnected
  claim never fails Fault.read_only

  header = @cells.get(record.place())
  if has_kind(header, :record) {
    keys = @shapes[detail_of(header)]
    position = if keys.get(hint.position) == key { hint.position } else { u32(try keys.find(key)) }
    if i32.of(Int(header)) is some(cell) { hint = Hint { header: cell, position } }
    return record.place() + contents_offset + position
  }

  if not has_kind(header, :grown_record) { fail Fault.wrong_type }
  (first, count, wanted) = (@stored_contents(record), detail_of(header) / 2, Value.small(u32(key)))
  if hint.position >= count or @cells.get(first + 2 * Int(hint.position)) != wanted {
    var position = 0
    while position < count and @cells.get(first + 2 * position) != wanted {
      invariant if @is_usable(record) {
        every at in first..first + 2 * position { not @is_field(record, key, at) }
      }

      position += 1
    }

    if position == count { return none }
    hint = Hint { position: u32(position) }
  }

  first + 2 * Int(hint.position) + 1
}

fn Heap.add_field(edit self, owner: RealmId, record: Value, field: Field, spare: Size) {
  claim if (old self).can_change(owner, record, field.value)
      and ((old self).is_a(record, :record) or (old self).is_a(record, :grown_record)) {
    last = @first_cell(record) + @item_count(record) - 1
    @is_after_change(old self, owner)
      and @is_a(record, :grown_record)
      and @is_field(record, field.key, last)
      and @cells.value(last) == field.value
  }

  if has_kind(@cells.get(record.place()), :record) { @drop_shape(record) }
  count = detail_of(@cells.get(record.place()))
  at = @make_room(record, :grown_record, count, 2, spare)
  @put(owner, at, Value.small(u32(field.key)))
  @put(owner, at + 1, field.value)
  @resize(record, :grown_record, count + 2)
}

// Turns a record into a grown one, with room for a few more fields.
fn Heap.drop_shape(edit self, record: Value) {
  spec is_fair = (old self).is_usable(record) and (old self).is_a(record, :record)

  claim if is_fair {
    @is_after_change(old self, @maker(record.place())) and @is_a(record, :grown_record)
  }

  shape = detail_of(@cells.get(record.place()))
  count = @shapes[shape].size
  first = record.place() + contents_offset
  prove if is_fair { @is_sound_at(record.place()) }
  prove if is_fair {
    are_values(@deeds, @maker(record.place()), first, first + count)
  }

  store = @blank_store(record, room_on_dropping_shape(count))
  spec blank = self
  for index in 0..count {
    invariant if is_fair {
      @is_sound() and @cells.agrees_below(store.place() + contents_offset, blank.cells)
    }

    at = store.place() + contents_offset + 2 * index
    key = Value.small(u32(@shapes[shape][index]))
    prove if is_fair { @can_write(at, key) }
    @write(at, key)
    prove if is_fair {
      @is_value_of(@maker(record.place()), first + index) and @is_sound_at(first + index)
    }

    value = @cells.get(first + index)
    @write(at + 1, value)
  }

  @attach_store(record, store, :grown_record, 2 * count)
}
