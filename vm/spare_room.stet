// How much room a store has besides what it uses, from when it is made until it is trimmed.
//
// Spare room saves an object from moving each time that it grows, but it counts as memory in use.
// So a move gives plenty, a removal takes back what is far too much, and a collection takes back a
// small store's unless its object still seems to be growing. A room is a store's size, in cells.
part of heap

// ---- Giving room

// A store up to this size grows quickly, since the collector takes back what it didn't use.
const small_store = 64

// For an object that has this many values, and no room for another.
inline fn room_on_moving(count: Size) -> Size { max((count * 4).clamp(8, small_store), count * 2) }

// Near `max_memory` it gets less, so that room which nobody needs yet causes no refusal.
inline fn room_on_moving_within(count: Size, spare_bytes: Size) -> Size {
  min(room_on_moving(count), count + 2 + spare_bytes / cell_bytes)
}

// For a record's first store. It has room for four more fields, each with a key and a value.
inline fn room_on_dropping_shape(field_count: Size) -> Size { 2 * (field_count + 4) }

// ---- Taking it back. The end of the store becomes garbage.

// It is enough that a list which shrinks and grows by turns seldom has to move.
inline fn room_after_removal(count: Size) -> Int { max(count + count / 2, small_store) }

inline fn Heap.trim_after_removal(edit self, object: Value, count: Size) {
  spec store = (old self).first_cell(object) - contents_offset
  spec is_fair = (old self).is_usable(object)
    and (old self).is_a(object, :grown_list)
    and count == (old self).item_count(object)

  claim if is_fair {
    @is_sound()
      and @role(store) is :store_header(_)
      and every at in 0..@cells.top { at == store or @cells.value(at) == (old @cells).value(at) }
  }

  prove if is_fair {
    @role(store) == :store_header(object.place() + contents_offset) and @is_sound_at(store)
  }

  room = room_after_removal(count)
  if @has_room(object, room + 1) {
    @cells.set(@stored_contents(object) - contents_offset, layout.header(:list, room))
  }

  prove every at in 0..@cells.top {
    if is_fair { @is_sound_at(at) }
  } by {
    prove (old self).is_sound_at(at)
  }
}

// Which small stores a collection trims to fit. Most objects have stopped growing by their first
// collection. One that has spare room after that has changed since, and may again, so the `usual`
// way leaves it as much as moving would give it. `tight` is for when memory is short, or the host
// asks.
pub type Trim = usual | tight

// The objects below this place may keep their spare room.
inline fn Heap.roomy_below(self, trim: Trim) -> Place {
  match trim {
    :usual => @cells.survived_top
    :tight => 0
  }
}

inline fn Heap.trim_while_marking(
  edit self,
  marks: Marks,
  roomy_below: Place,
  object: Value,
  used: Int,
) {
  spec is_fair = (old self).is_marking(marks)
    and (old self).is_usable(object)
    and is_grown((old @cells).value(object.place()))
    and used == (old self).item_count(object)

  claim if is_fair { @is_marking(marks) and @has_only_trimmed(old self) }

  store = @stored_contents(object) - contents_offset
  if used >= small_store or marks.has(store) { return }
  prove if is_fair {
    @is_sound_at(object.place()) and @is_sound_at(object.place() + contents_offset)
  }

  prove if is_fair {
    @role(store) == :store_header(object.place() + contents_offset) and @is_sound_at(store)
  }

  room = if object.place() < roomy_below { room_on_moving(used) } else { used }
  if @has_room(object, room + 1) { @cells.set(store, layout.header(:list, room)) }
  prove every at in 0..@cells.top {
    if is_fair { @is_sound_at(at) }
  } by {
    prove (old self).is_sound_at(at)
  }
}
