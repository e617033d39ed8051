// Finds what can still be reached, across all realms at once, and slides it down over the rest.
//
// So a new object just takes the next cells, and objects that were made together stay together.
// The cells are in order of age, and most collections leave the old ones alone. They take all of
// those to be alive, and look only at the cards that may refer to something young.
part of heap

// A value that a connected realm holds outside the heap, such as in a global or a register.
pub data Root { holder: RealmId, value: Value }

// A full collection is due when memory has grown by this share of what the last one left, and by at
// least this many bytes.
pub data Pace { growth_percent: u16, min_bytes: Size }

// Young objects are collected four times as often. But that only pays in a large heap, where they
// have had time to die, so it waits for eight times the least growth.
fn Pace.young_allowance(self, allowance: Int) -> Int { max(allowance / 4, 8 * @min_bytes) }

// Which objects a collection may free.
pub type Extent = young | all

pub inline fn Heap.bytes_used(self) -> Int {
  @cells.bytes_used() + @blobs.bytes.size + @other_bytes
}

pub inline fn Heap.is_collection_due(self) -> Bool { @bytes_used() > @collect_above }

pub fn Heap.extent_due(self) -> Extent {
  if @bytes_used() > @collect_all_above { :all } else { :young }
}

// Counts memory outside the heap that a collection can free, or with a minus, that it has freed.
pub fn Heap.charge(edit self, bytes: Int) { @other_bytes += bytes }

// What a collection kept. Of the objects, those below `roomy_below` kept their spare room too.
pub type Survivors { objects: Marks, blobs: Marks, roomy_below: Place = 0 }

pub fn Survivors.has(self, object: Value) -> Bool { @objects.has(object.place()) }

// Whether the value refers to something that the collection could have moved.
inline fn Survivors.covers(self, value: Value) -> Bool {
  if value.is_object() { return value.place() >= @objects.start }
  if value.is_text() { return value.place() >= @blobs.start }
  value.is_large() and value.large_place() >= @blobs.start
}

// What a value that survived has become.
pub inline fn Survivors.moved(self, value: Value) -> Value {
  claim if @objects.is_counted() { is_moved(@objects, value, result) }

  if value.is_object() { return value.moved_down(@objects.distance(value.place())) }
  if value.is_text() { return value.moved_down(@blobs.distance(value.place())) }
  if not value.is_large() { return value }
  Value.large(value.large_place() - @blobs.distance(value.large_place()))
}

// Frees all that the roots don't lead to, unless that would take memory past its limit. The caller
// then has to move each value that it holds. `other_work` counts what else it goes through.
pub fn Heap.collect(
  edit self,
  extent: Extent,
  roots: [Root],
  other_work: Size,
  trim: Trim = :usual,
) -> Survivors {
  spec is_fair = (old self).is_sound() and (old self).can_hold_all(roots)

  claim if is_fair { @is_sound() and @is_after_collection(old self, result) }
  claim if is_fair {
    every root in roots { result.keeps(root.value) }
  }

  var survivors = @find_survivors(extent, trim, roots)
  survivors.objects.count_gaps()
  survivors.blobs.count_gaps()
  if not @has_room_to_slide(survivors) {
    _ = @plan_next_collection(extent, roots.size + other_work)
    return @keep_all()
  }

  spec marked = self
  proof if is_fair { can_be_moved(self, survivors.objects) }
  @compact_cells(survivors)
  @compact_blobs(survivors)
  @update_cards(survivors)
  @age(survivors)
  allowance = @plan_next_collection(extent, roots.size + other_work)
  @cells.trim(allowance)
  proof if is_fair { moving_keeps_it_sound(marked, self, survivors.objects) }
  survivors
}

// For a collection that leaves everything where it is.
fn Heap.keep_all(self) -> Survivors {
  Survivors { objects: Marks(@cells.top, @cells.top), blobs: Marks(@blobs.top(), @blobs.top()) }
}

// Returns the growth that is allowed before a full one.
inline fn Heap.plan_next_collection(edit self, extent: Extent, other_work: Int) -> Int {
  // Roots and past realms take time to go through too, so they slow the pace.
  work = @bytes_used() + (@connected.size + other_work) * 8
  allowance = max(work * @pace.growth_percent / 100, @pace.min_bytes)
  if extent != :young { @collect_all_above = @bytes_used() + allowance }
  @collect_above = min(@bytes_used() + @pace.young_allowance(allowance), @collect_all_above)
  allowance
}

// Marks the roots' objects, and whatever a marked or old cell refers to.
fn Heap.find_survivors(edit self, extent: Extent, trim: Trim, roots: [Root]) -> Survivors {
  spec is_fair = (old self).is_sound() and (old self).can_hold_all(roots)

  claim if is_fair {
    @is_fully_marked(result.objects) and @has_only_trimmed(old self)
  }

  claim if is_fair {
    every root in roots { is_kept(result.objects, root.value) }
  }

  if extent != :young { @make_all_young() }

  var survivors = Survivors {
    objects: Marks(@cells.old_top, @cells.top),
    blobs: Marks(@blobs.old_top, @blobs.top()),
    roomy_below: @roomy_below(trim),
  }

  // The last range is looked at first, so the dirty cards come before the roots.
  var pending = List<(Place, Place)>()
  for index, root in roots {
    invariant if is_fair {
      @is_marking(survivors.objects) and @has_only_trimmed(old self)
    }

    invariant if is_fair {
      @is_traced_from(@cells.old_top, survivors.objects, pending, 0, 0)
    }

    invariant if is_fair {
      every done in 0..index { is_kept(survivors.objects, roots[done].value) }
    }

    if @mark(edit survivors, root.value) is some(contents) { pending.push(contents) }
  }

  for card in reverse 0..@cells.is_dirty.size {
    invariant if is_fair {
      @is_traced_from(min(card * card_size, @cells.old_top), survivors.objects, pending, 0, 0)
    }

    if @cells.is_dirty[card] { pending.push(@cells.card_range(card)) }
  }

  @mark_from(edit survivors, pending)
  survivors
}

inline fn Heap.make_all_young(edit self) {
  claim if (old self).is_sound() { @is_sound() and @keeps_cells(old self) }

  (@cells.old_top, @blobs.old_top) = (0, 0)
  @cells.is_dirty.clear()
}

// Marks all that these ranges of cells lead to.
simd fn Heap.mark_from(edit self, edit survivors: Survivors, take pending: List<(Place, Place)>) {
  spec is_fair = (old self).is_marking(old survivors.objects)
    and (old self).is_traced_from(0, old survivors.objects, old pending, 0, 0)

  claim if is_fair {
    @is_fully_marked(survivors.objects)
      and @has_only_trimmed(old self)
      and survivors.objects.includes(old survivors.objects)
  }

  while pending.pop() is some(range) {
    invariant if is_fair {
      @is_marking(survivors.objects)
        and @has_only_trimmed(old self)
        and survivors.objects.includes(old survivors.objects)
    }

    invariant if is_fair { @is_traced_from(0, survivors.objects, pending, 0, 0) }

    var (at, end) = range
    while at < end {
      invariant if is_fair {
        @is_marking(survivors.objects)
          and @has_only_trimmed(old self)
          and survivors.objects.includes(old survivors.objects)
      }

      invariant if is_fair { @is_traced_from(0, survivors.objects, pending, at, end) }

      proof if is_fair { refers_to_an_object(self, at) }
      value = @cells.get(at)
      at += 1
      if value.is_small() { continue }
      contents = @mark(edit survivors, value) else continue
      if at < end { pending.push((at, end)) }
      (at, end) = contents
    }
  }
}

// If the value is an object that wasn't marked yet, returns the range of its contents.
inline fn Heap.mark(edit self, edit survivors: Survivors, value: Value) -> (Place, Place)? {
  if value.is_object() { return @mark_object(edit survivors, value) }
  if value.is_text() or value.is_large() {
    place = if value.is_text() { value.place() } else { value.large_place() }
    if not survivors.blobs.has(place) { survivors.blobs.add(place, @blobs.units(place)) }
  }

  none
}

inline fn Heap.mark_object(edit self, edit survivors: Survivors, object: Value) -> (Place, Place)? {
  spec is_fair =
    (old self).is_marking(old survivors.objects) and (old self).starts_object(object.place())

  claim if is_fair {
    (start, end) = result else (0, 0)
    marks = survivors.objects
    @is_marking(marks)
      and @has_only_trimmed(old self)
      and marks.includes(old survivors.objects)
      and marks.is_marked(object.place())
      and 0 <= start
      and end <= @cells.top
      and every at in 0..@cells.top {
        if marks.is_marked(at) and @cells.value(at).is_object() {
          (old survivors.objects).is_marked(at) or start <= at < end
        }
      }
  }

  edit marks = survivors.objects
  place = object.place()
  if marks.has(place) { return none }
  prove if is_fair { @is_sound_at(place) and @is_sound_at(place + owner_offset) }

  // A disconnected realm's object loses its contents. It keeps a place and an owner, so that its
  // wrappers still fail, and are never confused with another's.
  if not @is_connected(@owner(place)) {
    marks.add(place, contents_offset)
    proof if is_fair { marks_one_object(self, old survivors.objects, marks, place) }
    return none
  }

  header = @cells.get(place)
  if has_kind(header, :grown_list) or has_kind(header, :grown_record) {
    @trim_while_marking(marks, survivors.roomy_below, object, detail_of(header))
  }

  size = @cell_count(header)
  marks.add(place, size)
  proof if is_fair { marks_one_object(self, old survivors.objects, marks, place) }
  (place + contents_offset, place + size)
}

inline fn Heap.cell_count(self, header: Value) -> Int {
  claim if Int(header) >= 0 { result == full_length(@shapes, header) }

  if has_kind(header, :record) { return cells_for(@shapes[detail_of(header)].size) }
  if has_kind(header, :list) { return cells_for(detail_of(header)) }
  cells_for(if has_kind(header, :function) { 1 + capture_count(header) } else { 1 })
}

// Moves what the dirty cards refer to. A card is clean if none of that was young.
simd fn Heap.update_cards(edit self, survivors: Survivors) {
  spec marks = survivors.objects
  spec is_fair =
    marks.is_counted() and marks.start == old @cells.old_top and remembers_young(old @cells)

  claim if is_fair {
    has_updated(marks, old @cells, @cells, marks.start) and are_carded(marks, @cells, marks.start)
  }

  claim @cells.narrow.size == old @cells.narrow.size

  edit cells = @cells
  spec before = cells
  for card in 0..cells.is_dirty.size {
    spec done = min(card * card_size, marks.start)

    invariant if is_fair {
      has_updated(marks, before, cells, done) and are_carded(marks, cells, done)
    }

    if not cells.is_dirty[card] { continue }
    (start, end) = cells.card_range(card)
    var has_young = false
    for at in start..end {
      invariant if is_fair {
        has_updated(marks, before, cells, min(at, end)) and are_carded(marks, cells, done)
      }

      invariant if is_fair and not has_young {
        every seen in start..at { not is_young(cells.value(seen), marks.start) }
      }

      value = cells.get(at)
      if survivors.covers(value) {
        cells.set(at, survivors.moved(value))
        has_young = true
      }
    }

    cells.is_dirty[card] = has_young
  }
}

// Makes old whatever has now survived twice.
fn Heap.age(edit self, survivors: Survivors) {
  spec marks = survivors.objects

  claim @cells.agrees_below(@cells.top, old @cells) and @cells.survived_top == @cells.top
  claim if marks.is_counted() { @cells.old_top == marks.rank(old @cells.survived_top) }
  claim if are_carded(marks, old @cells, marks.start) {
    are_carded(marks, @cells, min(@cells.old_top, @cells.top))
  }

  edit cells = @cells
  cells.old_top = cells.survived_top - survivors.objects.distance(cells.survived_top)
  cells.survived_top = cells.top
  @blobs.old_top = @blobs.survived_top - survivors.blobs.distance(@blobs.survived_top)
  @blobs.survived_top = @blobs.top()

  // The next collection finds out which of the newly old cards are clean.
  cells.is_dirty.truncate(survivors.objects.start / card_size)
  cells.is_dirty.grow_to(cells.old_top.ceil_div(card_size), true)
}

simd fn Heap.compact_cells(edit self, survivors: Survivors) {
  spec marks = survivors.objects
  spec is_fair =
    marks.is_counted() and marks.ends_by(old @cells.top) and are_written(old @cells, old @cells.top)

  claim if is_fair {
    @cells.top == marks.rank(old @cells.top) and has_slid(marks, old @cells, @cells, @cells.top)
  }

  claim @deeds == moved_deeds(marks, old @deeds, old @deeds.size)
  claim @cells.narrow.size == old @cells.narrow.size
  claim every at in 0..@cells.old_top {
    if (old @cells).is_on_dirty_card(at) { @cells.is_on_dirty_card(at) }
  }

  spec before = @cells
  top = survivors.objects.each((from, to) => {
    invariant every at in 0..@cells.old_top {
      if before.is_on_dirty_card(at) { @cells.is_on_dirty_card(at) }
    }

    invariant if is_fair { has_slid(marks, before, @cells, to) }
    invariant if is_fair {
      every at in to..before.top { @cells.value(at) == before.value(at) }
    }

    prove every other in 0..before.top {
      if marks.is_marked(other) and marks.rank(other) == to { other == from }
    } by {
      keeps_order(marks, other, from)
    }

    move_cell(edit @cells, survivors, from, to)
  })

  @cells.truncate(top)
  @cells.free_unused_pages(survivors.objects.start, top)
  @deeds = proof_only(moved_deeds(marks, @deeds, @deeds.size))
}

inline fn move_cell(edit cells: Cells, survivors: Survivors, from: Place, to: Place) {
  claim cells.narrow.size == old cells.narrow.size
  claim every at in 0..cells.narrow.size { at == to or cells.value(at) == (old cells).value(at) }
  claim if survivors.objects.is_counted() and (old cells).value(from) != no_value {
    is_moved(survivors.objects, (old cells).value(from), cells.value(to))
  }

  cell = cells.narrow[from]
  if Value(cell).is_small() {
    cells.narrow[to] = cell
  } else if cell != spilled {
    cells.narrow[to] = i32(Int(survivors.moved(Value(cell))))
  } else {
    cells.set(to, survivors.moved(cells.get(from)))
  }
}

simd fn Heap.compact_blobs(edit self, survivors: Survivors) {
  edit bytes = @blobs.bytes
  var end = survivors.blobs.start * unit_bytes
  survivors.blobs.each_run((from, count) => {
    if from * unit_bytes != end { bytes.copy_items(from * unit_bytes, end, count * unit_bytes) }
    end += count * unit_bytes
  })

  is_mostly_free = bytes.size > 4 * (end + @pace.min_bytes)
  bytes.truncate(end)
  if is_mostly_free { bytes.shrink_to_fit() }
}
