// Finds what can still be reached, across all realms at once, and slides it down over the rest.
//
// So a new object just takes the next cells, and objects that were made together stay together.
part of heap

// A value that a connected realm holds outside the heap, such as in a global or a register.
pub data Root { holder: RealmId, value: Value }

// A collection is due when memory has grown by this share of what the last one left, and by at
// least this many bytes.
pub data Pace { growth_percent: u16, min_bytes: Size }

pub inline fn Heap.bytes_used(self) -> Int {
  @cells.bytes_used() + @blobs.bytes.size + @other_bytes
}

pub inline fn Heap.is_collection_due(self) -> Bool { @bytes_used() > @collect_above }

// Counts memory outside the heap that a collection can free, or with a minus, that it has freed.
pub fn Heap.charge(edit self, bytes: Int) { @other_bytes += bytes }

// What a collection kept.
pub type Survivors { objects: Marks, blobs: Marks }

pub fn Survivors.has(self, object: Value) -> Bool { @objects.has(object.place()) }

// What a value that survived has become.
pub inline fn Survivors.moved(self, value: Value) -> Value {
  if value.is_object() { return value.moved_down(@objects.distance(value.place())) }
  if value.is_text() { return value.moved_down(@blobs.distance(value.place())) }
  if not value.is_large() { return value }
  Value.large(value.large_place() - @blobs.distance(value.large_place()))
}

// Frees all that the roots don't lead to. The caller then has to move each value that it holds.
// `other_work` counts what else the caller goes through in a collection.
pub fn Heap.collect(edit self, roots: [Root], other_work: Size) -> Survivors {
  var survivors = Survivors { objects: Marks(0, @cells.top), blobs: Marks(0, @blobs.top()) }
  var pending = List<(Place, Place)>()
  for root in roots {
    if @mark(edit survivors, root.value) is some(contents) { pending.push(contents) }
  }

  @mark_from(edit survivors, pending)
  @compact(edit survivors)

  // Roots and past realms take time to go through too, so they slow the pace.
  work = @bytes_used() + (roots.size + @connected.size + other_work) * 8
  allowance = max(work * @pace.growth_percent / 100, @pace.min_bytes)
  @collect_above = @bytes_used() + allowance
  @cells.trim(allowance)
  survivors
}

// Marks all that these ranges of cells lead to.
simd fn Heap.mark_from(edit self, edit survivors: Survivors, take pending: List<(Place, Place)>) {
  while pending.pop() is some(range) {
    var (at, end) = range
    while at < end {
      value = @cells.get(at)
      at += 1
      if value.is_small() { continue }
      contents = @mark(edit survivors, value) else continue
      if at < end { pending.push((at, end)) }
      (at, end) = contents
    }
  }
}

// If the value is an object that wasn't marked yet, returns the range of its contents.
inline fn Heap.mark(edit self, edit survivors: Survivors, value: Value) -> (Place, Place)? {
  if value.is_object() {
    place = value.place()
    if survivors.objects.has(place) { return none }

    // A disconnected realm's object loses its contents. It keeps a place and an owner, so that its
    // wrappers still fail, and are never confused with another's.
    if not @is_connected(@owner(place)) {
      survivors.objects.add(place, contents_offset)
      return none
    }

    header = @cells.get(place)
    if has_kind(header, :grown_list) or has_kind(header, :grown_record) {
      @trim_store(survivors.objects, value, detail_of(header))
    }

    size = @cell_count(header)
    survivors.objects.add(place, size)
    return (place + contents_offset, place + size)
  }

  if value.is_text() or value.is_large() {
    place = if value.is_text() { value.place() } else { value.large_place() }
    if not survivors.blobs.has(place) { survivors.blobs.add(place, @blobs.units(place)) }
  }

  none
}

inline fn Heap.trim_store(edit self, marks: Marks, object: Value, used: Int) {
  store = @stored_contents(object) - contents_offset
  if used < small_store and not marks.has(store) { @cells.set(store, layout.header(:list, used)) }
}

inline fn Heap.cell_count(self, header: Value) -> Int {
  if has_kind(header, :record) { return cells_for(@shapes[detail_of(header)].size) }
  if has_kind(header, :list) { return cells_for(detail_of(header)) }
  cells_for(if has_kind(header, :function) { 1 + capture_count(header) } else { 1 })
}

simd fn Heap.compact(edit self, edit survivors: Survivors) {
  survivors.objects.count_gaps()
  survivors.blobs.count_gaps()

  var top = survivors.objects.start
  survivors.objects.each(from => {
    value = @cells.get(from)
    @cells.set(top, if value.is_small() { value } else { survivors.moved(value) })
    top += 1
  })

  @cells.truncate(top)

  edit bytes = @blobs.bytes
  var end = survivors.blobs.start * unit_bytes
  survivors.blobs.each(from => {
    bytes.store_le32(end, bytes.load_le32(from * unit_bytes))
    end += unit_bytes
  })

  is_mostly_free = bytes.size > 4 * (end + @pace.min_bytes)
  bytes.truncate(end)
  if is_mostly_free { bytes.shrink_to_fit() }
}
