// Finds what can still be reached, across all realms at once, and frees the rest.
part of heap

// A value that a realm holds outside the heap, such as in a global or a register.
pub data Root { holder: RealmId, value: Value }

// A cut object is a disconnected realm's that someone still has a wrapper for. Its contents are
// freed, but it keeps its id, so that it is never confused with another.
type Mark = unreached | live | cut

// `pending` has the live objects whose contents are still to be visited, each with its owner.
type Trace { marks: List<Mark>, pending: List<(ObjectId, RealmId)> = [] }

// Calls `on_wrapper` for each place that can be reached and has a wrapper, with that place's realm.
fn Heap.trace(self, roots: [Root], on_wrapper: fn(RealmId, Wrapper)) -> List<Mark> {
  var trace = Trace { marks: List.filled(@objects.size, Mark.unreached) }
  for root in roots {
    if @is_connected(root.holder) { @visit(edit trace, root.holder, root.value, on_wrapper) }
  }

  while trace.pending.pop() is some((id, owner)) {
    match @objects[u32(id)] {
      :record(fields) => for field in fields { @visit(edit trace, owner, field.value, on_wrapper) }
      :list(values) | :function(_, values) => for value in values {
        @visit(edit trace, owner, value, on_wrapper)
      }
      :text(_) | :empty => panic("a live object is a record, a list or a function")
    }
  }

  trace.marks
}

inline fn Heap.visit(
  self,
  edit trace: Trace,
  holder: RealmId,
  value: Value,
  on_wrapper: fn(RealmId, Wrapper),
) {
  match value {
    :nil | :bool(_) | :int(_) | :fault(_) => {}
    :text(id) => trace.marks[u32(id)] = :live
    :local(id) => trace.reach(id, holder)
    :wrapper(wrapper) => {
      on_wrapper(holder, wrapper)
      if @is_connected(wrapper.owner) {
        trace.reach(wrapper.target, wrapper.owner)
      } else {
        trace.marks[u32(wrapper.target)] = :cut
      }
    }
  }
}

inline fn Trace.reach(edit self, id: ObjectId, owner: RealmId) {
  if @marks[u32(id)] == :live { return }
  @marks[u32(id)] = :live
  @pending.push((id, owner))
}

// Returns the realms that hold any of the owner's objects, in order, each with how many it holds.
pub fn Heap.holders(self, roots: [Root], owner: RealmId) -> List<(RealmId, Int)> {
  var held = Map<RealmId, Set<ObjectId>>()
  _ = @trace(roots, (holder, wrapper) => {
    if wrapper.owner == owner { held.get_or_insert(holder, Set()).add(wrapper.target) }
  })

  held.map((holder, objects) => (holder, objects.size)).sorted_by(((holder, _)) => u32(holder))
}

// A collection is due when memory has grown by this share of what the last one left, and by at
// least this many bytes.
pub data Pace { growth_percent: u16, min_bytes: Size }

pub inline fn Heap.is_collection_due(self) -> Bool { @bytes_used > @collect_above }

// Counts memory outside the heap that a collection can free.
pub fn Heap.charge(edit self, bytes: Int) { @bytes_used += bytes }

// Frees all that the roots don't lead to. The roots of a disconnected realm don't count.
// `other_bytes` is how much of what was charged is still in use.
pub fn Heap.collect(edit self, roots: [Root], other_bytes: Int) -> Survivors {
  marks = @trace(roots, (_, _) => {})
  @vacant.clear()
  @bytes_used = other_bytes

  // This goes backward so that the lowest ids are reused first, and in order.
  for index, mark in reverse marks {
    edit object = @objects[index]
    if mark != :live { object = :empty }
    if mark == :unreached {
      @vacant.push(ObjectId(u32(index)))
    } else {
      @bytes_used += object.bytes()
    }
  }

  // Roots, vacant slots and past realms take time to go through too, so they slow the pace.
  work = @bytes_used + (roots.size + @vacant.size + @connected.size) * value_bytes
  @collect_above = @bytes_used + max(work * @pace.growth_percent / 100, @pace.min_bytes)
  Survivors { marks }
}

pub type Survivors { marks: List<Mark> }

pub fn Survivors.has(self, object: Value) -> Bool {
  match object {
    :local(id) => @marks[u32(id)] != :unreached
    :wrapper(wrapper) => @marks[u32(wrapper.target)] != :unreached
    else => true
  }
}

// These are estimates, which leave out a list's spare room and the allocator's own records.
const slot_bytes = 40
const field_bytes = 13
const value_bytes = 9

inline fn Object.bytes(self) -> Int {
  slot_bytes + match self {
    :record(fields) => fields.size * field_bytes
    :list(values) | :function(_, values) => values.size * value_bytes
    :text(text) => text.size
    :empty => 0
  }
}
