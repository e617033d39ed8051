// The words and lemmas of the proof that marking misses nothing.
part of heap

spec fn is_kept(marks: Marks, value: Value) -> Bool {
  not value.is_object() or marks.is_marked(value.place())
}

spec fn are_marked(marks: Marks, start: Int, end: Int) -> Bool {
  every at in start..end { marks.is_marked(at) }
}

// Each young object that has been marked is marked whole.
spec fn Heap.is_marking(self, marks: Marks) -> Bool {
  @is_sound()
    and marks.start == @cells.old_top
    and marks.ends_by(@cells.top)
    and every place in marks.start..@cells.top {
      if @starts_object(place) and marks.is_marked(place) {
        are_marked(marks, place, place + @length(place))
      }
    }
}

// No marked or old cell refers to an object that is about to be freed.
spec fn Heap.is_fully_marked(self, marks: Marks) -> Bool {
  @is_marking(marks) and every at in 0..@cells.top {
    if marks.is_marked(at) { is_kept(marks, @cells.value(at)) }
  }
}

// The same of the cells from `first` on, apart from those that are pending or in `next..end`.
spec fn Heap.is_traced_from(
  self,
  first: Int,
  marks: Marks,
  pending: [(Place, Place)],
  next: Int,
  end: Int,
) -> Bool {
  0 <= next
    and end <= @cells.top
    and (every range in pending { 0 <= range.0 and range.1 <= @cells.top })
    and every at in first..@cells.top {
      not marks.is_marked(at)
        or is_kept(marks, @cells.value(at))
        or next <= at < end
        or any range in pending { range.0 <= at < range.1 }
    }
}

// Marking changes no cell but a store's header, which stays a number.
spec fn Heap.has_only_trimmed(self, before: Heap) -> Bool {
  every at in 0..before.cells.top {
    @cells.value(at) == before.cells.value(at)
      or (before.role(at) is :store_header(_) and not @cells.value(at).is_object())
  }
}

proof fn refers_to_an_object(heap: Heap, at: Int) {
  require heap.is_sound(), 0 <= at < heap.cells.top

  spec value = heap.cells.value(at)

  claim value != no_value
  claim if value.is_object() { heap.starts_object(value.place()) and not value.is_small() }
}

proof fn marks_one_object(heap: Heap, before: Marks, after: Marks, place: Int) {
  spec end = place + heap.length(place)

  require heap.is_marking(before), heap.starts_object(place), after.start == before.start
  require every at: Int {
    after.is_marked(at) == (before.is_marked(at) or place <= at < end)
  }

  claim heap.is_marking(after)
}
