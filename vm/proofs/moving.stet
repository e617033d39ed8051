// The words and lemmas of the proof that sliding the marked cells together keeps the heap sound.
part of heap

spec fn is_young(value: Value, old_top: Int) -> Bool {
  value.is_object() and value.place() >= old_top
}

spec fn are_written(cells: Cells, end: Int) -> Bool {
  end <= cells.narrow.size and every at in 0..end { cells.value(at) != no_value }
}

spec fn remembers_young(cells: Cells) -> Bool {
  are_written(cells, cells.old_top) and every at in 0..cells.old_top {
    if is_young(cells.value(at), cells.old_top) { cells.is_on_dirty_card(at) }
  }
}

// Each cell before `end` that refers to an object of this collection's is on a dirty card.
spec fn are_carded(marks: Marks, cells: Cells, end: Int) -> Bool {
  every at in 0..end {
    if is_young(cells.value(at), marks.start) { cells.is_on_dirty_card(at) }
  }
}

// The young cells that belong before `end` have been moved there.
spec fn has_slid(marks: Marks, before: Cells, after: Cells, end: Int) -> Bool {
  after.agrees_below(marks.start, before) and every from in marks.start..before.top {
    if marks.is_marked(from) and marks.rank(from) < end {
      is_moved(marks, before.value(from), after.value(marks.rank(from)))
    }
  }
}

// The old cells before `end` are up to date, and the others are as they were.
spec fn has_updated(marks: Marks, before: Cells, after: Cells, end: Int) -> Bool {
  (every at in 0..end { is_moved(marks, before.value(at), after.value(at)) })
    and (every at in end..before.narrow.size { after.value(at) == before.value(at) })
    and every at in end..marks.start {
      if before.is_on_dirty_card(at) { after.is_on_dirty_card(at) }
    }
}

spec fn moved_deed(marks: Marks, deed: Deed) -> Deed {
  if deed.role is :store_header(link) {
    Deed { ..deed, role: :store_header(marks.rank(link)) }
  } else {
    deed
  }
}

// The deeds of the marked cells before `end`.
spec fn moved_deeds(marks: Marks, deeds: [Deed], end: Int) -> [Deed] {
  opaque

  require 0 <= end <= deeds.size
  decreases end

  if end == 0 { return [] }
  earlier = moved_deeds(marks, deeds, end - 1)
  if marks.is_marked(end - 1) { earlier + [moved_deed(marks, deeds[end - 1])] } else { earlier }
}

proof fn deeds_follow_their_cells(marks: Marks, deeds: [Deed], end: Int) {
  require 0 <= end <= deeds.size
  decreases end

  spec moved = moved_deeds(marks, deeds, end)

  claim moved.size == marks.rank(end)
  claim every from in 0..end {
    if marks.is_marked(from) {
      marks.rank(from) < moved.size and moved[marks.rank(from)] == moved_deed(marks, deeds[from])
    }
  }

  if end > 0 { deeds_follow_their_cells(marks, deeds, end - 1) }
}

proof fn can_be_moved(heap: Heap, marks: Marks) {
  require heap.is_fully_marked(marks)

  claim are_written(heap.cells, heap.cells.top) and remembers_young(heap.cells)
  claim marks.rank(heap.cells.survived_top) <= marks.rank(heap.cells.top)
  claim every from in 0..heap.cells.top {
    if marks.is_marked(from) { marks.rank(from) < marks.rank(heap.cells.top) }
  }
}

spec fn Heap.is_compacted(self, before: Heap, marks: Marks) -> Bool {
  before.is_fully_marked(marks)
    and @connected == before.connected
    and @shapes == before.shapes
    and @stored_owners == before.stored_owners
    and @deeds == moved_deeds(marks, before.deeds, before.deeds.size)
    and @cells.old_top == marks.rank(before.cells.survived_top)
    and @cells.survived_top == @cells.top
    and @cells.top == marks.rank(before.cells.top)
    and @cells.top <= @cells.narrow.size
    and are_carded(marks, @cells, @cells.old_top)
    and every from in 0..before.cells.top {
      if marks.is_marked(from) {
        is_moved(marks, before.cells.value(from), @cells.value(marks.rank(from)))
      }
    }
}

proof fn moving_keeps_it_sound(before: Heap, after: Heap, marks: Marks) {
  require after.is_compacted(before, marks)

  claim after.is_sound()
  claim every from in 0..before.cells.top {
    if marks.is_marked(from) { after.has_moved(before, marks, from) }
  }

  deeds_follow_their_cells(marks, before.deeds, before.cells.top)
  first_cells_are_sound(before, after, marks, before.cells.top)
}

proof fn first_cells_are_sound(before: Heap, after: Heap, marks: Marks, end: Int) {
  require after.is_compacted(before, marks), 0 <= end <= before.cells.top
  decreases end

  claim every at in 0..marks.rank(end) { after.is_sound_at(at) }

  if end > 0 {
    first_cells_are_sound(before, after, marks, end - 1)
    if marks.is_marked(end - 1) { a_cell_stays_sound(before, after, marks, end - 1) }
  }
}

spec fn Heap.has_moved(self, before: Heap, marks: Marks, from: Int) -> Bool {
  (to, deed) = (marks.rank(from), Deed { maker: before.maker(from), role: before.role(from) })
  0 <= to < @cells.top
    and @maker(to) == deed.maker
    and @role(to) == moved_deed(marks, deed).role
    and is_moved(marks, before.cells.value(from), @cells.value(to))
    and is_kept(marks, before.cells.value(from))
}

proof fn a_cell_moves(before: Heap, after: Heap, marks: Marks, from: Int) {
  require after.is_compacted(before, marks)

  claim if 0 <= from < before.cells.top and marks.is_marked(from) {
    after.has_moved(before, marks, from)
  }

  deeds_follow_their_cells(marks, before.deeds, before.cells.top)
}

proof fn a_cell_stays_sound(before: Heap, after: Heap, marks: Marks, from: Int) {
  require after.is_compacted(before, marks), 0 <= from < before.cells.top, marks.is_marked(from)

  claim after.is_sound_at(marks.rank(from))

  prove before.is_sound_at(from)

  a_cell_moves(before, after, marks, from)
  a_cell_moves(before, after, marks, before.cells.value(from).place())
  if before.starts_object(from) { an_object_stays_whole(before, after, marks, from) }
}

proof fn an_object_stays_whole(before: Heap, after: Heap, marks: Marks, from: Int) {
  require after.is_compacted(before, marks), before.starts_object(from), marks.is_marked(from)

  spec to = marks.rank(from)
  spec length = before.length(from)

  claim after.is_whole(to)

  prove before.is_sound_at(from) and are_marked(marks, from, from + length)
  a_cell_moves(before, after, marks, from)
  prove after.cells.value(to) == before.cells.value(from) and after.length(to) == length
  moves_runs(marks, from, from + length, true)
  a_cell_moves(before, after, marks, from + owner_offset)
  keeps_order(marks, from + length, before.cells.survived_top)
  keeps_order(marks, before.cells.survived_top, from)
  if is_grown(before.cells.value(from)) and before.is_live(before.maker(from)) {
    link = from + contents_offset
    a_cell_moves(before, after, marks, link)
  } else {
    prove every at in to + contents_offset..to + length {
      after.is_value_of(before.maker(from), at)
    } by {
      moves_runs(marks, from, from + at - to, true)
      a_cell_moves(before, after, marks, from + at - to)
    }
  }
}

pub proof fn survivors_stay_apart(survivors: Survivors, a: Value, b: Value) {
  require a.is_object(), b.is_object(), survivors.keeps(a), survivors.keeps(b)

  claim a.place() == b.place()
    or survivors.objects.rank(a.place()) != survivors.objects.rank(b.place())
}
