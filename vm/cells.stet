// The memory that objects are made of: a row of values, most of which take four bytes.
//
// A value that needs more, such as a large number or a place past the first gigabyte, is spilled.
// Its cell gets a marker, and the value goes in a page beside it.
import ./membrane { Place, Value, no_value }

pub const spilled = i32(Int(no_value))
pub const cell_bytes = 4

const page_bits = 8
pub const page_size = 1 << page_bits
const page_bytes = page_size * 8

// The most room that is made ahead of need. Room is filled with zeros, so it takes real memory.
const max_spare_cells = 1 << 16

// Writes to old cells are remembered for this many at a time.
pub const card_bits = 6
pub const card_size = 1 << card_bits

pub data Cells {
  narrow: List<i32> = [],
  top: Size = 0,  // The cells from here on are free.
  old_top: Size = 0,  // Those before this have survived two collections.
  survived_top: Size = 0,  // Those before this have survived one.
  is_dirty: List<Bool> = [],  // For each card of old cells, whether it may refer to anything young.
  pages: List<List<Value>> = [],  // A page is empty until something is spilled there.
  page_count: Int = 0,
}

// What a cell holds. It is `no_value` if there is no such cell, or `set` couldn't have left it so.
pub spec fn Cells.value(self, at: Int) -> Value {
  opaque

  cell = @narrow.get(at) else return no_value
  if cell != spilled { return Value(cell) }
  page = @pages.get(at / page_size) else return no_value
  wide = page.get(at % page_size) else return no_value
  if -(1 << 31) <= Int(wide) < 1 << 31 { no_value } else { wide }
}

pub spec fn Cells.agrees_below(self, end: Int, other: Cells) -> Bool {
  every at in 0..end { @value(at) == other.value(at) }
}

pub spec fn Cells.is_on_dirty_card(self, at: Int) -> Bool { @is_dirty.get(at / card_size) == true }

// This one cell has been given the value, and its card is marked if it needs to be.
pub spec fn Cells.is_after_write(self, before: Cells, at: Int, value: Value) -> Bool {
  (value == no_value or @value(at) == value)
    and (every other in 0..@narrow.size { other == at or @value(other) == before.value(other) })
    and (value.is_small() or at >= @old_top or @is_on_dirty_card(at))
    and (every other in 0..@old_top {
      if before.is_on_dirty_card(other) { @is_on_dirty_card(other) }
    })
    and @narrow.size == before.narrow.size
    and @is_dirty.size == before.is_dirty.size
    and @top == before.top
    and @old_top == before.old_top
    and @survived_top == before.survived_top
}

// Each cell in `start..stop` has the value that the next one had, and its card is marked if it
// needs to be. Those before `start`, and from `rest` on, are as they were.
pub spec fn Cells.has_moved_down(self, before: Cells, start: Int, stop: Int, rest: Int) -> Bool {
  (every at in start..stop {
    @value(at) == before.value(at + 1)
      and (@value(at).is_small() or at >= @old_top or @is_on_dirty_card(at))
  })
    and (every at in 0..@top { start <= at < rest or @value(at) == before.value(at) })
    and (every at in 0..@old_top {
      if before.is_on_dirty_card(at) { @is_on_dirty_card(at) }
    })
    and @narrow.size == before.narrow.size
    and @top == before.top
    and @old_top == before.old_top
    and @survived_top == before.survived_top
}

pub inline fn Cells.get(self, at: Place) -> Value {
  claim @value(at) == no_value or result == @value(at)

  cell = @narrow[at]
  if cell != spilled { Value(cell) } else { @pages[at >> page_bits][at & (page_size - 1)] }
}

// Like `get`, but a value that is spilled reads as `no_value`.
pub inline fn Cells.peek(self, at: Place) -> Value {
  claim result == if -(1 << 31) <= Int(@value(at)) < 1 << 31 { @value(at) } else { no_value }

  Value(@narrow[at])
}

pub inline fn Cells.set(edit self, at: Place, value: Value) {
  claim @is_after_write(old self, at, value)

  if i32.of(Int(value)) is some(cell) { @narrow[at] = cell } else { @spill(at, value) }
  @note_write(at, value)
}

// Like `set`, but it returns false rather than make a page.
pub inline fn Cells.set_in_place(edit self, at: Place, value: Value) -> Bool {
  claim if result { @is_after_write(old self, at, value) } else { identical(self, old self) }
  claim if result { identical(self, (old self).after_set(at, value)) }

  cell = i32.wrap(Int(value))
  if Value(cell) == value {
    @narrow[at] = cell
  } else {
    edit page = @pages.get(at >> page_bits) else return false
    edit wide = page.get(at & (page_size - 1)) else return false
    wide = value
    @narrow[at] = spilled
  }

  @note_write(at, value)
  true
}

// For claims, which can't call `set` itself.
pub fn Cells.after_set(self, at: Place, value: Value) -> Cells {
  var cells = self
  cells.set(at, value)
  cells
}

inline fn Cells.note_write(edit self, at: Place, value: Value) {
  if not value.is_small() and at < @old_top { @is_dirty[at >> card_bits] = true }
}

// Where a card's old cells start and end.
pub inline fn Cells.card_range(self, card: Size) -> (Place, Place) {
  (card * card_size, min((card + 1) * card_size, @old_top))
}

fn Cells.spill(edit self, at: Place, value: Value) {
  @pages.grow_to(at / page_size + 1, [])
  edit page = @pages[at / page_size]
  if page.is_empty() {
    page = List.filled(page_size, no_value)
    @page_count += 1
  }

  page[at % page_size] = value
  @narrow[at] = spilled
}

// Returns the first of this many cells, which the caller has to set.
pub inline fn Cells.allocate(edit self, count: Size) -> Size {
  claim result == old @top and @top == result + count and @top <= @narrow.size
  claim every at in 0..old @narrow.size { @value(at) == (old self).value(at) }

  place = @top
  @top += count
  if @top > @narrow.size { @narrow.grow_to(@top + min(@top, max_spare_cells), 0) }
  place
}

// Frees the cells from `top` on.
pub fn Cells.truncate(edit self, top: Size) {
  claim @top == top
  claim every at in 0..top { @value(at) == (old self).value(at) }

  @top = top
  while @pages.size > top.ceil_div(page_size) {
    if @pages.pop() is some(page) and not page.is_empty() { @page_count -= 1 }
  }
}

// Where a page's cells in use start and end.
inline fn Cells.page_range(self, index: Size) -> (Place, Place) {
  (index * page_size, min((index + 1) * page_size, @top))
}

// The first page that these cells may have, and the one after the last.
inline fn Cells.pages_of(self, first: Size, end: Size) -> (Size, Size) {
  (min(first / page_size, @pages.size), min(end.ceil_div(page_size), @pages.size))
}

// Frees each of these cells' pages that no cell needs any more.
pub fn Cells.free_unused_pages(edit self, first: Size, limit: Size) {
  claim every at in 0..@top { @value(at) == (old self).value(at) }

  (first_page, end_page) = @pages_of(first, limit)
  for index in first_page..end_page {
    (start, end) = @page_range(index)
    if not @pages[index].is_empty() and not @narrow[start..end].has(spilled) {
      @pages[index] = []
      @page_count -= 1
    }
  }
}

// The bytes that those pages would gain if their cells slid to these places, or were freed.
pub fn Cells.page_growth(self, first: Size, destination: fn(Place) -> Place?) -> Int {
  var gained = 0, last = -1
  for index in first / page_size..@pages.size {
    if @pages[index].is_empty() { continue }
    gained -= 1
    (start, end) = @page_range(index)
    for at in start..end {
      if @narrow[at] == spilled and destination(at) is some(to) and to / page_size != last {
        gained += 1
        last = to / page_size
      }
    }
  }

  gained * page_bytes
}

// Drops the value in the cell `gap`, moves those after it and before `end` down by one, and leaves
// a zero in the last cell.
pub fn Cells.close_gap(edit self, gap: Size, end: Size) {
  spec is_fair = gap < end <= old @top <= old @narrow.size
    and every at in gap..end { (old self).value(at) != no_value }

  claim if is_fair {
    @has_moved_down(old self, gap, end - 1, end) and @value(end - 1) == Value.small(0)
  }

  (first_page, end_page) = @pages_of(gap, end)
  if @pages[first_page..end_page].any(page => not page.is_empty()) {
    for at in gap..end - 1 {
      invariant if is_fair { @has_moved_down(old self, gap, at, at) }

      @set(at, @get(at + 1))
    }
  } else {
    @narrow.copy_items(gap + 1, gap, end - 1 - gap)
    @mark_cards(gap, min(end - 1, @old_top))
  }

  @set(end - 1, Value.small(0))
  @free_unused_pages(gap, end)
}

inline fn Cells.mark_cards(edit self, first: Size, end: Int) {
  if first < end {
    @is_dirty[first / card_size..end.ceil_div(card_size)].fill(true)
  }
}

// What `close_gap` would add to `bytes_used`. A spilled value that starts a page moves to the page
// before, so it is more than zero if such values need more pages than are freed.
pub fn Cells.bytes_to_close_gap(self, gap: Size, end: Size) -> Int {
  var gained = 0
  (first_page, end_page) = @pages_of(gap, end)
  for index in first_page..end_page {
    (start, next) = @page_range(index)
    takes_one = next < end and @narrow[next] == spilled
    if @pages[index].is_empty() {
      if takes_one { gained += 1 }
    } else if not takes_one {
      leaving = max(start, gap)
      keeps_one = @narrow[leaving + 1..next].has(spilled) or @narrow[start..leaving].has(spilled)
      if not keeps_one { gained -= 1 }
    }
  }

  gained * page_bytes
}

// Gives memory back if there is much more room than these further bytes need.
pub fn Cells.trim(edit self, bytes: Int) {
  claim if bytes >= 0 and old @top <= old @narrow.size {
    @top <= @narrow.size and every at in 0..@top { @value(at) == (old self).value(at) }
  }

  needed = @top + bytes / cell_bytes + max_spare_cells
  if @narrow.size > 2 * needed {
    @narrow.truncate(needed)
    @narrow.shrink_to_fit()
  }
}

pub fn Cells.bytes_used(self) -> Int { @top * cell_bytes + @page_count * page_bytes }

// What `set` would add to `bytes_used`.
pub inline fn Cells.bytes_to_set(self, at: Place, value: Value) -> Int {
  if i32.of(Int(value)) is not none { return 0 }
  if @pages.get(at >> page_bits) is some(page) and not page.is_empty() { 0 } else { page_bytes }
}

// The same, for this many cells in a row. Several of them may share a new page.
pub inline fn Cells.bytes_to_set_all(
  self,
  start: Place,
  count: Size,
  value_at: fn(Int) -> Value,
) -> Int {
  var bytes = 0, at = start
  while at < start + count {
    more = @bytes_to_set(at, value_at(at - start))
    bytes += more
    at = if more == 0 { at + 1 } else { (at + 1).round_up(page_size) }
  }

  bytes
}

// The most that it could be for a copy of any run of cells, worked out in constant time. Each page
// that is in use can spread over two.
pub fn Cells.most_bytes_to_copy(self, count: Size) -> Int {
  min(2 * @page_count, count / page_size + 2) * page_bytes
}

// What allocating these cells and then setting them would add.
pub inline fn Cells.bytes_to_add(self, count: Size, value_at: fn(Int) -> Value) -> Int {
  count * cell_bytes + @bytes_to_set_all(@top, count, value_at)
}

test "a cell gives back the last value that it was given" (writes: List<(u8, Int)>) {
  var cells = Cells {}, model = List.filled(1024, Value.small(0))
  _ = cells.allocate(model.size)
  for (at, n) in writes {
    cells.set(Int(at) * 4, Value.small(n / 2))
    model[Int(at) * 4] = Value.small(n / 2)
  }

  expect List.filled_by(model.size, at => cells.get(at)) == model
  cells.truncate(0)
  expect cells.bytes_used() == 0
}

test "closing a gap keeps the other values in order, and takes the bytes that it was priced at" {
  // Any of the cells around the start of a page may be wide.
  places = [0, 255, 256, 257, 511, 512, 700]
  (wide_ones, gap) = (each(0..1 << places.size), each(places))
  end = each((places[..] + [767]).filter(last => last >= gap)) + 1
  var cells = Cells {}, model = List.filled_by(768, at => Value.small(at))
  for bit, at in places {
    if (wide_ones >> bit) & 1 == 1 { model[at] = Value.small((at + 1) << 40) }
  }

  _ = cells.allocate(model.size)
  for at, value in model { cells.set(at, value) }

  expected = cells.bytes_used() + cells.bytes_to_close_gap(gap, end)
  cells.close_gap(gap, end)
  model.insert(end, Value.small(0))
  _ = model.remove(gap)
  expect List.filled_by(model.size, at => cells.get(at)) == model
  expect cells.bytes_used() == expected
}
