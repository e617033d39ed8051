// A list that realms each have a range of, so that one index serves them all.

pub data Range { start: Size = 0, size: Size = 0 }

pub type Pool<T: Plain> {
  pub items: List<T> = [],
  gaps: List<Range> = [],  // Smallest first, and none of them touch.
}

pub fn Pool.new() -> Pool<T> { Pool {} }

// Copies the items to the smallest gap that they fit in, or else to the end.
pub fn Pool.add(edit self, more: [T]) -> Range {
  if more.is_empty() { return Range {} }
  index = @gaps.partition_point(gap => gap.size < more.size)
  if index == @gaps.size {
    @items.extend(more)
    return Range { start: @items.size - more.size, size: more.size }
  }

  Range { start, size } = @gaps.remove(index)
  @items[start..start + more.size].copy_from(more)
  rest = Range { start: start + more.size, size: size - more.size }
  if rest.size > 0 {
    @gaps.insert(@gaps.partition_point(gap => gap.size < rest.size), rest)
  }

  Range { start, size: more.size }
}

pub fn Pool.at(self, range: Range) -> edit [T] { @items[range.start..range.start + range.size] }

pub fn Pool.free(edit self, ranges: [Range]) {
  if ranges.is_empty() { return }
  for range in (@gaps.take() + ranges).sorted_by(gap => gap.start) {
    if edit @gaps.last() is some(last) and last.start + last.size == range.start {
      last.size += range.size
    } else if range.size > 0 {
      @gaps.push(range)
    }
  }

  if copy @gaps.last() is some(last) and last.start + last.size == @items.size {
    @items.truncate(last.start)
    @gaps.pop()
  }

  @gaps.sort_by_int(gap => gap.size)
}

test "a range keeps its items until it is freed, and no room is lost" (steps: List<(u8, Bool)>) {
  var pool = Pool<Int>(), live = List<(Range, List<Int>)>()
  for number, (n, frees) in steps {
    items = List.filled(n % 5, number)
    live.push((pool.add(items), items))
    if frees { pool.free([live.remove(n % live.size).0]) }
    expect live.all(((range, expected)) => pool.at(range) == expected)
  }

  pool.free(live.map(((range, _)) => range))
  expect pool.items.is_empty()
}

test "an empty range outlives the one before it" {
  var pool = Pool<Int>()
  (first, empty) = (pool.add([1]), pool.add([]))
  pool.free([first])
  expect pool.at(empty).is_empty()
}
