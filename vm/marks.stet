// Which places are in use, and where each will be once the gaps between them are closed.
import ./membrane { Place }

// `free_before` counts the unmarked places in all earlier blocks.
type Block { bits: u64 = 0, free_before: Int = 0 }

// It covers the places from `start` on. Those before it count as marked, and don't move.
pub type Marks { pub readonly start: Size, blocks: List<Block> }

pub fn Marks.new(start: Size, end: Size) -> Marks {
  Marks { start, blocks: List.filled((end - start) / 64 + 1, Block {}) }
}

pub inline fn Marks.has(self, place: Place) -> Bool {
  if place < @start { return true }
  offset = place - @start
  (@blocks[offset >> 6].bits >> (offset & 63)) & 1 == 1
}

pub inline fn Marks.add(edit self, place: Place, count: Int) {
  (first, last) = (place - @start, place - @start + count - 1)
  var bits = u64.max_value() <<% (first & 63)
  for index in (first >> 6)..(last >> 6) {
    @blocks[index].bits |= bits
    bits = u64.max_value()
  }

  @blocks[last >> 6].bits |= bits & (u64.max_value() >> (63 - (last & 63)))
}

// Call this after the last `add`, and before `distance`.
pub inline fn Marks.count_gaps(edit self) {
  var free = 0
  for edit block in @blocks {
    block.free_before = free
    free += 64 - block.bits.count_ones()
  }
}

// How far down a place moves.
pub inline fn Marks.distance(self, place: Place) -> Int {
  if place < @start { return 0 }
  offset = place - @start
  block = @blocks[offset >> 6]
  block.free_before + (~block.bits & ~(u64.max_value() <<% (offset & 63))).count_ones()
}

// Visits the marked places from `start` on, in order.
pub inline fn Marks.each(self, visit: fn(Place)) {
  for index, block in @blocks {
    var bits = block.bits
    first = @start + index * 64
    while bits != 0 {
      visit(first + bits.trailing_zeros())
      bits &= bits - 1
    }
  }
}

// Visits the same places as runs, each with its first place and its length.
pub inline fn Marks.each_run(self, visit: fn(Place, Int)) {
  for index, block in @blocks {
    var bits = block.bits
    while bits != 0 {
      // Adding the lowest bit clears its run, and carries into the place after it.
      first = bits.trailing_zeros()
      carried = bits +% (u64(1) << first)
      visit(@start + index * 64 + first, carried.trailing_zeros() - first)
      bits &= carried
    }
  }
}

test "the marked places move down until they touch" (start: u8, runs: List<(u8, u8)>) {
  var marks = Marks(start, Int(start) + 1100), places = Set<Int>(), visited = List<Int>()
  for (at, extra) in runs {
    first = Int(start) + Int(at) * 3
    marks.add(first, Int(extra) + 1)
    for place in first..=first + extra { places.add(place) }
  }

  marks.count_gaps()
  marks.each(place => visited.push(place))
  expect visited == places.keys().sorted()
  var in_runs = List<Int>()
  marks.each_run((first, count) => in_runs.append(List.filled_by(count, at => first + at)))
  expect in_runs == visited
  for index, place in visited { expect place - marks.distance(place) == start + index }
  for place in 0..1100 {
    expect marks.has(place) == (place < start or places.has(place))
  }
}
