// Which places are in use, and where each will be once the gaps between them are closed.
part proofs/counting

import ./membrane { Place }

// `free_before` counts the unmarked places in all earlier blocks.
type Block { bits: u64 = 0, free_before: Int = 0 }

// It covers the places from `start` on. Those before it count as marked, and don't move.
pub type Marks { pub readonly start: Size, blocks: List<Block> }

pub spec fn Marks.is_marked(self, place: Int) -> Bool {
  opaque

  claim result or place >= @start

  offset = place - @start
  offset < 0 or (@blocks.get(offset / 64) is some(block) and has_bit(block.bits, offset % 64))
}

pub spec fn Marks.includes(self, earlier: Marks) -> Bool {
  every place: Int {
    if earlier.is_marked(place) { @is_marked(place) }
  }
}

pub spec fn Marks.ends_by(self, end: Int) -> Bool {
  every place: Int {
    if @is_marked(place) { place < end }
  }
}

// Where a place will be, which is the number of marked places before it.
pub spec fn Marks.rank(self, place: Int) -> Int {
  opaque

  decreases place - @start

  claim min(place, @start) <= result <= place

  if place <= @start { place } else { @rank(place - 1) + Int(@is_marked(place - 1)) }
}

pub spec fn Marks.is_counted(self) -> Bool {
  every index, block in @blocks { block.free_before == @free_before(index) }
}

spec fn Marks.free_before(self, index: Int) -> Int {
  previous = @blocks.get(index - 1) else return 0
  previous.free_before + 64 - previous.bits.count_ones()
}

pub fn Marks.new(start: Size, end: Size) -> Marks {
  claim result.start == start
  claim every place: Int { result.is_marked(place) == (place < start) }

  Marks { start, blocks: List.filled((end - start) / 64 + 1, Block {}) }
}

pub inline fn Marks.has(self, place: Place) -> Bool {
  claim result == @is_marked(place)

  if place < @start { return true }
  offset = place - @start
  (@blocks[offset >> 6].bits >> (offset & 63)) & 1 == 1
}

pub inline fn Marks.add(edit self, place: Place, count: Int) {
  claim every at: Int {
    count <= 0 or @is_marked(at) == ((old self).is_marked(at) or place <= at < place + count)
  }

  (first, last) = (place - @start, place - @start + count - 1)
  var bits = u64.max_value() <<% (first & 63)
  for index in (first >> 6)..(last >> 6) {
    invariant every k in 0..64 { has_bit(bits, k) == (index * 64 + k >= first) }
    invariant every at: Int {
      @is_marked(at) == ((old self).is_marked(at) or place <= at < @start + index * 64)
    }

    @add_bits(index, bits)
    bits = u64.max_value()
  }

  @add_bits(last >> 6, bits & (u64.max_value() >> (63 - (last & 63))))
}

inline fn Marks.add_bits(edit self, index: Int, bits: u64) {
  claim every at: Int {
    @is_marked(at) == ((old self).is_marked(at) or has_bit(bits, at - @start - index * 64))
  }

  @blocks[index].bits |= bits
}

// Call this after the last `add`, and before `distance`.
pub inline fn Marks.count_gaps(edit self) {
  claim @is_counted()
  claim every place: Int { @is_marked(place) == (old self).is_marked(place) }

  var free = 0
  for at, edit block in @blocks {
    invariant free == @free_before(at)
      and every index in 0..at { @blocks[index].free_before == @free_before(index) }

    block.free_before = free
    free += 64 - block.bits.count_ones()
  }
}

// How far down a place moves.
pub inline fn Marks.distance(self, place: Place) -> Int {
  claim if @is_counted() { place - result == @rank(place) }

  if place < @start { return 0 }
  offset = place - @start
  block = @blocks[offset >> 6]
  proof if @is_counted() { gaps_give_the_rank(self, offset >> 6, offset & 63) }
  block.free_before + zeros_below(block.bits, offset & 63)
}

type Bit = Int where 0 <= it < 64

inline fn zeros_below(bits: u64, bit: Bit) -> Int {
  (~bits & ~(u64.max_value() <<% bit)).count_ones()
}

// Visits the marked places from `start` on, in order, each with the place that it moves to. Returns
// the first place that is then free.
pub inline fn Marks.each(self, visit: fn(Place, Place)) -> Place {
  claim every end: Size {
    if @ends_by(end) { result == @rank(end) }
  }

  var to: Int = @start
  for index, block in @blocks {
    invariant to == @rank(@start + index * 64)

    var bits = block.bits
    first = @start + index * 64
    spec var done = 0
    while bits != 0 {
      invariant 0 <= done <= 64 and is_rest_of(block.bits, done, bits) and to == @rank(first + done)

      proof finds_the_next_mark(self, index, done, bits)
      visit(first + bits.trailing_zeros(), to)
      spec done = bits.trailing_zeros() + 1
      bits &= bits - 1
      to += 1
    }

    proof finds_the_next_mark(self, index, done, bits)
  }

  spec last = @start + @blocks.size * 64
  prove every end: Size {
    if @ends_by(end) { @rank(last) == @rank(end) }
  } by {
    moves_runs(self, min(last, end), max(last, end), false)
  }

  to
}

// Visits the same places as runs, each with its first place and its length.
pub inline fn Marks.each_run(self, visit: fn(Place, Int)) {
  for index, block in @blocks {
    var bits = block.bits
    while bits != 0 {
      // Adding the lowest bit clears its run, and carries into the place after it.
      first = bits.trailing_zeros()
      carried = bits +% (u64(1) << first)
      visit(@start + index * 64 + first, carried.trailing_zeros() - first)
      bits &= carried
    }
  }
}

test "the marked places move down until they touch" (start: u8, runs: List<(u8, u8)>) {
  var marks = Marks(start, Int(start) + 1100), places = Set<Int>(), visited = List<Int>()
  for (at, extra) in runs {
    first = Int(start) + Int(at) * 3
    marks.add(first, Int(extra) + 1)
    for place in first..=first + extra { places.add(place) }
  }

  marks.count_gaps()
  end = marks.each((place, to) => {
    expect to == start + visited.size
    visited.push(place)
  })

  expect end == start + visited.size
  expect visited == places.keys().sorted()
  var in_runs = List<Int>()
  marks.each_run((first, count) => in_runs.append(List.filled_by(count, at => first + at)))
  expect in_runs == visited
  for index, place in visited { expect place - marks.distance(place) == start + index }
  for place in 0..1100 {
    expect marks.has(place) == (place < start or places.has(place))
  }
}
