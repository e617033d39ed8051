// Lemmas that tie the tricks with bits to `is_marked` and `rank`.
part of marks

proof fn counts_zeros(bits: u64, bit: Bit) {
  claim zeros_below(bits, 0) == 0
  claim zeros_below(bits, bit) + Int(not has_bit(bits, bit))
    == if bit < 63 { zeros_below(bits, bit + 1) } else { 64 - bits.count_ones() } by bits
}

proof fn gaps_give_the_rank(marks: Marks, index: Int, bit: Bit) {
  require marks.is_counted(), 0 <= index < marks.blocks.size
  decreases index * 64 + bit

  spec place = marks.start + index * 64 + bit
  spec block = marks.blocks[index]

  claim marks.rank(place) == place - block.free_before - zeros_below(block.bits, bit)

  counts_zeros(block.bits, max(bit - 1, 0))
  one_more(marks, place - 1)
  if bit > 0 {
    gaps_give_the_rank(marks, index, bit - 1)
  } else if index > 0 {
    gaps_give_the_rank(marks, index - 1, 63)
    counts_zeros(marks.blocks[index - 1].bits, 63)
  }
}

pub proof fn one_more(marks: Marks, place: Int) {
  claim marks.rank(place + 1) == marks.rank(place) + Int(marks.is_marked(place))
}

// Places stay in order, so no two that are marked end up in the same place.
pub proof fn keeps_order(marks: Marks, low: Int, high: Int) {
  decreases high - low

  claim if low < high {
    marks.rank(low) + Int(marks.is_marked(low)) <= marks.rank(high)
  }

  if low < high { keeps_order(marks, low + 1, high) }
}

// A run of marked places stays together, and a run of others closes up.
pub proof fn moves_runs(marks: Marks, low: Int, high: Int, is_marked: Bool) {
  require low <= high, every at in low..high { marks.is_marked(at) == is_marked }
  decreases high - low

  claim marks.rank(high) == marks.rank(low) + if is_marked { high - low } else { 0 }

  if low < high { moves_runs(marks, low + 1, high, is_marked) }
}

// `rest` is the bits without those below `done`.
spec fn is_rest_of(bits: u64, done: Int, rest: u64) -> Bool {
  opaque

  rest == if 0 <= done < 64 { bits & (u64.max_value() <<% done) } else { 0 }
}

proof fn finds_the_next_mark(marks: Marks, index: Int, done: Int, rest: u64) {
  require 0 <= index < marks.blocks.size,
    0 <= done <= 64,
    is_rest_of(marks.blocks[index].bits, done, rest)

  spec first = marks.start + index * 64
  spec next = rest.trailing_zeros()

  claim marks.rank(first + next) == marks.rank(first + done)
  claim if rest == 0 {
    next == 64
  } else {
    next < 64
      and marks.is_marked(first + next)
      and marks.rank(first + next + 1) == marks.rank(first + next) + 1
      and is_rest_of(marks.blocks[index].bits, next + 1, rest & (rest -% 1))
  }

  finds_the_next_bit(marks.blocks[index].bits, done, rest)
  prove every at in first + done..first + next { not marks.is_marked(at) } by {
    prove not has_bit(marks.blocks[index].bits, at - first)
  }
}

proof fn finds_the_next_bit(bits: u64, done: Int, rest: u64) {
  require 0 <= done <= 64, is_rest_of(bits, done, rest)

  spec next = rest.trailing_zeros()

  claim done <= next and (rest == 0) == (next == 64) by bits
  claim every k in 0..64 { not (done <= k < next and has_bit(bits, k)) } by bits
  claim rest == 0
    or (has_bit(bits, next) and is_rest_of(bits, next + 1, rest & (rest -% 1))) by bits
}
