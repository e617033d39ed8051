// Divides by a number that is known in advance, by multiplying.

pub type Shift = u8 where it <= 32

// Returns the multiplier and the shift that `quotient` needs.
pub fn reciprocal(divisor: u32) -> (u64, Shift) {
  require divisor > 0

  shift = (divisor - 1).bit_width()
  (u64((i128(1) << (63 + shift)) / divisor + 1), u8(shift))
}

// `doubled` is twice the number to divide, which is how a value holds it.
pub inline fn quotient(doubled: u64, multiplier: u64, shift: Shift) -> u64 {
  doubled.mul_high(multiplier) >> shift
}

test "it is exact on both sides of each multiple" (less_one: u32, n: u64) {
  divisor = each(max(less_one, 1), u32.max_value() - less_one / 2, u32(1) << (less_one % 32))
  (multiplier, shift) = reciprocal(divisor)
  multiple = max(each(n, ~n) / 4 / divisor, 1) * divisor
  for number in [multiple - 1, multiple] {
    expect quotient(number * 2, multiplier, shift) == number / divisor
  }
}
