// Divides by a number that is known in advance, by multiplying.

pub type Shift = u8 where it <= 32

// The multiplier is a little over 2^(63 + shift) / divisor, by too little to change a quotient.
pub spec fn is_reciprocal(divisor: Int, multiplier: Int, shift: Shift) -> Bool {
  divisor > 0 and 0 < multiplier * divisor - (1 << 63) * (1 << shift) <= 1 << shift
}

// Returns the multiplier and the shift that `quotient` needs.
pub fn reciprocal(divisor: u32) -> (u64, Shift) {
  require divisor > 0

  claim is_reciprocal(divisor, result.0, result.1)
  claim never panics

  shift = (divisor - 1).bit_width()
  (u64((i128(1) << (63 + shift)) / divisor + 1), u8(shift))
}

// `doubled` is twice the number to divide, which is how a value holds it.
pub inline fn quotient(doubled: u64, multiplier: u64, shift: Shift) -> u64 {
  claim every divisor: u32 {
    if is_reciprocal(divisor, multiplier, shift) and doubled % 2 == 0 {
      result == doubled / 2 / divisor
    }
  } by {
    rounding_is_exact(doubled / 2, divisor, multiplier, 1 << shift)
  }

  doubled.mul_high(multiplier) >> shift
}

proof fn rounding_is_exact(n: Int, divisor: Int, multiplier: Int, power: Int) {
  require 0 <= n < 1 << 63, divisor > 0, 0 < multiplier * divisor - (1 << 63) * power <= power

  claim 2 * n * multiplier / (1 << 64) / power == n / divisor

  spec scale = (1 << 63) * power
  spec exact = n / divisor
  spec excess = multiplier * divisor - scale

  // The excess adds less than one to n, and n + 1 is at most the next multiple of the divisor.
  prove 0 <= n * excess < scale
  prove (n + 1) * scale <= (exact + 1) * divisor * scale
}

test "it is exact on both sides of each multiple" (less_one: u32, n: u64) {
  divisor = each(max(less_one, 1), u32.max_value() - less_one / 2, u32(1) << (less_one % 32))
  (multiplier, shift) = reciprocal(divisor)
  multiple = max(each(n, ~n) / 4 / divisor, 1) * divisor
  for number in [multiple - 1, multiple] {
    expect quotient(number * 2, multiplier, shift) == number / divisor
  }
}
