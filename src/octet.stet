// Eight decimal digits in one word, with a digit in each byte and the first in the lowest.

pub const ascii_zeros: u64 = 0x3030_3030_3030_3030

pub type Value = Int where 0 <= it < 100_000_000

// Splits the value into two lanes of four digits, then four of two, and then eight of one. Each
// multiplication and shift divides every lane at once, by 100 and then by 10.
pub fn spread(value: Value) -> u64 {
  fours = u64(value / 10_000) | (u64(value % 10_000) << 32)
  hundreds = ((fours *% 10_486) >> 20) & 0x0000_007f_0000_007f
  twos = hundreds | ((fours -% hundreds *% 100) <<% 16)
  tens = ((twos *% 103) >> 10) & 0x000f_000f_000f_000f
  tens | ((twos -% tens *% 10) <<% 8)
}

// Counts the digits up to the last one that isn't zero.
pub fn significant_count(digits: u64) -> Int { 8 - digits.leading_zeros() / 8 }
