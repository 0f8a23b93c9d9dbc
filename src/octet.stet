// Eight decimal digits in one word, with a digit in each byte and the first in the lowest.

pub const ascii_zeros: u64 = 0x3030_3030_3030_3030

pub type Value = Int where 0 <= it < 100_000_000

// Splits the value into two lanes of four digits, then four of two, and then eight of one. Each
// multiplication and shift divides every lane at once, by 100 and then by 10.
pub fn spread(value: Value) -> u64 {
  fours = u64(value / 10_000) | (u64(value % 10_000) << 32)
  hundreds = ((fours *% 10_486) >> 20) & 0x0000_007f_0000_007f
  twos = hundreds | ((fours -% hundreds *% 100) <<% 16)
  tens = ((twos *% 103) >> 10) & 0x000f_000f_000f_000f
  tens | ((twos -% tens *% 10) <<% 8)
}

const significant_counts =
  List.filled_by(10_000, group => u8(group.zero_pad(4).trim_end_chars("0").size))

// Counts the value's eight digits up to the last one that isn't zero.
pub fn significant_count(value: Value) -> Int {
  in_first = Int(significant_counts[value / 10_000])
  in_second = Int(significant_counts[value % 10_000])
  if in_second == 0 { in_first } else { 4 + in_second }
}

// The digits that some text starts with, moved to the start of an octet and followed by zeros.
pub data Run { digits: u64, count: Int where 0 <= it <= 8 }

// Finds the digits at the start of eight bytes of text.
pub fn leading_run(text: u64) -> Run {
  digits = text ^ ascii_zeros

  // Adding 0x76 sets a byte's top bit if it's above 9. A carry can only spoil the bytes after one
  // that isn't a digit.
  others = ((digits +% 0x7676_7676_7676_7676) | digits) & 0x8080_8080_8080_8080
  before_others = (others & (u64(0) -% others)) >> 7
  Run { digits: digits & (before_others -% 1), count: others.trailing_zeros() / 8 }
}

// The reverse of `spread`.
pub fn gather(digits: u64) -> Int {
  twos = (digits *% 10 +% (digits >> 8)) & 0x00ff_00ff_00ff_00ff
  fours = (twos *% 100 +% (twos >> 16)) & 0x0000_ffff_0000_ffff
  Int((fours *% 10_000 +% (fours >> 32)) & 0xffff_ffff)
}
