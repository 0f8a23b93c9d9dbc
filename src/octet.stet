// Eight decimal digits in one word, with a digit in each byte and the first in the lowest.

part proofs/octet

import ./numeral

pub const ascii_zeros: u64 = 0x3030_3030_3030_3030

pub type Value = Int where 0 <= it < 100_000_000

pub spec fn byte_of(word: u64, index: Int) -> u8 {
  require 0 <= index < 8

  u8((word >> (8 * index)) & 0xff)
}

pub spec fn has_only_digits(word: u64) -> Bool {
  every i in 0..8 { byte_of(word, i) <= 9 }
}

pub spec fn text_of(word: u64) -> [u8] {
  claim result.size == 8
  claim every i in 0..8 { result[i] == byte_of(word, i) | '0' }

  range_list(0, 8).map(i => byte_of(word, i) | '0')
}

// The number that the eight digits spell.
pub spec fn value_of(word: u64) -> Int { 10_000 * group_of(word, 0) + group_of(word, 4) }

spec fn group_of(word: u64, from: Int) -> Int {
  require 0 <= from <= 4

  1000 * Int(byte_of(word, from))
    + 100 * Int(byte_of(word, from + 1))
    + 10 * Int(byte_of(word, from + 2))
    + Int(byte_of(word, from + 3))
}

// Splits the value into two lanes of four digits, then four of two, and then eight of one. Each
// multiplication and shift divides every lane at once, by 100 and then by 10.
pub fn spread(value: Value) -> u64 {
  claim has_only_digits(result), value_of(result) == value

  spread_groups(u64(value / 10_000), u64(value % 10_000))
}

inline fn spread_groups(first: u64, second: u64) -> u64 {
  proved require first < 10_000, second < 10_000
  claim has_only_digits(result)
  claim group_of(result, 0) == first by bits
  claim group_of(result, 4) == second by bits

  fours = first | (second << 32)
  hundreds = ((fours *% 10_486) >> 20) & 0x0000_007f_0000_007f
  twos = hundreds | ((fours -% hundreds *% 100) <<% 16)
  tens = ((twos *% 103) >> 10) & 0x000f_000f_000f_000f
  tens | ((twos -% tens *% 10) <<% 8)
}

const significant_counts = count_all_groups()

fn count_all_groups() -> List<u8> {
  claim result.size == 10_000
  claim every group in 0..10_000 { result[group] == significant_in(group) }

  List.filled_by(10_000, group => significant_in(group))
}

fn significant_in(group: Int) -> u8 {
  u8(group != 0) + u8(group % 1000 != 0) + u8(group % 100 != 0) + u8(group % 10 != 0)
}

// Counts the value's eight digits up to the last one that isn't zero.
pub fn significant_count(value: Value) -> Int {
  claim 0 <= result <= 8, (result == 0) == (value == 0)
  claim value % pow10(8 - result) == 0

  in_first = Int(significant_counts[value / 10_000])
  in_second = Int(significant_counts[value % 10_000])
  prove in_first == significant_in(value / 10_000), in_second == significant_in(value % 10_000)
  if in_second == 0 { in_first } else { 4 + in_second }
}

// Counts the zeros that the value's eight digits start with.
pub fn leading_zeros(value: Value) -> Int {
  spec text = text_of(spread(value))
  claim 0 <= result <= 8, every i in 0..result { text[i] == '0' }
  claim if value != 0 { result < 8 and text[result] != '0' }

  proof zeros_come_first(spread(value))
  spread(value).trailing_zeros() / 8
}

// The digits that some text starts with, moved to the start of an octet and followed by zeros.
pub data Run { digits: u64, count: Int where 0 <= it <= 8 }

// Finds the digits at the start of eight bytes of text.
pub fn leading_run(text: u64) -> Run {
  claim every i in 0..8 {
    if i < result.count {
      '0' <= byte_of(text, i) <= '9' and byte_of(result.digits, i) == byte_of(text, i) - '0'
    } else {
      byte_of(result.digits, i) == 0 and (i > result.count or not '0' <= byte_of(text, i) <= '9')
    }
  }

  digits = text ^ ascii_zeros

  // Adding 0x76 sets a byte's top bit if it's above 9. A carry can only spoil the bytes after one
  // that isn't a digit.
  others = ((digits +% 0x7676_7676_7676_7676) | digits) & 0x8080_8080_8080_8080
  before_others = (others & (u64(0) -% others)) >> 7
  Run { digits: digits & (before_others -% 1), count: others.trailing_zeros() / 8 }
}

// The reverse of `spread`.
pub fn gather(digits: u64) -> Int {
  claim if has_only_digits(digits) { result == value_of(digits) }

  twos = (digits *% 10 +% (digits >> 8)) & 0x00ff_00ff_00ff_00ff
  fours = (twos *% 100 +% (twos >> 16)) & 0x0000_ffff_0000_ffff
  Int((fours *% 10_000 +% (fours >> 32)) & 0xffff_ffff)
}
