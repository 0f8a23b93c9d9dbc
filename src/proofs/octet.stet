part of octet

pub proof fn text_has_its_value(word: u64) {
  require has_only_digits(word)
  claim numeral.is_digits(text_of(word)), numeral.value_of(text_of(word)) == value_of(word)
  claim every i in 0..8 { text_of(word)[i] == '0' + byte_of(word, i) }

  prove every i in 0..8 { text_of(word)[i] == '0' + byte_of(word, i) }

  unfold value_of_digits(text_of(word), 10) 9
}

pub proof fn last_come_first(word: u64, count: Int) {
  require 0 <= count <= 8
  claim every i in 0..8 {
    if i < count {
      byte_of((word | ascii_zeros).rotate_left(8 * count), i) == byte_of(word, 8 - count + i) | '0'
    }
  }
}

pub proof fn first_come_last(word: u64, count: Int) {
  require 0 <= count < 8
  claim every i in 0..8 {
    byte_of(word.rotate_right(8 * count), i) == byte_of(word, (i + count) % 8)
  }
}

proof fn zeros_come_first(word: u64) {
  spec count = word.trailing_zeros() / 8
  claim every i in 0..8 {
    if i <= count { (byte_of(word, i) == 0) == (i < count) }
  }
}
