part of spelling

// Whether the decimal has these zeros, at the end where this form replaces them.
spec fn has_zeros(decimal: Numeral, form: Form, zeros: Int) -> Bool {
  match form {
    :plain => decimal.part is :fraction or zeros != 2 or decimal.ends_with_zeros(2)
    :round => decimal.ends_with_zeros(zeros)
    :tiny | :tiny_with_point => decimal.starts_with_zeros(zeros)
  }
}

proof fn has_its_value(word: Spelling) {
  claim word.numeral().is_tidy(), word.numeral().units() == word.digits.numeral().units()

  decimal = word.digits.numeral()
  if word.form is :round {
    numeral.round_has_its_value(decimal, word.zeros)
  } else if word.form is not :plain {
    numeral.drop_leading_zeros(decimal.fraction, word.zeros)
    prove word.numeral().digits() == decimal.fraction[word.zeros..]
    prove decimal.digits() == decimal.fraction
  }
}
