// Why a filled blank spells its number.
part of printer

proof fn last_digit(number: Int, width: Int) {
  require number >= 0, number >= 10 or width >= 2
  claim zero_padded(number, width) == zero_padded(number / 10, width - 1) + [digit(number)]
}

// A number is its thousands and then three digits, or else the last few of those.
proof fn last_digits(number: Int, width: Int, digits: Int) {
  require number >= 0, width >= 1, digits == padded_size(number, width)
  claim if digits > 3 {
    zero_padded(number, width)
      == zero_padded(number / 1000, digits - 3) + three_digits(number % 1000)
  } else {
    zero_padded(number, width) == three_digits(number % 1000)[3 - digits..]
  }

  prove zero_padded(number, width) == zero_padded(number, digits)

  runs.digits_and_powers(number, digits)
  if digits > 1 { last_digit(number, digits) }
  if digits > 3 { last_digit(number / 100, digits - 2) }
}

// While only a number's blank changes, it has as many digits.
proof fn same_size(frame: Int, other: Int, width: Int, digits: Int) {
  require frame >= 0, other >= 0, width >= 1, digits == padded_size(frame, width)
  require frame / 1000 == other / 1000
  require digits > 3 or other < 10.power(digits)
  require digits > 3 or digits == width or other >= 10.power(digits - 1)
  claim padded_size(other, width) == digits
}

proof fn filled_with_more(text: [u8], more: [u8], blanks: [Blank], offset: Int) {
  require every blank in blanks { blank.end() <= text.size }
  claim filled(text + more, blanks, offset) == filled(text, blanks, offset) + more
}

// A blank's `zeros` don't change what it spells.
proof fn same_blanks(text: [u8], blanks: [Blank], others: [Blank], offset: Int) {
  require blanks.size == others.size
  require every i, blank in blanks { blank == Blank { ..others[i], zeros: blank.zeros } }
  decreases blanks.size
  claim filled(text, blanks, offset) == filled(text, others, offset)

  if blanks.last() is some(blank) and blank.end() <= text.size {
    same_blanks(text[..blank.at], blanks[..blanks.size - 1], others[..blanks.size - 1], offset)
  }
}

proof fn more_copies(padded: Form, form: Form, done: Int, count: Int) {
  require done >= 0, count >= 0
  require every index in 0..done + count { padded.unpadded(index) == form.copy_at(index) }
  decreases count
  claim form.copies(done + count) == form.copies(done) + padded.stamped(done, count)

  if count > 0 { more_copies(padded, form, done, count - 1) }
}

pub proof fn word_bytes(bytes: [u8], at: Int) {
  require 0 <= at, at + 4 <= bytes.size
  claim every k in 0..4 { byte_of(bytes.load_le32(at), k) == bytes[at + k] }
}

proof fn digits_in_word(zeros: u32, digits: u32, value: Int, shift: u8) {
  require 0 <= value < 1000, digits == value / 100 + value / 10 % 10 * 0x100 + value % 10 * 0x1_0000
  require shift is 0 | 8 | 16, every k in 0..3 - shift / 8 { byte_of(zeros, k) == '0' }
  claim every k in 0..4 {
    byte_of(zeros | (digits >> Int(shift)), k)
      == if k < 3 - shift / 8 { three_digits(value)[shift / 8 + k] } else { byte_of(zeros, k) }
  }

  or_digits(zeros, digits, shift)
}

proof fn or_digits(zeros: u32, digits: u32, shift: u8) {
  require byte_of(digits, 0) < 10,
    byte_of(digits, 1) < 10,
    byte_of(digits, 2) < 10,
    byte_of(digits, 3) == 0
  require shift is 0 | 8 | 16, every k in 0..3 - shift / 8 { byte_of(zeros, k) == '0' }
  claim every k in 0..4 {
    byte_of(zeros | (digits >> Int(shift)), k)
      == if k < 3 - shift / 8 { '0' + byte_of(digits, shift / 8 + k) } else { byte_of(zeros, k) }
  }
}
