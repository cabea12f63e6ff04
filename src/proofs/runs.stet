// Lemmas about decimal digits.
part of runs

pub proof fn digits_and_powers(number: Int, digits: Int) {
  require number >= 0, digits >= 1
  decreases digits
  claim (decimal(number).size <= digits) == (number < 10.power(digits))

  if digits > 1 { digits_and_powers(number / 10, digits - 1) }
}

// Says just how many digits a frame has.
pub proof fn digit_bounds(frame: Int) {
  require 0 <= frame < 1_000_000_000_000_000_000
  claim 1 <= decimal(frame).size <= max_digits
  claim frame < 10.power(decimal(frame).size)
  claim decimal(frame).size == 1 or frame >= 10.power(decimal(frame).size - 1)

  digits_and_powers(frame, max_digits)
}

pub proof fn digits_grow(low: Int, high: Int) {
  require 0 <= low <= high
  claim decimal(low).size <= decimal(high).size

  digits_and_powers(low, decimal(high).size)
  digits_and_powers(high, decimal(high).size)
}

// Two frames are spelled alike only if they're the same, and have as many digits.
pub proof fn same_spelling(frame: Frame, width: Width, other: Frame, other_width: Width) {
  claim (zero_padded(frame, width) == zero_padded(other, other_width))
    == (frame == other and padded_size(frame, width) == padded_size(other, other_width))
}

// Frames have as many digits as `first`, until those run out.
pub proof fn same_size_up_to(first: Int, last: Int, width: Int) {
  require 0 <= first, width >= 1, last < 10.power(padded_size(first, width))
  claim first < 10.power(padded_size(first, width))
  claim every frame in first..=last { padded_size(frame, width) == padded_size(first, width) } by {
    digits_grow(first, frame)
    digits_and_powers(frame, padded_size(first, width))
  }

  digits_and_powers(first, padded_size(first, width))
}
