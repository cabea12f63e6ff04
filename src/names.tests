import ./marking { Mark, exposure_words, mark_after, shot_or_take_words }
import ./samples

test "the kinds of picture are just those that README.md lists" {
  expect picture_extensions == Set.of(samples.promised_kinds().map(kind => copy kind.bytes))
}

// The plain versions, which compare words as text.

fn plain_mark_after(text: [u8]) -> Mark {
  word = cut_last_word(text).1
  if exposure_words.any(known => word.equals_no_case_ascii(known)) { return :exposure }
  if shot_or_take_words.any(known => word.equals_no_case_ascii(known)) {
    :shot_or_take
  } else {
    :unmarked
  }
}

fn plain_extension(name: [u8]) -> [u8] {
  dot = name.find_last('.') else return []
  tail = name[dot + 1..]
  is_extension = tail.any(c => c.is_letter()) and tail.all(c => c.is_letter() or c.is_digit())
  if is_extension { name[dot..] } else { [] }
}

fn expect_plain_reading(text: [u8]) {
  expect mark_after(text) == plain_mark_after(text)
  expect cut_last_extension(text).1 == plain_extension(text)
  expect is_picture(text) == picture_extensions.has(plain_extension(text).lower_ascii())
}

test "words and extensions are read as plain versions read them" (before: List<u8>, byte: u8) {
  expect_plain_reading(before)
  for word in (shot_or_take_words + exposure_words).map(one => copy one.bytes)
      + picture_extensions.keys() {
    expect_plain_reading(concat([before.first_items(2), word.upper_ascii()]))
    expect_plain_reading(concat([[byte], word]))
    expect_plain_reading(concat([word, [byte]]))
    expect_plain_reading(concat([word[..word.size - 1], [byte]]))
  }
}
