// Takes a name apart into its words, its numbers and its extension.
import ./runs { value_of }

const separators = ascii_set("_-. ")

// A word of up to 8 letters and digits as one number, whatever its case. A longer one is 0.
pub fn code_of(word: [u8]) -> u64 {
  if word.size > 8 { return 0 }
  var code: u64 = 0
  for byte in word { code = code * 256 + (byte | 0x20) }
  code
}

// Whether a character outside ASCII is a Latin letter, or an accent for the letter before it.
fn is_latin(char: Char) -> Bool {
  Int(char) is 0xc0..=0x36f | 0x1e00..=0x1eff and char is not '×' | '÷'
}

// Returns the size of the Latin letter that `text` ends with, or else 0.
fn last_letter_size(text: [u8]) -> Size {
  last = text.last() else return 0
  if last < 0x80 { return Int(last.is_letter()) }
  for size in 2..=4 {
    if text.decode_char(text.size - size) is some((char, found)) and found == size {
      return if is_latin(char) { size } else { 0 }
    }
  }

  1  // It isn't UTF-8, so it's most likely a letter of Latin-1.
}

// Splits off the word that `text` ends with, and drops the one separator that may follow it.
pub fn cut_last_word(text: [u8]) -> ([u8], [u8]) {
  end = if ends_with_separator(text) { text.size - 1 } else { text.size }
  var start = end
  loop {
    size = last_letter_size(text[..start])
    if size == 0 { return (text[..start], text[start..end]) }
    start -= size
  }
}

// The name of a pass may have letters of any alphabet.
pub fn is_word_byte(byte: u8) -> Bool { byte.is_letter() or byte >= 0x80 }

pub fn ends_with_separator(text: [u8]) -> Bool {
  text.last() is some(byte) and separators.has(byte)
}

// Splits off an extension such as .cr2, with its dot. The answer doesn't depend on how long any
// number is, so a name and its template agree, and renumbering can't move the split.
//
// A sidecar may be named a.cr2.xmp. Then both parts are its extension, so that it follows a.cr2.
pub fn cut_extension(name: [u8]) -> ([u8], [u8]) {
  outer = cut_last_extension(name).0
  (inner, picture) = cut_last_extension(outer)
  is_sidecar = not picture.is_empty() and picture_templates.has(template_of(picture.lower_ascii()))
  stem = if is_sidecar { inner } else { outer }
  (stem, name[stem.size..])
}

pub fn cut_last_extension(name: [u8]) -> ([u8], [u8]) {
  var has_letter = false
  for at, byte in reverse name {
    if byte == '.' and has_letter { return (name[..at], name[at..]) }
    if byte.is_letter() { has_letter = true } else if not byte.is_digit() { break }
  }

  (name, [])
}

// A name taken apart. There's one more text than there are numbers, and they alternate.
pub data Parts { texts: List<[u8]>, numbers: List<[u8]> }

// Calls `found` with the index, the start and the end of each of a name's numbers.
pub inline fn each_number(name: [u8], found: fn(Size, Size, Size)) {
  var index: Size = 0, at: Size = 0
  loop {
    // The texts and numbers are too short for a vector search to pay.
    while at < name.size and not name[at].is_digit() { at += 1 }
    if at == name.size { return }
    start = at
    while at < name.size and name[at].is_digit() { at += 1 }
    if at - start <= runs.max_digits {
      found(index, start, at)
      index += 1
    }
  }
}

pub fn number_count(name: [u8]) -> Size {
  var count: Size = 0
  each_number(name, (_, _, _) => { count += 1 })
  count
}

const usual_number_count = 7

pub fn parts_of(name: [u8]) -> Parts {
  var texts = List<[u8]>(), numbers = List<[u8]>(), text_start = 0
  texts.reserve(usual_number_count + 1)
  numbers.reserve(usual_number_count)
  each_number(name, (_, start, end) => {
    texts.push(name[text_start..start])
    numbers.push(name[start..end])
    text_start = end
  })

  texts.push(name[text_start..])
  Parts { texts, numbers }
}

// Returns the start and the end of one of a name's numbers.
pub fn number_at(name: [u8], number: Size) -> (Size, Size) {
  claim result.0 < result.1 <= name.size and runs.are_digits(name[result.0..result.1])

  var span: (Size, Size)? = none
  each_number(name, (index, start, end) => {
    if index == number { span = (start, end) }
  })

  span else panic("the name has that many numbers")
}

// Writes the name with each of its numbers replaced by one 0, and returns how many it has.
pub fn write_template(edit out: List<u8>, name: [u8]) -> ignorable Size {
  var count: Size = 0, text_start = 0
  each_number(name, (_, start, end) => {
    out.extend(name[text_start..start])
    out.push('0')
    text_start = end
    count += 1
  })

  out.extend(name[text_start..])
  count
}

pub fn template_of(name: [u8]) -> List<u8> {
  var template = List<u8>()
  write_template(edit template, name)
  template
}

expect cut_extension(each("a.0001", "a.b/c", "a.v2_1", "a.", "a")).1.is_empty()
expect cut_extension("a.1.cr2").1 == ".cr2".bytes and cut_extension("a.3fr").1 == ".3fr".bytes
expect parts_of("1/a2/3_1234567890123456789").numbers.size == 3

// Returns a number without its leading zeros.
pub fn unpadded(number: [u8]) -> [u8] {
  number[number.find_where(digit => digit != '0') else number.size - 1..]
}

// Returns the name with no padding in any of its numbers, so that sh010 and sh10 compare equal.
pub fn without_padding(name: [u8]) -> List<u8> {
  parts = parts_of(name)
  var plain = copy parts.texts[0]
  for index, number in parts.numbers {
    plain.extend_number(value_of(number), 10)
    plain.extend(parts.texts[index + 1])
  }

  plain
}

const picture_extensions: Set<List<u8>> = Set.of(
  """
    .3fr .ari .arw .avif .bmp .cin .cr2 .cr3 .crw .dcr .dng .dpx .erf .exr .fff .gif .hdr .heic
    .heif .hif .iff .iiq .j2c .j2k .jp2 .jpe .jpeg .jpg .jxl .kdc .mef .mos .mrw .nef .nrw .orf .pbm
    .pef .pgm .pic .png .pnm .ppm .psb .psd .raf .raw .rw2 .rwl .sgi .sr2 .srf .srw .svg .tga .tif
    .tiff .webp .x3f
    """.words()
    .map(word => copy word.bytes)
)

const picture_templates: Set<List<u8>> = Set.of(picture_extensions.map(one => template_of(one)))

const picture_codes: List<u64> = picture_extensions.map(one => code_of(one[1..]))

pub simd fn is_picture(name: [u8]) -> Bool {
  extension = cut_last_extension(name).1
  not extension.is_empty() and picture_codes.has(code_of(extension[1..]))
}

expect without_padding("sh010_00") == "sh10_0".bytes
expect is_picture(each("a.JPG", ".cr2")) and not is_picture(each("a.xmp", "jpg", "a.jpg/b"))
expect cut_extension("a.CR2.xmp").0 == "a".bytes and cut_extension("a.f1.xmp").0 == "a.f1".bytes
