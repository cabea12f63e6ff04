// What the user has said about the names, and what a --pass matches in them.
import system
import ./inference { ExposurePosition, Position }
import ./names

// Names are compared with it a word at a time, so any other text would match nothing.
pub type Word = Text
  where not it.is_empty() and it.bytes.all(names.is_word_byte), "has to be one word of letters"

pub data Hints {
  frame: Position? = none,
  exposure: ExposurePosition? = none,
  pass_words: List<Word> = [],
}

// An argument's bytes come escaped if they aren't UTF-8, and a listing's don't.
pub fn is_match(word: [u8], given: Text) -> Bool {
  word.equals_no_case_ascii(given)
    or (not given.is_ascii() and word.equals_no_case_ascii(system.raw_name_bytes(given)))
}

pub fn Hints.is_pass(self, word: [u8]) -> Bool { @pass_words.any(given => is_match(word, given)) }

// Writes the text with a * for each --pass.
pub fn Hints.write_without_passes(self, edit out: List<u8>, text: [u8]) {
  if @pass_words.is_empty() { return out.extend(text) }
  for word in text.chunks_by(names.is_word_byte) {
    if @is_pass(word) { out.push('*') } else { out.extend(word) }
  }
}

// A name, cut before its extension. With --pass raw, .raw may be a pass or a kind of picture:
//
//     name        stem     namesake
//     a.raw.exr   a.raw    a.raw
//     a.raw       a        a.raw
//     a.raw.xmp   a        a.raw
//     a.exr       a        none
//
// Files with the same `namesake` belong together, though their stems differ.
pub data Cut { stem: [u8], namesake: [u8]? = none }

pub fn Hints.cut(self, name: [u8]) -> Cut {
  from name

  (stem, extension) = names.cut_extension(name)
  if @pass_words.is_empty() or extension.is_empty() { return Cut { stem } }
  (word, rest) = extension[1..].cut('.')
  if not @is_pass(word) { return Cut { stem } }

  namesake = name[..stem.size + 1 + word.size]
  is_picture_of_pass = rest is not none and names.is_picture(name)
  Cut { stem: if is_picture_of_pass { namesake } else { stem }, namesake }
}
