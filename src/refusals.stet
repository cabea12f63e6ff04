// Finds the mistakes that would make check or renumber give a wrong answer with no warning.
import ./hints { Word }
import ./inventory { Inventory }
import ./names

// Returns a message for each reason not to go on.
pub fn of(found: Inventory, pass_words: [Word]) -> List<Text> {
  var reasons = List<Text>()
  if has_cr_lf(found) {
    reasons.push("the listing has CR LF line ends, so take out its carriage returns")
  }

  for word in pass_words {
    if not lists_word(found, word) {
      reasons.push("--pass {word} isn't a whole word of any listed name")
    }
  }

  reasons
}

fn has_cr_lf(found: Inventory) -> Bool {
  for sequence in found.sequences {
    if sequence.after.last() != '\r' { continue }

    // The 2 of .cr2 may have been taken for the frame, so only whole names will do.
    var has_picture = false
    sequence.each_name(name => { has_picture = has_picture or is_picture_with_cr(name) })
    if has_picture { return true }
  }

  found.loose.any(name => is_picture_with_cr(name))
}

fn is_picture_with_cr(name: [u8]) -> Bool {
  name.strip_suffix("\r") is some(rest) and names.is_picture(rest)
}

// A frame is only digits, so no word runs across it.
fn lists_word(found: Inventory, word: Word) -> Bool {
  found.sequences.any(one => has_word(one.before, word) or has_word(one.after, word))
    or found.loose.any(name => has_word(name, word))
}

fn has_word(text: [u8], word: Word) -> Bool {
  text.chunks_by(names.is_word_byte).any(piece => hints.is_match(piece, word))
}
