// Finds the mistakes that would make check or renumber give a wrong answer with no warning.
import ./inventory { Inventory }
import ./names
import ./takes { Word }

// Returns a message for each reason not to go on.
pub fn of(found: Inventory, pass_words: [Word]) -> List<Text> {
  unlisted_words(found, pass_words)
    .map(word => { "--pass {word} isn't a whole word of any listed name" })
}

// A frame is only digits, so no word runs across it.
fn unlisted_words(found: Inventory, pass_words: [Word]) -> List<Word> {
  pass_words.filter(word => {
    not found.sequences.any(one => has_word(one.before, word) or has_word(one.after, word))
      and not found.loose.any(name => has_word(name, word))
  })
}

fn has_word(text: [u8], word: Word) -> Bool {
  text.chunks_by(names.is_word_byte).any(piece => takes.is_pass_word(piece, [word]))
}
