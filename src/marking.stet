// Says what marks each of a name's numbers.
import ./names { code_of }
import ./runs { Width }

// What the word before a number says that it counts.
pub table Mark | is_shot_or_take: Bool {
  unmarked     | false
  shot_or_take | true
  episode      | true  // The word is e, which would otherwise mark an exposure.
  exposure     | false
}

pub const shot_or_take_words: List<Text> = [
  "s", "sc", "scene", "seq", "sq", "sh", "shot", "t", "tk", "take", "v", "ver", "version", "ep",
  "cam",
]

pub const exposure_words: List<Text> = ["x", "e", "ex", "exp", "exposure", "l", "light", "pass"]

const shot_or_take_codes: List<u64> = shot_or_take_words.map(word => code_of(word))
const exposure_codes: List<u64> = exposure_words.map(word => code_of(word))
const shot_codes: List<u64> = [code_of("sh"), code_of("shot")]
const episode_code = code_of("e")

fn last_word_code(text: [u8]) -> u64 { code_of(names.cut_last_word(text).1) }

fn mark_of(code: u64) -> Mark {
  if exposure_codes.has(code) { return :exposure }
  if shot_or_take_codes.has(code) { :shot_or_take } else { :unmarked }
}

// Returns the mark of the word that `text` ends with. One word can't show an episode.
pub fn mark_after(text: [u8]) -> Mark { mark_of(last_word_code(text)) }

// Returns the mark of each number of a family, given any of its names without the extension.
//
// The word e marks an episode if its number never has just one digit, and comes before the first
// number, other than the frame, that sh or shot marks. `fewest_digits` gives the length of each
// number's shortest spelling. That may take a look at every name, so it's only called if needed.
pub fn marks_of(stem: [u8], frame: Size?, fewest_digits: fn() -> List<Width>) -> List<Mark> {
  var marks = List<Mark>(), possible_episodes = List<Size>(), has_shot = false, text_start = 0
  names.each_number(stem, (number, start, end) => {
    code = last_word_code(stem[text_start..start])
    marks.push(mark_of(code))
    if code == episode_code and not has_shot { possible_episodes.push(number) }
    if number != frame and shot_codes.has(code) { has_shot = true }
    text_start = end
  })

  if possible_episodes.is_empty() or not has_shot { return marks }
  digits = fewest_digits()
  for number in possible_episodes {
    if digits[number] >= 2 { marks[number] = :episode }
  }

  marks
}

// Returns the mark that the word would give by itself.
pub fn Mark.by_word(self) -> Mark {
  if self is :episode { :exposure } else { self }
}

// When two names are compared, a number is an episode in both if it's one in either.
pub fn Mark.beside(self, other: Mark) -> Mark {
  if other is :episode { other } else { self }
}

// Whether comparing the two names changes neither mark.
pub fn Mark.agrees_with(self, other: Mark) -> Bool {
  @beside(other) == self and other.beside(self) == other
}
