// The rule for lighting passes that have names, such as beauty and matte. README.md states it.
import ./families { Role }
import ./marking { Mark }
import ./names { Parts, is_word_byte }

// A name without its extension, and the mark and the role of each of its numbers.
pub data Reading { parts: Parts, marks: [Mark], roles: [Role] }

// A pass's name can follow a number that one of these marks, or that an exposure word does.
const opening_words: List<Text> = ["sh", "shot", "t", "tk", "take"]
const opening_codes: List<u64> = opening_words.map(word => names.code_of(word))

// Returns which number the name of the pass comes after.
fn Reading.opening_number(self) -> Size? {
  for index, role in @roles {
    text = @parts.texts[index]
    (rest, word) = names.cut_last_word(text)
    follows_digit = if rest.last() is some(byte) { byte.is_digit() } else { index > 0 }
    if role is :frame or follows_digit { continue }
    if opening_codes.has(names.code_of(word)) { return index }
    if @marks[index] is :exposure { return index }
  }

  none
}

// Returns the letters at the start of a text, if they touch a number that tells takes apart.
fn Reading.kept_start(self, index: Size) -> [u8] {
  text = @parts.texts[index]
  if @roles[index - 1] is not :other { return [] }
  text[..text.find_where(byte => not is_word_byte(byte)) else text.size]
}

// Returns the word at the end of a text, if it's a shot or take word that marks a number, or if it
// touches a number that tells takes apart.
fn Reading.kept_end(self, index: Size) -> [u8] {
  text = @parts.texts[index]
  role = @roles.get(index) else return []
  touching = text[text.find_last_where(byte => not is_word_byte(byte)).map(at => at + 1) else 0..]
  if role is :other and not touching.is_empty() { return touching }

  // In the name of a pass, the letters of any alphabet make one word, as in 影s.
  (rest, word) = names.cut_last_word(text)
  is_whole = not (rest.last() is some(byte) and is_word_byte(byte))
  if is_whole and @marks[index].is_shot_or_take { word } else { [] }
}

// Returns all that tells this take from others. Line feeds divide it, since no name has one. It's
// none if the rule doesn't apply.
fn Reading.key(self, with_exposures: Bool) -> List<u8>? {
  opening = try @opening_number()
  var key = List<u8>()
  key.reserve(@parts.texts.sum(text => text.size + 8))
  for index, text in @parts.texts {
    if index <= opening {
      key.extend(text)
    } else {
      key.extend(@kept_start(index))
      key.push('*')
      key.extend(@kept_end(index))
    }

    role = @roles.get(index) else break
    key.push('\n')
    if role is :frame {
      key.push('#')
    } else if role is :other or with_exposures {
      key.extend(names.unpadded(@parts.numbers[index]))
    }

    key.push('\n')
  }

  key
}

// Returns a key that's the same for names that have the same numbers, and would be passes of one
// take if all of those were exposures.
pub fn Reading.loosest_key(self) -> List<u8>? {
  roles = @roles.map(role => if role is :frame { role } else { Role.exposure })
  marks = @marks.map(mark => mark.by_word())
  Reading { parts: @parts, marks, roles }.key(with_exposures: true)
}

// Two names that have a key in common are passes of one take.
//
// A number may be the exposure in one pass and not in another, as in light_4k and matte_4k. So if
// the names with this one's loosest key aren't all read alike, `rivals` has each way that they are.
pub fn Reading.add_keys(self, edit keys: List<List<u8>>, rivals: [Reading]) {
  key = @key(with_exposures: false) else return

  // The names of one take mostly have the same key without their exposures.
  if keys.first() != key { keys.push(key) }
  if not rivals.is_empty() and @key(with_exposures: true) is some(whole) { keys.push(whole) }
  keys.append(rivals.filter_map(rival => @key_beside(rival)))
}

// Returns the key that a name has if only the exposures that it shares with `rival` count. It ends
// with those roles, so that a third name can't decide whether two others match.
fn Reading.key_beside(self, rival: Reading) -> List<u8>? {
  roles = List.filled_by(@roles.size, index => {
    if @roles[index] == rival.roles[index] { @roles[index] } else { Role.other }
  })

  marks = List.filled_by(@marks.size, index => @marks[index].beside(rival.marks[index]))
  key = try Reading { parts: @parts, marks, roles }.key(with_exposures: true)
  key + roles.map(role => u8(Int(role)))
}
