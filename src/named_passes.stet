// Links the passes that have names, such as beauty and matte, when no --pass is given. README.md
// states the rule.
import ./archive { Archive, Group, Reading }
import ./families { Role }
import ./joining { Link }
import ./names { is_word_byte }
import ./spread

// Returns each group's links. One with no picture has none, and nor does one with a single pose.
pub fn links(archive: Archive, groups: [Group]) -> List<List<Link>> {
  may_join = spread.map(groups, group => {
    if archive.has_picture(group) and not archive.has_one_pose(group) {
      group.stems
    } else {
      List<Size>()
    }
  })

  rivals = rivals_among(archive, possible_rivals(archive, may_join.flatten()))
  spread.map(may_join, stems => {
    var found = List<Link>()
    for stem in stems {
      add_links(edit found, archive.reading(stem), rivals[stem].map(one => archive.reading(one)))
    }

    found
  })
}

fn add_links(edit found: List<Link>, name: Reading, rivals: [Reading]) {
  outline = Link.outline(key_of(name, with_exposures: false) else return)

  // The names of one group mostly have the same outline.
  if found.first() != outline { found.push(outline) }
  if rivals.is_empty() { return }
  if key_of(name, with_exposures: true) is some(key) { found.push(:same_numbers(key)) }
  for rival in rivals {
    if key_beside(name, rival) is some(key) { found.push(:same_numbers(key)) }
  }
}

// Returns all that tells this take from others, or none if the rule doesn't apply.
fn key_of(name: Reading, with_exposures: Bool) -> List<u8>? {
  var key = List<u8>(), is_open = false
  key.reserve(name.text.size + 4 * (name.roles.size + 1))
  joining.write_key(edit key, name, with_exposures, (edit out, index, text) => {
    // The line feeds keep a * or a digit in the text from passing for one of the numbers.
    out.push('\n')
    if is_open {
      out.extend(kept_start(name, index, text))
      out.push('*')
      out.extend(kept_end(name, index, text))
    } else {
      out.extend(text)
      is_open = opens_pass_name(name, index, text)
    }

    out.push('\n')
  })

  if is_open { key } else { none }
}

// A pass's name can follow a number that one of these marks, or that an exposure word does.
const opening_words: List<Text> = ["sh", "shot", "t", "tk", "take"]
const opening_codes: List<u64> = opening_words.map(word => names.code_of(word))

// Whether the name of the pass can come after the number at `index`, which follows `text`.
fn opens_pass_name(name: Reading, index: Size, text: [u8]) -> Bool {
  if name.roles.get(index) is none | some(:frame) { return false }
  (rest, word) = names.cut_last_word(text)
  follows_digit = if rest.last() is some(byte) { byte.is_digit() } else { index > 0 }
  not follows_digit and (name.marks[index] is :exposure or opening_codes.has(names.code_of(word)))
}

// Returns the letters at the start of a text, if they touch a number that tells takes apart.
fn kept_start(name: Reading, index: Size, text: [u8]) -> [u8] {
  from text

  if name.roles[index - 1] is not :other { return [] }
  text[..text.find_where(byte => not is_word_byte(byte)) else text.size]
}

// Returns the word at the end of a text, if it's a shot or take word that marks a number, or if it
// touches a number that tells takes apart.
fn kept_end(name: Reading, index: Size, text: [u8]) -> [u8] {
  from text

  role = name.roles.get(index) else return []
  touching = text[text.find_last_where(byte => not is_word_byte(byte)).map(at => at + 1) else 0..]
  if role is :other and not touching.is_empty() { return touching }
  if not name.marks[index].is_shot_or_take { return [] }

  // In the name of a pass, the letters of any alphabet make one word, as in 影s.
  (rest, word) = names.cut_last_word(text)
  if rest.last() is some(byte) and is_word_byte(byte) { [] } else { word }
}

// A number may be the exposure in one pass and not in another, as in light_4k and matte_4k. Names
// that may be passes with the same numbers, but that aren't all read alike, are *rivals*.

// Returns a list for each of the archive's stems. If it has rivals among these, the list has one of
// them for each way that they're read. Otherwise it's empty.
fn rivals_among(archive: Archive, stems: [Size]) -> List<List<Size>> {
  with_same_numbers = spread.grouped(stems.size, (at, edit key) => {
    if loosest_key(archive.reading(stems[at])) is some(found) { key.extend(found) }
  })

  var rivals = List<List<Size>>.filled(archive.stems.size, [])
  for places in with_same_numbers {
    var ways = List<Size>()
    for at in places {
      name = archive.reading(stems[at])
      if not ways.any(way => are_read_alike(archive.reading(way), name)) { ways.push(stems[at]) }
    }

    if ways.size == 1 { continue }
    for at in places { rivals[stems[at]] = ways }
  }

  rivals
}

// To save time, this leaves out a stem if all those that have as many numbers are read alike.
fn possible_rivals(archive: Archive, stems: [Size]) -> List<Size> {
  var first_with_count = Map<Size, Size>(), mixed_counts = Set<Size>()
  for stem in stems {
    name = archive.reading(stem)
    first = first_with_count.get_or_insert(name.roles.size, stem)
    if not are_read_alike(archive.reading(first), name) { mixed_counts.add(name.roles.size) }
  }

  stems.filter(stem => mixed_counts.has(archive.numbers_of(stem).roles.size))
}

fn are_read_alike(one: Reading, other: Reading) -> Bool {
  if one.roles != other.roles { return false }
  for index, mark in one.marks {
    if not mark.agrees_with(other.marks[index]) { return false }
  }

  true
}

// Returns a key that's the same for names that have the same numbers, and would be passes of one
// take if all of those were exposures.
fn loosest_key(name: Reading) -> List<u8>? {
  marks = name.marks.map(mark => mark.by_word())
  roles = name.roles.map(role => if role is :frame { role } else { Role.exposure })
  key_of(Reading { text: name.text, marks, roles }, with_exposures: true)
}

// Returns the key that a name has if only the exposures that it shares with `rival` count. It ends
// with those roles, so that a third name can't decide whether two others match.
fn key_beside(name: Reading, rival: Reading) -> List<u8>? {
  marks = List.filled_by(name.marks.size, index => name.marks[index].beside(rival.marks[index]))
  roles = List.filled_by(name.roles.size, index => {
    if name.roles[index] == rival.roles[index] { name.roles[index] } else { Role.other }
  })

  key = try key_of(Reading { text: name.text, marks, roles }, with_exposures: true)
  key + roles.map(role => u8(Int(role)))
}
