// Spells the name of a take, with a * for whatever differs between its passes.
import ./archive { Archive, Group }
import ./families { Role }
import ./hints { Hints }
import ./names { Parts, is_word_byte }

// A name without its extension, and the role of each of its numbers.
pub data Name { parts: Parts, roles: [Role] }

// Returns the text before the frame of a group's take, and the text after it.
pub fn of(archive: Archive, group: Group, hints: Hints) -> (List<u8>, List<u8>) {
  first = name_of(archive, group.stems[0])
  (before, after) = if group.is_joined {
    // A * goes in place of the words that differ, unless the user has said which those are.
    (common, roles) = in_common(group.stems.map(stem => name_of(archive, stem)))
    texts = if hints.pass_words.is_empty() {
      common.map(text => text[..])
    } else {
      first.parts.texts
    }

    outline(Parts { texts, numbers: first.parts.numbers }, roles, hints)
  } else {
    outline(first.parts, first.roles, hints)
  }

  (before, after + shared_extension(archive, group))
}

fn name_of(archive: Archive, stem: Size) -> Name {
  Name { parts: names.parts_of(archive.stems[stem].text), roles: archive.numbers_of(stem).roles }
}

// Returns the text on each side of the frame, with * in place of each exposure.
fn outline(parts: Parts, roles: [Role], hints: Hints) -> (List<u8>, List<u8>) {
  var before = List<u8>(), text = List<u8>()
  for index, number in parts.numbers {
    hints.write_without_passes(edit text, parts.texts[index])
    match roles[index] {
      :frame => before = text.take()
      :exposure => text.push('*')
      :other => text.extend(number)
    }
  }

  hints.write_without_passes(edit text, parts.texts[parts.numbers.size])
  (before, text)
}

fn shared_extension(archive: Archive, group: Group) -> [u8] {
  first = archive.stems[group.stems[0]].extension_of(archive.sequences_of(group.stems[0])[0])
  is_shared = group.stems.all(stem => {
    archive.sequences_of(stem).all(one => archive.stems[stem].extension_of(one) == first)
  })

  if is_shared { first } else { ".*" }
}

// Returns the texts of a take's names, with * for the words that differ, and their numbers' roles.
pub fn in_common(all: [Name]) -> (List<List<u8>>, List<Role>) {
  first = all[0]

  // A name may have a * of its own where the others have their exposure, and so a number fewer.
  alike = all.filter(name => name.roles.size == first.roles.size)
  texts = List.filled_by(first.parts.texts.size, index => {
    starred(alike.map(name => name.parts.texts[index]))
  })

  roles = List.filled_by(first.roles.size, index => {
    is_exposure = alike.any(name => name.roles[index] is :exposure)
    if first.roles[index] is :other and is_exposure { Role.exposure } else { first.roles[index] }
  })

  (texts, roles)
}

// A text's words, and what's between them.
type Pieces = [[u8]]

// Keeps the words and slashes that all the texts have, and puts a * where they differ between them.
fn starred(texts: [[u8]]) -> List<u8> {
  all = texts.map(text => text.chunks_by(is_word_byte))
  ending = shared_ends(all.map(pieces => pieces[..])).1
  var rests = all.map(pieces => pieces[..pieces.size - ending.size]), out = List<u8>()
  for piece in all[0][..rests[0].size] {
    is_landmark = is_word_byte(piece[0]) or piece.has('/')
    if not is_landmark or not rests.all(rest => rest.has(piece)) { continue }
    cuts = rests.map(rest => rest.find(piece) else panic("each text has the piece"))
    write_difference(edit out, List.filled_by(rests.size, index => rests[index][..cuts[index]]))
    out.extend(piece)
    for index, cut in cuts { rests[index] = rests[index][cut + 1..] }
  }

  write_difference(edit out, rests)
  for piece in ending { out.extend(piece) }
  out
}

// Returns what all the texts start with, and what the rest of them all end with.
fn shared_ends(all: [Pieces]) -> (Pieces, Pieces) {
  var start = all[0]
  for pieces in all { start = start.common_prefix(pieces) }
  var end = all[0][start.size..]
  for pieces in all { end = end.common_suffix(pieces[start.size..]) }
  (start, end)
}

fn write_difference(edit out: List<u8>, all: [Pieces]) {
  (start, end) = shared_ends(all)
  for piece in start { out.extend(piece) }
  if all.any(pieces => pieces.size > start.size) { out.push('*') }
  for piece in end { out.extend(piece) }
}
