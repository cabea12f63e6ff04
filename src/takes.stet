// Gathers the sequences that show the same poses under different lighting.
import ./inventory { Inventory }
import ./names { Parts, value_of, without_padding }
import ./notation { Sequence }

// Which number is the exposure, counting back from the extension. With 0, none is.
pub type ExposurePosition = Int where it >= 0

// What the user has said about the names.
pub data Hints { exposure: ExposurePosition? = none, pass_words: List<Text> = [] }

// Sequences whose names differ only in exposure, extension and padding. At least one of them holds
// pictures. `before` and `after` are the text around the frame, with * for what differs.
pub data Take { before: List<u8>, after: List<u8>, sequences: List<Sequence> }

// `other_file_count` is how many files are in no take.
pub data Takes { takes: List<Take>, other_file_count: Size }

// Passes are numbered from 0 or 1, so even if some are lost, the lowest number is below this.
const first_pass_limit = 10

// Returns which number tells the passes of a family apart. Without a word to go by, it's better to
// mistake a take for a pass than the other way around, since that can't split a pose.
fn pass_counter(family: [Parts], frame: Size) -> Size? {
  var guess: Size? = none
  for number in reverse 0..family[0].numbers.size {
    if number == frame { continue }
    if family.all(parts => value_of(parts.numbers[number]) >= first_pass_limit) { continue }
    match names.mark_after(family[0].texts[number]) {
      :exposure => return number
      :unmarked => if guess is none and varies(family, number) { guess = number }
      :scene => {}
    }
  }

  guess
}

fn varies(family: [Parts], number: Size) -> Bool {
  family.any(parts => value_of(parts.numbers[number]) != value_of(family[0].numbers[number]))
}

// Returns, for each number of a family, whether it's an exposure.
fn exposures(family: [Parts], frame: Size, chosen: ExposurePosition?) -> List<Bool> {
  count = family[0].numbers.size
  counter = match chosen {
    some(position) => if 1 <= position <= count { count - position } else { none }
    none => pass_counter(family, frame)
  }

  List.filled_by(count, number => {
    mark = names.mark_after(family[0].texts[number])
    if number == frame { return false }
    if number == counter or (mark is :exposure and chosen is none) { return true }

    // A pass's folder often repeats its number.
    mark is not :scene
      and counter is some(known)
      and varies(family, number)
      and family.all(parts => value_of(parts.numbers[number]) == value_of(parts.numbers[known]))
  })
}

fn write_without_passes(edit out: List<u8>, text: [u8], pass_words: [Text]) {
  for word in text.chunks_by(byte => byte.is_letter() or byte >= 0x80) {
    is_pass = pass_words.any(known => word.equals_no_case_ascii(known))
    if is_pass { out.push('*') } else { out.extend(word) }
  }
}

// Returns the text on each side of the frame, with * in place of each exposure.
fn outline(
  parts: Parts,
  frame: Size,
  is_exposure: [Bool],
  pass_words: [Text],
) -> (List<u8>, List<u8>) {
  var before = List<u8>(), text = List<u8>()
  for index, number in parts.numbers {
    write_without_passes(edit text, parts.texts[index], pass_words)
    if index == frame {
      before = text.take()
    } else if is_exposure[index] {
      text.push('*')
    } else {
      text.extend(number)
    }
  }

  write_without_passes(edit text, parts.texts[parts.numbers.size], pass_words)
  (before, text)
}

// In `pose7/light1.jpg` the only number that could be a frame is a pass.
fn counts_passes(sequence: Sequence) -> Bool {
  names.mark_after(sequence.before) is :exposure
    and sequence.runs.all(run => run.width <= 2 and run.last < 100 and run.first < first_pass_limit)
}

// Returns each sequence's outline, or none if its family's numbers aren't frames.
fn outlines(sequences: [Sequence], hints: Hints) -> List<(List<u8>, List<u8>)?> {
  stems = sequences.map(one => concat([one.before, "0", names.cut_extension(one.after).0]))
  var families = Map<List<u8>, List<Size>>()
  for index, stem in stems {
    families.get_or_insert(names.template_of(stem), []).push(index)
  }

  var found = List<(List<u8>, List<u8>)?>.filled(sequences.size, none)
  for _, members in families {
    if members.all(member => counts_passes(sequences[member])) { continue }
    family = members.map(member => names.parts_of(stems[member]))
    frame = names.parts_of(sequences[members[0]].before).numbers.size
    is_exposure = exposures(family, frame, hints.exposure)
    for index, member in members {
      found[member] = outline(family[index], frame, is_exposure, hints.pass_words)
    }
  }

  found
}

pub fn of(take found: Inventory, hints: Hints) -> Takes {
  var by_outline = Map<(List<u8>, List<u8>), Take>(), other_file_count = found.loose.size
  outlined = outlines(found.sequences, hints)
  for index, sequence in take found.sequences {
    (before, after) = outlined[index] else {
      other_file_count += sequence.file_count()
      continue
    }

    key = (without_padding(before), without_padding(after))
    edit one = by_outline.get_or_insert_by(key, () => Take { before, after, sequences: [] })
    one.sequences.push(sequence)
  }

  var takes = List<Take>()
  for (_, one) in take by_outline.into_list() {
    if one.sequences.any(sequence => names.is_picture(sequence.after)) {
      after = one.after + shared_extension(one.sequences)
      takes.push(Take { before: take one.before, after, sequences: take one.sequences })
    } else {
      other_file_count += one.sequences.sum(sequence => sequence.file_count())
    }
  }

  Takes { takes, other_file_count }
}

fn shared_extension(sequences: [Sequence]) -> [u8] {
  first = names.cut_extension(sequences[0].after).1
  if sequences.all(one => names.cut_extension(one.after).1 == first) { first } else { ".*" }
}
