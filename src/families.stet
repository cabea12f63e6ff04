// Decides what each number of a name means, once the frame is known. A *family* is the names that
// differ only in their numbers and their extension, and it gets one answer.
import ./hints { Hints }
import ./inference { ExposurePosition }
import ./marking { Mark }
import ./names
import ./notation { Sequence }
import ./runs { Frame, Run, Width, value_of }
import ./spread

// Neighbors in the inventory that differ only in their extension, from `first` up to `end`. `text`
// is their name without it, and with 0 for the frame.
pub data Stem { first: Size, end: Size, text: List<u8>, has_picture: Bool }

pub fn Stem.extension_of(self, sequence: Sequence) -> [u8] {
  from sequence

  sequence.after[@text.size - sequence.before.size - 1..]
}

pub fn stems_of(sequences: [Sequence], hints: Hints) -> List<Stem> {
  var spans = List<(Size, Size)>()
  for index, sequence in sequences {
    if edit spans.last() is some(span) and have_one_stem(sequences[span.0], sequence, hints) {
      span.1 = index + 1
    } else {
      spans.push((index, index + 1))
    }
  }

  spread.map(spans, ((first, end)) => {
    text = concat([sequences[first].before, "0", hints.cut(sequences[first].after).stem])
    has_picture = sequences[first..end].any(one => names.is_picture(one.after))
    Stem { first, end, text, has_picture }
  })
}

fn have_one_stem(a: Sequence, b: Sequence, hints: Hints) -> Bool {
  a.before == b.before and hints.cut(a.after).stem == hints.cut(b.after).stem
}

// `members` says which of all the stems are in the family.
pub data Family { sequences: [Sequence], stems: [Stem], members: [Size] }

// Returns the members of each family.
pub fn members_of_each(sequences: [Sequence], stems: [Stem]) -> List<List<Size>> {
  spread.grouped(stems.size, (stem, edit key) => {
    // The inventory may have given a.raw.exr and a.raw.exr.xmp different frames.
    frame_start = sequences[stems[stem].first].before.size
    names.write_template(edit key, stems[stem].text[..frame_start])
    key.push('\n')
    names.write_template(edit key, stems[stem].text[frame_start..])
  })
}

// What one of a name's numbers counts.
pub type Role = frame | exposure | other

// The mark and the role of each of a family's numbers.
pub data Numbers { marks: List<Mark>, roles: List<Role>, frame_is_shot: Bool }

// Returns none if the only number that could be a frame is an exposure.
pub fn Family.numbers(self, hints: Hints) -> Numbers? {
  frame = names.number_count(@before_frame())
  marks = marking.marks_of(@first().text, frame, () => @fewest_digits(frame))
  if marks[frame] is :exposure and @frame_is_exposure(hints) { return none }

  Numbers {
    roles: roles_of(@values(marks.size), marks, frame, hints.exposure),
    frame_is_shot: marks[frame].is_shot_or_take and @frame_is_shot(hints),
    marks,
  }
}

fn Family.first(self) -> read Stem { @stems[@members[0]] }

fn Family.before_frame(self) -> [u8] { @sequences[@first().first].before }

// Returns the frames of all the family's names.
fn Family.runs(self) -> List<Run> {
  var all = List<Run>()
  for member in @members {
    Stem { first, end, .. } = @stems[member]
    for sequence in @sequences[first..end] { all.extend(sequence.runs) }
  }

  all
}

// Returns the length of each number's shortest spelling.
fn Family.fewest_digits(self, frame: Size) -> List<Width> {
  var fewest = List<Width>.filled(names.number_count(@first().text), runs.max_digits)
  for member in @members {
    names.each_number(@stems[member].text, (number, start, end) => {
      if number != frame { fewest[number] = min(fewest[number], end - start) }
    })
  }

  // A stem hasn't the frame's own digits.
  for run in @runs() {
    fewest[frame] = min(fewest[frame], max(run.width, runs.digit_count(run.first)))
  }

  fewest
}

// Passes are numbered from 0 or 1, so even if some are lost, the lowest number is below this.
const first_pass_limit = 10

// Whether a frame that follows an exposure word is really an exposure, as in `pose7/light1.jpg`.
// But light may also be the name of a pass, so it's a frame after all if the user says so, or if it
// varies as one does.
fn Family.frame_is_exposure(self, hints: Hints) -> Bool {
  if hints.frame is not none or hints.exposure is not none { return false }
  if hints.is_pass(names.cut_last_word(@before_frame()).1) { return false }

  all = @runs()
  all.all(run => run.width <= 2 and run.last < 100 and run.first < first_pass_limit)
    and not varies_as_a_frame(@before_frame(), all)
}

// Whether a frame that follows a shot or take word is really a shot, as in `boards/sh010.jpg`, or
// the like, as in `sh010_v005.psd`. After any word but sh, a long one isn't, as in `shot0001.jpg`.
fn Family.frame_is_shot(self, hints: Hints) -> Bool {
  word = names.cut_last_word(@before_frame()).1
  if hints.frame is not none or hints.is_pass(word) { return false }

  all = @runs()
  (word.equals_no_case_ascii("sh") or all.all(run => run.width <= 3 and run.last < 1000))
    and not varies_as_a_frame(@before_frame(), all)
}

// Whether the number that follows `before` is set apart, and has many values.
fn varies_as_a_frame(before: [u8], all: [Run]) -> Bool {
  if not names.ends_with_separator(before) { return false }
  var values = Set<Int>()
  for run in all {
    for value in run.first..=run.last {
      values.add(value)
      if values.size == inference.many { return true }
    }
  }

  false
}

// The values of each stem's numbers.
type Values = [List<Frame>]

fn Family.values(self, number_count: Size) -> List<List<Frame>> {
  spread.map(@members, member => {
    text = @stems[member].text
    var values = List<Frame>.filled(number_count, 0)
    names.each_number(text, (number, start, end) => { values[number] = value_of(text[start..end]) })
    values
  })
}

// Returns which number tells the passes of a family apart. Without a word to go by, it's better to
// mistake a take for a pass than the other way around, since that can't split a pose.
fn likeliest_exposure(rows: Values, marks: [Mark], frame: Size) -> Size? {
  var guess: Size? = none
  for number, mark in reverse marks {
    if number == frame or mark.is_shot_or_take { continue }
    if rows.all(values => values[number] >= first_pass_limit) { continue }
    if mark is :exposure { return number }
    if guess is none and varies(rows, number) { guess = number }
  }

  guess
}

fn varies(rows: Values, number: Size) -> Bool {
  rows.any(values => values[number] != rows[0][number])
}

// Whether the number always has the same value as one of the exposures.
fn repeats_exposure(rows: Values, number: Size, is_exposure: [Bool]) -> Bool {
  for other in 0..is_exposure.size {
    if is_exposure[other] and rows.all(values => values[number] == values[other]) { return true }
  }

  false
}

// Returns what each number of a family counts.
fn roles_of(rows: Values, marks: [Mark], frame: Size, chosen: ExposurePosition?) -> List<Role> {
  picked = match chosen {
    some(position) => if 1 <= position <= marks.size { marks.size - position } else { none }
    none => likeliest_exposure(rows, marks, frame)
  }

  is_exposure = List.filled_by(marks.size, number => {
    number == picked or (marks[number] is :exposure and chosen is none)
  })

  List.filled_by(marks.size, number => {
    if number == frame { return Role.frame }
    if is_exposure[number] { return Role.exposure }

    // A pass's folder often repeats one of its numbers.
    is_repeat = not marks[number].is_shot_or_take
      and varies(rows, number)
      and repeats_exposure(rows, number, is_exposure)
    if is_repeat { Role.exposure } else { Role.other }
  })
}
