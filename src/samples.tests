// Generated listings. Random bytes seldom look alike, so these are made of a few kinds of part.
import ./hints { Hints }
import ./inventory { Inventory }
import ./listing
import ./notation { Line, Sequence }
import ./printer { Form, Printer }
import ./runs { Run, digit_count }
import ./takes { Take }

// Each # is a number. The long ones put numbers on both sides of a 64-byte block's edge.
pub table Layout | text: Str {
  marked         | "sh#_t#_X#_#.jpg"
  raw            | "sh#_t#_X#_#.cr2"
  sidecar        | "sh#_t#_X#_#.cr2.xmp"
  named_pass     | "sh#_t#_X#_matte_#.jpg"
  exposure_last  | "f#_light_#.png"
  unmarked       | "#_#_#.tif"
  in_folders     | "take#/#/#.jpg"
  one_number     | "#"
  awkward        | "-a [#]\\'\t#.jpg"
  folder_only    | "a#/notes.mp4"
  across_blocks  | "a_very_long_folder_name_that_nearly_fills_one_whole_block/ab#_#.jpg"
  three_blocks   | "a#_very_long_folder_name_that_nearly_fills_one_whole_block/and_another_that_takes_it_into_a_third_block_of_64_bytes/abcde_#.jpg"
  long_digits    | "12345678901234567#_#.jpg"
}

pub type Small = Int where 0 <= it <= 12
pub type Padding = Int where 1 <= it <= 3
pub type Digits = Int where 1 <= it <= 4

// Names in which one number counts up from `first`, and the others are `others` in turn.
pub data Burst {
  layout: Layout,
  others: (Small, Small, Small),
  counter: Small,
  first: Small,
  more: Small,
  padding: Padding,
}

pub fn Burst.names(self) -> List<List<u8>> {
  parts = @layout.text.split('#').list()
  counter = parts.size - 2 - @counter % (parts.size - 1)
  others = [@others.0, @others.1, @others.2, @others.0]
  List.filled_by(@more + 1, step => {
    var name = copy parts[0].bytes
    for index, part in parts[1..] {
      number = if index == counter { @first + step } else { others[index] }
      name.extend(number.zero_pad(@padding))
      name.extend(part)
    }

    name
  })
}

pub fn names_of(bursts: [Burst]) -> List<List<u8>> { bursts.flat_map(burst => burst.names()) }

// Which of n pieces comes next in an odd name. Each test picks the pieces that its rule looks at.
pub type Piece<n> = Int where 0 <= it < n

pub fn spelled<n>(pieces: [Str; n], drawn: [Piece<n>]) -> Text {
  drawn.map(piece => pieces[piece]).join("")
}

// Pictures whose names are a few of the pieces that the rules for names look at, around a number.
pub data OddPictures {
  before: List<Piece<14>>,
  after: List<Piece<14>>,
  frames: List<(Small, Padding)>,
}

pub fn odd_names(drawn: [OddPictures]) -> List<List<u8>> {
  pieces = [
    "0", "1", "_", ".", "/", "X", "sh", "key", "*", "'", ".cr2", ".xmp", "123456789", "12345678",
  ]
  drawn.flat_map(one => {
    before = spelled(pieces, one.before.first_items(4))
    after = spelled(pieces, one.after.first_items(2))
    one.frames.map(((frame, padding)) => concat([before, frame.zero_pad(padding), after, ".jpg"]))
  })
}

pub fn one_to(last: Size) -> List<Int> { List.filled_by(last, index => index + 1) }

pub fn padded(numbers: [Int], width: Size) -> List<Text> { numbers.map(one => one.zero_pad(width)) }

// Returns a name for each pair of values, which go in place of A and B.
pub fn grid(pattern: Str, first: [Text], second: [Text]) -> List<List<u8>> {
  first.flat_map(a => second.map(b => pattern.replace("A", a).replace("B", b).into_bytes()))
}

pub fn listing_of(names: [List<u8>]) -> List<u8> { names.flat_map(name => concat([name, "\n"])) }

pub fn inventory_of(names: [List<u8>]) -> Inventory {
  var scanner = listing.Scanner.new()
  scanner.add(listing_of(names))
  inventory.of([scanner.finish()], none)
}

pub fn takes_in(listed: [List<u8>], hints: Hints = Hints {}) -> List<Take> {
  takes.of(inventory_of(listed), hints).takes
}

// Counts a frame at a time, so that it can check the program's own count.
pub fn pose_count(one: Take) -> Size {
  all = one.sequences.flat_map(sequence => sequence.runs)
  Set.of(all.flat_map(run => List.filled_by(run.size(), step => run.first + step))).size
}

// Returns the names that expand prints for a line.
pub fn expansion_of(line: Line) -> List<List<u8>> {
  var printer = Printer.new(), form = Form.new(), out = List<u8>()
  line.print(edit printer, edit form, piece => out.extend(piece))
  printer.flush(piece => out.extend(piece))
  out.split_inclusive('\n').map(name => copy (name.strip_suffix("\n") else panic("a line ends")))
}

// Returns the sequence on a line, with a run for each frame of a range that has a step.
pub fn sequence_on(line: [u8]) -> Sequence {
  :sequence(folded) = notation.parse(line) else panic("the line has frames")
  var found = List<Run>()
  for range in folded.ranges {
    if range.step == 1 {
      found.push(Run { first: range.first, last: range.last, width: range.width })
      continue
    }

    for frame in range.first..=range.last by range.step {
      found.push(Run { first: frame, last: frame, width: max(range.width, digit_count(frame)) })
    }
  }

  Sequence { before: folded.before, after: folded.after, runs: found }
}

// Splits a text into names at its spaces and line breaks.
pub fn names_in(text: Str) -> List<List<u8>> { text.words().map(word => copy word.bytes) }

// T is the take, N the pass's name and F the frame. P counts a take's exposures, and E those that
// share a name.
pub table PassNaming | text: Str {
  name_only          | "sh010_tTN_F.jpg"
  number_and_name    | "fox_T0_XPN_F.jpg"
  name_and_number    | "shTN_light_P_F.jpg"
  unmarked_number    | "tTN_E_F.jpg"
  folders            | "shT/rawN/foxN_shT_F.cr2"
  after_the_frame    | "take T_FN.jpg"
  mark_after_frame   | "T/F_XPN.jpg"
  take_after_name    | "sh010N_take_T_F.jpg"
}

pub table PassName | text: Str {
  unnamed          | ""
  beauty           | "_beauty"
  matte            | "-matte"
  green_screen     | "_green_screen"
}

pub type TakeNumber = Int where 1 <= it <= 2

// One or two exposures of a take, which share a name.
pub data NamedPass {
  take_number: TakeNumber,
  name: PassName,
  frames: List<Small>,
  second_exposure_frames: List<Small>,
}

// `pattern` is the file's name, with F for its frame.
pub data NamedPhoto { take_number: TakeNumber, frame: Int, pattern: Text }

pub fn NamedPhoto.name_at(self, frame: Int) -> List<u8> {
  @pattern.replace("F", frame.zero_pad(4)).into_bytes()
}

pub fn photos_of(passes: [NamedPass], naming: PassNaming) -> List<NamedPhoto> {
  var photos = List<NamedPhoto>()
  for pass in passes {
    // A take with one pose joins nothing, so each name gets two at least.
    first = pass.frames.first() else 0
    exposures = pass.frames.map(frame => (1, Int(frame)))
      + [(1, first), (1, first + 2)]
      + pass.second_exposure_frames.map(frame => (2, Int(frame)))
    for (exposure, frame) in exposures {
      pattern = naming.text
        .replace("T", "{pass.take_number}")
        .replace("N", pass.name.text)
        .replace("P", "{Int(pass.name) * 2 + exposure}")
        .replace("E", "{exposure}")
      photos.push(NamedPhoto { take_number: pass.take_number, frame, pattern })
    }
  }

  photos
}

const readme: [u8] = embed "../README.md"

// The extensions that README.md lists, which are its only indented lines that begin with a dot.
pub fn promised_kinds() -> List<Text> {
  lines = readme.utf8_lossy().lines().filter(line => line.starts_with("    ."))
  lines.flat_map(line => line.words().map(word => copy word))
}

pub type Gap = Int where 0 <= it <= 3
pub type Step = Int where 1 <= it <= 3

// One part of a line's frames, which begins `gap` after the earliest place that it could.
pub data ListedPart { gap: Gap, length: Small, step: Step }

// The frames of a line of a shot list.
pub data Listed { first: ListedPart, others: List<ListedPart> }

// Returns the first `count` frames of the parts as a list would spell them, and then one by one.
// If there are too few, the last part goes on.
pub fn Listed.cut_to(self, count: Size) -> (Text, List<Int>) {
  parts = [@first] + @others.first_items(3).list()
  var texts = List<Text>(), frames = List<Int>(), next = 0
  for at, part in parts {
    if frames.size == count { break }
    first = next + part.gap
    room = (count - frames.size) * part.step - 1
    limit = first + if at == parts.size - 1 { room } else { min(part.length, room) }
    texts.push("{first}-{limit}x{part.step}")
    for frame in first..=limit by part.step { frames.push(frame) }
    next = limit + 1
  }

  (texts.join(","), frames)
}
