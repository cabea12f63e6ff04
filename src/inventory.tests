import random
import ./listing { Scanner }
import ./samples {
  Burst, Piece, expansion_of, grid, inventory_of, listing_of, names_in, names_of, one_to, padded,
  spelled,
}

fn printed(listed: [List<u8>]) -> List<u8> {
  var out = List<u8>()
  inventory_of(listed).write(line => out.extend(line))
  out
}

fn folded(listed: Str) -> Text { printed(names_in(listed)).into_text_lossy() }

expect folded("a03.png a01.png notes a02.png a05.png a02.png notes") == "a[01-03,05].png\nnotes\n"
expect folded("a8 a9 a10 b098 b099 b100 b999 b1000") == "a[8-10]\nb[098-100,999-1000]\n"
expect folded("1 01 2 02 003 4 0 00") == "[0-2,00-02,003,4]\n"
expect folded("a1 a3 a05 a7 a9 a11 a13") == "a[1,3,05,7-13x2]\n"
expect folded("1_X1.jpg 1_X2.jpg 2_X1.jpg 2_X2.jpg") == "[1-2]_X1.jpg\n[1-2]_X2.jpg\n"
expect folded("1/a 2/a 3/a [1]") == "\\[[1]\\]\n1/a\n2/a\n3/a\n"

expect folded("999999999999999998 999999999999999999 1000000000000000000")
  == "[999999999999999998-999999999999999999]\n1000000000000000000\n"

fn expect_round_trip(listed: [List<u8>]) {
  var back = List<List<u8>>()
  for line in printed(listed).split('\n') {
    if line.is_empty() { continue }
    back.append(expansion_of(notation.parse(line)))
  }

  expect back.sorted() == Set.of(listed).keys().sorted()
}

test "expanding the ranges gives back the names" (bursts: List<Burst>) {
  expect_round_trip(names_of(bursts))
}

test "expanding the ranges gives back names of any bytes" (listed: List<List<u8>>) {
  expect_round_trip(listed.filter(name => not name.is_empty() and not name.has('\n')))
}

test "the order of the listing doesn't matter" (bursts: List<Burst>, seed: u32) {
  var listed = names_of(bursts), rng = random.new(seed)
  expected = printed(listed)
  rng.shuffle(edit listed)
  expect printed(listed) == expected
}

test "the grouping doesn't depend on which number the scanner counts by" (
  bursts: List<Burst>,
  position: samples.Padding,
) {
  ragged = List.filled_by(90, at => "sh{at / 3 * 2}_{at % 3}.jpg".into_bytes())
  listed = names_of(bursts) + ragged
  var scanner = Scanner.new(position)
  scanner.add(listing_of(listed))
  expect of([scanner.finish()], none) == inventory_of(listed)
}

// The plain version follows README.md a name at a time, and calls nothing of the program's.

// `tokens` are the spans of digits and of other bytes before the extension.
data PlainName { tokens: List<List<u8>>, extension: List<u8> }

fn plain_name(name: [u8]) -> PlainName {
  (stem, tail) = name.cut_last('.')
  if tail is some(end)
      and end.count(c => c.is_letter()) > 0
      and end.count(c => c.is_letter() or c.is_digit()) == end.size {
    (inner, picture) = stem.cut_last('.')
    if picture is some(kind) and is_picture_kind(kind) {
      return PlainName { tokens: plain_tokens(inner), extension: name[inner.size..] }
    }

    return PlainName { tokens: plain_tokens(stem), extension: concat([".", end]) }
  }

  PlainName { tokens: plain_tokens(name), extension: [] }
}

// Of the kinds of picture, only .cr2 is generated before another extension.
fn is_picture_kind(kind: [u8]) -> Bool {
  kind.strip_prefix("cr") is some(rest) and plain_tokens(rest) is [token] and is_number(token)
}

fn plain_tokens(text: [u8]) -> List<List<u8>> {
  text.chunks_by(c => c.is_digit()).map(token => copy token)
}

fn is_number(token: [u8]) -> Bool { token[0].is_digit() and token.size <= 18 }

// Whether a word marks the number, unless that's set apart and `is_like_a_frame`.
fn plain_is_spoken_for(before: [u8], is_like_a_frame: Bool) -> Bool {
  has_gap = before.size > 0 and "_-. ".bytes.has(before[before.size - 1])
  word = before[..before.size - Int(has_gap)].split_where(c => not c.is_letter()).last() else []
  known =
    "s sc scene seq sq sh shot t tk take v ver version ep cam x e ex exp exposure l light pass"
  known.words().any(one => one.bytes == word.lower_ascii()) and not (has_gap and is_like_a_frame)
}

// Returns which token is the frame.
fn plain_frame(family: [PlainName]) -> Int? {
  tokens = family[0].tokens

  // Each number of the file's own name has its place, the text before it, and its values.
  numbers = List
    .filled_by(tokens.size, at => at)
    .filter(at => is_number(tokens[at]) and not tokens[at..].any(later => later.has('/')))
    .map(
      at => (at, tokens[..at].last_items(1).flatten(), Set.of(family.map(name => name.tokens[at])))
    )
  has_long_number = numbers.any(((_, before, values)) => {
    not plain_is_spoken_for(before, false) and values.count(value => value.size is 4 | 5) >= 10
  })

  var best: (Bool, Int, Int)? = none
  for (at, before, values) in numbers {
    variety = min(values.size, 10)
    stays_last = has_long_number and values.all(value => value.size <= 2)
    rank = (not plain_is_spoken_for(before, variety == 10 and not stays_last), variety, at)
    if rank >= (best else rank) { best = rank }
  }

  best.map(rank => rank.2)
}

// The spellings of the frames that come between two texts, and the names with no frame.
data Groups { frames: Map<(List<u8>, List<u8>), Set<List<u8>>>, loose: Set<List<u8>> }

fn plain_groups(listed: [List<u8>]) -> Groups {
  var groups = Groups { frames: Map(), loose: Set() }
  families = listed
    .map(name => plain_name(name))
    .group_by(name => name.tokens.flat_map(token => if is_number(token) { ['\n'] } else { token }))
  for _, family in families {
    frame = plain_frame(family)
    for name in family {
      if frame is some(at) {
        around = (name.tokens[..at].flatten(), name.tokens[at + 1..].flatten() + name.extension)
        groups.frames.get_or_insert(around, Set()).add(name.tokens[at])
      } else {
        groups.loose.add(name.tokens.flatten() + name.extension)
      }
    }
  }

  groups
}

fn expect_plain_grouping(listed: [List<u8>]) {
  found = inventory_of(listed)
  var groups = Groups { frames: Map(), loose: Set.of(found.loose) }
  for sequence in found.sequences {
    var spellings = Set<List<u8>>()
    for run in sequence.runs {
      for frame in run.first..=run.last { spellings.add(frame.zero_pad(run.width).into_bytes()) }
    }

    expect groups.frames.put((sequence.before, sequence.after), spellings) is none
  }

  expect groups == plain_groups(listed)
  expect found.sequences.is_sorted_by(sequence => (sequence.before[..], sequence.after[..]))
  expect found.loose == groups.loose.keys().sorted()
}

test "the grouping matches a plain version's" (bursts: List<Burst>) {
  expect_plain_grouping(names_of(bursts))
}

// Nine to twelve values, which may begin just before they gain a digit.
data Values {
  count: Int where 9 <= it <= 12,
  power: Int where 0 <= it <= 5,
  width: Int where 1 <= it <= 6,
}

fn Values.spelled(self) -> List<Text> {
  List.filled_by(@count, at => (max(10.pow(@power) - 2, 0) + at).zero_pad(@width))
}

type LightCount = Int where 1 <= it <= 99
type LongWidth = Int where 4 <= it <= 5
type ShortWidth = Int where 1 <= it <= 2

test "ten frames of four or five digits stay frames, however many lights or takes they have" (
  count: LightCount,
  widths: (LongWidth, ShortWidth),
  first: u8,
) {
  frames = List.filled_by(10, at => (first + 3 * at).zero_pad(widths.0))
  others = padded(one_to(count), widths.1)
  for after in ["_light_B.jpg", ".Take-B.cr2", "_XB.jpg", " shot B_4k.exr"] {
    found = inventory_of(grid("sh010_A{after}", frames, others)).sequences
    expect found.size == count and found.all(sequence => sequence.before == "sh010_".bytes)
  }
}

test "the grouping matches a plain version's where two numbers have about ten values" (
  first: Values,
  second: Values,
) {
  // The last of these only gains its third digit after ten values.
  rising = [1, 90].map(start => List.filled_by(second.count, at => "{start + at}"))
  for pattern in ["A_light_B.jpg", "take_B_A.jpg", "v_A_take_B.jpg", "A/7_light_B.jpg", "A_B.jpg"] {
    for values in [second.spelled()] + rising {
      expect_plain_grouping(grid(pattern, first.spelled(), values))
    }
  }
}

test "no name is lost when the families are shared between the cores" {
  letters = "abcdefghijklmnopqrst".char_list()
  words = letters.flat_map(first => letters.map(second => "{first}{second}"))
  listed = words.flat_map(word => names_in("{word}/notes {word}_1.jpg {word}_3.jpg {word}_01.cr2"))
  expect_plain_grouping(listed)
  expect_round_trip(listed)
}

test "the grouping matches a plain version's on odd names" (
  listed: List<(Piece<12>, List<Piece<12>>)>,
) {
  pieces = ["0", "1", "9", "10", "_", ".", "/", "X", "sh", ".cr2", "a", "123456789"]
  expect_plain_grouping(listed.map(((first, more)) => {
    spelled(pieces, [first] + more).into_bytes()
  }))
}
