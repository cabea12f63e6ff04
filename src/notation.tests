import ./samples { expansion_of, listing_of, sequence_on }

fn expanded(line: Str) -> Text { listing_of(expansion_of(parse(line))).into_text_lossy() }

expect expanded("a[08-10,7].png") == "a08.png\na09.png\na10.png\na7.png\n"
expect expanded("[9-11]") == "9\n10\n11\n"
expect expanded(`a\[1\]\\\x09`) == "a[1]\\\t\n"
expect expanded("[999999999999999999]") == "999999999999999999\n"

expect expanded("a[01-07x2,08].png") == "a01.png\na03.png\na05.png\na07.png\na08.png\n"
expect expanded("[8-12x2,090-110x10,5-5x3]") == "8\n10\n12\n090\n100\n110\n5\n"
expect expanded("[0-999999999999999999x999999999999999999]") == "0\n999999999999999999\n"

test "a range with a step stands for each of its frames" (
  first: u16,
  gap: u8,
  more: u8,
  width: Width,
) {
  step = Int(gap) + 2
  frames = List.filled_by(Int(more) + 1, index => (first + index * step).zero_pad(width))
  expect expanded("a[{frames[0]}-{frames[more]}x{step}]b")
    == frames.map(frame => "a{frame}b\n").join("")
}

test "each mistake is named" {
  expect parse(each(`a\`, `\n`, `\x1`, `\xzz`, `\x+1`)) fails :bad_escape
  expect parse(each("a]", "a[1", "[1][2]", "[1]]")) fails :stray_bracket
  expect parse(
    each("[]", "[1,]", "[-1]", "[1-]", "[1-2-3]", "[+1]", "[0000000000000000001]")
  ) fails :bad_number
  expect parse(
    each("[1x2]", "[1-7x]", "[1-x2]", "[1-7X2]", "[1-7x2x3]", "[1-7x-2]", "[1-7x+2]")
  ) fails :bad_number
  expect parse(each("[2-1]", "[7-1x2]")) fails :backward
  expect parse(each("[01-2]", "[1-02]", "[01-7x2]", "[1-07x2]")) fails :uneven_padding
  expect parse(each("[1-7x0]", "[1-7x1]", "[1-7x02]")) fails :bad_step
  expect parse(each("[1-8x2]", "[1-2x3]")) fails :off_step
  expect parse(`\x0a`) fails :line_break
}

test "a name reads back as it was written" (bytes: List<u8>) {
  name = bytes.filter(byte => byte != '\n')
  var line = List<u8>()
  write_text(edit line, name)
  expect line.all(byte => byte >= ' ')
  expect parse(line) == :name(name)
}

test "a sequence reads back as it was written" (
  texts: (List<u8>, List<u8>),
  first: (Frame, Frame, Width),
  more: List<(Frame, Frame, Width)>,
) {
  before = texts.0.filter(byte => byte != '\n')
  after = texts.1.filter(byte => byte != '\n')
  frames = ([first] + more).map(((a, b, width)) => {
    Run { first: min(a, b), last: max(a, b), width: max(width, digit_count(min(a, b))) }
  })

  var line = List<u8>()
  write_ranges(edit line, before, frames, after)
  expect sequence_on(line) == Sequence { before, after, runs: frames }
}

// Returns what's written for the runs of a list that has no steps.
fn refolded(list: Str) -> Text {
  var line = List<u8>()
  write_ranges(edit line, "", sequence_on("[{list}]").runs, "")
  line[1..line.size - 1].utf8_lossy()
}

expect refolded("1,3,5") == "1,3,5"
expect refolded("1,3,5,7") == "1-7x2"
expect refolded("1-4,6,8,10") == "1-4,6,8,10"
expect refolded("1,3,5,7-8") == "1,3,5,7-8"
expect refolded("1,3,5,7,10,13,16") == "1-7x2,10,13,16"
expect refolded("1,3,5,8,11,14") == "1,3,5-14x3"
expect refolded("1,2,3,4") == "1,2,3,4"

expect refolded("0,333333333333333333,666666666666666666,999999999999999999")
  == "0-999999999999999999x333333333333333333"

test "a range with a step only takes frames that are padded as its first is" {
  expect refolded("96,98,100,102") == "96-102x2"
  expect refolded("096,098,100,102") == "096-102x2"
  expect refolded("96,098,100,102") == "96,098,100,102"
  expect refolded("1,3,05,7") == "1,3,05,7"
  expect refolded("1,3,5,7,09,11,13,15") == "1-7x2,09-15x2"
  expect refolded("1,01,3,03,5,05,7,07") == "1,01,3,03,5,05,7,07"
}

// The plain version follows README.md's rule for frames on twos. It's given the parts as they're
// spelled with no steps.
fn plain_list(parts: [Text]) -> Text {
  var out = List<Text>(), at = 0
  while at < parts.size {
    var longest = copy parts[at], next = at + 1
    for end in at + 4..=parts.size {
      (some(first), some(second)) = (parts[at].to_int(), parts[at + 1].to_int()) else break
      step = second - first
      meant = List.filled_by(end - at, index => (first + index * step).zero_pad(parts[at].size))
      if step >= 2 and parts[at..end] == meant {
        longest = "{parts[at]}-{parts[end - 1]}x{step}"
        next = end
      }
    }

    out.push(longest)
    at = next
  }

  out.join(",")
}

type Few = Int where 0 <= it <= 5

// Some runs, each of which begins `step` after the one before it ends.
data Stretch { count: Few, step: Few, ends_in_range: Bool, width: samples.Padding }

test "steps are written as a plain version would, and stand for the same names" (
  start: u8,
  stretches: List<Stretch>,
) {
  var frames: List<Run> = [Run { first: start / 2, last: start / 2, width: 1 }]
  for stretch in stretches.first_items(8) {
    for index in 0..=stretch.count {
      first = frames[frames.size - 1].last + stretch.step
      last = first + Int(stretch.ends_in_range and index == stretch.count)
      frames.push(Run { first, last, width: stretch.width })
    }
  }

  parts = frames.map(run => {
    first = run.first.zero_pad(run.width)
    if run.last == run.first { first } else { "{first}-{run.last.zero_pad(run.width)}" }
  })

  var line = List<u8>(), names = List<List<u8>>()
  write_ranges(edit line, "a", frames, "b")
  Sequence { before: copy "a".bytes, after: copy "b".bytes, runs: frames }.each_name(
    name => names.push(name)
  )
  expect line == "a[{plain_list(parts)}]b".bytes
  expect expansion_of(parse(line)) == names
}

test "a damaged line is read or refused, without a panic" (position: u8, byte: u8) {
  var line = copy each(`a\[\x1b[008-010,9].png`, "[8-14x2,20-50x10]").bytes
  line[Int(position) % line.size] = byte
  _ = parse(line) catch _ { return }
}
