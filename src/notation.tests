import ./runs { digit_count }
import ./samples { expansion_of, listing_of, sequence_on }

fn expanded(line: Str) -> Text { listing_of(expansion_of(parse(line))).into_text_lossy() }

expect expanded("a[08-10,7].png") == "a08.png\na09.png\na10.png\na7.png\n"
expect expanded("[9-11]") == "9\n10\n11\n"
expect expanded(`a\[1\]\\\x09`) == "a[1]\\\t\n"
expect expanded("[999999999999999999]") == "999999999999999999\n"

expect expanded("a[01-07x2,08].png") == "a01.png\na03.png\na05.png\na07.png\na08.png\n"
expect expanded("[8-12x2,090-110x10,5-5x3]") == "8\n10\n12\n090\n100\n110\n5\n"
expect expanded("[0-999999999999999999x999999999999999999]") == "0\n999999999999999999\n"

test "a range with a step stands for each of its frames" (
  first: u16,
  gap: u8,
  more: u8,
  width: Width,
) {
  step = Int(gap) + 2
  frames = List.filled_by(Int(more) + 1, index => (first + index * step).zero_pad(width))
  expect expanded("a[{frames[0]}-{frames[more]}x{step}]b")
    == frames.map(frame => "a{frame}b\n").join("")
}

test "each mistake is named" {
  expect parse(each(`a\`, `\n`, `\x1`, `\xzz`, `\x+1`)) fails :bad_escape
  expect parse(each("a]", "a[1", "[1][2]", "[1]]")) fails :stray_bracket
  expect parse(
    each("[]", "[1,]", "[-1]", "[1-]", "[1-2-3]", "[+1]", "[0000000000000000001]")
  ) fails :bad_number
  expect parse(
    each("[1x2]", "[1-7x]", "[1-x2]", "[1-7X2]", "[1-7x2x3]", "[1-7x-2]", "[1-7x+2]")
  ) fails :bad_number
  expect parse(each("[2-1]", "[7-1x2]")) fails :backward
  expect parse(each("[01-2]", "[1-02]", "[01-7x2]", "[1-07x2]")) fails :uneven_padding
  expect parse(each("[1-7x0]", "[1-7x1]", "[1-7x02]")) fails :bad_step
  expect parse(each("[1-8x2]", "[1-2x3]")) fails :off_step
  expect parse(`\x0a`) fails :line_break
}

test "a name reads back as it was written" (bytes: List<u8>) {
  name = bytes.filter(byte => byte != '\n')
  var line = List<u8>()
  write_text(edit line, name)
  expect line.all(byte => byte >= ' ')
  expect parse(line) == :name(name)
}

test "a sequence reads back as it was written" (
  texts: (List<u8>, List<u8>),
  first: (Frame, Frame, Width),
  more: List<(Frame, Frame, Width)>,
) {
  before = texts.0.filter(byte => byte != '\n')
  after = texts.1.filter(byte => byte != '\n')
  frames = ([first] + more).map(((a, b, width)) => {
    Run { first: min(a, b), last: max(a, b), width: max(width, digit_count(min(a, b))) }
  })

  var line = List<u8>()
  write_ranges(edit line, before, frames, after)
  expect sequence_on(line) == Sequence { before, after, runs: frames }
}

test "a damaged line is read or refused, without a panic" (position: u8, byte: u8) {
  var line = copy each(`a\[\x1b[008-010,9].png`, "[8-14x2,20-50x10]").bytes
  line[Int(position) % line.size] = byte
  _ = parse(line) catch _ { return }
}
