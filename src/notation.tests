import ./runs { Frame, Width, digit_count }
import ./samples { expansion_of, listing_of }

fn expanded(line: Str) -> Text { listing_of(expansion_of(parse(line))).into_text_lossy() }

expect expanded("a[08-10,7].png") == "a08.png\na09.png\na10.png\na7.png\n"
expect expanded("[9-11]") == "9\n10\n11\n"
expect expanded(`a\[1\]\\\x09`) == "a[1]\\\t\n"
expect expanded("[999999999999999999]") == "999999999999999999\n"

test "each mistake is named" {
  expect parse(each(`a\`, `\n`, `\x1`, `\xzz`, `\x+1`)) fails :bad_escape
  expect parse(each("a]", "a[1", "[1][2]", "[1]]")) fails :stray_bracket
  expect parse(
    each("[]", "[1,]", "[-1]", "[1-]", "[1-2-3]", "[+1]", "[0000000000000000001]")
  ) fails :bad_number
  expect parse("[2-1]") fails :backward
  expect parse(each("[01-2]", "[1-02]")) fails :uneven_padding
  expect parse(`\x0a`) fails :line_break
}

test "a name reads back as it was written" (bytes: List<u8>) {
  name = bytes.filter(byte => byte != '\n')
  var line = List<u8>()
  write_text(edit line, name)
  expect line.all(byte => byte >= ' ')
  expect parse(line) == :name(name)
}

test "a sequence reads back as it was written" (
  texts: (List<u8>, List<u8>),
  first: (Frame, Frame, Width),
  more: List<(Frame, Frame, Width)>,
) {
  before = texts.0.filter(byte => byte != '\n')
  after = texts.1.filter(byte => byte != '\n')
  frames = ([first] + more).map(((a, b, width)) => {
    Run { first: min(a, b), last: max(a, b), width: max(width, digit_count(min(a, b))) }
  })

  var line = List<u8>()
  write_ranges(edit line, before, frames, after)
  expect parse(line) == :sequence(Sequence { before, after, runs: frames })
}

test "a damaged line is read or refused, without a panic" (position: u8, byte: u8) {
  var line = copy `a\[\x1b[008-010,9].png`.bytes
  line[Int(position) % line.size] = byte
  _ = parse(line) catch _ { return }
}
