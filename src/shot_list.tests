import ./samples { Small }

// Spells each line that was read in one way, after its number.
fn read_back(text: Str) -> Text {
  parse(text)
    .map(line => {
      parts = line.frames.parts.map(part => "{part.first}-{part.limit}x{part.step}")
      passes = line.passes.map(pass => " {pass.utf8_lossy()}")
      "{line.number}: {line.name.utf8_lossy()} {parts.join(",")}{passes.join("")}"
    })
    .join("; ")
}

expect read_back(each("", "\n", " \t\r\n", "#", "\t#a 1", "\u{feff}# name")) == ""
expect read_back("a 1-24x2,25-30,32 X1 X2") == "1: a 1-24x2,25-30x1,32-32x1 X1 X2"
expect read_back("# a\r\n\r\n \ta\t1 \t b \r\nc 2\r\n") == "3: a 1-1x1 b; 4: c 2-2x1"
expect read_back("a 0-9999999x9999999") == "1: a 0-9999999x9999999"
expect read_back("a {"0".repeat(40)}7-08x002") == "1: a 7-8x2"
expect read_back("a 1 b c b B c") == "1: a 1-1x1 b c B"
expect read_back("a#\u{c}\r 1 # b") == "1: a#\u{c}\r 1-1x1 # b"

test "each kind of bad line is refused" {
  expect parse("a") fails BadLine { number: 1, mistake: :no_frames }
  expect parse("a 2-1") fails BadLine { number: 1, mistake: :backward }
  expect parse("a 1-2x00") fails BadLine { number: 1, mistake: :zero_step }
  for frames in ["1,1", "2,1", "1-24x2,24", "1-9x5,8-12"] {
    expect parse("a {frames}") fails BadLine { number: 1, mistake: :out_of_order }
  }

  malformed = "X1 , 1, ,1 1,,2 - -1 1- +1 1-+2 1--2 1-2-3 1x2 1-2x 1-x2 1-2X1 1-2x1x1 1.0 1_0 ١"
  too_large = "10000000 1-10000000 1-2x10000000 18446744073709551617"
  for frames in "{malformed} {too_large}".words() {
    expect parse("a {frames}") fails BadLine { number: 1, mistake: :bad_part }
  }
}

expect parse("# a\n\na 1\r\nb 2-1\nc") fails BadLine { number: 4, mistake: :backward }

test "parts are read just when each goes forward, and begins above the last" (
  drawn: List<(Small, Small, Small)>,
) {
  written = drawn.first_items(3)
  text = written.map(((first, limit, step)) => "{first}-{limit}x{step}").join(",")
  is_good = not written.is_empty()
    and written.all(((first, limit, step)) => first <= limit and step >= 1)
    and List
      .filled_by(written.size - 1, at => written[at + 1].0 - written[at].1)
      .all(gap => gap > 0)
  if is_good {
    expect read_back("a {text}") == "1: a {text}"
  } else {
    expect parse("a {text}") fails BadLine { number: 1, .. }
  }
}

fn spans_of(text: Str) -> List<(Int, Int)> {
  Frames.parse(text).as_runs(1).map(run => (Int(run.first), Int(run.last)))
}

expect spans_of("1-6x2,7-9,12") == [(1, 1), (3, 3), (5, 5), (7, 9), (12, 12)]
expect spans_of("0,1-3x2,4-6x1,7-9x5") == [(0, 1), (3, 7)]
expect spans_of("0-9999999x9999999") == [(0, 0), (9999999, 9999999)]

test "a line has the frames that it spells, and counts them" (
  listed: samples.Listed,
  count: Small,
) {
  (text, frames) = listed.cut_to(count + 1)
  found = Frames.parse(text)
  expect found.count() == frames.size
  expect found.as_runs(1).flat_map(run => List.filled_by(run.size(), at => run.first + at))
    == frames
}
