// The range notation, as in `sh010_X1_[0001-0120,0122].jpg`.
//
// A line has at most one list in brackets. A range is padded as its first number is. In the text
// around the list, a bracket or a backslash follows a backslash, and a control byte is `\xNN`.
import ./printer { Form, Printer }
import ./runs { Run, max_digits, write_frame }

// The names that have one of the frames in `runs` between `before` and `after`.
pub data Sequence { before: List<u8>, after: List<u8>, runs: List<Run> }

pub fn Sequence.empty() -> Sequence { Sequence { before: [], after: [], runs: [] } }

pub fn Sequence.file_count(self) -> Size { @runs.sum(run => run.size()) }

// Sequences are sorted by the text before the frame, and then by the text after it.
pub fn Sequence.comes_before(self, other: Sequence) -> Bool {
  shared = @before.common_prefix(other.before).size
  if shared == other.before.size { return shared == @before.size and @after < other.after }
  shared == @before.size or @before[shared] < other.before[shared]
}

pub fn Sequence.each_name(self, found: fn([u8])) {
  var name = copy @before
  for run in @runs {
    for frame in run.first..=run.last {
      name.truncate(@before.size)
      write_frame(edit name, frame, run.width)
      name.extend(@after)
      found(name)
    }
  }
}

pub type Line = sequence(Sequence) | name(List<u8>)

pub table SyntaxError | message: LogLine {
  bad_escape          | "a backslash has to come before a bracket, a backslash or xNN"
  stray_bracket       | "expected at most one list in brackets"
  bad_number          | "expected a number of 1 to 18 digits"
  backward            | "a range ends before it starts"
  uneven_padding      | "the two ends of a range are padded differently"
  line_break          | "a name can't hold a line break"
}

const special = ascii_set_where(c => c < ' ' or c is '[' | ']' | '\\' | 0x7f)
const syntax = ascii_set("[]\\")

pub fn write_text(edit out: List<u8>, text: [u8]) {
  var rest = text
  while rest.find_in(special) is some(at) {
    out.extend(rest[..at])
    out.push('\\')
    if syntax.has(rest[at]) { out.push(rest[at]) } else { out.extend("x{Int(rest[at]).hex(2)}") }
    rest = rest[at + 1..]
  }

  out.extend(rest)
}

pub fn write_ranges(edit out: List<u8>, before: [u8], frames: [Run], after: [u8]) {
  write_text(edit out, before)
  out.push('[')
  for index, run in frames {
    if index > 0 { out.push(',') }
    write_frame(edit out, run.first, run.width)
    if run.last > run.first {
      out.push('-')
      write_frame(edit out, run.last, run.width)
    }
  }

  out.push(']')
  write_text(edit out, after)
}

// Returns the text up to the first bracket that isn't escaped, and the rest from that bracket on.
fn parse_text(line: [u8]) -> (List<u8>, [u8]) {
  var text = List<u8>(), rest = line
  loop {
    at = rest.find_in_or_end(syntax)
    text.extend(rest[..at])
    rest = rest[at..]
    match rest {
      ['\\', 'x', high, low, ..] => {
        byte = u8([high, low].parse_digits(16) else fail SyntaxError.bad_escape)
        if byte == '\n' { fail SyntaxError.line_break }
        text.push(byte)
        rest = rest[4..]
      }
      ['\\', byte, ..] if syntax.has(byte) => {
        text.push(byte)
        rest = rest[2..]
      }
      ['\\', ..] => fail SyntaxError.bad_escape
      else => return (text, rest)
    }
  }
}

fn parse_frame(digits: [u8]) -> runs.Frame {
  if digits.size > max_digits { fail SyntaxError.bad_number }
  digits.parse_digits(10) else fail SyntaxError.bad_number
}

fn parse_run(range: [u8]) -> Run {
  (from, rest) = range.cut('-')
  to = rest else from
  (first, last) = (parse_frame(from), parse_frame(to))
  if last < first { fail SyntaxError.backward }
  if to.size != max(from.size, runs.digit_count(last)) { fail SyntaxError.uneven_padding }
  Run { first, last, width: from.size }
}

pub fn parse(line: [u8]) -> Line {
  (before, rest) = parse_text(line)
  if rest.is_empty() { return :name(before) }

  opened = rest.strip_prefix("[") else fail SyntaxError.stray_bracket
  (list, some(tail)) = opened.cut(']') else fail SyntaxError.stray_bracket
  (after, extra) = parse_text(tail)
  if not extra.is_empty() { fail SyntaxError.stray_bracket }
  :sequence(Sequence { before, after, runs: list.split(',').map(range => parse_run(range)) })
}

// Prints each name that a line stands for, with a line break after it. `form` is scratch space.
pub fn Line.print<E>(self, edit printer: Printer, edit form: Form, add: fn([u8]) fails E) {
  match self {
    :name(name) => {
      printer.print(name, add)
      printer.print("\n", add)
    }
    :sequence(sequence) => for run in sequence.runs {
      var frame: Int = run.first
      while frame <= run.last {
        form.reset(run.last - frame + 1, :up)
        form.text.extend(sequence.before)
        form.add_frame(frame, run.width)
        form.text.extend(sequence.after)
        form.text.push('\n')
        frame += printer.print_copies(edit form, add)
      }
    }
  }
}
