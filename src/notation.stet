// The range notation, as in `sh010_X1_[0001-0120,0122,0125-0131x2].jpg`.
//
// A line has at most one list in brackets. A range is padded as its first number is, and may have a
// step after an `x`. In the text around the list, a bracket or a backslash follows a backslash, and
// a control byte is `\xNN`.

part proofs/notation

import ./printer { Form, Printer }
import ./runs { Frame, Run, Width, digit_count, max_digits, padded_size, write_frame }

// The names that have one of the frames in `runs` between `before` and `after`.
pub data Sequence { before: List<u8>, after: List<u8>, runs: List<Run> }

pub fn Sequence.empty() -> Sequence { Sequence { before: [], after: [], runs: [] } }

spec fn Sequence.is_printable(self) -> Bool {
  @runs.size > 0 and not @before.has('\n') and not @after.has('\n')
}

pub spec fn Sequence.name(self, frame: Int, width: Int) -> [u8] {
  @before + zero_padded(frame, width) + @after
}

// The names from frame `first` up to `end`, with a line break after each.
spec fn Sequence.lines(self, first: Int, end: Int, width: Int) -> [u8] {
  range_list(first, end).flat_map(frame => @name(frame, width) + ['\n'])
}

spec fn Sequence.lines_of(self, frames: [Run]) -> [u8] {
  frames.flat_map(run => @lines(run.first, run.last + 1, run.width))
}

pub spec fn Sequence.listing(self) -> [u8] { @lines_of(@runs) }

pub fn Sequence.file_count(self) -> Size { @runs.sum(run => run.size()) }

pub fn Sequence.has_only(self, frame: Frame) -> Bool {
  @runs.all(run => run.first == frame and run.last == frame)
}

// Sequences are sorted by the text before the frame, and then by the text after it.
pub fn Sequence.comes_before(self, other: Sequence) -> Bool {
  shared = @before.common_prefix(other.before).size
  if shared == other.before.size { return shared == @before.size and @after < other.after }
  shared == @before.size or @before[shared] < other.before[shared]
}

pub fn Sequence.each_name(self, found: fn([u8])) {
  var name = copy @before
  for run in @runs {
    for frame in run.first..=run.last {
      name.truncate(@before.size)
      write_frame(edit name, frame, run.width)
      name.extend(@after)
      found(name)
    }
  }
}

// One part of a list: the frames `first`, `first + step` and so on, of which `last` is the last.
pub data Range { first: Frame, last: Frame, step: Frame, width: Width }
  where first <= last and step >= 1 and (last - first) % step == 0

fn Range.count(self) -> Int { (@last - @first) / @step + 1 }

// A sequence as a line has it. It isn't turned into runs, since one range can stand for billions.
pub data Folded { before: List<u8>, after: List<u8>, ranges: List<Range> }

// The name of one of a range's frames, with a line break after it.
spec fn Folded.line(self, range: Range, index: Int) -> [u8] {
  @before + zero_padded(range.first + index * range.step, range.width) + @after + ['\n']
}

spec fn Folded.lines(self, range: Range, count: Int) -> [u8] {
  range_list(0, count).flat_map(index => @line(range, index))
}

spec fn Folded.lines_of(self, ranges: [Range]) -> [u8] {
  ranges.flat_map(range => @lines(range, range.count()))
}

pub type Line = sequence(Folded) | name(List<u8>)

pub spec fn Line.listing(self) -> [u8] {
  match self {
    :sequence(sequence) => sequence.lines_of(sequence.ranges)
    :name(name) => name + ['\n']
  }
}

pub table SyntaxError | message: LogLine {
  bad_escape          | "a backslash has to come before a bracket, a backslash or xNN"
  stray_bracket       | "expected at most one list in brackets"
  bad_number          | "expected a number of 1 to 18 digits"
  backward            | "a range ends before it starts"
  uneven_padding      | "the two ends of a range are padded differently"
  bad_step            | "a step has to be at least 2, with no leading zeros"
  off_step            | "a range has to end on one of its steps"
  line_break          | "a name can't hold a line break"
}

const special = ascii_set_where(c => c < ' ' or c is '[' | ']' | '\\' | 0x7f)
const syntax = ascii_set("[]\\")

const hex_digits = "0123456789abcdef"

// Fewer frames than this often rise by the same step by chance.
const min_stepped_frames = 4

spec fn escaped_byte(byte: u8) -> [u8] {
  if byte is '[' | ']' | '\\' { return ['\\', byte] }
  if byte >= ' ' and byte != 0x7f { return [byte] }
  ['\\', 'x', hex_digits[byte / 16], hex_digits[byte % 16]]
}

pub spec fn escaped(text: [u8]) -> [u8] { text.flat_map(escaped_byte) }

spec fn range_text(range: Range) -> [u8] {
  (first, last) = (zero_padded(range.first, range.width), zero_padded(range.last, range.width))
  if range.step > 1 { return first + ['-'] + last + ['x'] + decimal(range.step) }
  if range.last == range.first { first } else { first + ['-'] + last }
}

spec fn list_text(ranges: [Range]) -> [u8] {
  last = ranges.last() else return []
  if ranges.size == 1 { return range_text(last) }
  list_text(ranges[..ranges.size - 1]) + [','] + range_text(last)
}

// Whether the runs are single frames that rise by one step of at least 2, and are all padded as the
// first is printed.
spec fn rise_evenly(frames: [Run]) -> Bool {
  frames.size >= 2 and frames[1].first - frames[0].first >= 2 and every i, run in frames {
    run.last == run.first
      and run.first == frames[0].first + i * (frames[1].first - frames[0].first)
      and padded_size(run.first, run.width)
        == padded_size(run.first, padded_size(frames[0].first, frames[0].width))
  }
}

// How many runs the first range takes the place of: the most that rise evenly, if that's four or
// more, and otherwise one.
spec fn first_size(frames: [Run]) -> Int {
  decreases frames.size
  claim result == 1 or (4 <= result <= frames.size and rise_evenly(frames[..result]))

  if frames.size < 4 { return 1 }
  if rise_evenly(frames) { frames.size } else { first_size(frames[..frames.size - 1]) }
}

spec fn first_range(frames: [Run]) -> Range {
  require frames.size > 0

  size = first_size(frames)
  step = if size == 1 { 1 } else { frames[1].first - frames[0].first }
  Range { first: frames[0].first, last: frames[size - 1].last, step, width: frames[0].width }
}

// The ranges that the runs are written as, from the left.
spec fn folded(frames: [Run]) -> [Range] {
  decreases frames.size

  if frames.size == 0 { [] } else { [first_range(frames)] + folded(frames[first_size(frames)..]) }
}

pub spec fn ranges_text(before: [u8], frames: [Run], after: [u8]) -> [u8] {
  escaped(before) + ['['] + list_text(folded(frames)) + [']'] + escaped(after)
}

pub fn write_text(edit out: List<u8>, text: [u8]) {
  claim out == old out + escaped(text)

  var rest = text
  while rest.find_in(special) is some(at) {
    invariant out + escaped(rest) == old out + escaped(text)

    byte = rest[at]
    proof plain_bytes_are_kept(rest[..at])

    out.extend(rest[..at])
    if syntax.has(byte) {
      out.extend(['\\', byte])
    } else {
      out.extend(['\\', 'x', hex_digits[byte / 16], hex_digits[byte % 16]])
    }

    rest = rest[at + 1..]
  }

  out.extend(rest)
}

// Returns the longest range that begins with the first run, and how many runs it stands for.
fn longest_range(frames: [Run]) -> (Range, Size) {
  require frames.size > 0
  claim result.0 == first_range(frames) and result.1 == first_size(frames)

  start = frames[0]
  alone = Range { first: start.first, last: start.last, step: 1, width: start.width }
  if frames.size < min_stepped_frames or start.last > start.first { return (alone, 1) }
  step = frames[1].first - start.first
  if step < 2 { return (alone, 1) }

  // A frame that's padded in another way would read back as another name.
  width = max(start.width, digit_count(start.first))
  var size = 1
  while frames.get(size) is some(run)
      and run.last == run.first
      and run.first - frames[size - 1].first == step
      and max(run.width, digit_count(run.first)) == max(width, digit_count(run.first)) {
    // The runs so far could be one range, if there were enough of them.
    invariant size == 1 or rise_evenly(frames[..size])
    invariant 1 <= size <= frames.size and frames[size - 1].first == start.first + (size - 1) * step

    size += 1
  }

  proof longest_is_first(frames, size)
  if size < min_stepped_frames { return (alone, 1) }
  (Range { ..alone, last: frames[size - 1].last, step }, size)
}

fn write_range(edit out: List<u8>, range: Range) {
  claim out == old out + range_text(range)

  write_frame(edit out, range.first, range.width)
  if range.last > range.first or range.step > 1 {
    out.push('-')
    write_frame(edit out, range.last, range.width)
  }

  if range.step > 1 {
    out.push('x')
    out.extend_number(range.step, 10)
  }
}

pub fn write_ranges(edit out: List<u8>, before: [u8], frames: [Run], after: [u8]) {
  claim out == old out + ranges_text(before, frames, after)

  write_text(edit out, before)
  out.push('[')
  var at = 0
  spec var written: [Range] = []
  while at < frames.size {
    invariant 0 <= at <= frames.size and (at == 0) == (written.size == 0)
    invariant written + folded(frames[at..]) == folded(frames)
    invariant out == old out + escaped(before) + ['['] + list_text(written)

    (range, size) = longest_range(frames[at..])
    if at > 0 { out.push(',') }
    write_range(edit out, range)
    spec written = written + [range]
    at += size
  }

  out.push(']')
  write_text(edit out, after)
}

// Returns the text up to the first bracket that isn't escaped, and the rest from that bracket on.
fn parse_text(line: [u8]) -> (List<u8>, [u8]) {
  claim if not after_text(line).starts_with("\\") {
    succeeds and result.0 == text_in(line) and result.1 == after_text(line)
  }

  var text = List<u8>(), rest = line
  loop {
    invariant text + text_in(rest) == text_in(line) and after_text(rest) == after_text(line)

    at = rest.find_in_or_end(syntax)
    proof plain_bytes_are_text(rest, at)
    text.extend(rest[..at])
    rest = rest[at..]
    match rest {
      ['\\', 'x', high, low, ..] => {
        byte = u8([high, low].parse_digits(16) else fail SyntaxError.bad_escape)
        if byte == '\n' { fail SyntaxError.line_break }
        text.push(byte)
        rest = rest[4..]
      }
      ['\\', byte, ..] if syntax.has(byte) => {
        text.push(byte)
        rest = rest[2..]
      }
      ['\\', ..] => fail SyntaxError.bad_escape
      else => return (text, rest)
    }
  }
}

fn parse_frame(digits: [u8]) -> Frame {
  if digits.size > max_digits { fail SyntaxError.bad_number }
  digits.parse_digits(10) else fail SyntaxError.bad_number
}

fn parse_step(digits: [u8]) -> Frame {
  claim every step: Frame {
    if step >= 2 and digits == decimal(step) { succeeds and result == step }
  } by {
    runs.digit_bounds(step)
  }

  step = parse_frame(digits)
  if step < 2 or digits.starts_with("0") { fail SyntaxError.bad_step }
  step
}

// A range reads back with the width that its first frame is printed in, which spells the same
// names.
spec fn is_read_back(found: Range, range: Range) -> Bool {
  found.first == range.first
    and found.last == range.last
    and found.step == range.step
    and found.width == padded_size(range.first, range.width)
}

fn parse_range(text: [u8]) -> Range {
  claim every range: Range {
    if text == range_text(range) { succeeds and is_read_back(result, range) }
  } by {
    number_reads_back(range.first, range.width)
    number_reads_back(range.last, range.width)
    runs.digits_grow(range.first, range.last)
    runs.digit_bounds(range.last)
    cut_join(zero_padded(range.last, range.width), 'x', decimal(range.step))
  }

  (from, rest) = text.cut('-')
  first = parse_frame(from)
  (to, stride) = (rest else return Range { first, last: first, step: 1, width: from.size }).cut('x')
  last = parse_frame(to)
  if last < first { fail SyntaxError.backward }
  if to.size != max(from.size, digit_count(last)) { fail SyntaxError.uneven_padding }
  step = if stride is some(digits) { parse_step(digits) } else { 1 }
  if (last - first) % step != 0 { fail SyntaxError.off_step }
  Range { first, last, step, width: from.size }
}

spec fn are_read_back(found: [Range], ranges: [Range]) -> Bool {
  found.size == ranges.size and every i in 0..found.size { is_read_back(found[i], ranges[i]) }
}

fn parse_list(list: [u8]) -> List<Range> {
  claim every ranges: List<Range> {
    if list.parts(',') == ranges.map(range_text) { succeeds and are_read_back(result, ranges) }
  }

  list.split(',').map(text => parse_range(text))
}

pub fn parse(line: [u8]) -> Line {
  claim every name: List<u8> {
    if line == escaped(name) and not name.has('\n') { succeeds and result == :name(name) }
  } by {
    if not name.has('\n') { text_reads_back(name, []) }
  }

  claim every sequence: Sequence {
    if line == ranges_text(sequence.before, sequence.runs, sequence.after)
        and sequence.is_printable() {
      succeeds
        and result is :sequence(found)
        and found.before == sequence.before
        and found.after == sequence.after
        and are_read_back(found.ranges, folded(sequence.runs))
    }
  } by {
    if sequence.is_printable() {
      text_reads_back(
        sequence.before,
        ['['] + list_text(folded(sequence.runs)) + [']'] + escaped(sequence.after),
      )
      text_reads_back(sequence.after, [])
      list_reads_back(folded(sequence.runs))
      cut_join(list_text(folded(sequence.runs)), ']', escaped(sequence.after))
    }
  }

  (before, rest) = parse_text(line)
  if rest.is_empty() { return :name(before) }

  opened = rest.strip_prefix("[") else fail SyntaxError.stray_bracket
  (list, some(tail)) = opened.cut(']') else fail SyntaxError.stray_bracket
  (after, extra) = parse_text(tail)
  if not extra.is_empty() { fail SyntaxError.stray_bracket }
  :sequence(Folded { before, after, ranges: parse_list(list) })
}

// A sequence's ranges take one line, which reads back as the same names in the same order.
pub proof fn ranges_read_back(sequence: Sequence, line: [u8]) {
  require sequence.is_printable(),
    line == ranges_text(sequence.before, sequence.runs, sequence.after)
  claim not line.has('\n')
  claim parse(line).listing() == sequence.listing()

  list_reads_back(folded(sequence.runs))
  if parse(line) returns :sequence(found) {
    same_listing(found, found.ranges, sequence, sequence.runs)
  }
}

// So does a name with no frame.
pub proof fn name_reads_back(name: List<u8>, line: [u8]) {
  require not name.has('\n'), line == escaped(name)
  claim not line.has('\n')
  claim parse(line).listing() == name + ['\n']
}

// Prints each name that a line stands for, with a line break after it. `form` is scratch space.
pub fn Line.print<E>(self, edit printer: Printer, edit form: Form, add: fn([u8]) fails E) {
  claim if succeeds { printer.output() == (old printer).output() + @listing() }

  match self {
    :name(name) => {
      printer.print(name, add)
      printer.print("\n", add)
    }
    :sequence(sequence) => for at, range in sequence.ranges {
      invariant printer.output()
        == (old printer).output() + sequence.lines_of(sequence.ranges[..at])

      sequence.print_range(range, edit printer, edit form, add)
    }
  }
}

fn Folded.print_range<E>(
  self,
  range: Range,
  edit printer: Printer,
  edit form: Form,
  add: fn([u8]) fails E,
) {
  claim if succeeds {
    printer.output() == (old printer).output() + @lines(range, range.count())
  }

  count = range.count()
  var done = 0
  while done < count {
    invariant printer.output() == (old printer).output() + @lines(range, done)

    // A form only counts in ones.
    form.reset(if range.step == 1 { count - done } else { 1 }, :up)
    form.add_text(@before)
    form.add_frame(range.first + done * range.step, range.width)
    form.add_text(@after)
    form.add_text("\n")
    prove every index in 0..form.count { form.copy_at(index) == @line(range, done + index) }
    prove every copies in 0..=form.count {
      @lines(range, done + copies) == @lines(range, done) + form.copies(copies)
    }

    done += printer.print_copies(edit form, add)
  }
}
