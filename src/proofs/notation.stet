// Why what's written reads back.
part of notation

// What `parse_text` does, a byte at a time: how many bytes of the line spell its first byte of
// text, and that byte. It's none where the text ends.
spec fn first_byte(line: [u8]) -> (Int, u8)? {
  claim if result is some((size, _)) { 1 <= size <= line.size }

  if line.size == 0 { return none }
  if line[0] is not '[' | ']' | '\\' { return (1, line[0]) }
  if line[0] != '\\' or line.size < 2 { return none }
  if line[1] is '[' | ']' | '\\' { return (2, line[1]) }
  if line[1] != 'x' or line.size < 4 or digit_of(line[2]) > 15 or digit_of(line[3]) > 15 {
    return none
  }

  byte = u8(digit_of(line[2]) * 16 + digit_of(line[3]))
  if byte == '\n' { none } else { (4, byte) }
}

spec fn text_in(line: [u8]) -> [u8] {
  decreases line.size

  (size, byte) = first_byte(line) else return []
  [byte] + text_in(line[size..])
}

spec fn after_text(line: [u8]) -> [u8] {
  decreases line.size

  (size, _) = first_byte(line) else return line
  after_text(line[size..])
}

proof fn plain_bytes_are_text(line: [u8], count: Int) {
  require 0 <= count <= line.size, every i in 0..count { not syntax.has(line[i]) }
  decreases count
  claim text_in(line) == line[..count] + text_in(line[count..])
  claim after_text(line) == after_text(line[count..])

  if count > 0 { plain_bytes_are_text(line[1..], count - 1) }
}

proof fn byte_reads_back(byte: u8, rest: [u8]) {
  require byte != '\n'
  claim first_byte(escaped_byte(byte) + rest) == some((escaped_byte(byte).size, byte))
}

proof fn text_reads_back(text: [u8], rest: [u8]) {
  require not text.has('\n')
  decreases text.size
  claim text_in(escaped(text) + rest) == text + text_in(rest)
  claim after_text(escaped(text) + rest) == after_text(rest)

  if text.last() is some(last) {
    byte_reads_back(last, rest)
    text_reads_back(text[..text.size - 1], escaped_byte(last) + rest)
  }
}

proof fn plain_bytes_are_kept(text: [u8]) {
  require every byte in text { not special.has(byte) }
  claim escaped(text) == text
}

proof fn list_reads_back(ranges: [Range]) {
  require ranges.size > 0
  decreases ranges.size
  claim list_text(ranges).parts(',') == ranges.map(range_text)
  claim not list_text(ranges).has(']') and not list_text(ranges).has('\n')

  if ranges.size > 1 { list_reads_back(ranges[..ranges.size - 1]) }
}

// If the next run doesn't rise evenly with those before it, then no longer stretch does.
proof fn longest_is_first(frames: [Run], size: Int) {
  require 1 <= size <= frames.size, size == 1 or rise_evenly(frames[..size])
  require size == frames.size or not rise_evenly(frames[..size + 1])
  decreases frames.size
  claim first_size(frames) == if size < 4 { 1 } else { size }

  if frames.size > size { longest_is_first(frames[..frames.size - 1], size) }
}

// A range with no step has the names of its run.
proof fn same_lines(found: Folded, range: Range, sequence: Sequence, run: Run, count: Int) {
  require found.before == sequence.before, found.after == sequence.after
  require range.first == run.first, range.step == 1
  require range.width == padded_size(run.first, run.width)
  decreases count
  claim found.lines(range, count) == sequence.lines(run.first, run.first + count, run.width)

  if count > 0 {
    runs.digits_grow(run.first, run.first + count - 1)
    same_lines(found, range, sequence, run, count - 1)
  }
}

// A range with a step has the name of each run that it takes the place of.
proof fn same_steps(found: Folded, range: Range, sequence: Sequence, frames: [Run], count: Int) {
  require found.before == sequence.before, found.after == sequence.after
  require rise_evenly(frames), 0 <= count <= frames.size
  require range.first == frames[0].first, range.step == frames[1].first - frames[0].first
  require range.width == padded_size(frames[0].first, frames[0].width)
  decreases count
  claim found.lines(range, count) == sequence.lines_of(frames[..count])

  if count > 0 {
    run = frames[count - 1]
    same_steps(found, range, sequence, frames, count - 1)
    runs.same_spelling(run.first, run.width, run.first, range.width)
    prove found.line(range, count - 1) == sequence.lines(run.first, run.last + 1, run.width)
  }
}

proof fn same_listing(found: Folded, ranges: [Range], sequence: Sequence, frames: [Run]) {
  require found.before == sequence.before, found.after == sequence.after
  require are_read_back(ranges, folded(frames))
  decreases frames.size
  claim found.lines_of(ranges) == sequence.lines_of(frames)

  if frames.size > 0 {
    size = first_size(frames)
    if size == 1 {
      same_lines(found, ranges[0], sequence, frames[0], ranges[0].count())
    } else {
      same_steps(found, ranges[0], sequence, frames[..size], size)
    }

    prove found.lines(ranges[0], ranges[0].count()) == sequence.lines_of(frames[..size])
    same_listing(found, ranges[1..], sequence, frames[size..])
  }
}
