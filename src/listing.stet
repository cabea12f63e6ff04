// Reads a listing as it arrives, and files each name's numbers under the text around them.
//
// Neighbors in a listing usually differ in a digit or two. So each name is first compared with the
// one before it, 64 bytes at a time, and if only digits differ, only those numbers are read again.
// A name that merely counts on from the one before it takes no memory.
import masks
import ./runs { Numeral, max_digits }

const block_size = 64

// The names that differ only in their numbers.
pub type Shape {
  pub readonly number_count: Size,
  // For each stretch: the numerals of its first name, which of them counts up, and its length.
  rows: List<Int> = [],
}

// `size` names in a row. The first has `numerals`, and the one at `counter` goes up by 1 in each.
pub data Stretch { numerals: [Numeral], counter: Size, size: Size }

pub fn Shape.stretch_count(self) -> Size { @rows.size / (@number_count + 2) }

pub fn Shape.stretch(self, index: Size) -> Stretch {
  at = index * (@number_count + 2)
  end = at + @number_count
  Stretch { numerals: @rows[at..end], counter: @rows[end], size: @rows[end + 1] }
}

// The key is a template, which is a name with each of its numbers replaced by one 0.
pub type Shapes = Map<List<u8>, Shape>

// Where a number is, from the start of its name.
data Span { start: Size, end: Size }

pub type Scanner {
  shapes: Shapes = Map(),
  // The input that hasn't been scanned, because its line hasn't ended.
  pending: List<u8> = [],
}

// The name that was scanned last, and the stretch that it ends.
type Neighbor {
  at: Size = 0,
  size: Size = 0,  // This includes the line break.
  template: List<u8> = [],
  shape: Size = 0,
  spans: List<Span> = [],
  numerals: List<Numeral> = [],
  // If this is false, a digit that changes may belong to the template.
  digits_are_numbers: Bool = false,
  counter: Size = 0,
  stretch_size: Size = 0,
}

pub fn Scanner.new() -> Scanner { Scanner {} }

// Takes the next piece of the listing, which may end in the middle of a name.
pub fn Scanner.add(edit self, piece: [u8]) {
  last_break = piece.find_last('\n') else {
    @pending.extend(piece)
    return
  }

  @pending.extend(piece[..last_break + 1])
  end = @pending.size
  @pending.grow_by(block_size, 0)
  scan_lines(edit @shapes, @pending, end)
  @pending.clear()
  @pending.extend(piece[last_break + 1..])
}

pub fn Scanner.finish(take self) -> Shapes {
  @add("\n")
  take @shapes
}

// The lines stop at `end`. The padding after them lets a block start anywhere in a line.
simd fn scan_lines(edit shapes: Shapes, text: [u8], end: Size) {
  require end + block_size <= text.size

  var neighbor = Neighbor {}, at: Size = 0
  while at < end {
    if text[at] == '\n' {
      at += 1
      continue
    }

    could_match = neighbor.digits_are_numbers and at + neighbor.size <= end
    if could_match and changed_digits(text, neighbor.at, at, neighbor.size) is some(changed) {
      neighbor.follow(edit shapes, text[at..], changed)
    } else {
      neighbor.close_stretch(edit shapes)
      neighbor.read_name(text[at..])
      neighbor.shape = shapes.position_or_insert(neighbor.template[..], Shape {
        number_count: neighbor.spans.size,
      })

      neighbor.open_stretch(edit shapes)
    }

    neighbor.at = at
    at += neighbor.size
  }

  neighbor.close_stretch(edit shapes)
}

inline fn digit_mask(block: [u8]) -> u64 {
  require block.size == block_size

  masks.bitmask_x64(k => block[k] -% '0' < 10)
}

inline fn low_bits(count: Int) -> u64 {
  require count >= 0

  if count >= block_size { u64.max_value() } else { (u64(1) << count) - 1 }
}

// Compares `size` bytes at two places. If they differ, and only where both have a digit, returns
// the span between their shared prefix and their shared suffix.
inline fn changed_digits(text: [u8], before: Size, at: Size, size: Size) -> Span? {
  var start = size, end: Size = 0, offset: Size = 0
  while offset < size {
    previous = text[before + offset..][..block_size]
    current = text[at + offset..][..block_size]
    changed = masks.bitmask_x64(k => previous[k] != current[k]) & low_bits(size - offset)
    if changed != 0 {
      if (changed & ~(digit_mask(previous) & digit_mask(current))) != 0 { return none }
      start = min(start, offset + changed.trailing_zeros())
      end = offset + changed.bit_width()
    }

    offset += block_size
  }

  if end == 0 { none } else { Span { start, end } }
}

inline fn numeral_at(name: [u8], span: Span) -> Numeral {
  var numeral = 1
  for digit in name[span.start..span.end] { numeral = numeral * 10 + Int(digit - '0') }
  numeral
}

// Moves on to a name whose numbers are in the same places, and differ only within `changed`.
inline fn Neighbor.follow(edit self, edit shapes: Shapes, name: [u8], changed: Span) {
  var last = @spans.size - 1
  while @spans[last].start >= changed.end { last -= 1 }

  numeral = numeral_at(name, @spans[last])
  counts_on = @spans[last].start <= changed.start and numeral == @numerals[last] + 1
  @numerals[last] = numeral
  if counts_on and (@counter == last or @stretch_size == 1) {
    @counter = last
    @stretch_size += 1
    return
  }

  for index in reverse 0..last {
    if @spans[index].end <= changed.start { break }
    @numerals[index] = numeral_at(name, @spans[index])
  }

  @close_stretch(edit shapes)
  @open_stretch(edit shapes)
}

// Takes apart the name that `text` starts with. A span of digits begins or ends wherever the mask
// of digits differs from itself shifted by one.
inline fn Neighbor.read_name(edit self, text: [u8]) {
  @template.clear()
  @spans.clear()
  @numerals.clear()
  @digits_are_numbers = true

  var offset: Size = 0, copied: Size = 0, start: Size = 0, carry: u64 = 0
  loop {
    block = text[offset..][..block_size]
    line_end = masks.first_set_bit(masks.bitmask_x64(k => block[k] == '\n'))
    digits = digit_mask(block) & low_bits(line_end)
    var edges = digits ^ ((digits <<% 1) | carry)
    while edges != 0 {
      lane = masks.first_set_bit(edges)
      edges = masks.clear_first_set_bit(edges)
      edge = offset + lane
      if ((digits >> lane) & 1) == 1 {
        start = edge
      } else if edge - start > max_digits {
        @digits_are_numbers = false
      } else {
        @template.extend(text[copied..start])
        @template.push('0')
        copied = edge
        span = Span { start, end: edge }
        @spans.push(span)
        @numerals.push(numeral_at(text, span))
      }
    }

    if line_end < block_size {
      @template.extend(text[copied..offset + line_end])
      @size = offset + line_end + 1
      return
    }

    carry = digits >> 63
    offset += block_size
  }
}

inline fn Neighbor.open_stretch(edit self, edit shapes: Shapes) {
  shapes.value_at(@shape).rows.extend(@numerals)
  @counter = 0
  @stretch_size = 1
}

inline fn Neighbor.close_stretch(self, edit shapes: Shapes) {
  if @stretch_size == 0 { return }
  edit rows = shapes.value_at(@shape).rows
  rows.push(@counter)
  rows.push(@stretch_size)
}
