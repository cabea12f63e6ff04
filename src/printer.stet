// Buffers the output, and prints a text many times over with its frame numbers counting on.
//
// From one frame to the next, only the last three digits usually change. So a text is spelled once,
// as a form with those left blank, and each copy takes a few vector stores.

part proofs/printer

import ./runs { Frame, Width, digit_count, padded_size }

// The output is passed on in whole, aligned pieces, which the system takes fastest. One fills a
// pipe.
const piece_size = 1 << 16
const block_size = 64

// Whether the frames count up or down.
pub table Direction | step: Int {
  up                | 1
  down              | -1
}

// Up to three digits from `at` on, which spell `first` in the first copy. `zeros` is the four bytes
// of the form there, and `shift` drops the bits of the digits that the blank has no room for.
data Blank {
  at: Size,
  first: Int where 0 <= it < 1000,
  shift: u8 where it <= 16 and it % 8 == 0,
  zeros: u32 = 0,
}

spec fn Blank.end(self) -> Int { @at + 3 - @shift / 8 }

spec fn digit(number: Int) -> u8 { u8('0' + number.floor_mod(10)) }

spec fn three_digits(number: Int) -> [u8] {
  [digit(number / 100), digit(number / 10), digit(number)]
}

// The text with each blank's number in it, counted on by `offset`.
spec fn filled(text: [u8], blanks: [Blank], offset: Int) -> [u8] {
  decreases blanks.size
  claim result.size == text.size

  blank = blanks.last() else return text
  if blank.end() > text.size { return text }
  filled(text[..blank.at], blanks[..blanks.size - 1], offset)
    + three_digits(blank.first + offset)[blank.shift / 8..]
    + text[blank.end()..]
}

// The blanks come in order, and the text has zeros there.
spec fn has_blanks(text: [u8], blanks: [Blank]) -> Bool {
  every i, blank in blanks {
    blank.end() <= text.size
      and (every earlier in 0..i { blanks[earlier].end() <= blank.at })
      and (every at in blank.at..blank.end() { text[at] == '0' })
  }
}

// `count` is how many copies can be printed before more than the blanks would have to change.
pub type Form {
  text: List<u8> = [],
  blanks: List<Blank> = [],
  pub readonly direction: Direction = :up,
  pub readonly count: Int where it >= 1 = 1,
}
  claim has_blanks(@text, @blanks)

// The text of one copy, with its numbers counted on from the first copy's.
pub spec fn Form.copy_at(self, index: Int) -> [u8] {
  filled(@text, @blanks, index * @direction.step)
}

pub spec fn Form.copies(self, count: Int) -> [u8] {
  range_list(0, count).flat_map(index => @copy_at(index))
}

pub fn Form.new() -> Form { Form {} }

// Starts again, with a text that's wanted `count` times.
pub fn Form.reset(edit self, count: Int, direction: Direction) {
  require count >= 1
  claim @count == count and @direction == direction
  claim every index in 0..count { @copy_at(index).size == 0 }

  @text.clear()
  @blanks.clear()
  @direction = direction
  @count = count
}

// Adds text that's the same in each copy.
pub inline fn Form.add_text(edit self, text: [u8]) {
  claim @count == old @count and @direction == old @direction
  claim every index in 0..@count { @copy_at(index) == (old self).copy_at(index) + text }

  @text.extend(text)
}

// Adds a number that's `frame` in the first copy, and counts on in the others.
pub fn Form.add_frame(edit self, frame: Frame, width: Width) {
  claim @count <= old @count and @direction == old @direction
  claim every index in 0..@count {
    number = frame + index * @direction.step
    number >= 0
      and padded_size(number, width) == padded_size(frame, width)
      and @copy_at(index) == (old self).copy_at(index) + zero_padded(number, width)
  }

  digits = max(width, digit_count(frame))
  size = min(digits, 3)
  first = frame % 1000
  if digits > 3 { runs.write_frame(edit @text, frame / 1000, digits - 3) }
  spec lead = @text
  spec thousands = if digits > 3 { zero_padded(frame / 1000, digits - 3) } else { [] }
  @blanks.push(Blank { at: @text.size, first, shift: u8(8 * (3 - size)) })
  for done in 0..size {
    invariant @text == lead + repeated_byte('0', done)

    @text.push('0')
  }

  // The values that the blank can spell with no change to the number's length.
  lowest = if width < digits <= 3 { 10.pow(size - 1) } else { 0 }
  highest = 10.pow(size) - 1
  proof runs.digit_bounds(frame)
  proof runs.digits_and_powers(frame, digits)
  @count = min(@count, 1 + if @direction is :up { highest - first } else { first - lowest })

  prove every index in 0..@count {
    number = frame + index * @direction.step
    number >= 0
      and padded_size(number, width) == padded_size(frame, width)
      and @copy_at(index) == (old self).copy_at(index) + zero_padded(number, width)
  } by {
    offset = index * @direction.step
    same_size(frame, frame + offset, width, digits)
    last_digits(frame + offset, width, digits)
    filled_with_more(old @text, thousands, old @blanks, offset)
  }
}

// `used` bytes of the buffer have yet to be passed on, and `passed` bytes came before them.
pub type Printer {
  buffer: List<u8> = [],
  used: Size = 0,
  passed: Int = 0,
  passed_on: ProofOnly<List<u8>> = proof_only([]),
}
  claim @used <= @buffer.size

// All that has been printed, whether or not it has been passed on.
pub spec fn Printer.output(self) -> [u8] { @passed_on + @buffer[..@used] }

pub fn Printer.new() -> Printer { Printer {} }

fn Printer.pass_on<E>(edit self, size: Size, add: fn([u8]) fails E) {
  require size <= @used
  claim @output() == (old self).output()
  claim if succeeds { @used == old @used - size }

  if size == 0 { return }
  add(@buffer[..size])
  @passed_on = proof_only(@passed_on + @buffer[..size])
  @buffer.copy_items(size, 0, @used - size)
  @used -= size
  @passed += size
}

// Passes on all that has been printed.
pub fn Printer.flush<E>(edit self, add: fn([u8]) fails E) {
  claim if succeeds { @passed_on == (old self).output() and @used == 0 }

  @pass_on(@used, add)
}

// Makes room for at least one of `count` texts of `size` bytes, and a block after them. Returns how
// many it's for.
fn Printer.make_room<E>(edit self, size: Size, count: Int, add: fn([u8]) fails E) -> Size {
  claim @output() == (old self).output()
  claim if succeeds { result <= count }

  excess = (@passed + @used) % piece_size
  if excess < @used { @pass_on(@used - excess, add) }
  fitting = min(count, (piece_size - excess).ceil_div(size))
  @buffer.grow_to(@used + fitting * size + block_size, 0)
  fitting
}

pub fn Printer.print<E>(edit self, text: [u8], add: fn([u8]) fails E) {
  claim if succeeds { @output() == (old self).output() + text }

  if text.is_empty() { return }
  _ = @make_room(text.size, 1, add)
  @buffer[@used..][..text.size].copy_from(text)
  @used += text.size
}

// Prints as many of the wanted copies as the form is good for, and returns how many. Reset the form
// before it's used again.
pub fn Printer.print_copies<E>(edit self, edit form: Form, add: fn([u8]) fails E) -> Int {
  claim if succeeds {
    result == old form.count and @output() == (old self).output() + (old form).copies(result)
  }

  size = form.text.size
  form.pad()
  var done = 0
  while done < form.count {
    // What a stamp spills is past `used`, so it's no part of the output.
    invariant @output() == (old self).output() + (old form).copies(done)

    count = @make_room(size, form.count - done, add)
    form.stamp(done, count, edit @buffer[@used..])
    @used += count * size
    proof more_copies(form, old form, done, count)
    done += count
  }

  done
}

// The text ends with a block of padding, and each blank has its `zeros`.
spec fn Form.is_padded(self) -> Bool {
  @text.size >= block_size and every blank in @blanks {
    blank.end() + block_size <= @text.size and blank.zeros == @text.load_le32(blank.at)
  }
}

// A copy of a padded form, without the padding.
spec fn Form.unpadded(self, index: Int) -> [u8] {
  filled(@text[..max(@text.size - block_size, 0)], @blanks, index * @direction.step)
}

spec fn Form.stamped(self, skipped: Int, count: Int) -> [u8] {
  decreases count
  claim result.size == max(count, 0) * max(@text.size - block_size, 0)

  if count <= 0 {
    []
  } else {
    @stamped(skipped, count - 1) + @unpadded(skipped + count - 1)
  }
}

inline fn Form.pad(edit self) {
  claim @is_padded() and @text.size == old @text.size + block_size and @count == old @count
  claim every index in 0..@count { @unpadded(index) == (old self).copy_at(index) } by {
    same_blanks(old @text, @blanks, old @blanks, index * @direction.step)
  }

  @text.grow_by(block_size, 0)
  for edit blank in @blanks { blank.zeros = @text.load_le32(blank.at) }
}

// The values of each number's three digits, in the order that they're stored.
type DigitValues { words: List<u32> }
  claim @words.size == 1000
  claim every n, word in @words { word == n / 100 + n / 10 % 10 * 0x100 + n % 10 * 0x1_0000 }

fn DigitValues.new() -> DigitValues {
  DigitValues {
    words: List.filled_by(1000, n => u32(n / 100 + n / 10 % 10 * 0x100 + n % 10 * 0x1_0000)),
  }
}

const digit_values = DigitValues.new()

// Writes the blank's digits over a copy of the form's `text`, in which only earlier blanks have
// been filled.
inline fn Blank.fill(self, edit line: [u8], value: Int, text: ProofOnly<[u8]>) {
  proved require @at + 4 <= text.size, @zeros == text.load_le32(@at)
  proved require every at in @at..@end() { text[at] == '0' }
  claim line.size == (old line).size and @at + 4 <= line.size
  claim every at in 0..line.size {
    line[at]
      == if at < @at or at >= @at + 4 {
        (old line)[at]
      } else if at < @end() {
        three_digits(value)[@shift / 8 + at - @at]
      } else {
        text[at]
      }
  }

  digits = digit_values.words[value]
  word = @zeros | (digits >> Int(@shift))
  proof word_bytes(text, @at)
  proof digits_in_word(@zeros, digits, value, @shift)
  line.store_le32(@at, word)
  proof word_bytes(line, @at)
}

inline fn copy_block(edit to: [u8], from: [u8]) {
  require to.size == block_size, from.size == block_size
  claim to == from

  for k in 0..block_size { to[k] = from[k] }
}

// Writes `count` copies, after the `skipped` ones. It may spill up to a block past the last, and
// the form's text has a block of padding for that.
simd fn Form.stamp(self, skipped: Size, count: Size, edit out: [u8]) {
  require @text.size > block_size
  proved require @is_padded()
  claim @stamped(skipped, count).is_prefix_of(out)

  size = @text.size - block_size
  step = @direction.step
  if size <= block_size and @blanks is [blank] and blank.at + 4 <= block_size {
    text = @text[..block_size]
    var value = blank.first + skipped * step, at: Size = 0
    for index in 0..count {
      invariant value == blank.first + (skipped + index) * step
      invariant at <= out.size and out[..at] == @stamped(skipped, index)

      edit line = out[at..at + block_size]
      copy_block(edit line, text)
      blank.fill(edit line, value, proof_only(@text))
      value += step
      at += size
    }

    return
  }

  for index in 0..count {
    @stamp_one(skipped + index, edit out[index * size..][..@text.size])
  }
}

inline fn Form.stamp_one(self, index: Int, edit one: [u8]) {
  require @text.size > block_size, one.size == @text.size
  proved require @is_padded()
  claim one[..@text.size - block_size] == @unpadded(index)

  size = @text.size - block_size
  var at: Size = 0
  while at < size {
    copy_block(edit one[at..at + block_size], @text[at..at + block_size])
    at += block_size
  }

  offset = index * @direction.step
  for done, blank in @blanks {
    invariant one[..size] == filled(@text[..size], @blanks[..done], offset)

    blank.fill(edit one, blank.first + offset, proof_only(@text))
  }
}
