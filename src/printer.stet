// Buffers the output, and prints a text many times over with its frame numbers counting on.
//
// From one frame to the next, only the last three digits usually change. So a text is spelled once,
// as a form with those left blank, and each copy takes a few vector stores.
import ./runs { Frame, Width, digit_count }

// The output is passed on in whole, aligned pieces, which the system takes fastest. One fills a
// pipe.
const piece_size = 1 << 16
const block_size = 64

// Whether the frames count up or down.
pub table Direction | step: Int {
  up                | 1
  down              | -1
}

// Up to three digits from `at` on, which spell `first` in the first copy. `zeros` is the four bytes
// of the form there, and `shift` drops the bits of the digits that the blank has no room for.
data Blank { at: Size, first: Int where 0 <= it < 1000, shift: u8 where it <= 16, zeros: u32 = 0 }

// `count` is how many copies can be printed before more than the blanks would have to change.
pub type Form {
  pub text: List<u8> = [],
  blanks: List<Blank> = [],
  direction: Direction = :up,
  count: Int = 0,
}

pub fn Form.new() -> Form { Form {} }

// Starts again, with a text that's wanted `count` times.
pub fn Form.reset(edit self, count: Int, direction: Direction) {
  @text.clear()
  @blanks.clear()
  @direction = direction
  @count = count
}

// Adds a number that's `frame` in the first copy.
pub fn Form.add_frame(edit self, frame: Frame, width: Width) {
  digits = max(width, digit_count(frame))
  size = min(digits, 3)
  first = frame % 1000
  if digits > 3 { runs.write_frame(edit @text, frame / 1000, digits - 3) }
  @blanks.push(Blank { at: @text.size, first, shift: u8(8 * (3 - size)) })
  for _ in 0..size { @text.push('0') }

  // The values that the blank can spell with no change to the number's length.
  lowest = if width < digits <= 3 { 10.pow(size - 1) } else { 0 }
  highest = 10.pow(size) - 1
  @count = min(@count, 1 + if @direction is :up { highest - first } else { first - lowest })
}

// `used` bytes of the buffer have yet to be passed on, and `passed` bytes came before them.
pub type Printer { buffer: List<u8> = [], used: Size = 0, passed: Int = 0 }

pub fn Printer.new() -> Printer { Printer {} }

fn Printer.pass_on<E>(edit self, size: Size, add: fn([u8]) fails E) {
  if size == 0 { return }
  add(@buffer[..size])
  @buffer.copy_items(size, 0, @used - size)
  @used -= size
  @passed += size
}

// Passes on all that has been printed.
pub fn Printer.flush<E>(edit self, add: fn([u8]) fails E) { @pass_on(@used, add) }

// Makes room for at least one of `count` texts of `size` bytes, and a block after them. Returns how
// many it's for.
fn Printer.make_room<E>(edit self, size: Size, count: Int, add: fn([u8]) fails E) -> Size {
  excess = (@passed + @used) % piece_size
  if excess < @used { @pass_on(@used - excess, add) }
  fitting = min(count, (piece_size - excess).ceil_div(size))
  @buffer.grow_to(@used + fitting * size + block_size, 0)
  fitting
}

pub fn Printer.print<E>(edit self, text: [u8], add: fn([u8]) fails E) {
  if text.is_empty() { return }
  _ = @make_room(text.size, 1, add)
  @buffer[@used..][..text.size].copy_from(text)
  @used += text.size
}

// Prints as many of the wanted copies as the form is good for, and returns how many. Reset the form
// before it's used again.
pub fn Printer.print_copies<E>(edit self, edit form: Form, add: fn([u8]) fails E) -> Int {
  size = form.text.size
  form.text.grow_by(block_size, 0)
  for edit blank in form.blanks { blank.zeros = form.text.load_le32(blank.at) }

  var done = 0
  while done < form.count {
    count = @make_room(size, form.count - done, add)
    form.stamp(done, count, edit @buffer[@used..])
    @used += count * size
    done += count
  }

  done
}

// The values of each number's three digits, in the order that they're stored.
const digit_values: List<u32> =
  List.filled_by(1000, n => u32(n / 100 + n / 10 % 10 * 0x100 + n % 10 * 0x1_0000))

// Writes `count` copies, after the `skipped` ones. It may spill up to a block past the last, and
// the form's text has a block of padding for that.
simd fn Form.stamp(self, skipped: Size, count: Size, edit out: [u8]) {
  require @text.size > block_size

  size = @text.size - block_size
  step = @direction.step
  if size <= block_size and @blanks is [blank] and blank.at + 4 <= block_size {
    text = @text[..block_size]
    var value = blank.first + skipped * step
    for at in 0..count * size by size {
      edit line = out[at..at + block_size]
      for k in 0..block_size { line[k] = text[k] }
      line.store_le32(blank.at, blank.zeros | (digit_values[value] >> Int(blank.shift)))
      value += step
    }

    return
  }

  for index in 0..count {
    edit one = out[index * size..][..@text.size]
    for at in 0..size by block_size {
      text = @text[at..at + block_size]
      edit block = one[at..at + block_size]
      for k in 0..block_size { block[k] = text[k] }
    }

    offset = (skipped + index) * step
    for blank in @blanks {
      one.store_le32(
        blank.at,
        blank.zeros | (digit_values[blank.first + offset] >> Int(blank.shift)),
      )
    }
  }
}
