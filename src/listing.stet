// Reads a listing as it arrives, and adds its names to a tally.
//
// Each name's last 64 bytes are loaded at once. The mask of its digits says where its counter is,
// going by a guess at the frame that's made once for all the names with that mask. Lines that are
// like their neighbors are added as a streak, and the others in batches.

part proofs/listing

import masks
import ./inference { Census, Position }
import ./names
import ./printer
import ./streaks { Marks, Streak }
import ./tally {
  Batch, Counter, Key, Tally, batch_size, counter_value, key_size, no_counter, tail_end, tail_start,
}

// The scanner loads whole blocks, so it needs this many bytes on each side of the lines.
pub const margin = key_size

// The counter for names whose key has this mask of `digits`. `bytes` picks the counter's values out
// of the four bytes that end with it.
type Layout { digits: u64 = 0, bytes: u32 = 0, counter: Counter = no_counter }
  claim @bytes == @counter.bytes() and is_on_digits(@counter, @digits)

spec fn is_on_digits(counter: Counter, digits: u64) -> Bool {
  every k in counter.end - counter.size..counter.end { has_bit(digits, k) }
}

const layout_bits = 11

// A guess looks at this many bytes of the listing, and only a few guesses do for each piece of it,
// in case no two names are alike.
const sample_size = 8192
const samples_per_piece = 16

// A shorter streak is quicker in a batch. After each that's too short, twice as many batches are
// taken before the next try.
const min_streak_size = 8
const max_pause = 32

pub type Scanner {
  frame: Position?,
  tally: Tally = Tally.new(),
  // The two batches take turns.
  batches: List<Batch> = List.filled(2, Batch {}),
  turn: Int where 0 <= it <= 1 = 0,
  counters: Map<u64, Counter> = Map(),
  layouts: List<Layout> = List.filled(1 << layout_bits, Layout {}),  // A cache of `counters`.
  forget_at_size: Size = 256,
  samples_left: Size = 0,
  marks: Marks = [[0; 1024]; 2],
  // How many batches to take before looking for a streak, and how many if that finds none.
  batches_left: Size = 0,
  pause: Size = 1,
  // A margin, and then the input that hasn't been scanned, because its line hasn't ended.
  pending: List<u8> = List.filled(margin, 0),
}
  claim every digits, counter in @counters { is_on_digits(counter, digits) }

// `frame` is the user's choice. It only makes the tally smaller.
pub fn Scanner.new(frame: Position? = none) -> Scanner { Scanner { frame } }

// Takes the next piece of the listing, which may end in the middle of a name.
pub fn Scanner.add(edit self, piece: [u8]) {
  last_break = piece.find_last('\n') else {
    @pending.extend(piece)
    return
  }

  var text = @pending.take()
  text.extend(piece[..last_break + 1])
  text.grow_by(margin, 0)
  @add_lines(text)
  text.truncate(margin)
  text.extend(piece[last_break + 1..])
  @pending = text
}

// Takes whole lines, with a margin of any bytes on each side.
pub fn Scanner.add_lines(edit self, text: [u8]) {
  require text.size >= 2 * margin

  // A bad guess makes the tally grow, so guess again whenever it has doubled.
  if @tally.size() >= @forget_at_size {
    @forget_at_size = 2 * @tally.size()
    @counters.clear()
    @layouts.fill(Layout {})
  }

  @samples_left = samples_per_piece
  var at: Size = margin
  while at < text.size - margin {
    if @batches_left > 0 {
      @batches_left -= 1
      at = @add_batch(text, at)
    } else if @add_streak(text, at) is some(end) {
      @pause = 1
      at = end
    } else {
      @batches_left = @pause
      @pause = min(2 * @pause, max_pause)
    }
  }
}

// Whether the names have lately come in streaks, which are several times quicker to scan.
pub fn Scanner.finds_streaks(self) -> Bool { @pause < max_pause }

pub fn Scanner.finish(take self) -> Tally {
  if @pending.size > margin { @add("\n") }
  @pass_on_batch()
  take @tally
}

fn Scanner.pass_on_batch(edit self) {
  @batches.edit_two(1 - @turn, @turn, (begun, next) => @tally.add_batch(edit begun, edit next))
  @turn = 1 - @turn
}

fn line_end(text: [u8], start: Size) -> Size { start + text[start..].find_or_end('\n') + 1 }

// Adds the streak that begins at `at`, and returns where it ends, unless it's too short to pay.
fn Scanner.add_streak(edit self, text: [u8], at: Size) -> Size? {
  (size, limit) = (line_end(text, at) - at, text.size - margin)
  counter = @counter_of(text, at, at + size)
  if counter.size == 0 { return none }

  var streak = Streak { models: [at, at], size, counter }
  prove '0' <= key_byte(text, at, at + size, counter.end - counter.size)
  var end = streak.follow(text, at, limit, edit @marks)
  if end < limit
      and line_end(text, end) == end + size
      and @counter_of(text, end, end + size) == counter
      and streaks.share_prefix(text, at, end, size - key_size) {
    streak.models[1] = end
    prove text[at..at + max(size - key_size, 0)] == text[end..end + max(size - key_size, 0)]
    end = streak.follow(text, end, limit, edit @marks)
  }

  is_long = end - at >= min_streak_size * size
  for series in 0..=Int(streak.models[1] != at) {
    values = streaks.take_values(edit @marks[series])
    if is_long {
      model = streak.models[series]
      @tally.add_values(@key_of(text, model, model + size, counter), values)
    }
  }

  if is_long { end } else { none }
}

simd fn Scanner.key_of(edit self, text: [u8], start: Size, end: Size, counter: Counter) -> Key {
  var key = plain_key(text, start, end)
  key.store_le32(0, @tally.head_number(head_of(text, start, end)))
  key[counter.end - counter.size..counter.end].fill('0')
  key[tail_end] = counter.code()
  key
}

fn head_of(text: [u8], start: Size, end: Size) -> [u8] {
  text[start..max(start, end - key_size + tail_start)]
}

// Where some lines begin. The one after the last line is where that ends. The rest is spare room.
type Starts = [Size; batch_size + key_size + 1]

spec fn has_no_break(text: [u8], from: Int, to: Int) -> Bool {
  0 <= from and to <= text.size and every at in from..to { text[at] != '\n' }
}

spec fn is_line(text: [u8], start: Int, end: Int) -> Bool {
  start < end <= text.size and has_no_break(text, start, end - 1) and text[end - 1] == '\n'
}

spec fn are_lines(text: [u8], starts: Starts, count: Int) -> Bool {
  count < starts.size and every line in 0..count { is_line(text, starts[line], starts[line + 1]) }
}

// Adds a batch of the lines from `at`, and returns where the next line begins.
simd fn Scanner.add_batch(edit self, text: [u8], at: Size) -> Size {
  var starts: Starts = [0; batch_size + key_size + 1]
  count = find_lines(text, at, edit starts)
  var long = @fill_batch(text, starts, count)
  while long != 0 {
    line = masks.first_set_bit(long)
    long = masks.clear_first_set_bit(long)
    head = head_of(text, starts[line], starts[line + 1])
    @batches[@turn].keys[line].store_le32(0, @tally.head_number(head))
  }

  @pass_on_batch()
  starts[count]
}

// Puts the lines in the next batch, and returns a mask of those that have a head.
inline fn Scanner.fill_batch(edit self, text: [u8], starts: Starts, count: Size) -> u64 {
  claim @turn < @batches.size and @batches[@turn].size == count
  claim has_heads(starts, count, result)
  claim every line in 0..count {
    (start, end) = (starts[line], starts[line + 1])
    stands_for(text, start, end, @batches[@turn].keys[line], @batches[@turn].values[line])
  }

  @batches[@turn].size = count
  var done: Size = 0, long: u64 = 0
  loop {
    done = make_keys(text, starts, done, @layouts, edit @batches[@turn], edit long)
    if done == count { break }
    @counter_of(text, starts[done], starts[done + 1])
  }

  read_counters(edit @batches[@turn].values)
  long
}

inline fn read_counters(edit values: [u32; batch_size]) {
  claim every line in 0..batch_size { values[line] == counter_value((old values)[line]) }

  for edit value in values { value = counter_value(value) }
}

// Finds up to a batch of lines, and returns how many.
simd fn find_lines(text: [u8], from: Size, edit starts: Starts) -> Size {
  require from <= text.size - margin
  claim starts[0] == from and result <= batch_size and are_lines(text, starts, result)
  claim starts[result] <= text.size - margin
  claim result == batch_size or has_no_break(text, starts[result], text.size - margin)

  var count: Size = 0, at = from
  starts[0] = from
  while count < batch_size and at + key_size < text.size {
    invariant starts[0] == from and are_lines(text, starts, count)
    invariant starts[count] <= at and has_no_break(text, starts[count], at)

    block = text[at..at + key_size]
    breaks = masks.bitmask_x64(k => block[k] == '\n')
    store_starts(breaks, at, edit starts, count)
    prove every line in count..count + breaks.count_ones() {
      is_line(text, starts[line], starts[line + 1])
    } by {
      next_break(text, at, breaks, line - count)
    }

    proof next_break(text, at, breaks, breaks.count_ones())
    count += breaks.count_ones()
    at += key_size
  }

  while starts[count] > text.size - margin { count -= 1 }

  min(count, batch_size)
}

// Stores where the lines begin that follow a block's line breaks, after the `count` earlier ones.
inline fn store_starts(block_breaks: u64, at: Size, edit starts: Starts, count: Size) {
  require count < batch_size
  claim every line in 0..=count { starts[line] == (old starts)[line] }
  claim every line in count + 1..=count + block_breaks.count_ones() {
    starts[line] == at + position_after(block_breaks, line - count)
  }

  var breaks = block_breaks
  found = breaks.count_ones()

  // Few blocks have more than two. Storing two regardless saves a branch that's hard to predict.
  starts[count + 1] = at + 1 + masks.first_set_bit(breaks)
  breaks = masks.clear_first_set_bit(breaks)
  starts[count + 2] = at + 1 + masks.first_set_bit(breaks)
  if found > 2 {
    for line in 3..found + 1 {
      invariant breaks == without_first(block_breaks, line - 2)
      invariant every i in count + 1..count + line {
        starts[i] == at + position_after(block_breaks, i - count)
      }

      breaks = masks.clear_first_set_bit(breaks)
      starts[count + line] = at + 1 + masks.first_set_bit(breaks)
    }
  }
}

// What a key has in front of a name with no head.
const blank_key: Key = {
  var key: Key = ['\n'; key_size]
  key[..tail_start].fill(0)
  key
}

spec fn key_byte(text: [u8], start: Int, end: Int, k: Int) -> u8 {
  at = end - key_size + k
  if k < tail_start { 0 } else if start <= at < text.size and at >= 0 { text[at] } else { '\n' }
}

// Whether the counter's bytes are digits of the line.
spec fn is_counter_in(text: [u8], start: Int, end: Int, counter: Counter) -> Bool {
  every k in counter.end - counter.size..counter.end { '0' <= key_byte(text, start, end, k) <= '9' }
}

// Returns the key of a line as far as it goes without a counter or a head.
inline fn plain_key(text: [u8], start: Size, end: Size) -> Key {
  claim key_size <= end <= text.size
  claim every k in 0..key_size { result[k] == key_byte(text, start, end, k) }

  block = text[end - key_size..end]
  first = u8(max(key_size - (end - start), tail_start))
  var key: Key = [0; key_size]
  for k in 0..key_size {
    key[k] = if u8(k) < first { blank_key[k] } else { block[k] }
  }

  key
}

inline fn digit_mask(key: Key) -> u64 {
  claim every k in 0..key_size { has_bit(result, k) == ('0' <= key[k] <= '9') }

  masks.bitmask_x64(k => key[k] -% '0' < 10)
}

inline fn layout_slot(digits: u64) -> Int {
  Int((digits *% 0x9e37_79b9_7f4a_7c15) >> (64 - layout_bits))
}

// The key has the line's bytes with zeros for a counter, whose digits spell `value`.
spec fn stands_for(text: [u8], start: Int, end: Int, key: Key, value: Int) -> Bool {
  to = key[tail_end] / 4
  from = to - key[tail_end] % 4
  key_size <= end <= text.size
    and from >= tail_start
    and (every k in 0..tail_end {
      key[k] == if from <= k < to { '0' } else { key_byte(text, start, end, k) }
    })
    and (every k in from..to { '0' <= key_byte(text, start, end, k) <= '9' })
    and value == value_of_digits(text[end - key_size..end][from..to], 10)
}

// The batch has its first `count` lines, but their counters have yet to be read.
spec fn are_keys_made(text: [u8], starts: Starts, count: Int, batch: Batch) -> Bool {
  count <= batch_size and every line in 0..count {
    stands_for(
      text,
      starts[line],
      starts[line + 1],
      batch.keys[line],
      counter_value(batch.values[line]),
    )
  }
}

// The mask has a bit for each of the first `count` lines that doesn't fit in a key.
spec fn has_heads(starts: Starts, count: Int, long: u64) -> Bool {
  every line in 0..batch_size {
    has_bit(long, line)
      == (line < count and starts[line + 1] - starts[line] > key_size - tail_start)
  }
}

// Fills the batch from line `from`, and sets the bits in `long` of the names that have a head.
// Returns the first line whose layout isn't in the cache, or else the batch's size.
simd fn make_keys(
  text: [u8],
  starts: Starts,
  from: Size,
  layouts: [Layout],
  edit batch: Batch,
  edit long: u64,
) -> Size {
  require layouts.size == 1 << layout_bits
  proved require from <= batch.size,
    are_keys_made(text, starts, from, batch),
    has_heads(starts, from, long)
  claim result <= batch.size and batch.size == old batch.size
  claim are_keys_made(text, starts, result, batch) and has_heads(starts, result, long)

  for line in from..batch.size {
    (start, end) = (starts[line], starts[line + 1])
    key = plain_key(text, start, end)
    digits = digit_mask(key)
    layout = layouts[layout_slot(digits)]
    if layout.digits != digits { return line }

    // In a helper, these edits were made to a copy of the key, and a shuffled listing took 15%
    // longer.
    at = layout.counter.end - 4
    word = text[end - key_size..end].load_le32(at)
    batch.keys[line] = key
    batch.keys[line].store_le32(at, batch.keys[line].load_le32(at) & ~layout.bytes)
    proof counter_is_cleared(key, batch.keys[line], layout.counter)
    batch.keys[line][tail_end] = layout.counter.code()
    batch.values[line] = word & layout.bytes
    proof key_stands_for_line(text, start, end, layout.counter, batch.keys[line])
    long |= u64(end - start > key_size - tail_start) << line
  }

  batch.size
}

// Returns a line's counter, and puts its layout in the cache.
simd fn Scanner.counter_of(edit self, text: [u8], start: Size, end: Size) -> ignorable Counter {
  claim end <= text.size and is_counter_in(text, start, end, result)

  digits = digit_mask(plain_key(text, start, end))
  slot = layout_slot(digits)
  if @layouts[slot].digits != digits {
    counter = @counters.get(digits) else @guess_counter(text, start, end)
    @counters[digits] = counter
    @layouts[slot] = Layout { digits, bytes: counter.bytes(), counter }
  }

  @layouts[slot].counter
}

fn tail_of(name: [u8]) -> [u8] { name.last_items(tail_end - tail_start) }

// Infers a line's frame from the lines near it that have their digits in the same places. If it has
// none, the counter goes in a folder's number.
simd fn Scanner.guess_counter(edit self, text: [u8], start: Size, end: Size) -> Counter {
  claim is_counter_in(text, start, end, result)

  tail = tail_of(text[start..end - 1])
  var census = Census.new(names.cut_extension(tail).0, @frame)
  if not census.is_settled() and @samples_left > 0 {
    @samples_left -= 1
    digits = digit_mask(plain_key(text, start, end))
    var at = max(margin, min(start, text.size - margin - sample_size))
    stop = min(at + sample_size, text.size - margin)
    while not census.is_settled() and text[at..stop].find('\n') is some(size) {
      if digit_mask(plain_key(text, at, at + size + 1)) == digits {
        census.add_name(tail_of(text[at..at + size]))
      }

      at += size + 1
    }
  }

  if census.number_count == 0 { return no_counter }
  (from, to) = names.number_at(tail, census.frame() else census.number_count - 1)
  counter = Counter { end: u8(tail_end - tail.size + to), size: u8(min(to - from, 3)) }

  counter
}
