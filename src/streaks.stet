// Follows a streak of neighbors that belong to the same two series, as a folder's raw files and
// previews do, whatever their order. Such a name needs no lookup, and no search for its line's end.
import masks
import ./tally { Counter, Key, Values, counter_value, key_size }

// A byte for each value of each series. Setting a bit would have to wait for the name before.
pub type Marks = [[u8; 1024]; 2]

// The lines of `size` bytes that are like those at one of the two `models`, apart from the counter.
// The models may differ only in their last 64 bytes.
pub data Streak { models: [Size; 2], size: Size, counter: Counter }

// A line's last 64 bytes match if each is at most `slack` above `lowest`.
data Pattern { lowest: Key, slack: Key }

inline fn Streak.pattern(self, text: [u8], model: Size) -> Pattern {
  block = text[model + @size - key_size..][..key_size]
  first = u8(max(key_size - @size, 0))
  (from, to) = (@counter.end - @counter.size, @counter.end)
  var lowest: Key = [0; key_size], slack: Key = [0; key_size]
  for k in 0..key_size {
    is_counter = (u8(k) >= from) & (u8(k) < to)
    lowest[k] = if is_counter { '0' } else { block[k] }
    slack[k] = if u8(k) < first { 255 } else if is_counter { 9 } else { 0 }
  }

  Pattern { lowest, slack }
}

inline fn Pattern.misfits(self, block: [u8]) -> u64 {
  require block.size == key_size

  masks.bitmask_x64(k => block[k] -% @lowest[k] > @slack[k])
}

// Whether the `size` bytes at two places are the same. Both have a block's worth after them.
pub inline fn share_prefix(text: [u8], first: Size, second: Size, size: Int) -> Bool {
  var offset = 0
  while offset < size {
    a = text[first + offset..][..key_size]
    b = text[second + offset..][..key_size]
    shared = masks.first_set_bit(masks.bitmask_x64(k => a[k] != b[k]))
    if shared < min(size - offset, key_size) { return false }
    offset += key_size
  }

  true
}

// Marks the lines from `from` until one isn't of the streak or goes past `limit`, and returns where
// that one begins.
pub simd fn Streak.follow(self, text: [u8], from: Size, limit: Size, edit marks: Marks) -> Size {
  require @size > 0, from + @size >= key_size, limit <= text.size

  first = @pattern(text, @models[0])
  second = @pattern(text, @models[1])
  bytes = @counter.bytes()
  var end = from + @size
  while end <= limit {
    block = text[end - key_size..end]
    is_second = first.misfits(block) != 0
    if is_second & (second.misfits(block) != 0) { break }
    if @size > key_size and not share_prefix(text, @models[0], end - @size, @size - key_size) {
      break
    }

    marks[Int(is_second)][counter_value(block.load_le32(@counter.end - 4) & bytes)] = 1
    end += @size
  }

  end - @size
}

// Returns one series' marks as bits, and clears them.
pub simd fn take_values(edit marks: [u8; 1024]) -> Values {
  var values: Values = [0; 16], word = 0
  while word < values.size {
    block = marks[word * 64..][..64]
    values[word] = masks.bitmask_x64(k => block[k] != 0)
    word += 1
  }

  marks.fill(0)
  values
}
