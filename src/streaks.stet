// Follows a streak of neighbors that belong to the same two series, as a folder's raw files and
// previews do, whatever their order. Such a name needs no lookup, and no search for its line's end.

part proofs/streaks

import masks
import ./tally { Counter, Key, Values, counter_value, has_value, key_size }

// A byte for each value of each series. Setting a bit would have to wait for the name before.
pub type Marks = [[u8; 1024]; 2]

// The lines of `size` bytes that are like those at one of the two `models`, apart from the counter.
// The models may differ only in their last 64 bytes.
pub data Streak { models: [Size; 2], size: Size, counter: Counter }

// Whether the counter takes in a line's byte at `offset`.
spec fn Streak.is_counter(self, offset: Int) -> Bool {
  @counter.end - @counter.size <= offset + key_size - @size < @counter.end
}

// Whether the line at `start` has digits for its counter, and the model's other bytes.
pub spec fn Streak.is_like(self, text: [u8], model: Int, start: Int) -> Bool {
  0 <= min(model, start) and max(model, start) + @size <= text.size and every k in 0..@size {
    if @is_counter(k) { '0' <= text[start + k] <= '9' } else { text[start + k] == text[model + k] }
  }
}

pub spec fn Streak.value_at(self, text: [u8], start: Int) -> Int {
  end = start + @size - key_size + @counter.end
  if @counter.size <= end <= text.size {
    value_of_digits(text[end - @counter.size..end], 10)
  } else {
    0
  }
}

// Which model the line at `start` is like, going by a plain scan of its bytes.
pub spec fn Streak.series_at(self, text: [u8], start: Int) -> Int? {
  if @is_like(text, @models[0], start) {
    0
  } else if @is_like(text, @models[1], start) {
    1
  } else {
    none
  }
}

// Whether one of the `count` lines at `from` is of that series, and has that value.
pub spec fn Streak.has_line(
  self,
  text: [u8],
  from: Int,
  count: Int,
  series: Int,
  value: Int,
) -> Bool {
  decreases count

  if count <= 0 { return false }
  start = from + (count - 1) * @size
  @has_line(text, from, count - 1, series, value)
    or (@series_at(text, start) == some(series) and @value_at(text, start) == value)
}

// The counter is within a line, and the models are the same before their last 64 bytes.
pub spec fn Streak.is_in(self, text: [u8]) -> Bool {
  head = max(@size - key_size, 0)
  (@counter.size == 0 or @counter.end - @counter.size >= key_size - @size)
    and max(@models[0], @models[1]) + @size <= text.size
    and text[@models[0]..@models[0] + head] == text[@models[1]..@models[1] + head]
}

// A line's last 64 bytes match if each is at most `slack` above `lowest`.
data Pattern { lowest: Key, slack: Key }

spec fn Pattern.fits(self, k: Int, byte: u8) -> Bool {
  0 <= k < key_size and byte -% @lowest[k] <= @slack[k]
}

// The pattern fits just the last 64 bytes of a line that's like the model there.
spec fn Streak.is_pattern(self, text: [u8], model: Size, pattern: Pattern) -> Bool {
  key_size <= model + @size <= text.size and every k in 0..key_size {
    offset = @size - key_size + k
    every byte: u8 {
      pattern.fits(k, byte)
        == (offset < 0
          or if @is_counter(offset) { '0' <= byte <= '9' } else { byte == text[model + offset] })
    }
  }
}

inline fn Streak.pattern(self, text: [u8], model: Size) -> Pattern {
  claim @is_pattern(text, model, result)

  block = text[model + @size - key_size..][..key_size]
  first = u8(max(key_size - @size, 0))
  (from, to) = (@counter.end - @counter.size, @counter.end)
  var lowest: Key = [0; key_size], slack: Key = [0; key_size]
  for k in 0..key_size {
    invariant every i in 0..k {
      lowest[i] == (if from <= i < to { '0' } else { block[i] })
        and slack[i] == if i < first { 255 } else if from <= i < to { 9 } else { 0 }
    }

    is_counter = (u8(k) >= from) & (u8(k) < to)
    lowest[k] = if is_counter { '0' } else { block[k] }
    slack[k] = if u8(k) < first { 255 } else if is_counter { 9 } else { 0 }
  }

  Pattern { lowest, slack }
}

inline fn Pattern.misfits(self, block: [u8]) -> u64 {
  require block.size == key_size
  claim (result == 0) == every k in 0..key_size { @fits(k, block[k]) }

  masks.bitmask_x64(k => block[k] -% @lowest[k] > @slack[k])
}

// Whether the `size` bytes at two places are the same. Both have a block's worth after them.
pub inline fn share_prefix(text: [u8], first: Size, second: Size, size: Int) -> Bool {
  proved require max(first, second) + size <= text.size
  claim result == every k in 0..size { text[first + k] == text[second + k] }

  var offset = 0
  while offset < size {
    a = text[first + offset..][..key_size]
    b = text[second + offset..][..key_size]
    shared = masks.first_set_bit(masks.bitmask_x64(k => a[k] != b[k]))
    if shared < min(size - offset, key_size) { return false }
    offset += key_size
  }

  true
}

// Marks the lines from `from` until one isn't of the streak or goes past `limit`, and returns where
// that one begins.
pub simd fn Streak.follow(self, text: [u8], from: Size, limit: Size, edit marks: Marks) -> Size {
  require @size > 0, from + @size >= key_size, limit <= text.size
  proved require @is_in(text)
  spec count = (result - from) / @size
  claim result == from + count * @size and count >= 0 and result <= max(from, limit)
  claim every line in 0..count { @series_at(text, from + line * @size) is not none }
  claim result + @size > limit or @series_at(text, result) is none
  claim every series in 0..2 {
    every value in 0..1024 {
      (marks[series][value] != 0)
        == ((old marks)[series][value] != 0 or @has_line(text, from, count, series, value))
    }
  }

  first = @pattern(text, @models[0])
  second = @pattern(text, @models[1])
  bytes = @counter.bytes()
  var end = from + @size
  spec var lines = 0
  while end <= limit {
    invariant lines >= 0 and end == from + lines * @size + @size and end - @size <= max(from, limit)
    invariant every series in 0..2 {
      every value in 0..1024 {
        (marks[series][value] != 0)
          == ((old marks)[series][value] != 0 or @has_line(text, from, lines, series, value))
      }
    }

    block = text[end - key_size..end]
    proof fits_if_alike(self, text, @models[0], first, end)
    proof fits_if_alike(self, text, @models[1], second, end)
    is_second = first.misfits(block) != 0
    if is_second & (second.misfits(block) != 0) { break }
    if @size > key_size and not share_prefix(text, @models[0], end - @size, @size - key_size) {
      break
    }

    value = counter_value(block.load_le32(@counter.end - 4) & bytes)
    proof value_in_block(self, text, @models[Int(is_second)], end)
    marks[Int(is_second)][value] = 1
    end += @size
    spec lines += 1
  }

  end - @size
}

// Returns one series' marks as bits, and clears them.
pub simd fn take_values(edit marks: [u8; 1024]) -> Values {
  claim every value in 0..1024 {
    has_value(result, value) == ((old marks)[value] != 0) and marks[value] == 0
  }

  var values: Values = [0; 16], word = 0
  while word < values.size {
    block = marks[word * 64..][..64]
    values[word] = masks.bitmask_x64(k => block[k] != 0)
    word += 1
  }

  marks.fill(0)
  values
}
