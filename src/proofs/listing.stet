// Why taking a mask's bits in turn finds each line break.
part of listing

// The mask without its first `count` bits that are set.
spec fn without_first(mask: u64, count: Int) -> u64 {
  decreases count

  if count <= 0 { mask } else { masks.clear_first_set_bit(without_first(mask, count - 1)) }
}

// The position after those bits.
spec fn position_after(mask: u64, count: Int) -> Int {
  if count <= 0 { 0 } else { masks.first_set_bit(without_first(mask, count - 1)) + 1 }
}

proof fn one_bit_fewer(mask: u64) {
  claim (mask.count_ones() == 0) == (mask == 0)
  claim mask == 0 or masks.clear_first_set_bit(mask).count_ones() == mask.count_ones() - 1
}

proof fn bits_left(mask: u64, count: Int) {
  require 0 <= count <= mask.count_ones()
  decreases count
  claim without_first(mask, count).count_ones() == mask.count_ones() - count
  claim 0 <= position_after(mask, count) <= 64
  claim every k in 0..64 {
    has_bit(without_first(mask, count), k)
      == (has_bit(mask, k) and k >= position_after(mask, count))
  }

  if count > 0 {
    bits_left(mask, count - 1)
    one_bit_fewer(without_first(mask, count - 1))
  }
}

spec fn are_breaks(text: [u8], at: Int, mask: u64) -> Bool {
  0 <= at <= text.size - 64 and every k in 0..64 { has_bit(mask, k) == (text[at + k] == '\n') }
}

// After `count` of a block's line breaks, the next bit is the next one, or else there are no more.
proof fn next_break(text: [u8], at: Int, mask: u64, count: Int) {
  require are_breaks(text, at, mask), 0 <= count <= mask.count_ones()

  spec from = at + position_after(mask, count)
  claim at <= from <= at + 64
  claim if count < mask.count_ones() {
    is_line(text, from, at + position_after(mask, count + 1))
  } else {
    has_no_break(text, from, at + 64)
  }

  left = without_first(mask, count)
  bits_left(mask, count)
  one_bit_fewer(left)
  prove every k in from..at + masks.first_set_bit(left) { text[k] != '\n' }
}

// Clearing the low bits of the counter's digits leaves zeros.
proof fn counter_is_cleared(plain: Key, key: Key, counter: Counter) {
  spec at = counter.end - 4

  require every k in counter.end - counter.size..counter.end { '0' <= plain[k] <= '9' }
  require key.load_le32(at) == plain.load_le32(at) & ~counter.bytes()

  claim every k in at..counter.end {
    key[k] == if k >= counter.end - counter.size { '0' } else { plain[k] }
  }

  tally.masked_counter(plain.load_le32(at), counter)
}

proof fn key_stands_for_line(text: [u8], start: Size, end: Size, counter: Counter, key: Key) {
  require key_size <= end <= text.size,
    is_counter_in(text, start, end, counter),
    key[tail_end] == counter.code()
  require every k in 0..tail_end {
    key[k]
      == if counter.end - counter.size <= k < counter.end {
        '0'
      } else {
        key_byte(text, start, end, k)
      }
  }

  spec block = text[end - key_size..end]
  claim stands_for(
    text,
    start,
    end,
    key,
    counter_value(block.load_le32(counter.end - 4) & counter.bytes()),
  )

  tally.counter_reads_back(block, counter)
}
