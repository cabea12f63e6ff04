// Lemmas about a counter's bytes, and a series' bits.
part of tally

// A counter's mask picks out its digits' values, and leaves zeros in their place.
pub proof fn masked_counter(word: u32, counter: Counter) {
  claim every k in 0..4 {
    byte_of(word & counter.bytes(), k)
      == if k < 4 - counter.size { 0 } else { byte_of(word, k) % 16 }
  }

  claim every k in 0..4 {
    byte_of(word & ~counter.bytes(), k)
      == if k < 4 - counter.size { byte_of(word, k) } else { byte_of(word, k) / 16 * 16 }
  }
}

// The vector code's sum is what a plain reading of the counter's digits gives.
pub proof fn counter_reads_back(block: [u8], counter: Counter) {
  require counter.end <= block.size
  require runs.are_digits(block[counter.end - counter.size..counter.end])
  claim counter_value(block.load_le32(counter.end - 4) & counter.bytes())
    == value_of_digits(block[counter.end - counter.size..counter.end], 10)

  printer.word_bytes(block, counter.end - 4)
  masked_counter(block.load_le32(counter.end - 4), counter)
  unfold value_of_digits(block[counter.end - counter.size..counter.end], 10) 4
}

// Whether the value differs from the one before it.
spec fn is_edge(values: Values, value: Int) -> Bool {
  has_value(values, value) != has_value(values, value - 1)
}

proof fn same_until_edge(values: Values, from: Int, to: Int) {
  require every value in from..to { not is_edge(values, value) }
  claim every value in from..to { has_value(values, value) == has_value(values, from - 1) }
}

// The runs have the values below `end`, apart from one from `first` that hasn't ended.
spec fn is_found_up_to(
  values: Values,
  base: Int,
  width: Int,
  found: [Run],
  first: Int,
  end: Int,
) -> Bool {
  is_open = has_value(values, end - 1)
  settled = if is_open { first } else { end }
  runs.are_spaced(found)
    and (every run in found { run.width == width and run.last + 1 < base + settled })
    and (every frame: Int {
      has_frame(found, frame) == (frame < base + settled and has_value(values, frame - base))
    })
    and (not is_open
      or (0 <= first < end and every value in first..end { has_value(values, value) }))
}

proof fn skip_to_edge(
  values: Values,
  base: Int,
  width: Int,
  found: [Run],
  first: Int,
  from: Int,
  to: Int,
) {
  require from <= to, is_found_up_to(values, base, width, found, first, from)
  require every value in from..to { not is_edge(values, value) }
  claim is_found_up_to(values, base, width, found, first, to)

  same_until_edge(values, from, to)
}
