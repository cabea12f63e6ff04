// Why a line's last block and its prefix settle whether it's like a model.
part of streaks

proof fn fits_if_alike(streak: Streak, text: [u8], model: Size, pattern: Pattern, end: Int) {
  require streak.is_in(text), streak.is_pattern(text, model, pattern)
  require model == streak.models[0] or model == streak.models[1]
  require max(key_size, streak.size) <= end <= text.size

  spec block = text[end - key_size..end]
  spec start = end - streak.size
  spec fits = every k in 0..key_size { pattern.fits(k, block[k]) }
  spec has_prefix = every k in 0..streak.size - key_size {
    text[streak.models[0] + k] == text[start + k]
  }

  claim streak.is_like(text, model, start) == (fits and has_prefix)
}

proof fn value_in_block(streak: Streak, text: [u8], model: Size, end: Int) {
  require streak.is_in(text), streak.is_like(text, model, end - streak.size), end >= key_size

  spec block = text[end - key_size..end]
  claim counter_value(block.load_le32(streak.counter.end - 4) & streak.counter.bytes())
    == streak.value_at(text, end - streak.size)

  tally.counter_reads_back(block, streak.counter)
}
