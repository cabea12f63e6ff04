// A set of names, made to take millions of them in any order.
//
// Up to three digits of each name are its *counter*. The names that differ only there are a
// *series*, which takes one key and a bit for each value. Any digits will do for the counter, but
// the set is smallest if they are the last of the frame's.

part proofs/tally

import masks
import ./notation { Sequence }
import ./printer
import ./runs { Collector, Frame, Run, Width, has_frame, max_digits }

pub const key_size = 64

// A name's last 64 bytes, counting its line break, with these changes:
// - The first four hold the number of its *head*, which is all that comes before the fifth.
// - Line breaks fill the room in front of a short name.
// - The counter's digits are zeros, and its place is in the last byte.
pub type Key = [u8; key_size]

pub const tail_start = 4
pub const tail_end = key_size - 1

// The `size` digits of a key that come before `end`. A name has no counter if `size` is 0.
pub data Counter { end: u8 where tail_start <= it <= tail_end, size: u8 where it <= 3 }

pub const no_counter = Counter { end: tail_end, size: 0 }

pub inline fn Counter.code(self) -> u8 { @end * 4 + @size }

// Returns the mask that picks the digits' values out of the four bytes that end with the counter.
pub inline fn Counter.bytes(self) -> u32 { u32.wrap(0x0f0f_0f0f_0000_0000 >> (8 * @size)) }

// Returns the number that such masked bytes spell. One product joins the digits in pairs, and the
// next joins the pairs. What they carry out of the top isn't needed.
pub inline fn counter_value(bytes: u32) -> u32 {
  claim if byte_of(bytes, 0) == 0 and every k in 1..4 { byte_of(bytes, k) < 10 } {
    result == 100 * byte_of(bytes, 1) + 10 * byte_of(bytes, 2) + byte_of(bytes, 3)
  }

  pairs = ((bytes *% (10 * 0x100 + 1)) >> 8) & 0x00ff_00ff
  (pairs *% (100 * 0x1_0000 + 1)) >> 16
}

fn counter_in(key: Key) -> Counter { Counter { end: key[tail_end] / 4, size: key[tail_end] % 4 } }

// Bit n says whether a series has the name whose counter is n. Only the first 1,000 are used.
pub type Values = [u64; 16]

pub spec fn has_value(values: Values, value: Int) -> Bool {
  0 <= value < 1024 and has_bit(values[value / 64], value % 64)
}

data Series { key: Key, values: Values }

// A name, however the tally stores it. If its counter ends a number, that's all zeros in `key`.
pub spec data Entry { key: Key, number: Int, digits: Int }

pub spec fn entry_of(key: Key, value: Int) -> Entry {
  opaque

  end = key[tail_end] / 4
  start = plain_number_start(key) else return Entry { key, number: value, digits: 0 }
  Entry {
    key: with_zeros(key, start, end),
    number: value_of_digits(key[start..end], 10) + value,
    digits: end - start,
  }
}

spec fn plain_number_start(key: Key) -> Int? {
  claim if result is some(start) { tail_start < start <= key[tail_end] / 4 }

  (end, size) = (key[tail_end] / 4, key[tail_end] % 4)
  if size == 0 or (end < tail_end and key[end].is_digit()) { return none }
  last_text = key[..end].find_last_where(byte => not byte.is_digit()) else return none
  start = last_text + 1
  if start <= tail_start or end - start > max_digits { none } else { start }
}

spec fn Series.has(self, entry: Entry) -> Bool {
  any value in 0..1024 { has_value(@values, value) and entry == entry_of(@key, value) }
}

spec fn is_in_series(all: [Series], entry: Entry) -> Bool {
  any series in all { series.has(entry) }
}

spec fn is_scattered(scattered: Map<Key, Collector>, entry: Entry) -> Bool {
  scattered.get(entry.key) is some(collector)
    and Frame.of(entry.number) is some(frame)
    and Width.of(entry.digits) is some(digits)
    and collector.spells(frame, digits)
}

// Where to find up to 8 series, in one cache line. They fill it in order, and no hash is 0.
data Bucket { hashes: [u32; 8] = [0; 8], indexes: [u32; 8] = [0; 8] }

const series_per_bucket = 4

// Larger numbers are more often times or ids than frames, and each would have a series to itself.
const max_dense_number = 9999

pub type Tally {
  heads: Set<List<u8>> = Set.of([List<u8>()]),
  buckets: List<Bucket> = [Bucket {}],
  series: List<Series> = [],
  // The names with larger numbers. All of the number's digits are zeros in the key.
  scattered: Map<Key, Collector> = Map(),
}

pub spec fn Tally.has(self, entry: Entry) -> Bool {
  is_in_series(@series, entry) or is_scattered(@scattered, entry)
}

pub fn Tally.new() -> Tally {
  claim every entry: Entry { not result.has(entry) }

  Tally {}
}

// How many series there are.
pub fn Tally.size(self) -> Size { @series.size }

// Returns the number that stands for `head` in this tally's keys. An empty head is 0.
pub fn Tally.head_number(edit self, head: [u8]) -> u32 {
  if @heads.position(head) is some(number) { return u32(number) }
  @heads.add(head)
  u32(@heads.size - 1)
}

fn Tally.head_of(self, key: Key) -> [u8] { @heads.key_at(key.load_le32(0)) }

const salts: [u64; 8] = [
  0xa076_1d64_78bd_642f, 0xe703_7ed1_a0b4_28db, 0x8ebc_6af0_9c88_c6e3, 0x5899_65cc_7537_4cc3,
  0x1d8e_4e27_c47d_124f, 0x9e37_79b9_7f4a_7c15, 0xbf58_476d_1ce4_e5b9, 0x94d0_49bb_1331_11eb,
]

// This is the NH hash of UMAC, which takes one vector multiplication.
inline fn hash_of(key: Key) -> u32 {
  var lanes = [u64(0); 8], sum: u64 = 0
  for k in 0..8 { lanes[k] = key.load_le64(8 * k) +% salts[k] }
  for k in 0..8 { lanes[k] = (lanes[k] & 0xffff_ffff) * (lanes[k] >> 32) }
  for k in 0..8 { sum = sum +% lanes[k] }
  u32((sum *% 0x9e37_79b9_7f4a_7c15) >> 32) | 0x8000_0000
}

inline fn is_same(a: Key, b: Key) -> Bool {
  claim result == (a == b)

  masks.bitmask_x64(k => a[k] != b[k]) == 0
}

// The number of buckets is a power of two.
inline fn Tally.home(self, hash: u32) -> Int { Int(hash) & (@buckets.size - 1) }

inline fn Bucket.slots_with(self, hash: u32) -> u32 {
  var slots: u32 = 0
  for k in 0..8 {
    slots |= if @hashes[k] == hash { u32(1) << k } else { 0 }
  }

  slots
}

simd fn Tally.find(self, key: Key, hash: u32) -> Size? {
  claim if result is some(index) { index < @series.size and @series[index].key == key }

  var at = @home(hash)
  loop {
    bucket = @buckets[at]
    var slots = u64(bucket.slots_with(hash))
    while slots != 0 {
      index = bucket.indexes[masks.first_set_bit(slots)]
      if is_same(@series[index].key, key) { return index }
      slots = masks.clear_first_set_bit(slots)
    }

    if bucket.hashes[7] == 0 { return none }
    at = (at + 1) & (@buckets.size - 1)
  }
}

simd fn Tally.link(edit self, hash: u32, index: u32) {
  var at = @home(hash)
  while @buckets[at].hashes[7] != 0 { at = (at + 1) & (@buckets.size - 1) }
  edit bucket = @buckets[at]
  slot = bucket.slots_with(0).trailing_zeros()
  bucket.hashes[slot] = hash
  bucket.indexes[slot] = index
}

fn Tally.open_series(edit self, key: Key, hash: u32) -> Size {
  claim result < @series.size and @series[result].key == key
  claim every entry: Entry { @has(entry) == (old self).has(entry) }

  if @series.size == @buckets.size * series_per_bucket {
    for bucket in replace(edit @buckets, List.filled(@buckets.size * 2, Bucket {})) {
      for slot, known in bucket.hashes {
        if known == 0 { break }
        @link(known, bucket.indexes[slot])
      }
    }
  }

  @link(hash, u32(@series.size))
  @series.push(Series { key, values: [0; 16] })
  @series.size - 1
}

// Returns where the span of digits that the counter ends begins. It's none unless the tail shows
// that the span is a whole number.
fn number_start(key: Key) -> Size? {
  claim result == plain_number_start(key)
  claim if result is some(start) {
    start <= counter_in(key).end <= start + max_digits
      and runs.are_digits(key[start..counter_in(key).end])
  }

  counter = counter_in(key)
  if counter.size == 0 or key[counter.end].is_digit() and counter.end < tail_end { return none }
  var start: Size = counter.end
  while start > tail_start and key[start - 1].is_digit() { start -= 1 }
  if start == tail_start or counter.end - start > max_digits { none } else { start }
}

fn with_zeros(key: Key, start: Size, end: Size) -> Key {
  require start <= end <= key_size
  claim every k in 0..key_size {
    result[k] == if start <= k < end { '0' } else { key[k] }
  }

  var blank = key
  blank[start..end].fill('0')
  blank
}

inline fn Series.add(edit self, value: u32) {
  require value < 1024
  claim @key == old @key
  claim every other in 0..1024 {
    has_value(@values, other) == (has_value(old @values, other) or other == value)
  }

  @values[value / 64] |= u64(1) << Int(value % 64)
}

inline fn add_to_series(edit all: [Series], index: Size, value: u32) {
  claim index < all.size
  claim every entry: Entry {
    is_in_series(all, entry)
      == (is_in_series(old all, entry) or entry == entry_of((old all)[index].key, value))
  }

  all[index].add(value)
}

// Adds a name that wasn't in the first place that a batch looked.
fn Tally.add_missed(edit self, key: Key, hash: u32, value: u32) {
  claim every entry: Entry {
    @has(entry) == ((old self).has(entry) or entry == entry_of(key, value))
  }

  if @find(key, hash) is some(index) { return add_to_series(edit @series, index, value) }

  end = counter_in(key).end
  if number_start(key) is some(start) {
    number = runs.value_of(key[start..end]) + value
    if number > max_dense_number {
      blank = with_zeros(key, start, end)
      return @scattered.get_or_insert(blank, Collector.new()).add(number, number, end - start)
    }
  }

  index = @open_series(key, hash)
  add_to_series(edit @series, index, value)
}

inline fn add_all(edit values: Values, more: Values) {
  claim every value in 0..1024 {
    has_value(values, value) == (has_value(old values, value) or has_value(more, value))
  }

  for word, bits in more { values[word] |= bits }
}

// Adds many names of one series.
pub simd fn Tally.add_values(edit self, key: Key, values: Values) {
  claim every entry: Entry {
    @has(entry) == ((old self).has(entry) or Series { key, values }.has(entry))
  }

  hash = hash_of(key)
  index = @find(key, hash) else @open_series(key, hash)
  add_all(edit @series[index].values, values)
}

// A lookup misses the cache twice, so names are looked up a batch at a time, and each step fetches
// what the next will need.
pub const batch_size = 64

// The names to add are the first `size` keys, with their counters in `values`.
pub data Batch {
  keys: [Key; batch_size] = [[0; key_size]; batch_size],
  values: [u32; batch_size] = [0; batch_size],
  hashes: [u32; batch_size] = [0; batch_size],
  guesses: [u32; batch_size] = [0; batch_size],
  size: Int where 0 <= it <= batch_size = 0,
  padding: [u64; 7] = [0; 7],  // This keeps the keys of a list of batches within cache lines.
}

// Whether the entry is one of the batch's first `count` names, other than those in the mask.
spec fn Batch.has_except(self, entry: Entry, mask: u64, count: Int) -> Bool {
  any at in 0..min(count, @size) {
    not has_bit(mask, at) and entry == entry_of(@keys[at], @values[at])
  }
}

// Begins to add `next`, and adds and empties the batch that was begun before it. So one batch's
// memory arrives while the other is worked on. To finish, pass an empty `next`.
pub simd fn Tally.add_batch(edit self, edit begun: Batch, edit next: Batch) {
  claim every entry: Entry {
    @has(entry)
      == ((old self).has(entry) or any at in 0..(old begun).size {
        entry == entry_of((old begun).keys[at], (old begun).values[at])
      })
  }

  claim begun.size == 0
  claim next.size == old next.size and next.keys == old next.keys and next.values == old next.values

  for at in 0..next.size {
    hash = hash_of(next.keys[at])
    next.hashes[at] = hash
    @buckets.prefetch(@home(hash))
  }

  var missed = add_guessed(edit @series, begun)
  while missed != 0 {
    invariant every at in begun.size..64 { not has_bit(missed, at) }
    invariant every entry: Entry {
      @has(entry) == ((old self).has(entry) or begun.has_except(entry, missed, begun.size))
    }

    at = masks.first_set_bit(missed)
    @add_missed(begun.keys[at], begun.hashes[at], begun.values[at])
    missed = masks.clear_first_set_bit(missed)
  }

  begun.size = 0
  @guess(edit next)
}

// Returns the series that a key is probably in, with no branch that depends on the key.
inline fn Tally.likely_index(self, hash: u32) -> u32 {
  bucket = @buckets[@home(hash)]
  bucket.indexes[bucket.slots_with(hash).trailing_zeros() % 8]
}

inline fn Tally.guess(self, edit batch: Batch) {
  if @series.is_empty() { return }
  for at in 0..batch.size {
    index = @likely_index(batch.hashes[at])
    batch.guesses[at] = index
    @series[index].key.prefetch(0)
    @series[index].values.prefetch(batch.values[at] / 64)
  }
}

// Adds the names whose guess was right, and returns a mask of the others.
inline fn add_guessed(edit series: [Series], batch: Batch) -> u64 {
  claim every at in batch.size..64 { not has_bit(result, at) }
  claim every entry: Entry {
    is_in_series(series, entry)
      == (is_in_series(old series, entry) or batch.has_except(entry, result, batch.size))
  }

  var missed: u64 = 0
  for at in 0..batch.size {
    invariant every later in at..64 { not has_bit(missed, later) }

    index = batch.guesses[at]
    if index < series.size and is_same(series[index].key, batch.keys[at]) {
      add_to_series(edit series, index, batch.values[at])
    } else {
      missed |= u64(1) << at
    }
  }

  missed
}

// Returns the names that have `runs` in place of the key's bytes from `start` to the counter's end.
fn Tally.sequence_of(self, key: Key, start: Size, take runs: List<Run>) -> Sequence {
  tail = key[tail_start..start]
  text = tail[tail.count(byte => byte == '\n')..]
  Sequence {
    before: concat([@head_of(key), text]),
    after: key[counter_in(key).end..tail_end],
    runs,
  }
}

inline fn run_count(values: Values) -> Int {
  var count = 0, carry: u64 = 0
  for word in values {
    count += (word & ~((word <<% 1) | carry)).count_ones()
    carry = word >> 63
  }

  count
}

// Returns the frames that are `base` plus one of the values.
inline fn runs_in(values: Values, base: Frame, width: Width) -> List<Run> {
  claim every frame: Int { has_frame(result, frame) == has_value(values, frame - base) }
  claim every run in result { run.width == width }
  claim runs.are_spaced(result)

  var found = List<Run>(), first = 0, carry: u64 = 0
  found.reserve_exact(run_count(values))
  for index, word in values {
    // The runs have all the values before this word, apart from one that may not have ended.
    invariant is_found_up_to(values, base, width, found, first, index * 64)
    invariant carry == if has_value(values, index * 64 - 1) { 1 } else { 0 }

    var edges = word ^ ((word <<% 1) | carry)
    carry = word >> 63
    spec var from = index * 64
    while edges != 0 {
      invariant index * 64 <= from <= index * 64 + 64
      invariant every k in 0..64 {
        has_bit(edges, k) == (index * 64 + k >= from and is_edge(values, index * 64 + k))
      }

      invariant is_found_up_to(values, base, width, found, first, from)

      bit = masks.first_set_bit(edges)
      value = index * 64 + bit

      proof skip_to_edge(values, base, width, found, first, from, value)
      edges = masks.clear_first_set_bit(edges)
      if ((word >> bit) & 1) == 1 {
        first = value
      } else {
        found.push(Run { first: base + first, last: base + value - 1, width })
      }

      spec from = value + 1
    }

    proof skip_to_edge(values, base, width, found, first, from, index * 64 + 64)
  }

  if carry == 1 {
    found.push(Run { first: base + first, last: base + 1023, width })
  }

  found
}

// Passes on a series as one sequence. If its counter isn't known to be part of a number, it passes
// on each name by itself, with no runs.
simd fn Tally.spell(self, key: Key, values: Values, add: fn(take Sequence)) {
  (end, size) = (counter_in(key).end, counter_in(key).size)
  if number_start(key) is some(start) {
    found = runs_in(values, runs.value_of(key[start..end]), end - start)
    return add(@sequence_of(key, start, found))
  }

  for run in runs_in(values, 0, 1) {
    for value in run.first..=run.last {
      var name = @sequence_of(key, end - size, [])
      if size > 0 { runs.write_frame(edit name.before, value, size) }
      name.before.append(name.after.take())
      add(name)
    }
  }
}

// Whether a series has so many runs that it pays to look for the rest of it in other tallies.
simd fn is_ragged(values: Values) -> Bool { run_count(values) > 8 }

// Returns the series that a key of another tally has here, if it's ragged.
simd fn Tally.ragged_match(self, other: Tally, key: Key) -> read Series? {
  var own_key = key
  if key.load_le32(0) != 0 {
    own_key.store_le32(0, u32(try @heads.position(other.head_of(key))))
  }

  series = @series[try @find(own_key, hash_of(own_key))]
  if is_ragged(series.values) { series } else { none }
}

simd fn Tally.prefetch_matches(self, others: [Series]) {
  for series in others { @buckets.prefetch(@home(hash_of(series.key))) }
  for series in others { @series.prefetch(@likely_index(hash_of(series.key))) }
}

// Where cores shared a folder or a shuffled listing, each has a ragged part of a series. This
// returns all the parts for the first tally that has one, and none for the others.
fn whole_values(tallies: [Tally], own: Size, series: Series) -> Values? {
  if not is_ragged(series.values) { return series.values }
  one = tallies[own]
  if tallies[..own].any(other => other.ragged_match(one, series.key) is not none) { return none }

  var values = series.values
  for other in tallies[own + 1..] {
    same = other.ragged_match(one, series.key) else continue
    add_all(edit values, same.values)
  }

  values
}

// Passes on one of `parts` shares of the names in the tallies, as sequences around the number that
// had the counter, or as a name in `before` with no runs. A name may come more than once.
pub fn each_sequence(tallies: [Tally], part: Size, parts: Size, add: fn(take Sequence)) {
  require part < parts

  for own, one in tallies {
    share = one.series[one.series.size * part / parts..one.series.size * (part + 1) / parts]
    for some_series in share.chunks(32) {
      if is_ragged(some_series[0].values) {
        for other in if own == 0 { tallies[1..] } else { tallies[..1] } {
          other.prefetch_matches(some_series)
        }
      }

      for series in some_series {
        if whole_values(tallies, own, series) is some(values) { one.spell(series.key, values, add) }
      }
    }

    for index in one.scattered.size * part / parts..one.scattered.size * (part + 1) / parts {
      key = one.scattered.key_at(index)
      start = number_start(key) else panic("a scattered name's counter ends a number")
      add(one.sequence_of(key, start, (copy one.scattered.value_at(index)).finish()))
    }
  }
}
