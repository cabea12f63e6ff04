// Groups the scanned names into sequences.
import parallel
import ./inference { Census, ExposurePosition, Position }
import ./names
import ./notation { Sequence }
import ./runs { Collector, Run }
import ./spread
import ./tally { Tally }

// Each name of the listing is here once. The names with no frame are `loose`. Both lists are
// sorted.
pub data Inventory { sequences: List<Sequence>, loose: List<List<u8>> }

// Some names as a tally gives them. `counter` is which of their numbers the runs are for. If
// there's none, there's one name, which is in `before`.
data Fragment { sequence: Sequence, counter: Size? }

// The key is the family's template, without an extension.
type Families = Map<List<u8>, List<Fragment>>

pub fn of(
  take tallies: List<Tally>,
  frame: Position?,
  exposure: ExposurePosition? = none,
) -> Inventory {
  var families = spread.merged(families_in(tallies)).into_list()
  bounds = List.filled_by(spread.part_count(families.size) + 1, part => {
    Int(spread.part_start(families.size, part))
  })

  shares = parallel.map_parts(edit families, bounds, (_, edit share) => {
    var found = Inventory { sequences: [], loose: [] }
    for edit family in share {
      found.add_family(Census.new(family.0, frame, exposure), family.1.take())
    }

    found
  })

  var sequences = List<Sequence>(), loose = List<List<u8>>()
  for share in take shares {
    if sequences.is_empty() {
      sequences = take share.sequences
    } else {
      sequences.append(take share.sequences)
    }

    loose.append(take share.loose)
  }

  parallel.sort_owned(edit loose, (a, b) => a < b)
  loose.dedup()
  Inventory { sequences: sorted_and_joined(sequences), loose }
}

// Returns the families that each core found. The tallies are freed before those are merged.
fn families_in(take tallies: List<Tally>) -> List<Families> {
  parts = spread.part_count(tallies.sum(one => one.size()))
  parallel.filled_by(parts, part => families_in_part(tallies, part, parts))
}

fn families_in_part(tallies: [Tally], part: Size, parts: Size) -> Families {
  var families: Families = Map(), template = List<u8>()
  tally.each_sequence(tallies, part, parts, (take sequence) => {
    template.clear()
    earlier = names.write_template(edit template, sequence.before)
    counter = if sequence.runs.is_empty() { none } else { earlier }
    if counter is not none { template.push('0') }
    names.write_template(edit template, sequence.after)

    // An empty line isn't a name.
    if template.is_empty() { return }
    families.get_or_insert(names.cut_extension(template).0, []).push(Fragment { sequence, counter })
  })

  families
}

fn Inventory.add_family(edit self, take census: Census, take fragments: List<Fragment>) {
  for fragment in fragments {
    if census.is_settled() { break }
    census.add_sequence(fragment.sequence)
  }

  frame = census.frame() else {
    for fragment in fragments { fragment.each_name(name => @loose.push(name)) }
    return
  }

  // Where the scanner took another number for the frame, the names are regrouped one by one.
  @sequences.reserve(fragments.size)
  var regrouped = Map<List<u8>, Collector>(), key = List<u8>()
  for fragment in take fragments {
    if fragment.counter == frame {
      @sequences.push(take fragment.sequence)
      continue
    }

    fragment.each_name(name => {
      (start, end) = names.number_at(name, frame)
      key.clear()
      key.extend(name[..start])
      key.push('\n')
      key.extend(name[end..])
      number = runs.value_of(name[start..end])
      regrouped.get_or_insert(key, Collector.new()).add(number, number, end - start)
    })
  }

  for (text, collector) in take regrouped.into_list() {
    (before, some(after)) = text.cut('\n') else panic("a line break stands for the frame")
    @sequences.push(Sequence { before, after, runs: collector.finish() })
  }
}

fn Fragment.each_name(self, found: fn([u8])) {
  if @counter is none { return found(@sequence.before) }
  @sequence.each_name(found)
}

// Sixteen bytes of a sequence's name, which settle most comparisons without a visit to its memory.
data SortKey { high: u64, low: u64, index: Size }

fn word_at(text: [u8], at: Size) -> u64 {
  text[min(at, text.size)..].first_items(8).load_le64_padded().swap_bytes()
}

fn sort_keys(sequences: [Sequence]) -> List<SortKey> {
  first = sequences.first() else return []
  var shared = first.before[..]
  for sequence in sequences { shared = shared.common_prefix(sequence.before) }

  var keys = List.filled_by(sequences.size, index => {
    before = sequences[index].before
    SortKey { high: word_at(before, shared.size), low: word_at(before, shared.size + 8), index }
  })

  parallel.sort_with(edit keys, (a, b) => {
    if a.high != b.high { return a.high < b.high }
    if a.low != b.low { return a.low < b.low }
    sequences[a.index].comes_before(sequences[b.index])
  })

  keys
}

// Sorts the sequences, and joins those that have the same text around their frames.
fn sorted_and_joined(take sequences: List<Sequence>) -> List<Sequence> {
  keys = sort_keys(sequences)
  var found = List<Sequence>(), at = 0
  found.reserve_exact(keys.size)
  while at < keys.size {
    var sequence = replace(edit sequences[keys[at].index], Sequence.empty())
    var more = Collector.new(), end = at + 1
    while keys.get(end) is some(next)
        and (next.high, next.low) == (keys[at].high, keys[at].low)
        and sequences[next.index].after == sequence.after
        and sequences[next.index].before == sequence.before {
      if end == at + 1 { more.add_runs(sequence.runs) }
      more.add_runs(sequences[next.index].runs)
      end += 1
    }

    if end > at + 1 { sequence.runs = more.finish() }
    found.push(sequence)
    at = end
  }

  found
}

// Passes the range notation to `add`, some lines at a time.
pub fn Inventory.write<E>(self, add: fn([u8]) fails E) {
  spread.write_each(@sequences, (sequence, edit out) => {
    notation.write_ranges(edit out, sequence.before, sequence.runs, sequence.after)
    out.push('\n')
  }, add)

  spread.write_each(@loose, (name, edit out) => {
    notation.write_text(edit out, name)
    out.push('\n')
  }, add)
}
