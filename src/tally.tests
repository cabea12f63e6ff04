// A name whose counter is the last digits of `number`. `lead` says how long it is.
data Sample { lead: Lead, digit: Bool, number: Number, width: Padding, after: After }
type Lead = Int where 0 <= it <= 70
type Number = Int where 0 <= it <= 12_000
type Padding = Int where 1 <= it <= 20

table After | text: Str {
  nothing   | ""
  picture   | ".cr2"
  digit     | "7"
}

fn Sample.name(self) -> List<u8> {
  lead = "a".repeat(@lead) + (if @digit { "1" } else { "" })
  concat([lead, @number.zero_pad(@width), @after.text])
}

fn Batch.push(edit self, edit tally: Tally, name: [u8], counter: Counter) {
  tail = name.last_items(tail_end - tail_start)
  var key: Key = ['\n'; key_size]
  key[tail_end - tail.size..tail_end].copy_from(tail)
  key.store_le32(0, tally.head_number(name[..name.size - tail.size]))
  @values[@size] = u32(key[counter.end - counter.size..counter.end].parse_digits(10) else 0)
  key[counter.end - counter.size..counter.end].fill('0')
  key[tail_end] = counter.code()
  @keys[@size] = key
  @size += 1
}

fn tally_of(samples: [Sample], names_per_batch: Size) -> Tally {
  var tally = Tally.new(), begun = Batch {}, next = Batch {}
  for some_samples in samples.chunks(names_per_batch) {
    for sample in some_samples {
      size = u8(min(sample.width, sample.lead % 4))
      next.push(edit tally, sample.name(), Counter {
        end: u8(tail_end - sample.after.text.size),
        size,
      })
    }

    tally.add_batch(edit begun, edit next)
    swap(edit begun, edit next)
  }

  tally.add_batch(edit begun, edit next)
  tally
}

fn stored_names(tallies: [Tally]) -> Set<List<u8>> {
  var names = Set<List<u8>>()
  for part in 0..3 {
    each_sequence(tallies, part, 3, sequence => {
      if sequence.runs.is_empty() { names.add(sequence.before) }
      sequence.each_name(name => { names.add(name) })
    })
  }

  names
}

test "a tally gives back just the names that it was given" (samples: List<Sample>) {
  tally = tally_of(samples + samples, each(1, batch_size))
  expect stored_names([tally]) == Set.of(samples.map(sample => sample.name()))
}

test "several tallies give back the names of all" (first: List<Sample>, second: List<Sample>) {
  neighbors = first.map(sample => Sample { ..sample, number: sample.number / 2 * 2 })
  tallies = [first, second + neighbors, second].map(samples => tally_of(samples, batch_size))
  expect stored_names(tallies) == Set.of((first + second + neighbors).map(sample => sample.name()))
}

fn frame(number: Number, width: Padding = 5) -> Sample {
  Sample { lead: 3, digit: false, number, width, after: :picture }
}

test "a thousand frames take one series, and large numbers none" {
  samples = List.filled_by(12_000, at => frame(at * 7 % 12_000))
  tally = tally_of(samples, batch_size)
  expect tally.size() == 10 and tally.scattered.size == 1
  expect stored_names([tally]) == Set.of(samples.map(sample => sample.name()))
}

test "the ragged parts of a series are joined, whichever tallies have them" {
  lead = each(3, 67)
  remainders: List<List<Int>> = [[0, 3], [1], [], [2]]
  shares = remainders.map(places => {
    List
      .filled_by(200, at => Sample { ..frame(at), lead })
      .filter(one => places.has(one.number % 4))
  })

  // A long name first gives the heads other numbers in some of the tallies.
  tallies = shares.map(share => {
    tally_of([Sample { ..frame(0), lead: if share.size > 50 { 70 } else { 0 } }] + share, 7)
  })

  var found = List<Sequence>()
  each_sequence(tallies, 0, 1, sequence => {
    if sequence.before.size == lead { found.push(sequence) }
  })

  expect found.map(sequence => sequence.runs) == [[Run { first: 0, last: 199, width: 5 }]]
}

// How much of one series a core has seen.
type Share = nothing | one_run | ragged

test "no name is lost, whichever of eight tallies have a ragged part" (shares: [Share; 8]) {
  samples = List.filled_by(8, core => {
    List.filled_by(160, at => frame(at)).filter(one => match shares[core] {
      :nothing => false
      :one_run => one.number / 20 == core
      :ragged => one.number % 8 == core
    })
  })

  expect stored_names(samples.map(share => tally_of(share, batch_size)))
    == Set.of(samples.flatten().map(sample => sample.name()))
}

test "series that have the same hash are told apart" {
  var tally = Tally.new(), batch = Batch {}
  samples = List.filled_by(20, lead => Sample { ..frame(7), lead })
  for sample in samples {
    batch.push(edit tally, sample.name(), Counter { end: 59, size: 3 })
  }

  for _ in 0..2 {
    for at in 0..batch.size {
      tally.add_missed(batch.keys[at], 0x8000_0000, batch.values[at])
    }
  }

  expect tally.size() == samples.size
  expect stored_names([tally]) == Set.of(samples.map(sample => sample.name()))
}

test "many series outgrow their buckets" {
  samples = List.filled_by(3000, at => Sample { ..frame(at / 2), lead: 4 })
  tally = tally_of(samples, batch_size)
  expect tally.size() == 1500
  expect stored_names([tally]) == Set.of(samples.map(sample => sample.name()))
}

test "a counter's bytes give its value" {
  for size in 1..=3 {
    for value in 0..10.pow(size) {
      word = "999{value.zero_pad(size)}".bytes.last_items(4).load_le32(0)
      expect counter_value(word & Counter { end: 4, size: u8(size) }.bytes()) == value
    }
  }
}
