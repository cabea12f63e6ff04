// Runs of consecutive frame numbers, and how their digits are spelled.

part proofs/runs

import parallel

// A longer span of digits wouldn't fit in an Int, so it counts as text.
pub const max_digits = 18

pub type Width = Int where 1 <= it <= max_digits
pub type Frame = Int where 0 <= it < 1_000_000_000_000_000_000

// The frames from `first` to `last`, each padded with zeros to at least `width` digits.
pub data Run { first: Frame, last: Frame, width: Width } where first <= last

pub fn Run.size(self) -> Int { @last - @first + 1 }

pub spec fn has_frame(runs: [Run], frame: Int) -> Bool {
  any run in runs { run.first <= frame <= run.last }
}

const powers_of_ten: List<Int> = List.filled_by(max_digits + 1, n => 10.pow(n))

pub fn digit_count(frame: Frame) -> Width {
  claim result == decimal(frame).size

  if frame == 0 { return 1 }
  count = u64(frame).ilog10() + 1
  proof digits_and_powers(frame, count)
  proof if count > 1 { digits_and_powers(frame, count - 1) }
  count
}

// How many digits a frame has when it's padded to `width`.
pub spec fn padded_size(frame: Int, width: Int) -> Int {
  require frame >= 0

  max(width, decimal(frame).size)
}

pub spec fn are_digits(text: [u8]) -> Bool {
  every byte in text { '0' <= byte <= '9' }
}

pub fn value_of(number: [u8]) -> Frame {
  require number.size <= max_digits
  claim if are_digits(number) { result == value_of_digits(number, 10) }

  var value = 0
  for at, digit in number {
    invariant if are_digits(number) { value == value_of_digits(number[..at], 10) }

    value = value * 10 + (digit - '0')
  }

  value
}

pub fn write_frame(edit out: List<u8>, frame: Frame, width: Width) {
  claim out == old out + zero_padded(frame, width)

  for _ in digit_count(frame)..width { out.push('0') }
  out.extend_number(frame, 10)
}

test "a frame is padded, and never cut" (frame: Frame, width: Width) {
  var out = List<u8>()
  write_frame(edit out, frame, width)
  expect out == frame.zero_pad(width).bytes
}

// A number as it's spelled: its digits with a 1 put in front, so that 007 is 1007 and 7 is 17.
// Numerals sort by length and then by value, and adding 1 gives the next of the same length.
pub type Numeral = Int

pub fn numeral_of(frame: Frame, width: Width) -> Numeral { powers_of_ten[width] + frame }

fn width_of(numeral: Numeral) -> Width { u64(numeral).ilog10() }

// Gathers numerals in any order, and with repeats.
pub type Collector { spans: List<(Numeral, Numeral)> = [] }

pub fn Collector.new() -> Collector { Collector {} }

// Adds the numerals from `first` to `last`, which have the same length.
pub fn Collector.add(edit self, first: Numeral, last: Numeral) {
  if edit @spans.last() is some(top) and top.1 + 1 == first {
    top.1 = last
  } else {
    @spans.push((first, last))
  }
}

pub fn Collector.add_runs(edit self, runs: [Run]) {
  for run in runs {
    var first: Int = run.first
    while first <= run.last {
      width = max(run.width, digit_count(first))
      last = min(run.last, powers_of_ten[width] - 1)
      @add(numeral_of(first, width), numeral_of(last, width))
      first = last + 1
    }
  }
}

// Returns runs that spell each numeral once, in the order of their first frames.
pub fn Collector.finish(take self) -> List<Run> {
  parallel.sort_by_int(edit @spans, span => span.0)
  var found = List<Run>(), unseen = 0
  for (from, to) in @spans {
    if to < unseen { continue }
    width = width_of(from)
    one = powers_of_ten[width]
    (first, last) = (max(from, unseen) - one, to - one)
    unseen = to + 1
    if edit found.last() is some(run)
        and run.last + 1 == first
        and width == max(run.width, digit_count(first)) {
      run.last = last
    } else {
      found.push(Run { first, last, width })
    }
  }

  if not found.is_sorted_by(run => run.first) { found.sort_by_int(run => run.first) }
  found
}
