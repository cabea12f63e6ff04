// Runs of consecutive frame numbers, and how their digits are spelled.

part proofs/runs

import parallel

// A longer span of digits wouldn't fit in an Int, so it counts as text.
pub const max_digits = 18

pub type Width = Int where 1 <= it <= max_digits
pub type Frame = Int where 0 <= it < 1_000_000_000_000_000_000

// The frames from `first` to `last`, each padded with zeros to at least `width` digits.
pub data Run { first: Frame, last: Frame, width: Width } where first <= last

pub fn Run.size(self) -> Int { @last - @first + 1 }

pub spec fn has_frame(runs: [Run], frame: Int) -> Bool {
  any run in runs { run.first <= frame <= run.last }
}

// The runs are in order, with a gap between any two.
pub spec fn are_spaced(runs: [Run]) -> Bool {
  every later in 0..runs.size {
    every earlier in 0..later { runs[earlier].last + 1 < runs[later].first }
  }
}

const powers_of_ten: List<Int> = List.filled_by(max_digits + 1, n => 10.pow(n))

pub fn digit_count(frame: Frame) -> Width {
  claim result == decimal(frame).size

  if frame == 0 { return 1 }
  count = u64(frame).ilog10() + 1
  proof digits_and_powers(frame, count)
  proof if count > 1 { digits_and_powers(frame, count - 1) }
  count
}

// How many digits a frame has when it's padded to `width`.
pub spec fn padded_size(frame: Int, width: Int) -> Int {
  require frame >= 0

  max(width, decimal(frame).size)
}

pub spec fn are_digits(text: [u8]) -> Bool {
  every byte in text { '0' <= byte <= '9' }
}

pub fn value_of(number: [u8]) -> Frame {
  require number.size <= max_digits
  claim if are_digits(number) { result == value_of_digits(number, 10) }

  var value = 0
  for digit in number { value = value * 10 + (digit - '0') }

  value
}

pub fn write_frame(edit out: List<u8>, frame: Frame, width: Width) {
  claim out == old out + zero_padded(frame, width)

  for _ in digit_count(frame)..width { out.push('0') }
  out.extend_number(frame, 10)
}

test "a frame is padded, and never cut" (frame: Frame, width: Width) {
  var out = List<u8>()
  write_frame(edit out, frame, width)
  expect out == frame.zero_pad(width).bytes
}

// A number as it's spelled: its digits with a 1 put in front, so that 007 is 1007 and 7 is 17.
// Numerals sort by length and then by value, and adding 1 gives the next of the same length.
pub type Numeral = Int

pub fn numeral_of(frame: Frame, width: Width) -> Numeral {
  claim result == numeral(frame, width)

  powers_of_ten[width] + frame
}

spec fn numeral(frame: Int, digits: Int) -> Int { 10.power(digits) + frame }

fn width_of(numeral: Numeral) -> Width {
  claim 10.power(result) <= numeral < 10.power(result + 1)

  u64(numeral).ilog10()
}

// Whether the run has the frame, spelled with just that many digits.
pub spec fn Run.spells(self, frame: Frame, digits: Width) -> Bool {
  @first <= frame <= @last and digits == padded_size(frame, @width)
}

pub spec fn spells(runs: [Run], frame: Frame, digits: Width) -> Bool {
  any run in runs { run.spells(frame, digits) }
}

// No name is in two of the runs.
pub spec fn have_no_repeats(runs: [Run]) -> Bool {
  every later in 0..runs.size {
    every earlier in 0..later { are_apart(runs[earlier], runs[later]) }
  }
}

pub spec fn are_apart(a: Run, b: Run) -> Bool {
  every frame: Frame {
    every digits: Width { not (a.spells(frame, digits) and b.spells(frame, digits)) }
  }
}

// The first and the last of some numerals.
type Span = (Numeral, Numeral)

spec fn has_one_length(span: Span) -> Bool {
  any digits in 1..=max_digits { 10.power(digits) <= span.0 <= span.1 < 2 * 10.power(digits) }
}

spec fn has_numeral(spans: [Span], frame: Frame, digits: Width) -> Bool {
  frame < 10.power(digits) and any span in spans { span.0 <= numeral(frame, digits) <= span.1 }
}

// Gathers frames as they're spelled, in any order, and with repeats.
pub type Collector { spans: List<Span> = [] }
  claim every span in @spans { has_one_length(span) }

pub spec fn Collector.spells(self, frame: Frame, digits: Width) -> Bool {
  has_numeral(@spans, frame, digits)
}

pub fn Collector.new() -> Collector {
  claim every frame: Frame {
    every digits: Width { not result.spells(frame, digits) }
  }

  Collector {}
}

// Adds the frames from `first` to `last`, each with just `width` digits.
pub fn Collector.add(edit self, first: Frame, last: Frame, width: Width) {
  require first <= last < powers_of_ten[width]
  claim every frame: Frame {
    every digits: Width {
      @spells(frame, digits)
        == ((old self).spells(frame, digits) or (first <= frame <= last and digits == width))
    }
  }

  (from, to) = (numeral_of(first, width), numeral_of(last, width))
  if edit @spans.last() is some(top) and top.1 + 1 == from {
    top.1 = to
  } else {
    @spans.push((from, to))
  }
}

pub fn Collector.add_runs(edit self, runs: [Run]) {
  claim every frame: Frame {
    every digits: Width {
      @spells(frame, digits) == ((old self).spells(frame, digits) or spells(runs, frame, digits))
    }
  }

  for run in runs { @add_run(run) }
}

fn Collector.add_run(edit self, run: Run) {
  claim every frame: Frame {
    every digits: Width {
      @spells(frame, digits) == ((old self).spells(frame, digits) or run.spells(frame, digits))
    }
  }

  var first: Int = run.first
  while first <= run.last {
    invariant every frame: Frame {
      every digits: Width {
        @spells(frame, digits)
          == ((old self).spells(frame, digits) or (frame < first and run.spells(frame, digits)))
      }
    }

    width = max(run.width, digit_count(first))
    last = min(run.last, powers_of_ten[width] - 1)
    proof same_size_up_to(first, last, run.width)
    @add(first, last, width)
    first = last + 1
  }
}

// Returns runs in the order of their first frames.
pub fn Collector.finish(take self) -> List<Run> {
  // They spell just what was added, and each frame once.
  claim every frame: Frame {
    every digits: Width {
      spells(result, frame, digits) == (old self).spells(frame, digits)
    }
  }

  claim have_no_repeats(result)

  var spans = take @spans
  parallel.sort_by_int(edit spans, span => span.0)
  var found = runs_of(spans)
  if not found.is_sorted_by(run => run.first) { found.sort_by_int(run => run.first) }
  found
}

fn runs_of(spans: [Span]) -> List<Run> {
  proved require spans.sorted((a, b) => a.0 < b.0), every span in spans { has_one_length(span) }
  claim every frame: Frame {
    every digits: Width {
      spells(result, frame, digits) == has_numeral(spans, frame, digits)
    }
  }

  claim have_no_repeats(result)

  var found = List<Run>(), unseen = 0
  for at, (from, to) in spans {
    invariant every span in spans[..at] { span.1 < unseen }
    invariant unseen == 0 or any span in spans[..at] { span.1 + 1 == unseen }

    if to < unseen { continue }
    width = width_of(from)
    one = powers_of_ten[width]
    prove to < 2 * one
    (first, last) = (max(from, unseen) - one, to - one)
    prove every frame: Frame {
      every digits: Width {
        (first <= frame <= last and digits == width)
          == (frame < 10.power(digits) and max(from, unseen) <= numeral(frame, digits) <= to)
      }
    }

    unseen = to + 1
    append_run(edit found, Run { first, last, width })
  }

  found
}

// Adds a run whose frames all have just its width, by making the last run longer if that will do.
inline fn append_run(edit found: List<Run>, next: Run) {
  proved require next.last < 10.power(next.width), have_no_repeats(found)
  proved require every frame in next.first..=next.last { not spells(found, frame, next.width) }
  claim have_no_repeats(found)
  claim every frame: Frame {
    every digits: Width {
      spells(found, frame, digits)
        == (spells(old found, frame, digits)
          or (next.first <= frame <= next.last and digits == next.width))
    }
  }

  proof digits_and_powers(next.first, next.width)
  proof same_size_up_to(next.first, next.last, next.width)
  if edit found.last() is some(run)
      and run.last + 1 == next.first
      and next.width == max(run.width, digit_count(next.first)) {
    proof same_size_up_to(next.first, next.last, run.width)
    run.last = next.last
  } else {
    found.push(next)
  }
}
