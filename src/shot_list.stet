// Reads a shot list, which says what was meant to be shot, as in `sh020 1-24x2,25-30 X1 X2`.
import ./runs { Run, Width, are_spaced, has_frame }

type Number = Int where 0 <= it <= 9_999_999

// The frames `first`, `first + step` and so on, up to `limit` at most.
data Part { first: Number, limit: Number, step: Number } where first <= limit and step >= 1

spec fn Part.has(self, frame: Int) -> Bool {
  @first <= frame <= @limit and (frame - @first) % @step == 0
}

spec fn is_in_any(parts: [Part], frame: Int) -> Bool {
  any part in parts { part.has(frame) }
}

spec fn are_in_order(parts: [Part]) -> Bool {
  every later in 0..parts.size {
    every earlier in 0..later { parts[earlier].limit < parts[later].first }
  }
}

// A line's frames. They're kept as they're written, since one part can stand for millions of runs.
pub type Frames { parts: List<Part> }
  claim @parts.size > 0 and are_in_order(@parts)

pub spec fn Frames.has(self, frame: Int) -> Bool { is_in_any(@parts, frame) }

pub fn Frames.count(self) -> Int { @parts.sum(part => part.count()) }

fn Part.count(self) -> Int { (@limit - @first) / @step + 1 }

pub fn Frames.as_runs(self, width: Width) -> List<Run> {
  claim result.sum(run => run.size()) == @count()
  claim are_spaced(result)
  claim every frame: Int { has_frame(result, frame) == @has(frame) }

  var found = List<Run>()
  for at, part in @parts {
    // The runs have just the frames of the parts that are done, and end below this one.
    invariant every frame: Int { has_frame(found, frame) == is_in_any(@parts[..at], frame) }
    invariant are_spaced(found)
      and every run in found { at > 0 and run.last <= @parts[at - 1].limit }

    part.add_runs(edit found, width)
  }

  found
}

fn Part.add_runs(self, edit found: List<Run>, width: Width) {
  proved require are_spaced(found), every run in found { run.last < @first }
  claim are_spaced(found) and every run in found { run.last <= @limit }
  claim every frame: Int {
    has_frame(found, frame) == (has_frame(old found, frame) or @has(frame))
  }

  claim found.sum(run => run.size()) == (old found).sum(run => run.size()) + @count()

  if @step == 1 {
    return append(edit found, Run { first: @first, last: @limit, width })
  }

  for index in 0..@count() {
    spec next = @first + index * @step

    invariant every frame: Int {
      has_frame(found, frame) == (has_frame(old found, frame) or (frame < next and @has(frame)))
    }

    first = @first + index * @step
    append(edit found, Run { first, last: first, width })
  }
}

// Adds a run, and joins it to the last if they touch.
fn append(edit found: List<Run>, next: Run) {
  proved require are_spaced(found), every run in found { run.last < next.first }
  claim are_spaced(found) and every run in found { run.last <= next.last }
  claim every frame: Int {
    has_frame(found, frame) == (has_frame(old found, frame) or next.first <= frame <= next.last)
  }

  claim found.sum(run => run.size()) == (old found).sum(run => run.size()) + next.size()

  if edit found.last() is some(run) and run.last + 1 == next.first {
    run.last = next.last
  } else {
    found.push(next)
  }
}

// `number` is the line's place in the file. A pass that it repeats is here once.
pub data Line { number: Int, name: List<u8>, frames: Frames, passes: List<List<u8>> }

pub table Mistake | message: LogLine {
  no_frames       | "expected frames after the name"
  bad_part        | "expected frames as N, A-B or A-BxS, with numbers up to 9999999"
  backward        | "a range ends before it starts"
  zero_step       | "a step has to be at least 1"
  out_of_order    | "each part has to begin above the one before it"
}

pub data BadLine { number: Int, mistake: Mistake }

const blanks = ascii_set(" \t")
const byte_order_mark = "\u{feff}"

fn parse_number(digits: [u8]) -> Number {
  number = digits.parse_digits(10) else fail Mistake.bad_part
  Number.of(number) else fail Mistake.bad_part
}

fn parse_part(text: [u8]) -> Part {
  (from, rest) = text.cut('-')
  first = parse_number(from)
  (to, stride) = (rest else return Part { first, limit: first, step: 1 }).cut('x')
  (limit, step) = (parse_number(to), parse_number(stride else "1"))
  if limit < first { fail Mistake.backward }
  if step == 0 { fail Mistake.zero_step }
  Part { first, limit, step }
}

pub fn Frames.parse(text: [u8]) -> Frames {
  var parts = List<Part>()
  for piece in text.split(',') {
    next = parse_part(piece)
    if parts.last() is some(previous) and next.first <= previous.limit { fail Mistake.out_of_order }
    parts.push(next)
  }

  Frames { parts }
}

// Fails at the first bad line.
pub fn parse(text: [u8]) -> List<Line> {
  var lines = List<Line>()
  for index, line in (text.strip_prefix(byte_order_mark) else text).lines() {
    number = index + 1
    fields = line.split_in(blanks).filter(field => not field.is_empty())
    name = fields.first() else continue
    if name.starts_with("#") { continue }
    written = fields.get(1) else fail BadLine { number, mistake: :no_frames }
    frames = Frames.parse(written) catch mistake { fail BadLine { number, mistake } }
    passes = Set.of(fields[2..].map(pass => copy pass)).keys()
    lines.push(Line { number, name, frames, passes })
  }

  lines
}
