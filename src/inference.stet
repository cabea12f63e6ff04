// Decides which number is the frame, by how the names vary.
//
// A *family* is the names that differ only in their numbers and their extension. It gets one
// answer, so that a raw file and its preview can't disagree.
import ./marking
import ./names
import ./notation { Sequence }
import ./runs { Frame, Numeral, Width, numeral_of }

// A studio has fewer lighting passes than this, so a number with this many values could well be
// the frame. Counting no higher keeps 500 shots from outweighing the 100 frames that each has.
pub const many = 10

// Which number of a name the user means, counting back from the extension.
pub type Position = Int where it >= 1

// Which number is the exposure, counted in the same way. With 0, none is.
pub type ExposurePosition = Int where it >= 0

// The first few values that a number takes.
type Variety { seen: [Numeral; many] = [0; many], count: Size = 0 }

fn Variety.is_many(self) -> Bool { @count == many }

fn Variety.add(edit self, numeral: Numeral) {
  if @is_many() or @seen[..@count].has(numeral) { return }
  @seen[@count] = numeral
  @count += 1
}

// A number that could be the frame.
type Candidate {
  is_marked: Bool,
  is_apart: Bool,             // A separator comes before it.
  is_exposure: Bool = false,  // The user has said so.
  fewest_digits: Width = runs.max_digits,
  most_digits: Width = 1,
  values: Variety = Variety {},
  long_values: Variety = Variety {},  // These have four or five digits, as most frames do.
}

fn Candidate.add(edit self, value: Frame, digits: Width) {
  @fewest_digits = min(@fewest_digits, digits)
  @most_digits = max(@most_digits, digits)
  numeral = numeral_of(value, digits)
  @values.add(numeral)
  if digits is 4 | 5 { @long_values.add(numeral) }
}

// `sh010` isn't a frame, and nor is `light_2`. But in `light_0001`, the word may just be a name.
fn Candidate.is_spoken_for(self) -> Bool { @is_marked and (not @values.is_many() or not @is_apart) }

// `light_12` gives way to a number that has no word and many long values, as in `0001_light_12`.
fn Candidate.gives_way(self) -> Bool { @is_marked and @most_digits <= 2 }

// What has been seen of one family's names. The candidates are its numbers from `first` on.
pub type Census {
  stem: [u8],
  pub readonly number_count: Size,
  first: Size,
  candidates: List<Candidate>,
}

// `stem` is any of the family's names, or their template, without the extension.
pub fn Census.new(stem: [u8], chosen: Position?, exposure: ExposurePosition? = none) -> Census {
  own_name_start = stem.find_last('/') else 0
  var number_count = 0, text_start = 0, candidates = List<Candidate>()
  names.each_number(stem, (_, start, end) => {
    text = stem[text_start..start]
    if start >= own_name_start {
      is_marked = marking.mark_after(text) is not :unmarked
      candidates.push(Candidate { is_marked, is_apart: names.ends_with_separator(text) })
    }

    number_count += 1
    text_start = end
  })

  if exposure is some(from_end) and edit candidates.get(candidates.size - from_end) is some(one) {
    one.is_exposure = true
  }

  position = chosen
    else return Census { stem, number_count, first: number_count - candidates.size, candidates }

  if position > candidates.size {
    return Census { stem, number_count, first: 0, candidates: [] }
  }

  only = candidates[candidates.size - position]
  Census { stem, number_count, first: number_count - position, candidates: [only] }
}

// Whether more names couldn't change the answer.
pub fn Census.is_settled(self) -> Bool {
  last = @candidates.last() else return true
  if @candidates.size == 1 { return true }
  last.values.is_many()
    and not last.is_spoken_for()
    and not last.is_exposure
    and not (last.gives_way() and @candidates.any(one => not one.is_marked))
}

// Notes the numbers in part of a name, which has `skipped` numbers before it. Returns how many it
// has had by the end of the part.
fn Census.add_text(edit self, text: [u8], skipped: Size) -> ignorable Size {
  var count = skipped
  names.each_number(text, (_, start, end) => {
    if edit @candidates.get(count - @first) is some(candidate) {
      candidate.add(runs.value_of(text[start..end]), end - start)
    }

    count += 1
  })

  count
}

pub fn Census.add_name(edit self, name: [u8]) { @add_text(name, 0) }

// A sequence with no runs stands for the name in its `before`. Only the first few frames are read,
// so they should all have the same number of digits, as a tally's do.
pub fn Census.add_sequence(edit self, sequence: Sequence) {
  number = @add_text(sequence.before, 0)
  @add_text(sequence.after, number + 1)
  edit candidate = @candidates.get(number - @first) else return
  for run in sequence.runs.first_items(many) {
    for frame in run.first..=min(run.last, run.first + many) {
      candidate.add(frame, max(run.width, runs.digit_count(frame)))
    }
  }
}

// Returns which candidate is the likeliest frame, among those whose index `is_allowed`.
fn Census.likeliest(self, is_allowed: fn(Size) -> Bool) -> Size? {
  has_long_number = @candidates.any(one => not one.is_marked and one.long_values.is_many())
  var best: (Bool, Size, Size)? = none
  for index, candidate in @candidates {
    is_last_choice = candidate.is_spoken_for() or (has_long_number and candidate.gives_way())
    rank = (not is_last_choice, candidate.values.count, index)
    if is_allowed(index) and rank >= (best else rank) { best = rank }
  }

  best.map(rank => rank.2)
}

// Returns which of the family's numbers is the frame. It's none if the file's own name has no
// number, or not the chosen one.
pub fn Census.frame(self) -> Size? {
  best = try @likeliest(_ => true)
  if not @candidates[best].is_exposure { return @first + best }

  // The user may have meant other names, so a shot or a take doesn't step in.
  marks = marking.marks_of(@stem, frame: none, () => @fewest_digits())
  next = try @likeliest(index => index != best and not marks[@first + index].is_shot_or_take)
  @first + next
}

// Only the candidates' digits are counted, so any other number may have just one.
fn Census.fewest_digits(self) -> List<Width> {
  var digits = List<Width>.filled(@number_count, 1)
  for index, candidate in @candidates { digits[@first + index] = candidate.fewest_digits }
  digits
}
