// Decides which number is the frame, by how the names vary.
//
// A *family* is the names that differ only in their numbers and their extension. It gets one
// answer, so that a raw file and its preview can't disagree.
import ./listing { Shapes }
import ./names
import ./runs { Numeral }

// A studio has fewer lighting passes than this, so a number with this many values could well be
// the frame. Counting no higher keeps 500 shots from outweighing the 100 frames that each has.
const many = 10

// Which number of a name the user means, counting back from the extension.
pub type Position = Int where it >= 1

// The first few values that a number takes.
type Variety { seen: [Numeral; many] = [0; many], size: Size = 0 }

fn Variety.add(edit self, numeral: Numeral) {
  if @size == many or @seen[..@size].has(numeral) { return }
  @seen[@size] = numeral
  @size += 1
}

// Returns the variety of each number from `from` to `to`, over the shapes in `family`.
fn varieties(shapes: Shapes, family: [Size], from: Size, to: Size) -> List<Variety> {
  var found = List.filled(to - from, Variety {})
  for member in family {
    shape = shapes.value_at(member)
    for index in 0..shape.stretch_count() {
      stretch = shape.stretch(index)
      for number in from..to {
        steps = if number == stretch.counter { min(stretch.size, many) } else { 1 }
        for step in 0..steps { found[number - from].add(stretch.numerals[number] + step) }
      }
    }
  }

  found
}

// `sh010` isn't a frame, and nor is `light_2`. But in `light_0001`, the word may just be a name.
fn is_spoken_for(text_before: [u8], variety: Size) -> Bool {
  names.mark_after(text_before) != :unmarked
    and (variety < many or not names.ends_with_separator(text_before))
}

fn frame_of(shapes: Shapes, stem: [u8], family: [Size], chosen: Position?) -> Size? {
  parts = names.parts_of(stem)
  (from, to) = (parts.folder_number_count(), parts.numbers.size)
  if chosen is some(position) {
    return if position <= to - from { to - position } else { none }
  }

  if from == to { return none }
  if to - from == 1 { return from }

  found = varieties(shapes, family, from, to)
  List.filled_by(to - from, index => from + index).max_by(number => {
    variety = found[number - from].size
    (not is_spoken_for(parts.texts[number], variety), variety, number)
  })
}

// Returns, for each shape, which of its numbers is the frame. It's none if the file's own name has
// no number, or not the `chosen` one.
pub fn frame_numbers(shapes: Shapes, chosen: Position?) -> List<Size?> {
  var families = Map<[u8], List<Size>>()
  for index in 0..shapes.size {
    families.get_or_insert(names.cut_extension(shapes.key_at(index)).0, []).push(index)
  }

  var frames = List<Size?>.filled(shapes.size, none)
  for stem, family in families {
    frame = frame_of(shapes, stem, family, chosen)
    for member in family { frames[member] = frame }
  }

  frames
}
