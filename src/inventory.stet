// Groups the scanned names into sequences.
import ./inference { Position }
import ./listing { Shape, Shapes }
import ./names
import ./notation { Sequence }
import ./runs { Collector, Numeral, write_numeral }

// Each name of the listing is here once. The names with no frame are `loose`. Both lists are
// sorted.
pub data Inventory { sequences: List<Sequence>, loose: List<List<u8>> }

pub fn of(shapes: Shapes, frame_position: Position?) -> Inventory {
  var sequences = List<Sequence>(), loose = List<List<u8>>()
  for index, frame in inference.frame_numbers(shapes, frame_position) {
    texts = names.parts_of(shapes.key_at(index)).texts
    if frame is some(number) {
      add_sequences(edit sequences, shapes.value_at(index), texts, number)
    } else {
      add_loose(edit loose, shapes.value_at(index), texts)
    }
  }

  sequences.sort_by(sequence => (sequence.before[..], sequence.after[..]))
  loose.sort()
  loose.dedup()
  Inventory { sequences, loose }
}

// Puts the numerals back between the texts.
fn spell(texts: [[u8]], numerals: [Numeral]) -> List<u8> {
  require texts.size == numerals.size + 1

  var name = copy texts[0]
  for index, numeral in numerals {
    write_numeral(edit name, numeral)
    name.extend(texts[index + 1])
  }

  name
}

fn add_sequences(edit sequences: List<Sequence>, shape: Shape, texts: [[u8]], frame: Size) {
  // The key is a sequence's numerals, with 0 in the frame's place.
  var collectors = Map<List<Numeral>, Collector>(), key = List.filled(shape.number_count, 0)
  for index in 0..shape.stretch_count() {
    stretch = shape.stretch(index)
    key.copy_from(stretch.numerals)
    first = replace(edit key[frame], 0)
    if stretch.counter == frame {
      collectors.get_or_insert(key, Collector.new()).add(first, first + stretch.size - 1)
    } else {
      for _ in 0..stretch.size {
        collectors.get_or_insert(key, Collector.new()).add(first, first)
        key[stretch.counter] += 1
      }
    }
  }

  for (numerals, collector) in take collectors.into_list() {
    sequences.push(Sequence {
      before: spell(texts[..frame + 1], numerals[..frame]),
      after: spell(texts[frame + 1..], numerals[frame + 1..]),
      runs: collector.finish(),
    })
  }
}

fn add_loose(edit loose: List<List<u8>>, shape: Shape, texts: [[u8]]) {
  for index in 0..shape.stretch_count() {
    stretch = shape.stretch(index)
    var numerals = copy stretch.numerals
    for step in 0..stretch.size {
      if step > 0 { numerals[stretch.counter] += 1 }
      loose.push(spell(texts, numerals))
    }
  }
}

// Passes each line of the range notation to `add`.
pub fn Inventory.write<E>(self, add: fn([u8]) fails E) {
  var line = List<u8>()
  for sequence in @sequences {
    line.clear()
    notation.write_ranges(edit line, sequence.before, sequence.runs, sequence.after)
    line.push('\n')
    add(line)
  }

  for name in @loose {
    line.clear()
    notation.write_text(edit line, name)
    line.push('\n')
    add(line)
  }
}
