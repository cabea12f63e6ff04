// Frames near the places where a number gains a digit, or its thousands change.
data Near { power: Power, times: Times, offset: u8 }
type Power = Int where 0 <= it <= 16
type Times = Int where 1 <= it <= 3
type Short = Int where 0 <= it <= 70

fn Near.frame(self) -> Frame { max(@times * 10.pow(@power) + @offset - 128, 0) }

test "the copies of a form are what spelling each would give" (
  first: (Short, Near, Width),
  more: List<(Short, Near, Width)>,
  wanted: u8,
  direction: Direction,
) {
  numbers = [first] + more.first_items(3)
  lowest = numbers.map(number => number.1.frame()).min() else 0
  count = if direction is :down { min(wanted, lowest + 1) } else { wanted }
  var printer = Printer.new(), form = Form.new(), out = List<u8>(), expected = "", done = 0
  while done < count {
    form.reset(count - done, direction)
    for (gap, near, width) in numbers {
      form.add_text("_".repeat(gap))
      form.add_frame(near.frame() + done * direction.step, width)
    }

    done += printer.print_copies(edit form, piece => out.extend(piece))
  }

  printer.flush(piece => out.extend(piece))
  for index in 0..count {
    for (gap, near, width) in numbers {
      expected.add("_".repeat(gap) + (near.frame() + index * direction.step).zero_pad(width))
    }
  }

  expect out == expected.bytes
}

test "texts of any size come out whole and in order" {
  size = each(200, piece_size / 2, piece_size + 1)
  count = 3 * piece_size / size + 1
  var printer = Printer.new(), form = Form.new(), out = List<u8>(), expected = "start"
  printer.print("start", piece => out.extend(piece))
  form.reset(count, :up)
  form.add_text("a".repeat(size))
  form.add_frame(0, 4)
  for frame in 0..printer.print_copies(edit form, piece => out.extend(piece)) {
    expected.add("a".repeat(size) + frame.zero_pad(4))
  }

  printer.print("b".repeat(size), piece => out.extend(piece))
  printer.flush(piece => out.extend(piece))
  expect out == (expected + "b".repeat(size)).bytes
}
