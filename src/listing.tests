import ./samples { Burst, listing_of, names_of }

fn scanned(listing: [u8], piece_size: Int) -> Shapes {
  var scanner = Scanner.new()
  for piece in listing.chunks(piece_size) { scanner.add(piece) }
  scanner.finish()
}

// The numerals of each name, under its template.
type Filed = Map<List<u8>, List<List<Int>>>

fn unpacked(shapes: Shapes) -> Filed {
  var filed: Filed = Map()
  for template, shape in shapes {
    for index in 0..shape.stretch_count() {
      stretch = shape.stretch(index)
      for step in 0..stretch.size {
        var numerals = copy stretch.numerals
        if step > 0 { numerals[stretch.counter] += step }
        filed.get_or_insert(template, []).push(numerals)
      }
    }
  }

  filed
}

fn plainly_filed(listing: [u8]) -> Filed {
  var filed: Filed = Map()
  for name in listing.split('\n') {
    if name.is_empty() { continue }
    var template = List<u8>(), numerals = List<Int>()
    for part in name.chunks_by(byte => byte.is_digit()) {
      if part[0].is_digit() and part.size <= 18 {
        template.push('0')
        numerals.push(concat(["1", part]).to_int() else panic("19 digits fit"))
      } else {
        template.extend(part)
      }
    }

    filed.get_or_insert(template, []).push(numerals)
  }

  filed
}

test "the scanner agrees with a plain one, however the input is cut" (bursts: List<Burst>) {
  listing = listing_of(names_of(bursts))
  expect unpacked(scanned(listing, each(7, 200, 1 << 16))) == plainly_filed(listing)
}

test "the scanner agrees with a plain one on any bytes" (listing: List<u8>) {
  expect unpacked(scanned(listing + listing, 1 << 16)) == plainly_filed(listing + listing)
}

test "a neighbor may differ in any one byte, around any edge of a block" {
  byte: u8 = each('9', '/', ':', '\n', 0xb9)
  lead = each(40..67) + each(0, 64)
  name = concat(["a".repeat(lead), "123456789012345678_08"])
  for at in lead - 1..name.size {
    var neighbor = copy name
    neighbor[at] = byte
    listing = listing_of([name, neighbor, name])
    expect unpacked(scanned(listing, 1 << 16)) == plainly_filed(listing)
  }
}

test "names that count up are stored once" {
  shapes = scanned("a08.png\na09.png\n\na10.png\na12.png", 1 << 16)
  shape = shapes.value_at(0)
  expect shape.stretch_count() == 2
  expect shape.stretch(0).numerals == [108] and shape.stretch(0).size == 3
}
