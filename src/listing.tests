import ./samples { Burst, listing_of, names_of }

fn scanned(listing: [u8], piece_size: Int) -> Tally {
  var scanner = Scanner.new()
  for piece in listing.chunks(piece_size) { scanner.add(piece) }
  scanner.finish()
}

fn unpacked(found: Tally) -> Set<List<u8>> {
  var listed = Set<List<u8>>()
  tally.each_sequence([found], 0, 1, sequence => {
    if sequence.runs.is_empty() and not sequence.before.is_empty() { listed.add(sequence.before) }
    sequence.each_name(name => { listed.add(name) })
  })

  listed
}

fn plainly_filed(listing: [u8]) -> Set<List<u8>> {
  Set.of(listing.split('\n').filter(name => not name.is_empty()).map(name => copy name))
}

test "the scanner agrees with a plain one, however the input is cut" (bursts: List<Burst>) {
  listing = listing_of(names_of(bursts))
  expect unpacked(scanned(listing, each(7, 200, 1 << 16))) == plainly_filed(listing)
}

test "the scanner agrees with a plain one on any bytes" (listing: List<u8>) {
  expect unpacked(scanned(listing + listing, 1 << 16)) == plainly_filed(listing + listing)
}

test "a neighbor may differ in any one byte, around any edge of a block" {
  byte: u8 = each('9', '/', ':', '\n', 0xb9)
  lead = each(40..67) + each(0, 64)
  name = concat(["a".repeat(lead), "123456789012345678_08"])
  for at in lead - 1..name.size {
    var neighbor = copy name
    neighbor[at] = byte
    listing = listing_of([name, neighbor, name])
    expect unpacked(scanned(listing, 1 << 16)) == plainly_filed(listing)
  }
}

test "a streak ends at a name that differs in any one byte" {
  byte: u8 = each('9', '/', ':', '\n', 0xb9)
  lead = each(1, 50, 51, 52, 55, 56, 57, 119, 120, 121)
  changed = each(1, 10)
  streak = List.filled_by(20, at => {
    concat(["a".repeat(lead), (at / 2).zero_pad(4), if at % 2 == 0 { ".cr2" } else { ".jpg" }])
  })

  for at in 0..streak[0].size {
    var listed = copy streak
    listed[changed][at] = byte
    listing = listing_of(listed)
    expect unpacked(scanned(listing, 1 << 16)) == plainly_filed(listing)
  }
}

test "names that count up are stored once" {
  expect scanned("a08.png\na09.png\na10.png\na12.png", 1 << 16).size() == 1
}

test "the counter goes where the frame is, in any order" {
  pattern = each("X1/sh010_#_X1_v001.jpg", "#_1920x1080.png", "#_2.png", "a#/notes.mp4")
  step = each(1, 37)
  listed = List.filled_by(100, at => pattern.replace("#", (at * step % 100).zero_pad(4)))
  expect scanned(listed.join("\n") + "\n", 1 << 16).size() == 1
}
