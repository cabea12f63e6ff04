// Generated listings. Random bytes seldom look alike, so these are made of a few kinds of part.
import ./inventory { Inventory }
import ./listing

// Each # is a number. The long ones put numbers on both sides of a 64-byte block's edge.
pub table Layout | text: Str {
  marked         | "sh#_t#_X#_#.jpg"
  raw            | "sh#_t#_X#_#.cr2"
  sidecar        | "sh#_t#_X#_#.cr2.xmp"
  exposure_last  | "f#_light_#.png"
  unmarked       | "#_#_#.tif"
  in_folders     | "take#/#/#.jpg"
  one_number     | "#"
  awkward        | "-a [#]\\'\t#.jpg"
  folder_only    | "a#/notes.mp4"
  across_blocks  | "a_very_long_folder_name_that_nearly_fills_one_whole_block/ab#_#.jpg"
  three_blocks   | "a#_very_long_folder_name_that_nearly_fills_one_whole_block/and_another_that_takes_it_into_a_third_block_of_64_bytes/abcde_#.jpg"
  long_digits    | "12345678901234567#_#.jpg"
}

pub type Small = Int where 0 <= it <= 12
pub type Padding = Int where 1 <= it <= 3

// Names in which one number counts up from `first`, and the others are `others` in turn.
pub data Burst {
  layout: Layout,
  others: (Small, Small, Small),
  counter: Small,
  first: Small,
  more: Small,
  padding: Padding,
}

pub fn Burst.names(self) -> List<List<u8>> {
  parts = @layout.text.split('#').list()
  counter = parts.size - 2 - @counter % (parts.size - 1)
  others = [@others.0, @others.1, @others.2, @others.0]
  List.filled_by(@more + 1, step => {
    var name = copy parts[0].bytes
    for index, part in parts[1..] {
      number = if index == counter { @first + step } else { others[index] }
      name.extend(number.zero_pad(@padding))
      name.extend(part)
    }

    name
  })
}

pub fn names_of(bursts: [Burst]) -> List<List<u8>> { bursts.flat_map(burst => burst.names()) }

pub fn listing_of(names: [List<u8>]) -> List<u8> { names.flat_map(name => concat([name, "\n"])) }

pub fn inventory_of(names: [List<u8>]) -> Inventory {
  var scanner = listing.Scanner.new()
  scanner.add(listing_of(names))
  inventory.of(scanner.finish(), none)
}

// Splits a text into names at its spaces and line breaks.
pub fn names_in(text: Str) -> List<List<u8>> { text.words().map(word => copy word.bytes) }
