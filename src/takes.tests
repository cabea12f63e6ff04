import ./samples { Burst, inventory_of, names_in, names_of }

// Returns each take's outline and its number of sequences. A # stands for the frames from
// 0001 to 0010.
fn outlined(listed: Str, hints: Hints = Hints {}) -> Text {
  frames = List.filled_by(10, index => listed.replace("#", (index + 1).zero_pad(4))).join(" ")
  of(inventory_of(names_in(frames)), hints).takes
    .map(one => "{one.before.utf8_lossy()}#{one.after.utf8_lossy()}={one.sequences.size}")
    .join(" ")
}

test "a word marks the exposure" {
  expect outlined("t1_X1_#.jpg t1_X2_#.jpg t2_X1_#.jpg") == "t1_X*_#.jpg=2 t2_X*_#.jpg=1"
  expect outlined("#_light_1_3.jpg #_light_2_3.jpg") == "#_light_*_3.jpg=2"
  expect outlined("010_01_X1_#.jpg 010_02_X1_#.jpg") == "010_01_X*_#.jpg=1 010_02_X*_#.jpg=1"
  expect outlined("exp125_#.jpg exp250_#.jpg") == "exp*_#.jpg=2"
}

test "with no word, the exposure is the last small number that varies" {
  expect outlined("1_1_#_4k.jpg 1_2_#_4k.jpg 2_1_#_4k.jpg") == "1_*_#_4k.jpg=2 2_*_#_4k.jpg=1"
  expect outlined("1_take1_#.jpg 2_take1_#.jpg 1_take2_#.jpg") == "*_take1_#.jpg=2 *_take2_#.jpg=1"
  expect outlined("1_#_640x480.jpg 2_#_640x480.jpg") == "*_#_640x*.jpg=2"
  expect outlined("010_#.jpg 020_#.jpg") == "010_#.jpg=1 020_#.jpg=1"
}

test "a folder may repeat the exposure" {
  expect outlined("1/a_01_#.jpg 2/a_02_#.jpg") == "*/a_*_#.jpg=2"
  expect outlined("X1/a_1_#.jpg X2/a_2_#.jpg") == "X*/a_*_#.jpg=2"
  expect outlined("t1/X1_#.jpg t2/X2_#.jpg") == "t1/X*_#.jpg=1 t2/X*_#.jpg=1"
}

test "extensions and padding don't split a take" {
  expect outlined("sh01_#.jpg sh01_#.cr2 sh1_#.xmp") == "sh01_#.*=3"
  expect outlined("X1_#.cr2 X1_#.cr2.xmp X2_#.jpg.xmp") == "X*_#.*=3"
}

test "the user can say what the passes are" {
  listed = "1_1_#.jpg 2_1_#.jpg 1_2_#.jpg"
  expect outlined(listed, Hints { exposure: 3 }) == "*_1_#.jpg=2 *_2_#.jpg=1"
  expect outlined(listed, Hints { exposure: each(0, 1, 4) })
    == "1_1_#.jpg=1 1_2_#.jpg=1 2_1_#.jpg=1"
  expect outlined("Key/#.jpg fill/#.jpg monkey/#.jpg", Hints { pass_words: ["key", "fill"] })
    == "*/#.jpg=2 monkey/#.jpg=1"
}

test "folders, documents and lone passes are in no take" {
  found =
    of(inventory_of(names_in("sh010 sh020 a_2026.txt notes 7/light1.jpg 7/light3.jpg")), Hints {})
  expect found == Takes { takes: [], other_file_count: 6 }
  expect outlined("light_#.jpg") == "light_#.jpg=1"
}

test "every file is counted once" (bursts: List<Burst>) {
  listed = names_of(bursts)
  found = of(inventory_of(listed), Hints {})
  in_takes = found.takes.sum(one => one.sequences.sum(sequence => sequence.file_count()))
  expect in_takes + found.other_file_count == Set.of(listed).size
}
