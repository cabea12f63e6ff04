import ./plain_takes
import ./samples {
  Burst, Digits, NamedPass, PassNaming, Piece, inventory_of, names_in, names_of, photos_of, spelled,
  takes_in,
}
import ./marking

// Returns each take's outline and its number of sequences. A # stands for the frames from
// 0001 to 0010.
fn outlined(listed: Str, hints: Hints = Hints {}) -> Text {
  frames = List.filled_by(10, index => listed.replace("#", (index + 1).zero_pad(4))).join(" ")
  takes_in(names_in(frames), hints)
    .map(one => "{one.before.utf8_lossy()}#{one.after.utf8_lossy()}={one.sequences.size}")
    .join(" ")
}

test "a word marks the exposure" {
  expect outlined("t1_X1_#.jpg t1_X2_#.jpg t2_X1_#.jpg") == "t1_X*_#.jpg=2 t2_X*_#.jpg=1"
  expect outlined("#_light_1_3.jpg #_light_2_3.jpg") == "#_light_*_3.jpg=2"
  expect outlined("010_01_X1_#.jpg 010_02_X1_#.jpg") == "010_01_X*_#.jpg=1 010_02_X*_#.jpg=1"
  expect outlined("exp125_#.jpg exp250_#.jpg") == "exp*_#.jpg=2"
}

test "with no word, the exposure is the last small number that varies" {
  expect outlined("1_1_#_4k.jpg 1_2_#_4k.jpg 2_1_#_4k.jpg") == "1_*_#_4k.jpg=2 2_*_#_4k.jpg=1"
  expect outlined("1_take1_#.jpg 2_take1_#.jpg 1_take2_#.jpg") == "*_take1_#.jpg=2 *_take2_#.jpg=1"
  expect outlined("1_#_640x480.jpg 2_#_640x480.jpg") == "*_#_640x*.jpg=2"
  expect outlined("010_#.jpg 020_#.jpg") == "010_#.jpg=1 020_#.jpg=1"
}

test "a folder may repeat the exposure" {
  expect outlined("1/a_01_#.jpg 2/a_02_#.jpg") == "*/a_*_#.jpg=2"
  expect outlined("X1/a_1_#.jpg X2/a_2_#.jpg") == "X*/a_*_#.jpg=2"
  expect outlined("t1/X1_#.jpg t2/X2_#.jpg") == "t1/X*_#.jpg=1 t2/X*_#.jpg=1"
}

expect outlined("125/a_exp125_#.jpg 250/a_exp250_#.jpg") == "*/a_exp*_#.jpg=2"
expect outlined("1/L1_X1_#.jpg 1/L1_X2_#.jpg 2/L2_X1_#.jpg") == "*/L*_X*_#.jpg=3"

test "extensions and padding don't split a take" {
  expect outlined("sh01_#.jpg sh01_#.cr2 sh1_#.xmp") == "sh01_#.*=3"
  expect outlined("X1_#.cr2 X1_#.cr2.xmp X2_#.jpg.xmp") == "X*_#.*=3"
}

test "the user can say what the passes are" {
  listed = "1_1_#.jpg 2_1_#.jpg 1_2_#.jpg"
  expect outlined(listed, Hints { exposure: 3 }) == "*_1_#.jpg=2 *_2_#.jpg=1"
  expect outlined(listed, Hints { exposure: each(0, 1, 4) })
    == "1_1_#.jpg=1 1_2_#.jpg=1 2_1_#.jpg=1"
  expect outlined("Key/#.jpg fill/#.jpg monkey/#.jpg", Hints { pass_words: ["key", "fill"] })
    == "*/#.jpg=2 monkey/#.jpg=1"
}

test "after a shot, a take or an exposure, the text names the pass" {
  mark = each("sh", "Shot_", "t", "TK", "take-", "a_1_t")
  expect outlined("{mark}1_key_#.jpg {mark}01_fill_#.jpg") == "{mark}01_*_#.jpg=2"
  expect outlined("X1_key_#.jpg X2_fill_#.jpg") == "X*_*_#.jpg=2"
  expect outlined("X1key_#.jpg X2fill_#.jpg") == "X**_#.jpg=2"
  expect outlined("sh1_key#.jpg sh1_fill#.jpg") == "sh1_*#.jpg=2"
  expect outlined("sh1_#.jpg sh1_#_key.jpg") == "sh1_#*.jpg=2"
  expect outlined("#_t1_key.jpg #_t1_fill.cr2") == "#_t1_*.*=2"
  expect outlined("sh1_key_v2_#.jpg sh1_v2_fill_#.jpg") == "sh1_*v2_*#.jpg=2"
  expect outlined("sh1_clés_#.jpg sh1_影_#.jpg") == "sh1_*_#.jpg=2"
}

fn is_apart(first: Str, second: Str, hints: Hints = Hints {}) -> Bool {
  outlined("{first}.jpg {second}.jpg", hints).words().count() == 2
}

test "text doesn't name a pass before such a number, or without one" {
  mark = each("", "s", "seq", "v", "cam", "fish", "1t", "1920x", "1234567890123456789t", "t__")
  expect is_apart("{mark}10_key_#", "{mark}10_fill_#")
  expect is_apart("fox/sh1_#", "owl/sh1_#") and is_apart("v1_fox_sh1_#", "v1_owl_sh1_#")
  expect is_apart("take_#_key", "take_#_fill") and is_apart("#_key_t1", "#_fill_t1")
}

test "numbers, shot and take words, and letters that touch a number tell takes apart" {
  expect is_apart("sh1_t1_key_#", each("sh2_t1_fill_#", "sh1_t2_fill_#", "sh1_fill_#"))
  expect is_apart("sh1_20_key_#", each("sh1_30_fill_#", "sh1_#_fill_20", "sh1_X20_fill_20_#"))
  expect is_apart("sh1_X1_key_#", each("sh1_fill_#", "sh1_20_fill_#"))
  expect is_apart("sh1_take_1_#", each("sh1_ver_1_#", "sh1_key_1_#"))
  expect is_apart("sh1_cam_#", "sh1_key_#")
  expect is_apart("sh1a_#", each("sh1b_#", "sh1_#", "sh1_a_#")) and is_apart("sh1é_#", "sh1è_#")
  expect is_apart("sh1_a20_#", each("sh1_b20_#", "sh1_a_20_#"))
}

test "a shot or take word that ends a longer word of a pass's name doesn't tell takes apart" {
  expect outlined("sh1_影s_#.jpg sh1_key_#.jpg") == "sh1_*_#.jpg=2"
}

test "an unmarked number may be the exposure in just one of the passes" {
  expect outlined("t1_key_1_#.jpg t1_key_2_#.jpg t1_fill_2_#.jpg") == "t1_*_*_#.jpg=3"
  expect outlined("t1_X1_#.jpg t1_X2_#.jpg t1_1_fill_#.jpg t1_2_rim_#.jpg") == "t1_**_*#.jpg=4"
  expect is_apart("t1_1_key_#", "t1_2_fill_#")
  expect outlined("t1_1_key_#.jpg t1_2_fill_#.jpg", Hints { exposure: 2 }) == "t1_*_*_#.jpg=2"
}

test "a number that's the exposure in one pass has a star in the whole take" {
  hints = each(Hints {}, Hints { pass_words: ["light", "key"] })
  expect outlined("t1_key_4k_#.jpg t1_light_04k_#.cr2", hints) == "t1_*_*k_#.*=2"
  expect is_apart("t1_light_4k_#", each("t1_key_2k_#", "t1_key_4m_#", "t2_key_4k_#"), hints)
}

test "with the same numbers, only --pass joins a take with one pose, or with no picture" {
  listed = "t1_light_4k_#.jpg t1_key_4k_0002.jpg t1_rim_4k_#.xmp"
  expect outlined(listed) == "t1_key_4k_#.jpg=1 t1_light_*k_#.jpg=1"
  expect outlined(listed, Hints { pass_words: ["light", "key", "rim"] }) == "t1_*_*k_#.*=3"
}

test "a --pass that's a kind of picture is read like any other" {
  word = each("raw", "flat")
  hints = Hints { pass_words: [word, "tint"] }
  expect outlined("a.#.{word}.exr a.#.tint.exr a.#.exr", hints) == "a.#.exr=1 a.#.*.exr=2"
  expect outlined("a.#.{word}.xmp a.#.tint.exr", hints).ends_with(".*=2")
}

test "a --pass doesn't count as the last extension, even beside its sidecar" {
  expect outlined("a.#.raw a.#.raw.xmp a.#.tint.exr", Hints { pass_words: ["raw", "tint"] })
    == "a.#.*=2 a.#.*.exr=1"
}

test "a sidecar with another frame doesn't change how its pictures are read" {
  expect outlined("b2_#_4k.raw.exr b1_0001_4k.raw.exr.xmp", Hints { pass_words: ["raw"] })
    == "b2_#_4k.*.exr=1"
}

test "letters that touch a number tell takes apart, unless it's the exposure in both" {
  expect outlined("t1/day1/#.jpg t2/day2/#.jpg t1/night1/#.jpg")
    == "t1/day*/#.jpg=1 t1/night1/#.jpg=1 t2/day*/#.jpg=1"
}

test "a take with one pose joins nothing, and nor does one with no picture" {
  expect outlined("t1_key_#.jpg t1_plate_2.jpg t1_plate_02.cr2") == "t1_key_#.jpg=1 t1_plate_#.*=2"
  expect outlined("t1_X1_2.jpg t1_X2_2.jpg t1_X3_key_#.jpg") == "t1_X*_#.jpg=2 t1_X*_key_#.jpg=1"
  expect outlined("t1_X1_2.jpg t1_X2_3.jpg t1_X3_key_#.jpg") == "t1_X*_*#.jpg=3"
  expect outlined("t1_key_#.jpg t1_notes_#.txt t1_light_1.jpg t1_light_2.jpg") == "t1_key_#.jpg=1"
}

test "--pass and --exposure 0 turn off the rule for named passes" {
  hints = each(Hints { pass_words: ["rim"] }, Hints { exposure: 0 })
  expect is_apart("sh1_key_#", "sh1_fill_#", hints)
}

test "a star stands for the words that differ" {
  expect outlined("t1_key_#.jpg t1_keys_#.jpg") == "t1_*_#.jpg=2"
  expect outlined("t1_key_left_#.jpg t1_key_top_#.jpg") == "t1_key_*_#.jpg=2"
  expect outlined("t1_key_left_#.jpg t1_rim_top_#.jpg t1_fill_#.jpg") == "t1_*_#.jpg=3"
  expect outlined("t1/key/key_#.jpg t1/rim/rim_#.jpg") == "t1/*/*_#.jpg=2"
  expect outlined("t1/fox/fox_#.jpg t1/owl/fox_#.jpg") == "t1/*/fox_#.jpg=2"
  expect outlined("t1/a/a_fox_a_#.jpg t1/b_c/b_c_fox_b_c_#.jpg") == "t1/*/*_fox_*_#.jpg=2"
  expect outlined("t1_X*_#.jpg t1_X1_#.jpg t1_X2_key_#.jpg") == "t1_X*_#.jpg=3"
}

test "folders, documents and lone passes are in no take" {
  found =
    of(inventory_of(names_in("sh010 sh020 a_2026.txt notes 7/light1.jpg 7/light3.jpg")), Hints {})
  expect found == Takes { takes: [], other_file_count: 6 }
  expect outlined("light_#.jpg") == "light_#.jpg=1"
}

test "a short number after an exposure word is a frame if it's set apart and has ten values" {
  (count, gap) = (each(9, 10), each("", "_"))
  listed = List.filled_by(count, index => "7/light{gap}{index + 1}.jpg").join(" ")
  expect outlined(listed) == if count == 10 and gap == "_" { "7/light_#.jpg=1" } else { "" }
}

const shot_words = "s sc scene seq sq sh SH shot t tk Take v ver version ep cam"

type Step = Int where 1 <= it <= 150

test "a number after a shot or take word is only a frame if something shows that it's one" (
  drawn: List<(samples.Small, Bool)>,
  step: Step,
  widths: (Digits, Digits),
) {
  // The two folders' names are judged together.
  numbers = (drawn + List.filled_by(8, at => (samples.Small(at), at < 4))).map(((at, is_first)) => {
    (
      if is_first { 10 } else { 20 },
      (at * step).zero_pad(if is_first { widths.0 } else { widths.1 }),
    )
  })

  has_ten_values = Set.of(numbers.map(one => one.1.to_int())).size >= 10
  is_long = numbers.any(one => one.1.size > 3)
  for word in shot_words.words() {
    for gap in ["", "_"] {
      listed = numbers.map(((folder, number)) => "{folder}/{word}{gap}{number}.psd".into_bytes())
      found = inventory_of(listed)
      is_frame = (gap == "_" and has_ten_values) or (is_long and word.lower_ascii() != "sh")
      for hints in [Hints {}, Hints { exposure: 0 }, Hints { pass_words: ["psd"] }] {
        expect of(found, hints).other_file_count == if is_frame { 0 } else { Set.of(listed).size }
      }

      for hints in [Hints { frame: 1 }, Hints { pass_words: [word.upper_ascii()] }] {
        expect of(found, hints).other_file_count == 0
      }
    }
  }
}

test "a pass whose frames look like a take's number stays with the passes that have frames" {
  fill = "t1_fill_take_01.jpg t1_fill_take_03.jpg t2_fill_take_01.jpg t2_fill_take_03.jpg"
  expect outlined("t1_key_take_#.jpg {fill}") == "t1_*_take_#.jpg=2"
  expect outlined("t1_key_take_#.txt {fill}", Hints { pass_words: ["key", "fill"] }) == ""
  expect outlined("sh1_t_10.jpg sh1_t_30.jpg sh1__t_1001.jpg sh1__t_3001.jpg") == "sh1*t_#.jpg=2"
}

test "every file is counted once" (bursts: List<Burst>) {
  listed = names_of(bursts)
  found = of(inventory_of(listed), Hints {})
  in_takes = found.takes.sum(one => one.sequences.sum(sequence => sequence.file_count()))
  expect in_takes + found.other_file_count == Set.of(listed).size
}

// The pieces before a shot's frame, and those after it.
type OddShot = (List<Piece<16>>, List<Piece<16>>)

// Returns each shot's name at two frames.
fn odd_shots(drawn: [OddShot]) -> List<List<u8>> {
  pieces = ["1", "2", "01", "_", "_", ".", "/", "*", "X", "t", "v", "a", "key", "é", ".xmp", ".cr2"]
  drawn.flat_map(((before, after)) => {
    sides = [before, after].map(side => spelled(pieces, side.first_items(4)))
    ["10", "30"].map(frame => "sh1_{sides[0]}_{frame}{sides[1]}.jpg".into_bytes())
  })
}

test "the names of passes only ever join whole takes" (bursts: List<Burst>, drawn: List<OddShot>) {
  found = inventory_of(names_of(bursts) + odd_shots(drawn))
  by_number = of(found, Hints { pass_words: ["unused"] })
  by_name = of(found, Hints {})

  // The only names that it brings in are passes of a take, whose frames look like a shot's number.
  var brought_in = 0
  for one in by_name.takes {
    added = one.sequences.filter(new => not by_number.takes.any(part => part.sequences.has(new)))
    expect added.size < one.sequences.size
    expect added.all(sequence => marking.mark_after(sequence.before) is :shot_or_take)
    brought_in += added.sum(sequence => sequence.file_count())
  }

  expect by_name.other_file_count + brought_in == by_number.other_file_count
  for part in by_number.takes {
    [whole] = by_name.takes.filter(one => one.sequences.has(part.sequences[0]))
      else panic("a sequence should be in just one take")
    expect part.sequences.all(sequence => whole.sequences.has(sequence))
  }
}

// Returns each take as its set of files, with a # for the frame.
fn files_by_take(listed: [List<u8>]) -> List<Set<List<u8>>> {
  takes_in(listed).map(one => {
    Set.of(one.sequences.map(sequence => concat([sequence.before, "#", sequence.after])))
  })
}

test "a letter with an accent is read like one without" (
  drawn: List<(Piece<16>, Piece<16>, List<(samples.Small, samples.Small)>)>,
) {
  // Each q is to get an accent, and most come just before a word that would mark a number.
  words = "qe_ ql ql_ qx qt_ qs_ qv qsh qpass_ qlight_ q_ q_X q_t _ _X _sh".words().list()
  listed = drawn.flat_map(((first, second, numbers)) => {
    numbers.map(((a, b)) => "{words[first]}{a}_{words[second]}{b}.jpg".into_bytes())
  })

  expected = files_by_take(listed)
  spellings: List<List<u8>> = ["é", "ß", "ệ", "e\u{301}"].map(letter => copy letter.bytes)
  latin_1: List<u8> = [0xe9]
  for letter in spellings + [latin_1] {
    found = files_by_take(listed.map(name => name.replace("q", letter)))
    expect found.size == expected.size
    expect expected.all(files => found.has(Set.of(files.map(name => name.replace("q", letter)))))
  }
}

test "a word still marks a number straight after another script, or a dash" {
  lead = each("狐", "fox–", "fox×")
  expect outlined("{lead}sh1_key_#.jpg {lead}sh1_fill_#.jpg") == "{lead}sh1_*_#.jpg=2"
}

test "the takes match a plain version's" (
  bursts: List<Burst>,
  drawn: List<OddShot>,
  named: (List<NamedPass>, PassNaming),
) {
  photos = photos_of(named.0, named.1).map(photo => photo.name_at(photo.frame))
  found = inventory_of(names_of(bursts) + odd_shots(drawn) + photos)
  for hints in [Hints {}, Hints { pass_words: ["key", "matte"] }, Hints { exposure: 2 }] {
    expect of(found, hints) == plain_takes.takes_of(found, hints)
  }
}

type Few = Int where 0 <= it < 4

test "the takes match a plain version's where passes have different exposures" (
  drawn: List<(Few, Few, Few, Few)>,
  layout: Few,
) {
  shots = [
    ["sh1_", "sh2_", "a1/sh1_", "a2/sh1_"],
    ["e01_sh1_", "e1_sh1_", "e02_sh1_", "e01_a_sh1_"],
    ["t1_E_01_sh1_", "t1_E_1_sh1_", "t1_E_02_sh1_", "t1_a_01_sh1_"],
    ["e01sh1_", "e1sh1_", "e01_", "e02_"],
  ][layout]
  listed = drawn.flat_map(((shot, lead, word, end)) => {
    stem = shots[shot]
      + ["X1", "X2_", "1_", "1"][lead]
      + ["light_", "key_", "L", "key"][word]
      + ["4k", "2k", "04", "4m"][end]
    List.filled_by(3, frame => "{stem}_{frame}.jpg".into_bytes())
  })

  found = inventory_of(listed)
  for hints in [Hints {}, Hints { pass_words: ["key", "light", "l"] }, Hints { exposure: 2 }] {
    expect of(found, hints) == plain_takes.takes_of(found, hints)
  }
}

test "the takes match a plain version's where a --pass is a kind of picture" (
  drawn: List<(Few, Few, Few)>,
) {
  listed = drawn.flat_map(((start, word, end)) => {
    before = ["X1_", "raw_1_", "key_1_", "key_02_"][start]
    after = ["", ".raw", ".RAW", ".key"][word] + ["", ".exr", ".xmp", ".exr.xmp"][end]
    List.filled_by(3, frame => "{before}{frame}{after}".into_bytes())
  })

  (found, hints) = (inventory_of(listed), Hints { pass_words: ["raw", "key"] })
  expect of(found, hints) == plain_takes.takes_of(found, hints)
}

test "the takes of an archive that's spread over the cores match a plain version's" {
  var listed = List<List<u8>>()
  for shot in 1..=140 {
    for pass in if shot % 4 == 0 { ["beauty", "matte"] } else { ["X1", "X2"] } {
      for file in ["0001.cr2", "0001.jpg", "0003.cr2"] {
        listed.push("./fox/sh{shot}/take01/{pass}/fox_sh{shot}_t01_{pass}_{file}".into_bytes())
      }
    }
  }

  found = inventory_of(listed)
  expect of(found, Hints {}).takes.size == 140
  expect of(found, Hints {}) == plain_takes.takes_of(found, Hints {})
}
