import ./printer { Form, Printer }
import ./script
import ./samples {
  Burst, Digits, Listed, NamedPass, OddPictures, PassNaming, names_in, names_of, odd_names,
  photos_of, pose_count, takes_in,
}
import ./notation
import ./hints { Hints }

fn script_for(one: Take, style: Style, listed: read Frames? = none) -> (List<u8>, Int) {
  var printer = Printer.new(), form = Form.new(), out = List<u8>()
  count = script.print_take(
    one,
    plan(one, style, listed),
    edit printer,
    edit form,
    text => out.extend(text),
  )
  printer.flush(text => out.extend(text))
  (out, count)
}

data Move { from: List<u8>, to: List<u8> }

// Splits a command into words as the shell does.
fn words_of(command: [u8]) -> List<List<u8>> {
  var words: List<List<u8>> = [[]], is_quoted = false, is_escaped = false
  for byte in command {
    if byte == '\'' and not is_escaped {
      is_quoted = not is_quoted
    } else if byte == ' ' and not is_quoted {
      words.push([])
    } else if byte != '\\' or is_quoted {
      words[words.size - 1].push(byte)
    }

    is_escaped = byte == '\\' and not is_quoted
  }

  words
}

// Reads the moves of each pose back from the take's script.
fn each_pose(one: Take, style: Style, move_pose: fn([Move])) {
  each_command(script_for(one, style).0, move_pose)
}

fn each_command(printed: [u8], move_pose: fn([Move])) {
  text = printed.replace(" \\\n  ", " ")
  for line in text.split('\n') {
    command = line.strip_prefix("move_pose ") else continue
    move_pose(words_of(command).chunks(2).map(pair => Move { from: pair[0], to: pair[1] }))
  }
}

fn planned(listed: Str, style: Style = Style {}) -> Text {
  var poses = List<Text>()
  for one in takes_in(names_in(listed)) {
    each_pose(one, style, moves => {
      poses.push(moves.map(move => "{move.from.utf8_lossy()}>{move.to.utf8_lossy()}").join(" "))
    })
  }

  poses.join("; ")
}

expect planned("a01.jpg a02.jpg poster_2026.jpg b1.txt b3.txt") == ""
expect planned("1.jpg 03.jpg") == "1.jpg>01.jpg; 03.jpg>02.jpg"
expect planned("1.jpg 2.jpg", Style { start: 9 }) == "2.jpg>10.jpg; 1.jpg>09.jpg"
expect planned("1.jpg 2.jpg", Style { start: 8 }) == "2.jpg>9.jpg; 1.jpg>8.jpg"
expect planned("01.jpg 02.jpg", Style { start: 9, width: 1 }) == "02.jpg>10.jpg; 01.jpg>9.jpg"

expect planned("X1_1.jpg X1_3.jpg X1_5.jpg X2_1.jpg X2_5.jpg X2_5.xmp")
  == "X1_3.jpg>X1_2.jpg; X1_5.jpg>X1_3.jpg X2_5.jpg>X2_3.jpg X2_5.xmp>X2_3.xmp"

expect planned("1.cr2 5.cr2 5.cr2.xmp") == "5.cr2>2.cr2 5.cr2.xmp>2.cr2.xmp"

expect planned("sh010/jpg/1.jpg sh010/jpg/3.jpg sh010/raw/1.sr2 sh010/raw/3.sr2")
  == "sh010/jpg/3.jpg>sh010/jpg/2.jpg sh010/raw/3.sr2>sh010/raw/2.sr2"

expect planned("musée_1_1.jpg musée_1_3.jpg musée_2_1.jpg musée_3_1.jpg") == ""
expect planned("forêt_1_1.jpg forêt_1_2.jpg forêt_1_3.jpg forêt_2_1.jpg forêt_2_3.jpg") == ""
expect planned("7.jpg 07.jpg") fails Clash { .. }

// Makes the moves on a model of a disk, and returns the first name of what each name now holds.
fn renumbered(
  listed: [List<u8>],
  style: Style,
  hints: Hints = Hints {},
) -> Map<List<u8>, List<u8>> {
  var disk = Map.of(listed, name => (name, name))
  for one in takes_in(listed, hints) {
    each_pose(one, style, moves => make_moves(edit disk, moves)) catch Clash { .. } {}
  }

  disk
}

fn make_moves(edit disk: Map<List<u8>, List<u8>>, moves: [Move]) {
  for move in moves {
    contents = disk.swap_remove(move.from) else panic("moved a file that isn't there")
    expect disk.put(move.to, contents) is none
  }
}

type Low = Int where 0 <= it <= 14

test "no file is overwritten, whatever else is listed" (
  bursts: List<Burst>,
  start: Low,
  width: Width?,
) {
  listed = names_of(bursts)
  expect Set.of(renumbered(listed, Style { start, width }).values()) == Set.of(listed)
}

test "no file is overwritten, however odd the names" (
  drawn: List<OddPictures>,
  start: Low,
  width: Width?,
) {
  listed = odd_names(drawn)
  expect Set.of(renumbered(listed, Style { start, width }).values()) == Set.of(listed)
}

table Naming    | text: Str {
  marked        | "tT_XP_F.jpg"
  exposure_last | "tT_F_light_P.jpg"
  pass_folders  | "take T/P/a_P_F.jpg"
}

type Few = Int where 1 <= it <= 3
data Photo { take_number: Few, pass: Few, frame: Int }

fn Photo.name(self, naming: Naming, width: Int) -> List<u8> {
  naming.text
    .replace("T", "{@take_number}")
    .replace("P", "{@pass}")
    .replace("F", @frame.zero_pad(width))
    .into_bytes()
}

test "the exposures of a pose stay together, and poses stay in order" (
  drawn: List<(Few, Few, Low)>,
  naming: Naming,
  start: Low,
) {
  // A first take of ten poses shows which number is the frame.
  photos = List.filled_by(10, frame => Photo { take_number: 1, pass: 1, frame })
    + drawn.map(((take_number, pass, frame)) => Photo { take_number, pass, frame })
  listed = photos.map(photo => photo.name(naming, photo.pass))
  disk = renumbered(listed, Style { start, width: 4 })
  for index, photo in photos {
    same_take = photos.filter(other => other.take_number == photo.take_number)
    frames = Set.of(same_take.map(other => other.frame))
    frame = start + frames.count(other => other < photo.frame)
    name = if frames.size == 1 { listed[index] } else { Photo { ..photo, frame }.name(naming, 4) }
    expect disk.get(name) == listed[index]
  }
}

test "the exposures of a pose stay together, however its passes are named" (
  passes: List<NamedPass>,
  naming: PassNaming,
  start: Low,
) {
  photos = photos_of(passes, naming)
  disk = renumbered(photos.map(photo => photo.name_at(photo.frame)), Style { start })
  for photo in photos {
    same_take = photos.filter(other => other.take_number == photo.take_number)
    earlier = Set.of(same_take.map(other => other.frame)).count(frame => frame < photo.frame)
    expect disk.get(photo.name_at(start + earlier)) == photo.name_at(photo.frame)
  }
}

// Makes the first `count` of the commands that put the disk's one take on the listed frames.
fn move_onto(edit disk: Map<List<u8>, List<u8>>, listed: Frames, count: Int) {
  [one] = takes_in(disk.keys()) else panic("the files should be one take")
  var done = 0
  each_command(script_for(one, Style {}, listed).0, moves => {
    if done < count { make_moves(edit disk, moves) }
    done += 1
  })
}

test "a take ends up on just its listed frames, even in two runs, or else is refused" (
  passes: (Low, List<Low>, List<Low>),
  listed: Listed,
  stop_after: Low,
) {
  files = [
    Pass { pattern: "sh010_X1_#.jpg", frames: [passes.0] + passes.1 },
    Pass { pattern: "sh010_X2_#.jpg", frames: passes.2 },
    Pass { pattern: "sh010_X2_#.jpg.xmp", frames: passes.2.first_items(2).map(at => Low(14 - at)) },
  ]
  poses = Set.of(files.flat_map(pass => pass.frames)).keys().sorted()
  names = files.flat_map(pass => pass.frames.map(frame => pass.name_at(frame, 4)))
  var disk = Map.of(names, name => (name, name))
  for count in [poses.size - 1, poses.size + 1].filter(count => count > 0) {
    expect move_onto(edit disk, Frames.parse(listed.cut_to(count).0), 0) fails Miscount {
      poses: poses.size,
      frames: count,
    }
  }

  (text, frames) = listed.cut_to(poses.size)
  move_onto(edit disk, Frames.parse(text), stop_after)
  move_onto(edit disk, Frames.parse(text), poses.size)
  for pass in files {
    for frame in pass.frames {
      moved = frames[poses.count(other => other < frame)]
      expect disk.get(pass.name_at(moved, 4)) == pass.name_at(frame, 4)
    }
  }
}

test "no file is overwritten with a shot list, however odd the names" (
  drawn: (List<Burst>, List<OddPictures>),
  listed: Listed,
  width: Width?,
) {
  names = names_of(drawn.0) + odd_names(drawn.1)
  var disk = Map.of(names, name => (name, name))
  for one in takes_in(names) {
    printed = script_for(
      one,
      Style { width },
      Frames.parse(listed.cut_to(pose_count(one)).0),
    ).0 catch Clash { .. } {
      continue
    }

    each_command(printed, moves => make_moves(edit disk, moves))
  }

  expect Set.of(disk.values()) == Set.of(names)
}

// One pass of a take. A # in its pattern stands for the frame.
data Pass { pattern: Text, frames: List<Low> }

fn Pass.name_at(self, frame: Int, width: Width) -> List<u8> {
  @pattern.replace("#", frame.zero_pad(width)).into_bytes()
}

// Renumbers a take from 20, and expects each file to end up with its pose. The `others` are listed
// too, and belong to other takes.
fn expect_whole_poses(passes: [Pass], width: Width, hints: Hints = Hints {}, others: [Pass] = []) {
  poses = Set.of(passes.flat_map(pass => pass.frames))
  listed = (passes + others).flat_map(pass => pass.frames.map(frame => pass.name_at(frame, width)))
  disk = renumbered(listed, Style { start: 20, width }, hints)
  for pass in passes {
    for frame in pass.frames {
      moved = 20 + poses.count(other => other < frame)
      expect disk.get(pass.name_at(moved, width)) == pass.name_at(frame, width)
    }
  }
}

fn all_frames_but(lost: [Low]) -> List<Low> {
  List.filled_by(15, frame => Low(frame)).filter(frame => not lost.has(frame))
}

const exposure_words = "x e ex exp exposure l light pass"

test "a pass of ten poses moves with its take, whatever its name and padding" (
  lost: List<Low>,
  key_frames: List<Low>,
  width: samples.Padding,
) {
  frames = all_frames_but(lost.first_items(5))
  key = Pass { pattern: "sh010_key_#.jpg", frames: key_frames + [3, 5] }
  for word in "fill {exposure_words}".words() {
    expect_whole_poses([key, Pass { pattern: "sh010_{word}_#.jpg", frames }], width)
  }
}

test "a pass that --pass names moves with its take, however few its poses" (
  frames: List<Low>,
  key_frames: List<Low>,
  width: samples.Padding,
) {
  for word in "fill cam take {exposure_words}".words() {
    for gap in ["", "_"] {
      passes = [
        Pass { pattern: "sh010_key{gap}#.jpg", frames: key_frames + [3, 5] },
        Pass { pattern: "sh010_{word}{gap}#.jpg", frames },
      ]
      expect_whole_poses(passes, width, Hints { pass_words: ["key", word] })
    }
  }
}

// S is the shot and N the pass's name. A and B are numbers that might be taken for exposures.
const numbered_layouts: List<Text> = [
  "shS/dayA/N_Bk_#", "shS_N_AxB_#", "shS_XAN_Bk_#", "dayA/shS_rB_N_#", "A/shS_N_B_#",
  "shS_#_N_Ak_B", "EA_shS_N_Bk_#", "t1_e_A_shS_N_B_#",
]

table Lighting | word: Str {
  beauty       | "beauty"
  matte        | "matte"
  light        | "light"
  left         | "L"
}

data NumberedPass { lighting: Lighting, padding: samples.Padding, is_raw: Bool, lost: List<Low> }

fn NumberedPass.in_shot(self, layout: Str, shot: Int, numbers: (Few, Few)) -> Pass {
  stem = layout
    .replace("S", "{shot}")
    .replace("A", numbers.0.zero_pad(@padding))
    .replace("B", numbers.1.zero_pad(@padding))
    .replace("N", @lighting.word)
  extension = if @is_raw { ".cr2" } else { ".jpg" }
  Pass { pattern: stem + extension, frames: all_frames_but(@lost.first_items(5)) }
}

test "passes with the same numbers move together, whatever other shots are listed" (
  own: (NumberedPass, NumberedPass),
  numbers: (Few, Few),
  drawn: List<(NumberedPass, (Few, Few))>,
) {
  for layout in numbered_layouts {
    passes = [own.0, own.1].map(pass => pass.in_shot(layout, 10, numbers))
    others = drawn.first_items(4).map(((pass, theirs)) => pass.in_shot(layout, 20, theirs))
    for hints in [Hints {}, Hints { pass_words: ["beauty", "matte", "light", "l"] }] {
      expect_whole_poses(passes, 4, hints, others)
    }
  }
}

test "each kind of picture moves with its pose from a folder of its own, and so does its sidecar" {
  for kind in samples.promised_kinds() {
    for extension in [kind, kind.upper_ascii()] {
      passes = [
        Pass { pattern: "sh010/previews/#.jpg", frames: [1, 2, 5] },
        Pass { pattern: "sh010/raw/#{extension}", frames: [1, 5] },
        Pass { pattern: "sh010/raw/#{extension}.xmp", frames: [5] },
      ]
      expect_whole_poses(passes, 4)
    }
  }
}

type Kind = Int where 0 <= it < 100

test "any --pass before the extension moves with its take, and so does each file named after it" (
  drawn: Kind,
  frames: (List<Low>, List<Low>, List<Low>),
) {
  kinds = samples.promised_kinds().filter(kind => kind[1..].bytes.all(byte => byte.is_letter()))
  kind = kinds[drawn % kinds.size]
  hints = Hints { pass_words: [kind[1..], "graded"] }

  // K is the kind of picture. Each of these is the three sequences of one take.
  for (first, second, third) in [
    ("X1.#K.exr", "X2.#.graded.exr", "X3.#K.tif"),
    ("fox.#K.exr", "fox.#.graded.exr", "fox.#K.exr.xmp"),
    ("fox.#K.exr", "fox.#.graded.exr", "fox.#K.xmp"),
    ("X1.#K.exr", "X2.#.graded.exr", "X3.#K.xmp"),
    ("fox.#K", "fox.#K.jpg", "fox.#K.xmp"),
    ("X1.#K", "X2.#.jpg", "X2.#K.xmp"),
  ] {
    for spelling in [kind, kind.upper_ascii()] {
      passes = [
        Pass { pattern: first.replace("K", spelling), frames: frames.0 + [3, 5] },
        Pass { pattern: second.replace("K", spelling), frames: frames.1 },
        Pass { pattern: third.replace("K", spelling), frames: frames.2 },
      ]
      expect_whole_poses(passes, 4, hints)
    }
  }
}

test "passes whose frames follow a shot or take word all move, or all stay" (
  lost: List<Low>,
  fill_frames: List<Low>,
  widths: (Digits, Digits),
) {
  for word in ["take_", "shot", "sh_", "v"] {
    key = Pass { pattern: "t1_key_{word}#.jpg", frames: all_frames_but(lost.first_items(8)) }
    fill = Pass { pattern: "t1_fill_{word}#.jpg", frames: fill_frames + [3, 5] }
    listed = key.frames.map(frame => key.name_at(frame, widths.0))
      + fill.frames.map(frame => fill.name_at(frame, widths.1))
    for hints in [Hints {}, Hints { pass_words: ["key", "fill"] }] {
      disk = renumbered(listed, Style { start: 20, width: 4 }, hints)
      if disk.all((name, first_name) => name == first_name) { continue }
      poses = Set.of(key.frames + fill.frames)
      for (pass, width) in [(key, widths.0), (fill, widths.1)] {
        for frame in pass.frames {
          moved = 20 + poses.count(other => other < frame)
          expect disk.get(pass.name_at(moved, 4)) == pass.name_at(frame, width)
        }
      }
    }
  }
}

type Setting = Int where 0 <= it <= 500

test "passes move together when their folders repeat any of their exposure numbers" (
  first: (Setting, Setting),
  others: List<(Setting, Setting, List<Low>)>,
) {
  drawn = [(first.0, first.1, all_frames_but([4, 9]))] + others
  for folder in ["A", "B", "A/B", "B_A"] {
    for name in ["a_LA_expB_#", "a_#_LA_expB"] {
      passes = drawn.map(((a, b, frames)) => {
        Pass { pattern: "{folder}/{name}.jpg".replace("A", "{a}").replace("B", "{b}"), frames }
      })

      expect_whole_poses(passes, 4)
    }
  }
}

// The plain version takes a file at a time, and spells each name in full.

data PlainFile { frame: Frame, width: Width, sequence: Size }

fn plain_name(one: Take, file: PlainFile, frame: Int, width: Int) -> List<u8> {
  sequence = one.sequences[file.sequence]
  concat([sequence.before, frame.zero_pad(width), sequence.after])
}

fn plain_files(one: Take) -> List<PlainFile> {
  var files = List<PlainFile>()
  for index, sequence in one.sequences {
    for run in sequence.runs {
      for frame in run.first..=run.last {
        files.push(PlainFile { frame, width: run.width, sequence: index })
      }
    }
  }

  files.sort_by(file => file.frame)
  for at in 1..files.size {
    (a, b) = (files[at - 1], files[at])
    if a.frame == b.frame and a.sequence == b.sequence {
      fail Clash {
        first: plain_name(one, a, a.frame, a.width),
        second: plain_name(one, b, b.frame, b.width),
      }
    }
  }

  files
}

fn plain_quoted(name: [u8]) -> List<u8> { concat(["'", name.replace("'", `'\''`), "'"]) }

fn plain_script(one: Take, style: Style, listed: List<Int>?) -> (List<u8>, Int) {
  files = plain_files(one)
  poses = files.chunks_by(file => file.frame)
  if poses.size < 2 and listed is none { return ([], 0) }

  numbers = listed else List.filled_by(poses.size, pose => style.start + pose)
  widest = files.map(file => file.width).max() else 1
  width = style.width else max(widest, "{numbers[poses.size - 1]}".size)
  all = List.filled_by(poses.size, pose => pose)
  rising = all.filter(pose => poses[pose][0].frame < numbers[pose])
  var out = List<u8>(), count = 0
  for pose in rising.reversed() + all.filter(pose => not rising.has(pose)) {
    moves = poses[pose]
      .map(file => Move {
        from: plain_name(one, file, file.frame, file.width),
        to: plain_name(one, file, numbers[pose], width),
      })
      .filter(move => move.from != move.to)
    if moves.is_empty() { continue }
    if count == 0 {
      out.extend("\n# ")
      notation.write_text(edit out, concat([one.before, "#", one.after]))
      out.push('\n')
    }

    out.extend("move_pose")
    for move in moves {
      lead = if moves.size == 1 { " " } else { " \\\n  " }
      out.extend(concat([lead, plain_quoted(move.from), " ", plain_quoted(move.to)]))
    }

    out.push('\n')
    count += moves.size
  }

  (out, count)
}

fn expect_plain_script(listed: [List<u8>], style: Style, line: Listed? = none) {
  for one in takes_in(listed) {
    spelled = line.map(parts => parts.cut_to(pose_count(one)))
    frames = if spelled is some((text, _)) { Frames.parse(text) } else { none }
    expected = plain_script(one, style, spelled.map(both => both.1)) catch clash {
      _ = plan(one, style, frames) catch Clash(found) {
        expect found == clash
        continue
      }

      panic("the plan missed a clash")
    }

    expect script_for(one, style, frames) == expected
  }
}

test "the script matches a plain version's" (bursts: List<Burst>, start: u8, width: Width?) {
  expect_plain_script(names_of(bursts), Style { start, width })
}

test "the script for a listed take matches a plain version's" (
  bursts: List<Burst>,
  line: Listed,
  width: Width?,
) {
  expect_plain_script(names_of(bursts), Style { width }, line)
}

test "the script matches a plain version's where numbers gain digits" {
  padding = each(1, 4)
  frames = List.filled_by(1030, frame => frame).filter(frame => frame != 1020)
  listed = frames.map(frame => "X1_{frame.zero_pad(padding)}.jpg".into_bytes())
    + frames[95..105].map(frame => "X2_{frame.zero_pad(3)}.jpg".into_bytes())
  expect_plain_script(listed, Style { start: each(0, 7, 9990), width: each(none, 2) })
}
