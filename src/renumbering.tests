import ./samples { Burst, NamedPass, PassNaming, inventory_of, names_in, names_of, photos_of }

fn takes_in(listed: [List<u8>]) -> List<Take> {
  takes.of(inventory_of(listed), takes.Hints {}).takes
}

fn planned(listed: Str, style: Style = Style {}) -> Text {
  var poses = List<Text>()
  for one in takes_in(names_in(listed)) {
    plan(one, style, moves => {
      poses.push(moves.map(move => "{move.from.utf8_lossy()}>{move.to.utf8_lossy()}").join(" "))
    })
  }

  poses.join("; ")
}

expect planned("a01.jpg a02.jpg poster_2026.jpg b1.txt b3.txt") == ""
expect planned("1.jpg 03.jpg") == "1.jpg>01.jpg; 03.jpg>02.jpg"
expect planned("1.jpg 2.jpg", Style { start: 9 }) == "2.jpg>10.jpg; 1.jpg>09.jpg"
expect planned("01.jpg 02.jpg", Style { start: 9, width: 1 }) == "02.jpg>10.jpg; 01.jpg>9.jpg"

expect planned("X1_1.jpg X1_3.jpg X1_5.jpg X2_1.jpg X2_5.jpg X2_5.xmp")
  == "X1_3.jpg>X1_2.jpg; X1_5.jpg>X1_3.jpg X2_5.jpg>X2_3.jpg X2_5.xmp>X2_3.xmp"

expect planned("1.cr2 5.cr2 5.cr2.xmp") == "5.cr2>2.cr2 5.cr2.xmp>2.cr2.xmp"
expect planned("7.jpg 07.jpg") fails Clash { .. }

// Makes the moves on a model of a disk, and returns the first name of what each name now holds.
fn renumbered(listed: [List<u8>], style: Style) -> Map<List<u8>, List<u8>> {
  var disk = Map.of(listed, name => (name, name))
  for one in takes_in(listed) {
    plan(one, style, moves => {
      for move in moves {
        contents = disk.swap_remove(move.from) else panic("moved a file that isn't there")
        expect disk.put(move.to, contents) is none
      }
    }) catch Clash { .. } {}
  }

  disk
}

type Low = Int where 0 <= it <= 14

test "no file is overwritten, whatever else is listed" (
  bursts: List<Burst>,
  start: Low,
  width: Width?,
) {
  listed = names_of(bursts)
  expect Set.of(renumbered(listed, Style { start, width }).values()) == Set.of(listed)
}

table Naming    | text: Str {
  marked        | "tT_XP_F.jpg"
  exposure_last | "tT_F_light_P.jpg"
  pass_folders  | "take T/P/a_P_F.jpg"
}

type Few = Int where 1 <= it <= 3
data Photo { take_number: Few, pass: Few, frame: Int }

fn Photo.name(self, naming: Naming, width: Int) -> List<u8> {
  naming.text
    .replace("T", "{@take_number}")
    .replace("P", "{@pass}")
    .replace("F", @frame.zero_pad(width))
    .into_bytes()
}

test "the exposures of a pose stay together, and poses stay in order" (
  drawn: List<(Few, Few, Low)>,
  naming: Naming,
  start: Low,
) {
  // A first take of ten poses shows which number is the frame.
  photos = List.filled_by(10, frame => Photo { take_number: 1, pass: 1, frame })
    + drawn.map(((take_number, pass, frame)) => Photo { take_number, pass, frame })
  listed = photos.map(photo => photo.name(naming, photo.pass))
  disk = renumbered(listed, Style { start, width: 4 })
  for index, photo in photos {
    same_take = photos.filter(other => other.take_number == photo.take_number)
    frames = Set.of(same_take.map(other => other.frame))
    frame = start + frames.count(other => other < photo.frame)
    name = if frames.size == 1 { listed[index] } else { Photo { ..photo, frame }.name(naming, 4) }
    expect disk.get(name) == listed[index]
  }
}

test "the exposures of a pose stay together, however its passes are named" (
  passes: List<NamedPass>,
  naming: PassNaming,
  start: Low,
) {
  photos = photos_of(passes, naming)
  disk = renumbered(photos.map(photo => photo.name_at(photo.frame)), Style { start })
  for photo in photos {
    same_take = photos.filter(other => other.take_number == photo.take_number)
    earlier = Set.of(same_take.map(other => other.frame)).count(frame => frame < photo.frame)
    expect disk.get(photo.name_at(start + earlier)) == photo.name_at(photo.frame)
  }
}
