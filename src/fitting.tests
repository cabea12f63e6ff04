import ./samples { Piece, names_in, pose_count, spelled, takes_in }
import ./shot_list

// Whether the take that's made of these files has the text, as a name and as a pass.
fn has(listed: [u8], text: Str) -> Bool {
  all = takes_in(listed.split(' ').map(name => copy name))
  (as_name, as_pass) = (shot_list.parse("{text} 1"), shot_list.parse("jpg 1 {text}"))
  is_name = of(all, as_name).unfit.is_empty()
  expect of(all, as_pass).fits[0].wanted?.absent_passes.is_empty() == is_name
  is_name
}

test "a take has the text of its pictures' paths that no letter or digit touches" {
  listed = "./sh010/a-a-b_key0003.jpg ./sh010/a-a-b_key0003.cr2 ./sh010/a-a-b_key0003.xmp"
  for text in "sh010 ./sh010 sh010/a a-b b_key key key# key#.jpg .jpg cr2 .".words() {
    expect has(listed, text)
  }

  for text in "SH010 sh10 sh01 sh 010 sh010/ -b 0003 key0003 cr xmp jpg/".words() {
    expect not has(listed, text)
  }
}

test "a letter or a digit of any script touches a name, and a sign doesn't" {
  for touching in ["a", "1", "é", "\u{301}", "狐", "٣"] {
    expect not has("a_fox{touching}_0001.jpg", "fox") and not has("{touching}fox_0001.jpg", "fox")
  }

  for sign in ["_", "*", "–", "×", "\u{a0}", "🦊"] {
    expect has("a{sign}clés{sign}0001.jpg", "clés")
  }

  expect not has(concat(["fox", [0xe9], "_0001.jpg"]), "fox")
}

// Returns each take's heading, and the number of the line that counts for it.
fn fitted(listed: Str, shots: Str) -> Text {
  (all, lines) = (takes_in(names_in(listed)), shot_list.parse(shots))
  of(all, lines).fits
    .map(fit => {
      line = lines.last_where(line => fit.wanted is some(wanted) and wanted.frames == line.frames)
      "{fit.one.heading().utf8_lossy()}={line?.number else 0}"
    })
    .join(" ")
}

test "the last line that fits counts, and a plate is only listed by a name of its own" {
  listed = "sh1_t1_1.jpg sh1_t1_2.jpg sh1_t2_1.jpg sh1_t2_2.jpg sh1_t2_plate_1.jpg"
  expect fitted(listed, "sh1 1\nsh1_t2 2") == "sh1_t1_#.jpg=1 sh1_t2_#.jpg=2 sh1_t2_plate_#.jpg=0"
  expect fitted(listed, "t2 1\nplate 2\nsh1 3")
    == "sh1_t1_#.jpg=3 sh1_t2_#.jpg=3 sh1_t2_plate_#.jpg=2"
  expect fitted("a_1.jpg a_2.xmp a_b_1.jpg", "a 1") == "a_#.*=1 a_b_#.jpg=0"
}

// The plain version tries each line on each file, as README.md's section on shot lists says.

fn plain_has(one: Take, text: [u8]) -> Bool {
  one.sequences.filter(sequence => names.is_picture(sequence.after)).any(sequence => {
    // The only character outside ASCII that's drawn is a letter.
    path = concat([" ", sequence.before, "#", sequence.after, " "])
    List.filled_by(path.size - 2, at => at + 1).any(at => {
      path[at..].starts_with(text) and [path[at - 1], path[at + text.size]].all(byte => {
        byte < 0x80 and not byte.is_letter() and not byte.is_digit()
      })
    })
  })
}

fn plain_fits(line: Line, one: Take, all: [Take]) -> Bool {
  plain_has(one, line.name)
    and (pose_count(one) > 1
      or not all.any(other => pose_count(other) > 1 and plain_has(other, line.name)))
}

table Files | endings: Str {
  plate     | "1.jpg"
  longer    | "1.jpg 2.jpg"
  sidecar   | "1.cr2 2.jpg.xmp"
}

test "the lines fit the takes that a plain version's do" (
  drawn: List<(List<Piece<12>>, Files)>,
  written: List<(List<Piece<12>>, List<Piece<12>>)>,
) {
  pieces = ["a", "a", "_", "_", "_", "sh1", "X2", "é", "/", "#", ".", "jpg"]
  all = takes_in(drawn.flat_map(((stem, files)) => {
    start = spelled(pieces, stem.first_items(5))
    files.endings.words().map(ending => "{start}000{ending}".into_bytes())
  }))

  text = List.filled_by(written.size, at => {
    (name, pass) = written[at]
    own_name = if name.is_empty() { "a" } else { spelled(pieces, name.first_items(1 + at % 3)) }
    "{own_name} {at} {spelled(pieces, pass.first_items(2))} cr2"
  })

  lines = shot_list.parse(text.join("\n"))
  found = of(all, lines)
  expect found.fits.size == all.size
  for index, one in all {
    fit = found.fits[index]
    expect fit.one == one
    line = lines.last_where(line => plain_fits(line, one, all)) else {
      expect fit.wanted is none
      continue
    }

    wanted = fit.wanted else panic("the take should be listed")
    expect wanted.frames == line.frames
    expect wanted.absent_passes.map(pass => copy pass)
      == line.passes.filter(pass => not plain_has(one, pass))
  }

  expect found.unfit.map(line => line.number)
    == lines.filter(line => not all.any(one => plain_fits(line, one, all))).map(line => line.number)
}
