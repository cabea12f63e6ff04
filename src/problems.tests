import ./fitting
import ./shot_list
import ./samples {
  Burst, Listed, NamedPass, OddPictures, Padding, PassNaming, names_in, names_of, odd_names,
  photos_of, sequence_on, takes_in,
}

data Problem { kind: Kind, files: Sequence }

fn printed(listed: [List<u8>], shots: Str = "") -> List<u8> {
  (all, lines) = (takes_in(listed), shot_list.parse(shots))
  var out = List<u8>()
  for fit in fitting.of(all, lines).fits { write(edit out, fit.one, fit.wanted) }
  out
}

// Reads the problems back from what's printed.
fn problems_in(listed: [List<u8>], shots: Str = "") -> List<Problem> {
  printed(listed, shots).lines().map(line => {
    (label, some(ranges)) = line.cut_bytes(": ") else panic("a line has a label")
    kind = Kind.all.first_where(kind => kind.label.bytes == label) else panic("it's a known one")
    Problem { kind, files: sequence_on(ranges) }
  })
}

fn checked(listed: Str, shots: Str = "") -> Text {
  printed(names_in(listed), shots).into_text_lossy()
}

expect checked("a8.jpg a9.jpg a10.jpg b0999.png b1000.png c1001.exr") == ""
expect checked("a01.jpg a04.jpg a06.jpg") == "missing: a[02-03,05].jpg\n"
expect checked("a0.jpg a999999999999999999.jpg") == "missing: a[1-999999999999999998].jpg\n"

expect checked("X1_1.jpg X1_2.jpg X1_4.jpg X2_2.jpg")
  == "missing: X*_[3].jpg\nincomplete: X2_[1,4].jpg\n"

expect checked("a1.cr2 a1.jpg a2.jpg a2.xmp a9.xmp") == "incomplete: a[2].cr2\n"
expect checked("a01.jpg a02.jpg a3.jpg a03.jpg a04.jpg") == "mixed padding: a[3].jpg\n"
expect checked("X1_09.jpg X1_10.jpg X2_9.jpg X2_10.jpg") == "mixed padding: X2_[9].jpg\n"
expect checked("sh01_1.jpg sh01_2.jpg sh1_3.jpg") == "mixed padding: sh1_[3].jpg\n"

expect checked("Noël_01.jpg Noël_03.jpg") == "missing: Noël_[02].jpg\n"
expect checked("fée_010_1.jpg fée_010_2.jpg fée_010_3.jpg fée_020_1.jpg fée_020_2.jpg") == ""

expect checked("a1.jpg a3.jpg a5.jpg", "a 1-6x2") == ""
expect checked("a1.jpg a2.xmp a3.xmp", "a 1-2") == "missing: a[2].*\n"

expect checked("a10.jpg a999999999999999999.jpg", "a 0-9999999")
  == "missing: a[00-09,11-9999999].jpg\nextra: a[999999999999999999].jpg\n"

expect checked("[a]1.jpg", `a 1 \ a b \`)
  == `no pass: \\ in \[a\]#.jpg` + "\n" + `no pass: b in \[a\]#.jpg` + "\n"

type Pass = Int where 1 <= it <= 3
type Number = Int where 0 <= it <= 14
data Photo { pass: Pass, frame: Number, padding: Padding }

fn Photo.name(self) -> List<u8> { "X{@pass}_{@frame.zero_pad(@padding)}.jpg".into_bytes() }

// Returns the text before the frame, and the frame, of each file that's reported as `kind`.
fn reported(found: [Problem], kind: Kind) -> Set<(Text, Int)> {
  var files = Set<(Text, Int)>()
  for problem in found.filter(problem => problem.kind == kind) {
    for run in problem.files.runs {
      for frame in run.first..=run.last { files.add((problem.files.before.utf8_lossy(), frame)) }
    }
  }

  files
}

test "just the absent files are reported, and padding if no one width fits" (photos: List<Photo>) {
  var missing = Set<(Text, Int)>(), incomplete = Set<(Text, Int)>()
  for frame in 0..=14 {
    present = photos.filter(photo => photo.frame == frame)
    is_inside =
      photos.any(photo => photo.frame < frame) and photos.any(photo => photo.frame > frame)
    if present.is_empty() and is_inside { missing.add(("X*_", frame)) }
    for other in photos {
      if not present.is_empty() and present.all(photo => photo.pass != other.pass) {
        incomplete.add(("X{other.pass}_", frame))
      }
    }
  }

  is_even = [1, 2, 3].any(width => {
    photos.all(photo => photo.frame.zero_pad(photo.padding) == photo.frame.zero_pad(width))
  })

  found = problems_in(photos.map(photo => photo.name()))
  expect reported(found, :missing) == missing
  expect reported(found, :incomplete) == incomplete
  expect reported(found, :padding).is_empty() == is_even
}

type Count = Int where 1 <= it <= 15

test "a listed take lacks just the listed frames that no photo has, and its other problems stay" (
  photos: List<Photo>,
  listed: Listed,
  count: Count,
) {
  (text, frames) = listed.cut_to(count)
  files = (photos + [Photo { pass: 1, frame: 7, padding: 2 }]).map(photo => photo.name())
  before: Text = "X*_"
  due = Set.of(frames.map(frame => (before, frame)))
  present = Set.of(photos.map(photo => (before, Int(photo.frame))) + [(before, 7)])
  found = problems_in(files, "jpg {text}")
  expect reported(found, :missing) == due.difference(present)
  expect reported(found, :extra) == present.difference(due)
  expect found.filter(problem => problem.kind is :incomplete | :padding)
    == problems_in(files).filter(problem => problem.kind is not :missing)
}

test "a named pass is incomplete just where it lacks a pose of its take" (
  passes: List<NamedPass>,
  naming: PassNaming,
) {
  photos = photos_of(passes, naming)
  listed = photos.map(photo => photo.name_at(photo.frame))
  var wanted = Set<List<u8>>(), incomplete = Set<List<u8>>()
  for photo in photos {
    for other in photos {
      if other.take_number == photo.take_number { wanted.add(photo.name_at(other.frame)) }
    }
  }

  for problem in problems_in(listed).filter(problem => problem.kind == :incomplete) {
    problem.files.each_name(name => { incomplete.add(name) })
  }

  expect incomplete == wanted.difference(Set.of(listed))
}

// Whether the name is in the sequence's ranges. They may be too long to expand.
fn covers(files: Sequence, name: [u8]) -> Bool {
  digits = name.strip_prefix(files.before)?.strip_suffix(files.after) else return false
  frame = digits.parse_digits(10) else return false
  files.runs.any(
    run => run.first <= frame <= run.last and frame.zero_pad(run.width).bytes == digits
  )
}

test "no listed file is called absent, however odd the names" (drawn: List<OddPictures>) {
  listed = odd_names(drawn)
  for problem in problems_in(listed) {
    // A * in a missing line stands for the take's passes, so that line doesn't spell a name.
    is_outline = concat([problem.files.before, problem.files.after]).has('*')
    if problem.kind is :missing and is_outline { continue }
    expect listed.any(name => covers(problem.files, name)) == (problem.kind == :padding)
  }
}

test "a missing line is about the take's pictures, though its * may fit another file" {
  expect checked("a1.jpg a3.jpg a2.xmp") == "missing: a[2].*\n"
  expect checked("sh_0.0.jpg sh_0.1.jpg sh_0*2*.jpg sh_0_0_.jpg sh_0_3_.jpg")
    .starts_with("missing: sh_0*[2]*.jpg\n")
}

// The plain version takes a frame at a time.

fn plain_frames(sequences: [Sequence]) -> List<Int> {
  var frames = Set<Int>()
  for run in sequences.flat_map(sequence => sequence.runs) {
    for frame in run.first..=run.last { frames.add(frame) }
  }

  frames.keys().sorted()
}

fn plain_runs(frames: [Int], width: Width) -> List<Run> {
  var found = List<Run>()
  for frame in frames {
    if edit found.last() is some(run) and run.last + 1 == frame {
      run.last = frame
    } else {
      found.push(Run { first: frame, last: frame, width })
    }
  }

  found
}

fn plain_misfits(run: Run, width: Width) -> List<Int> {
  List
    .filled_by(run.size(), step => run.first + step)
    .filter(frame => frame.zero_pad(run.width) != frame.zero_pad(width))
}

fn plain_problems(one: Take, listed: List<Int>?) -> List<Problem> {
  pictures = one.sequences.filter(sequence => names.is_picture(sequence.after))
  all = pictures.flat_map(sequence => sequence.runs)
  width = all
      .map(run => run.width)
      .min_by(width => (all.sum(run => plain_misfits(run, width).size), -width))
    else 1
  poses = plain_frames(pictures)
  due = listed else List.filled_by(poses[poses.size - 1] - poses[0] + 1, step => poses[0] + step)
  gaps = due.filter(frame => not poses.has(frame))
  missing = Sequence { before: one.before, after: one.after, runs: plain_runs(gaps, width) }
  extra = Sequence { ..missing, runs: plain_runs(poses.filter(frame => not due.has(frame)), width) }
  var found: List<Problem> = [
    Problem { kind: :missing, files: missing },
    Problem { kind: :extra, files: extra },
  ]

  passes = pictures.group_by(pass => {
    (names.without_padding(pass.before), names.without_padding(pass.after))
  })

  for _, spellings in passes {
    usual = spellings.max_by(spelling => spelling.file_count()) else panic("groups have items")
    present = plain_frames(spellings)
    absent = plain_runs(poses.filter(frame => not present.has(frame)), width)
    found.push(Problem { kind: :incomplete, files: Sequence { ..usual, runs: absent } })
    for spelling in spellings {
      misfits = spelling.runs.flat_map(run => plain_runs(plain_misfits(run, width), run.width))
      odd = if spelling == usual { misfits } else { spelling.runs }
      found.push(Problem { kind: :padding, files: Sequence { ..spelling, runs: odd } })
    }
  }

  found.filter(problem => not problem.files.runs.is_empty())
}

test "the problems match a plain version's" (
  bursts: List<Burst>,
  photos: List<(Photo, Padding)>,
  line: (Listed, Count),
) {
  respelled = photos.map(((photo, padding)) => concat(["sh{0.zero_pad(padding)}_", photo.name()]))
  listed = names_of(bursts) + respelled
  all = takes_in(listed)
  expect printed(listed) == plain_text(all.flat_map(one => plain_problems(one, none)))

  (text, frames) = line.0.cut_to(line.1)
  wanted = shot_list.Frames.parse(text)
  for one in all {
    var out = List<u8>()
    write(edit out, one, Wanted { frames: wanted, absent_passes: [] })
    expect out == plain_text(plain_problems(one, frames))
  }
}

fn plain_text(found: [Problem]) -> List<u8> {
  var expected = List<u8>()
  for problem in found {
    expected.extend("{problem.kind.label}: ")
    notation.write_ranges(
      edit expected,
      problem.files.before,
      problem.files.runs,
      problem.files.after,
    )
    expected.push('\n')
  }

  expected
}
