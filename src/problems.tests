import ./samples { NamedPass, PassNaming, inventory_of, names_in, photos_of }

fn problems_in(listed: [List<u8>]) -> List<Problem> {
  takes.of(inventory_of(listed), takes.Hints {}).takes.flat_map(one => of(one))
}

fn checked(listed: Str) -> Text {
  problems_in(names_in(listed)).flat_map(problem => problem.line()).into_text_lossy()
}

expect checked("a8.jpg a9.jpg a10.jpg b0999.png b1000.png c1001.exr") == ""
expect checked("a01.jpg a04.jpg a06.jpg") == "missing: a[02-03,05].jpg\n"
expect checked("a0.jpg a999999999999999999.jpg") == "missing: a[1-999999999999999998].jpg\n"

expect checked("X1_1.jpg X1_2.jpg X1_4.jpg X2_2.jpg")
  == "missing: X*_[3].jpg\nincomplete: X2_[1,4].jpg\n"

expect checked("a1.cr2 a1.jpg a2.jpg a2.xmp a9.xmp") == "incomplete: a[2].cr2\n"
expect checked("a01.jpg a02.jpg a3.jpg a03.jpg a04.jpg") == "mixed padding: a[3].jpg\n"
expect checked("X1_09.jpg X1_10.jpg X2_9.jpg X2_10.jpg") == "mixed padding: X2_[9].jpg\n"
expect checked("sh01_1.jpg sh01_2.jpg sh1_3.jpg") == "mixed padding: sh1_[3].jpg\n"

type Pass = Int where 1 <= it <= 3
type Number = Int where 0 <= it <= 14
type Padding = Int where 1 <= it <= 3
data Photo { pass: Pass, frame: Number, padding: Padding }

fn Photo.name(self) -> List<u8> { "X{@pass}_{@frame.zero_pad(@padding)}.jpg".into_bytes() }

// Returns the text before the frame, and the frame, of each file that's reported as `kind`.
fn reported(found: [Problem], kind: Kind) -> Set<(Text, Int)> {
  var files = Set<(Text, Int)>()
  for problem in found.filter(problem => problem.kind == kind) {
    for run in problem.files.runs {
      for frame in run.first..=run.last { files.add((problem.files.before.utf8_lossy(), frame)) }
    }
  }

  files
}

test "just the absent files are reported, and padding if no one width fits" (photos: List<Photo>) {
  var missing = Set<(Text, Int)>(), incomplete = Set<(Text, Int)>()
  for frame in 0..=14 {
    present = photos.filter(photo => photo.frame == frame)
    is_inside =
      photos.any(photo => photo.frame < frame) and photos.any(photo => photo.frame > frame)
    if present.is_empty() and is_inside { missing.add(("X*_", frame)) }
    for other in photos {
      if not present.is_empty() and present.all(photo => photo.pass != other.pass) {
        incomplete.add(("X{other.pass}_", frame))
      }
    }
  }

  is_even = [1, 2, 3].any(width => {
    photos.all(photo => photo.frame.zero_pad(photo.padding) == photo.frame.zero_pad(width))
  })

  found = problems_in(photos.map(photo => photo.name()))
  expect reported(found, :missing) == missing
  expect reported(found, :incomplete) == incomplete
  expect reported(found, :padding).is_empty() == is_even
}

test "a named pass is incomplete just where it lacks a pose of its take" (
  passes: List<NamedPass>,
  naming: PassNaming,
) {
  photos = photos_of(passes, naming)
  listed = photos.map(photo => photo.name_at(photo.frame))
  var wanted = Set<List<u8>>(), incomplete = Set<List<u8>>()
  for photo in photos {
    for other in photos {
      if other.take_number == photo.take_number { wanted.add(photo.name_at(other.frame)) }
    }
  }

  for problem in problems_in(listed).filter(problem => problem.kind == :incomplete) {
    problem.files.each_name(name => { incomplete.add(name) })
  }

  expect incomplete == wanted.difference(Set.of(listed))
}
