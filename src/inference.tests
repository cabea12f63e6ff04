import ./samples { grid, listing_of, one_to, padded }

// Returns which number is the frame in the first of the names.
fn frame_in(listed: Str, chosen: Position? = none) -> Size? {
  all = listed.words().list()
  var census = Census.new(names.cut_extension(all[0]).0, chosen)
  for name in all {
    if not census.is_settled() { census.add_name(name) }
  }

  census.frame()
}

// The same, where A and B each count from 1 to their limit.
fn frame_in_grid(pattern: Str, last_a: Size, last_b: Size) -> Size? {
  listed = grid(pattern, padded(one_to(last_a), 1), padded(one_to(last_b), 1))
  frame_in(listing_of(listed).into_text_lossy())
}

test "the number that varies most is the frame, and the last one wins a tie" {
  expect frame_in("1_5.jpg 2_5.jpg") == 0
  expect frame_in("1_5.jpg 1_6.jpg") == 1
  expect frame_in("1_5.jpg") == 1
  expect frame_in_grid("A_B.jpg", 30, 9) == 0
}

test "many shots don't outweigh their frames" {
  expect frame_in_grid("A_B.jpg", 40, 10) == 1
  expect frame_in_grid("shA_B.jpg", 40, 2) == 1
}

test "a word can rule a number out, unless there's no other" {
  expect frame_in("1_X1.jpg 1_X2.jpg") == 0
  expect frame_in("1_light_1.jpg 1_light_2.jpg") == 0
  expect frame_in_grid("A_light_B.jpg", 1, 10) == 1
  expect frame_in("shot1.jpg shot2.jpg") == 0
}

test "a folder or an extension never holds the frame" {
  expect frame_in("1/7.cr2 2/7.cr3") == 1
  expect frame_in("1/a.mp4 2/a.mp4") is none
}

test "a raw file follows its previews" { expect frame_in("1_5.cr2 1_5.jpg 2_5.jpg") == 0 }

test "the user can choose" {
  expect frame_in("1/2_3.cr2 1/2_4.cr2", 2) == 1
  expect frame_in("1/2_3.cr2", 3) is none
}

test "a number that's ruled out doesn't settle the others" {
  expect frame_in_grid("A_1_shB.jpg", 2, 10) == 0
}

test "a sequence has as many values as frames, whether or not it has gaps" {
  (count, step) = (each(9, 10), each(1, 2))
  var collector = runs.Collector.new(), census = Census.new("0_0", none)
  for at in 0..count { collector.add(at * step, at * step, 2) }
  frames = collector.finish()
  for shot in 0..10 {
    census.add_sequence(Sequence { before: "{shot}_".into_bytes(), after: [], runs: frames })
  }

  expect census.frame() == if count == 10 { 1 } else { 0 }
}
