# Notes

## Rules that must always hold
1. Expanding the printed ranges gives back exactly my names, leading zeros included.
2. The names are grouped just as a plain version would group them, in whatever order I list them.
3. check reports every missing frame, incomplete pose and mixed padding, and every listed frame,
   pass and take that I lack. It calls nothing that I have missing, and in a listed take, only a
   listed frame can be. `no pass` speaks of each take as it's found, so another take may have that
   pass.
4. Renumbering keeps the poses in their order, and all exposures of one pose together, whether a
   number or README.md's rule for named passes tells them apart. Passes whose names differ only in
   the pass's name are never split over which number is the exposure.
5. Renumbering never overwrites a name that's still in use, even while the script puts files back.
6. A script that's interrupted, or whose move fails, leaves every pose whole, wherever its messages
   go, unless it names a file that it couldn't put back, or another program has taken one of the
   pose's old names.
7. With a shot list, a take ends up on exactly its listed frames, or isn't touched.

## Other rules

### Listings and ranges
- A listing is a set of files, so expand restores neither its order nor its repeats.
- Only a line feed ends a name, and empty lines are skipped. Any other byte, even a carriage return,
  is part of the name.
- A range with a step ends before a number that's padded in another way, so `1,3,05,7` stays as it
  is.
- expand refuses `A-BxS` if B isn't one of its frames, or if S is below 2 or has a leading zero. So
  it's stricter than a shot list. It reads a range of fewer than four frames, such as `1-5x2`.

### Numbers and words
- A span of more than 18 digits is text. A minus sign is text too, so there are no negative frames.
- Only a whole word marks a number. Accented Latin letters, and bytes that aren't UTF-8, are part of
  a word, so Noël_01 has no exposure. Other scripts aren't, so 狐sh010 has a shot.
- For an episode, sh marks a shot even straight after a digit, so e01sh010 has one.
- In choosing the frame, each spelling counts as a value, so 0001 and 00001 are two.
- If `--exposure` picks the number that looked like the frame, the next best is the frame. Names
  with no other number are left out, since `--exposure` never turns the number of a shot, a take, a
  version or an episode into a frame.
- check and renumber leave out names such as light1.jpg, whose frame would be a small exposure
  number. It's a frame after all if it's set apart and has ten values, as in light_01 to light_10,
  or with `--frame`, `--exposure`, or a `--pass` for its word.
- The summary counts every name that's left out, whether for its number or for want of a picture.

### Extensions and passes
- An extension is a last part of letters and digits with at least one letter. In a sidecar such as
  a.cr2.xmp, both parts are the extension, unless the first is a `--pass` and the file is a picture.
- With `--pass raw`, a.raw, a.raw.exr and a.raw.xmp are in one take. a.raw.xmp also goes with a.jpg,
  or if there's no such picture, with the other passes, such as a.graded.exr.
- A `--pass` counts as listed if it's a word of any name, even of a folder, an extension or a file
  that's left out. With an empty listing, every `--pass` is refused.
- In the name of a pass, any byte outside ASCII is a letter. The words that tell takes apart are
  compared in their exact case, so T01 isn't t01.
- A heading or a missing line has `*` for a number that's the exposure in any pass of the take.

### check and renumber
- Each kind of picture in a take, such as .cr2 and .jpg, is checked as a pass. Other files in the
  take aren't checked, but they move with their pose. One with no picture is a pose of its own, also
  when asking whether the take has just one.
- A take's usual padding is the one that fits the most files, and the widest on a tie. Missing and
  extra frames are printed with it. If one pass pads its other numbers in two ways, as in sh10 and
  sh010, the rarer is mixed padding too.
- Without `--width`, a take keeps its widest padding, or grows to fit its last frame. A number that
  begins a range counts as padded to its own length, so a8, a9 and a11 become a01 to a03.
- A take with one pose isn't renumbered unless it's listed, since its number may be a year or a
  size.
- A take is refused, and left as it is, if two of its names differ only in the frame's padding. With
  a shot list, only a listed take can be refused, though the summary counts every take.
- A script moves the poses that go up first, from the top down, and then the rest from the bottom
  up.

### Shot lists
- What can't touch a shot list's name or pass is a letter or a digit of any script, an accent, or a
  byte that isn't UTF-8. So 狐sh010 hasn't `sh010`, and fox–sh010 has. That holds even if the name
  begins or ends with a sign, so sh010/key hasn't `sh010/`.
- A byte order mark at the start of a shot list is skipped. A `#` after the first field is a pass,
  and not a comment.
- A line that a later one overrides still fits its takes, so it isn't reported as `no take`.
