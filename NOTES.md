# Notes

## Open questions
1. Should a pass follow another's choice of frame? In `sh010_{0001..0024}_{light,matte}_{01..12}`,
   light's frame is the long number, but matte's is the short one, since matte marks nothing. So
   renumber closes a gap in light alone, unless it's given `--frame 2`.
2. Should a pass's name be allowed to follow an episode? Since e counts just as ep does, it isn't.
   So `e01sh010_{key,fill}_0001` and `E01/{key,fill}/sh010_0001` need `--pass`.
3. Should `sh010_X1_light_4k_0001` join `sh010_X2_matte_4k_0001`? The 4 is only an exposure after
   light, and no two of their names have all the same numbers, so they need `--exposure 3`.

## Rules that must always hold
1. Expanding the printed ranges gives back exactly my names, leading zeros included.
2. The names are grouped just as a plain version would group them, in whatever order I list them.
3. Every missing frame, incomplete pose and mixed padding is reported, and no file that I have is
   called missing. In a listed take, only a listed frame can be missing.
4. Renumbering keeps all exposures of one pose together, whether a number or README.md's rule for
   named passes tells them apart, and keeps the poses in their order.
5. Renumbering never overwrites a name that's still in use.
6. A script that's interrupted, or whose move fails, leaves every pose whole, wherever its messages
   go, unless it names a file that it couldn't put back, or another program has taken one of the
   pose's old names.
7. The script overwrites nothing, even while it puts files back.
8. With a shot list, a take ends up on exactly its listed frames, or isn't touched.
9. check reports every listed frame, pass and take that I lack, and none that I have. `no pass`
   speaks of each take as it's found, so another take may have that pass.
10. Passes whose names differ only in the pass's name are never split over which number is the
    exposure.

## Other rules
- A listing is a set of files, so expand restores neither its order nor its repeats.
- Only a line feed ends a name, and empty lines are skipped. Any other byte, even a carriage return,
  is part of the name. A sidecar's carriage return, as after a.cr2.xmp, causes no refusal.
- A range with a step is padded as its first number is, like any other. So it ends before a number
  that's padded in another way, and `1,3,05,7` stays as it is.
- expand refuses `A-BxS` if B isn't one of its frames, or if S is below 2 or has a leading zero. So
  it's stricter than a shot list. It reads a range of fewer than four frames, such as `1-5x2`.
- A span of more than 18 digits is text. A minus sign is text too, so there are no negative frames.
- An extension is a last part of letters and digits with at least one letter. In a sidecar such as
  a.cr2.xmp, both parts are the extension, unless the first is a `--pass` and the file is a picture.
- With `--pass raw`, a.raw, a.raw.exr and a.raw.xmp are in one take. a.raw.xmp also goes with a.jpg,
  or if there's no such picture, with the other passes, such as a.graded.exr.
- check and renumber leave out a take with no picture in it, so that folders and documents aren't
  renamed. They also leave out names such as light1.jpg, whose frame would be a small exposure
  number. The summary counts both.
- Such a number is a frame after all if it's set apart and has ten values, as in light_01 to
  light_10, or with `--frame`, `--exposure`, or a `--pass` for its word.
- In choosing the frame, each spelling counts as a value, so 0001 and 00001 are two.
- `--exposure` doesn't turn the number of a shot, a take, a version or an episode into a frame.
- If `--exposure` picks the number that looked like the frame, the next best is the frame, but never
  a shot's or a take's. Names with no other number are left out.
- For an episode, sh marks a shot even straight after a digit, so e01sh010 has one.
- Each kind of picture in a take, such as .cr2 and .jpg, is checked as a pass. Other files in the
  take aren't checked, but they move with their pose, and one with no picture keeps a pose of its
  own.
- Unless a take is listed, frames before its first or after its last aren't missing, and nor is a
  pass with no files.
- A take's usual padding is the one that fits the most files, and the widest on a tie. If one pass
  pads its other numbers in two ways, as in sh10 and sh010, the rarer is mixed padding too.
- Renumbering changes only the frame's digits. Without `--width`, a take keeps its widest padding,
  or grows to fit its last frame. A number that begins a range counts as padded to its own length,
  so a8, a9 and a11 become a01 to a03.
- A take with one pose isn't renumbered unless it's listed, since its number may be a year or a
  size.
- A take is refused, and left as it is, if two of its names differ only in the frame's padding.
- A take's poses include those that only a sidecar has, also when asking whether it has just one.
- Only a whole word marks a number. Accented Latin letters, and bytes that aren't UTF-8, are part of
  a word, so Noël_01 has no exposure. Other scripts aren't, so 狐sh010 has a shot.
- In the name of a pass, any byte outside ASCII is a letter. The words that tell takes apart are
  compared in their exact case, so T01 isn't t01.
- A heading or a missing line has `*` for a number that's the exposure in any pass of the take.
- A `--pass` counts as listed if it's a word of any name, even of a folder, an extension or a file
  that's left out. With an empty listing, every `--pass` is refused.
- What can't touch a shot list's name or pass is a letter or a digit of any script, an accent, or a
  byte that isn't UTF-8. So 狐sh010 hasn't `sh010`, and fox–sh010 has. That holds even if the name
  begins or ends with a sign, so sh010/key hasn't `sh010/`.
- A byte order mark at the start of a shot list is skipped. A `#` after the first field is a pass,
  and not a comment.
- A line that a later one overrides still fits its takes, so it isn't reported as `no take`.
- A listed take's missing and extra frames have its usual padding.
- With a shot list, the summary still counts every take, and only a listed take can be refused.
- A script moves the poses that go up first, from the top down, and then the rest from the bottom
  up.
