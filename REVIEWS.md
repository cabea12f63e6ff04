# Reviews

## 2027-01-08, after ranges with a step (12a7dd6)
I found two bugs, both in `--pass`, and none in ranges with a step. Names are in bash's brace
notation, so `printf '%s\n' NAMES` makes each listing.

### What I tried
- 4,000 random listings, with steps, mixed padding, numbers of up to 19 digits, long names and odd
  bytes. The names came back, the listing's order and repeats didn't matter, the steps matched a
  version of my own, and no script overwrote a name on a model disk.
- 2.2 million names, sorted and shuffled, from a file and a pipe, on one core and four. All gave the
  same output. With 6 million scattered frames in one sequence, each command took under 2 s.
- Bad steps for expand, a full disk, a folder or a closed input, a shot list from a pipe, and ranges
  piped into itself.
- Some 40 ways of naming a studio's files, running the script on real files for a dozen of them.

### Bugs
In both, one pass has lost frame 2. check should call that pass incomplete, in one take, and
renumber should move nothing. SPEC.md says that renumbering keeps a pose's exposures together, and
README.md that a `--pass` counts wherever it is in a name. The names differ only in the words given
to `--pass`, and the same number is taken for the frame, so none of README.md's exceptions applies.

**1. A pass named light or L is split from its poses if another number follows its name.**

    sh010_light_4k_{0001..0012}.jpg  sh010_matte_4k_{0001,{0003..0012}}.jpg

With `--pass light --pass matte`, check counts two takes and prints
`missing: sh010_*_4k_[0002].jpg`, though light has that frame. renumber moves matte's 3 to 12 onto 2
to 11, leaves light alone, and exits with 0. So ten mattes end up under the wrong pose, with no
warning, below a heading that looks right: `sh010_*_4k_#.jpg`.

The poses also split with `--frame 1`, and with no options. They stay whole with key in place of
light, or with `--exposure 0` beside the two `--pass`. The same split happens with a stereo pair,
`sh010_{L,R}_1920x1080_0001.jpg`.

**2. `--pass raw` or `--pass hdr` is accepted but ignored for a word just before the extension.**

    sh010.{0001..0012}.raw.exr  sh010.{0001,{0003..0012}}.graded.exr

With `--pass raw --pass graded`, check counts two takes and prints `missing: sh010.[0002].*.exr`,
though raw has that frame. renumber moves graded's 3 to 12 onto 2 to 11, leaves raw alone, and exits
with 0, below the heading `sh010.#.*.exr`. Adding `--frame 1 --exposure 0` doesn't help.

The poses stay whole with flat in place of raw, or with no `--pass`. The same split happens with
`fox.0001.{hdr,sdr}.exr`, which can't do without `--pass`.

### Gaps for the owner to decide
These follow from rules in README.md or NOTES.md, but could hurt. I saw each, worst first.

1. **Two lines of a shot list can fit one take, and the first is dropped without a word.** In
   `E0{1,2}_sh010_X1_{0001..0006}.jpg`, the episode is taken for an exposure. With the lines
   `E01_sh010 1-6` and `E02_sh010 1-12x2`, renumber puts E01 on twos too, and exits with 0. With
   `1-8` and `1-6`, check passes though E01 lacks two frames. Should it say so when lines fit
   different files of one take?
2. **`--pass` can split poses that stay whole without it.** It does for `sh010_key_{1,2}_0001`
   beside `sh010_fill_1_0001`, and for `sh010_0001` beside `sh010_matte_0001`, where the first pass
   has no word to give.
3. **Another number can be taken for an unmarked exposure.** `sh010_1_000{1,3,4}_4k.jpg` and
   `sh010_2_000{1..4}_4k.jpg` are one take. List one file of another shot, `sh020_1_0001_2k.jpg`,
   and pass 1 closes its gap alone. An `s01e02_` in front of `sh010_{1,2}_0001` splits them too.
4. **A short pass named light stays behind, even with `--pass`, if takes outnumber its poses.**
   In `sh010_t0{1..5}_{light,matte}_000{1,3,4}.jpg`, only matte moves. The one sign is the summary's
   count of names left out.
5. **`--frame 1`, which README.md advises for some takes, applies to the whole listing.** It renames
   `boards/sh0{1,2,3}0.jpg` to sh001 to sh003.
6. **A byte order mark in a listing becomes part of the first name,** though a shot list's is
   skipped. With `sh010_X{1,2}_{1001..1003}.jpg`, check says that X1 lacks 1001, and renumber moves
   that pose without it.
7. **check exits with 0 if it can't make out any name,** as with UTF-16, `find -print0` or the
   output of ranges. The summary does say `in 0 takes`.
8. **A script that's cut short at the end of a line moves half a pose,** and exits with 0. renumber
   itself exits with 2 if the disk fills.
9. **Some sidecars stay behind,** and then belong to another pose or to none: `0003.jpg.out.pp3`,
   `0003.cr2.xmp.bak`, `0003.cr2_original` and `0003_01.cr2.xmp`. The summary counts them.

The owner has already settled these limits, and they still do what README.md says:
- X1 and matte are renumbered separately. With a line each, one moves even if the other is refused.
- A pass with one pose left stays behind, and so do sidecars in a folder of their own.
- A spare pose hides a lost one from renumber.
- A held frame that's a link ends up showing another pose.
- Years and times are taken for frames. check's output and memory then grow as the square: 10,000
  names such as `cap_00001_1700000042.jpg` gave 1.1 GB of each.
