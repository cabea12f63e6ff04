# Reviews

## 2027-01-08, after ranges with a step (12a7dd6)
I found two bugs, both in `--pass`, and none in ranges with a step. Names are in bash's brace
notation, so `printf '%s\n' NAMES` makes each listing.

### What I tried
- 4,000 random listings, with steps, mixed padding, numbers of up to 19 digits, long names and odd
  bytes. The names came back, the listing's order and repeats didn't matter, the steps matched a
  version of my own, and no script overwrote a name on a model disk.
- 2.2 million names, sorted and shuffled, from a file and a pipe, on one core and four. All gave the
  same output. With 6 million scattered frames in one sequence, each command took under 2 s.
- Bad steps for expand, a full disk, a folder or a closed input, a shot list from a pipe, and ranges
  piped into itself.
- Some 40 ways of naming a studio's files, running the script on real files for a dozen of them.

### Bugs
In both, one pass has lost frame 2. check should call that pass incomplete, in one take, and
renumber should move nothing. SPEC.md says that renumbering keeps a pose's exposures together, and
README.md that a `--pass` counts wherever it is in a name. The names differ only in the words given
to `--pass`, and the same number is taken for the frame, so none of README.md's exceptions applies.

**1. A pass named light or L is split from its poses if another number follows its name.**

    sh010_light_4k_{0001..0012}.jpg  sh010_matte_4k_{0001,{0003..0012}}.jpg

With `--pass light --pass matte`, check counts two takes and prints
`missing: sh010_*_4k_[0002].jpg`, though light has that frame. renumber moves matte's 3 to 12 onto 2
to 11, leaves light alone, and exits with 0. So ten mattes end up under the wrong pose, with no
warning, below a heading that looks right: `sh010_*_4k_#.jpg`.

The poses also split with `--frame 1`, and with no options. They stay whole with key in place of
light, or with `--exposure 0` beside the two `--pass`. The same split happens with a stereo pair,
`sh010_{L,R}_1920x1080_0001.jpg`.

**2. `--pass raw` or `--pass hdr` is accepted but ignored for a word just before the extension.**

    sh010.{0001..0012}.raw.exr  sh010.{0001,{0003..0012}}.graded.exr

With `--pass raw --pass graded`, check counts two takes and prints `missing: sh010.[0002].*.exr`,
though raw has that frame. renumber moves graded's 3 to 12 onto 2 to 11, leaves raw alone, and exits
with 0, below the heading `sh010.#.*.exr`. Adding `--frame 1 --exposure 0` doesn't help.

The poses stay whole with flat in place of raw, or with no `--pass`. The same split happens with
`fox.0001.{hdr,sdr}.exr`, which can't do without `--pass`.

### Gaps for the owner to decide
These follow from rules in README.md or NOTES.md, but could hurt. I saw each, worst first.

1. **Two lines of a shot list can fit one take, and the first is dropped without a word.** In
   `E0{1,2}_sh010_X1_{0001..0006}.jpg`, the episode is taken for an exposure. With the lines
   `E01_sh010 1-6` and `E02_sh010 1-12x2`, renumber puts E01 on twos too, and exits with 0. With
   `1-8` and `1-6`, check passes though E01 lacks two frames. Should it say so when lines fit
   different files of one take?
2. **`--pass` can split poses that stay whole without it.** It does for `sh010_key_{1,2}_0001`
   beside `sh010_fill_1_0001`, and for `sh010_0001` beside `sh010_matte_0001`, where the first pass
   has no word to give.
3. **Another number can be taken for an unmarked exposure.** `sh010_1_000{1,3,4}_4k.jpg` and
   `sh010_2_000{1..4}_4k.jpg` are one take. List one file of another shot, `sh020_1_0001_2k.jpg`,
   and pass 1 closes its gap alone. An `s01e02_` in front of `sh010_{1,2}_0001` splits them too.
4. **A short pass named light stays behind, even with `--pass`, if takes outnumber its poses.**
   In `sh010_t0{1..5}_{light,matte}_000{1,3,4}.jpg`, only matte moves. The one sign is the summary's
   count of names left out.
5. **`--frame 1`, which README.md advises for some takes, applies to the whole listing.** It renames
   `boards/sh0{1,2,3}0.jpg` to sh001 to sh003.
6. **A byte order mark in a listing becomes part of the first name,** though a shot list's is
   skipped. With `sh010_X{1,2}_{1001..1003}.jpg`, check says that X1 lacks 1001, and renumber moves
   that pose without it.
7. **check exits with 0 if it can't make out any name,** as with UTF-16, `find -print0` or the
   output of ranges. The summary does say `in 0 takes`.
8. **A script that's cut short at the end of a line moves half a pose,** and exits with 0. renumber
   itself exits with 2 if the disk fills.
9. **Some sidecars stay behind,** and then belong to another pose or to none: `0003.jpg.out.pp3`,
   `0003.cr2.xmp.bak`, `0003.cr2_original` and `0003_01.cr2.xmp`. The summary counts them.

The owner has already settled these limits, and they still do what README.md says:
- X1 and matte are renumbered separately. With a line each, one moves even if the other is refused.
- A pass with one pose left stays behind, and so do sidecars in a folder of their own.
- A spare pose hides a lost one from renumber.
- A held frame that's a link ends up showing another pose.
- Years and times are taken for frames. check's output and memory then grow as the square: 10,000
  names such as `cap_00001_1700000042.jpg` gave 1.1 GB of each.

## 2027-01-08, a second look at the same code (2289ef1)
I found four more bugs, and each splits a pose with no warning. The two above are still open.

### What I tried
- Real signals at random moments of a running script, under dash and bash, with its output going to
  a file, a pipe or a terminal. With no pipe, HUP, INT and TERM split no pose. bash hung once under
  a burst of INTs, which I couldn't repeat.
- 3,000 random ways of naming two passes, alone and beside another shot, and some 30 by hand on real
  files, with copies of one shot inside another, shell syntax in names, and options at their limits.
- 2,000 random shot lists, with sidecars and `--width`. The missing and extra frames, the refusals
  and the new numbers all matched a version of my own.
- Six archives of 3 million names, with long paths, the frame first, time codes or unmarked numbers.
  Each came back from its ranges, gave the same output sorted or shuffled, and took under a second
  for ranges, check or renumber. A listing that's cut short while it's read is refused.

### Bugs
I saw each on real files. In 1 to 3, one pass has lost frame 2, so check should call that pass
incomplete, and renumber should move nothing. Instead, check calls frame 2 missing, and renumber
moves that pass's 3 to 12 onto 2 to 11, leaves the other pass alone, and exits with 0. SPEC.md and
rule 4 of NOTES.md say that a pose's exposures stay together.

**1. With no options, one file of another shot splits a take's named passes.**

    sh010/day1/beauty_{0001..0012}.jpg  sh010/day1/matte_{0001,{0003..0012}}.jpg
    sh020/day2/beauty_0001.jpg

check prints `missing: sh010/day1/matte_[0002].jpg`, and ten mattes move. By README.md's rule these
are one take, since they differ only in a word after sh010. Where an exposure is seen in just one of
two takes, README.md asks for a value that both have, and both have 1.

The poses stay whole without the sh020 file, or with day_1 and day_2. The same split happens with
`sh010_{beauty,matte}_4k_0001.jpg` beside `sh020_beauty_2k_0001.jpg`, and with r1 beside r2. Even
with no frame lost, the line `sh010 1-12 beauty matte` gets `no pass` for both passes.

**2. Another shot also splits passes that need `--pass`, though every pass is given.**

    day1/beauty/sh010_{0001..0012}.jpg  day1/matte/sh010_{0001,{0003..0012}}.jpg
    day2/beauty/sh020_0001.jpg

With `--pass beauty --pass matte`, check prints `missing: day1/*/sh010_[0002].jpg`, though beauty
has that frame. Ten mattes move, below a heading that looks right: `day1/*/sh010_#.jpg`. README.md
gives `--pass` as the cure for this layout, unless the numbers differ, and sh010's are all the same.

The poses stay whole without the sh020 file, or with `--exposure 0` as well. Unlike the first
review's bug 1 and gap 2, it takes no special word, and no difference in the take's own numbers.

**3. `--pass` misses a word whose capital isn't in ASCII.**

    owl_Éclairage_{0001..0012}.jpg  owl_Fond_{0001,{0003..0012}}.jpg
    fox_éclairage_{0001..0012}.jpg

With `--pass éclairage --pass fond`, check prints `missing: owl_*_[0002].jpg`, and ten of Fond's
files move, below the heading `owl_*_#.jpg`. README.md says that a `--pass` counts "in capitals or
not". The poses stay whole with eclairage and Eclairage, or with both spellings given.

**4. HUP or TERM can leave a pose half moved if the script is logged through tee.**

    sh010_X{1..3}_{0002..0061}.{cr2,jpg}

Run their script as `sh tidy.sh 2>&1 | tee log`, and close the terminal while it works. In 11 of 50
runs, a pose was left under two numbers, with no `stopped: ` in the log. Renumbering again then says
`0 files to rename`, so the pose stays split. README.md and rule 6 say that HUP leaves the pose
wholly moved or wholly put back, and that a second run finishes the job.

TERM to the whole job did the same in 13 of 40 runs, under dash and bash alike. With `> log 2>&1`,
none of 50 runs split a pose. The shell ends by SIGPIPE, but I count it, since the user only sent a
signal that the script promises to handle.

To see it every time, take `sh010_X{1,2}_000{2,3}.jpg`, and run the pipeline under `setsid` with
this `mv` first on the PATH. It leaves X1's 0002 at 0001, and X2's at 0002.

    #!/bin/sh
    case $3 in sh010_X2_0002.jpg)
      trap '' HUP; kill -HUP 0; sleep .1; trap - HUP; kill -HUP $$ ;;
    esac
    exec /bin/mv "$@"

### More gaps for the owner to decide
I saw each of these too, worst first.

1. **A folder named cr2 can't be joined to its jpg folder.** `sh010/cr2/0001.cr2` has a number more
   than `sh010/jpg/0001.jpg`, so they're renumbered separately, though raw and jpg join.
   `--pass cr2` is refused, and `--pass cr --pass jpg` still splits them, below `sh010/*/#.jpg`.
2. **`sq01sh010_{key,fill}_0001.jpg` are renumbered separately,** since sh follows a digit.
3. **A wrong `--exposure` splits X1 from X2, and exits with 0.** `--exposure 9` does, though no name
   has nine numbers. So does the `--exposure 2` that one shot needs, for `sh020_X{1,2}_v01_0001.jpg`
   in the same listing. A misspelled `--pass` is refused for just this harm.
4. **A tenth take turns takes into frames.** `sh010_{0001..0100}_take_{01..09}.jpg` is read rightly.
   Add take_12, and renumber renames it to take_10, and check no longer sees a lost pose.
5. **check can pass a take that has lost frames.** In `fox_4k_shot{0001,{0003..0100}}.jpg` the 4 is
   taken for the frame, so it says `0 problems in 99 takes`. With the line `sh010 1-12`, it passes
   t02 with one frame left, as long as t01 is longer.
6. **QUIT, as from Ctrl-\\, leaves a pose half moved** under dash, in 35 of 40 runs. README.md warns
   only of KILL and a power cut.
7. **Sound and movies become poses.** Beside `sh010_{1001..1012}.jpg`, sh010_01.wav and
   sh010_1080.mp4 are renamed too, and the pictures begin at 0002. check finds no problem.
8. **Poses can lose their order.** An in-between such as sh010_1005a.jpg stays as its take moves to
   0001. `sh010.{0005,0009}.5.jpg` become 0001.5 and 0002.5. Where a camera's counter wraps,
   `IMG_{9997..9999}.jpg` go after `IMG_{0001..0003}.jpg`.
9. **A line with one frame renames a size.** With `sh030 1001`, sh030_0001_4k.jpg becomes
   sh030_0001_1001k.jpg, and sh030_plate_1920x1080.jpg gets 1001x1080.
10. **A Mac's `._` files are a take of their own.** `._sh010_X1_{0004,0009}.jpg` get a missing line,
    and move to 0001 and 0002 while their pictures stay.
11. **A shot list whose lines end in CR alone is silently empty** if it begins with a comment, so
    check passes a take that has 12 of its 24 frames.
12. **Memory goes by the number of names if the frame begins 59 bytes or more from the end,** though
    README.md says otherwise. 3,000 sequences of 1,000 frames with no gaps took 7 MB with 54 bytes
    after the four digits, 620 MB with 55, and 1.4 GB with 64. The longest run took a second.
