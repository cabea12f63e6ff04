# frameseq

frameseq finds the lost files of a stop-motion shoot, and tidies the numbers of the rest. It reads a
listing with one file name on each line, and changes no file itself. To rename files, it prints a
shell script for you to read and then run.

- A **pose** is one position of the puppets. Its number in a file's name is the **frame**.
- A **pass** is one lighting setup, and each pose is photographed once in each pass. A pass may have
  a number, as X1 and X2 do, which is its **exposure**. Or it may have a name, such as matte.
- A **take** is one attempt at a shot, with all of its poses in all of its passes.
- A **sidecar** is a file that goes with a picture, as 0003.cr2.xmp does with 0003.cr2.

It's proved that the moves planned for a take keep its poses whole and in order, and never put a
pose on a number that another still has. But frameseq has to guess from the names which files make
up a take, and that's only tested. [What's proved and what's tested](#whats-proved-and-whats-tested)
has the rest.

## Checking and renumbering a shoot
Build the program with `stet build -o frameseq`. To try it, make a take with two passes. Pose 3 has
been deleted, the second pass has lost pose 2, and one file has too few zeros.

    $ mkdir fox
    $ touch fox/sh010_X1_0001.jpg fox/sh010_X1_0002.jpg fox/sh010_X1_0004.jpg
    $ touch fox/sh010_X2_0001.jpg fox/sh010_X2_04.jpg

List the files, and check them.

    $ find fox -type f > listing
    $ ./frameseq check listing
    missing: fox/sh010_X*_[0003].jpg
    incomplete: fox/sh010_X2_[0002].jpg
    mixed padding: fox/sh010_X2_[04].jpg
    3 problems in 1 take

Print the script, and read it. It begins with the functions that move files. Then each take that
needs tidying has a heading, and a command for each pose that moves.

    $ ./frameseq renumber listing > tidy.sh
    2 files to rename in 1 take
    $ tail -n 4 tidy.sh
    # fox/sh010_X*_#.jpg
    move_pose \
      'fox/sh010_X1_0004.jpg' 'fox/sh010_X1_0003.jpg' \
      'fox/sh010_X2_04.jpg' 'fox/sh010_X2_0003.jpg'

In a heading, `#` is what was taken for the frame, and `*` is the exposure or the words that differ
between passes. This one is right, and both passes move together. With your own files, read
[Before you run a script](#before-you-run-a-script) first.

Run the script in the folder where the listing was made. Then list the files and check them again.

    $ sh tidy.sh
    $ find fox -type f > listing
    $ ./frameseq check listing
    incomplete: fox/sh010_X2_[0002].jpg
    1 problem in 1 take

The gap is closed and the padding is even. The lost picture is still reported, since no renumbering
can bring it back.

## Before you run a script
A pose is *split* if some of its files get a new number and others don't get the same one. That
mostly happens when passes that belong together are taken for different takes. They aren't refused,
but renumbered separately, with no warning. So look for a pass with a heading of its own, see that
each heading's commands name every pass, and compare the summary's counts of takes and of names left
out with what you expect.

### How a pose can be split
The likeliest ways come first. `--frame N` and `--exposure N` pick the Nth number from the end of a
name, not counting its extension.

1. **A pass's name isn't where [the rule for such names](#passes-with-names) looks.** The cure is to
   name every pass, as in `--pass key --pass fill`. It's needed for all of these:
   - In `fox_key_0001` and `fox_fill_0001`, no number is marked as the rule asks.
   - In `key/sh010_0001` and `fill/sh010_0001`, the name comes before the marked number.
   - In `E01/key/sh010_0001` and `E01/fill/sh010_0001`, it does too, since an episode isn't marked
     as the rule asks. Nor is sq01.
   - In `e01sh010_key_0001` and `e01sh010_fill_0001`, sh follows a digit, so it doesn't count
     either.
   - In `sh010key_0001` and `sh010fill_0001`, the name touches the shot's number.
   - In `sh010_key1_0001` and `sh010_fill1_0001`, it touches a number that isn't seen to be the
     exposure in both.
   - In `sh010_cam_0001`, beside `sh010_key_0001`, a shot or take word marks the frame. If the frame
     is short, that pass may be left out.
   - In `sh010_light_01`, beside `sh010_key_01`, the short number is taken for an exposure, so that
     pass is left out, unless the number is set apart and has ten values.
2. **One pass has a number more than another.** `sh010_X1_0001` never joins `sh010_matte_0001`, and
   a folder named cr2 never joins one named jpg, even with `--pass`. Nor does ev0 join ev-2. No
   option cures this, so name the passes alike first.
3. **A sidecar stays behind.** That happens to sidecars in a folder of their own, and to names such
   as 0003.jpg.out.pp3, 0003.cr2.xmp.bak, 0003.cr2_original and 0003_01.cr2.xmp. If the folders
   differ in just a word, as jpg/ and xmp/ do, give each as a `--pass`. Move the others by hand.
4. **A pass has one pose left.** It looks like a clean plate, so it stays where it is while the
   others move. The cure is to give every pass as a `--pass`.
5. **`--pass` misses a pass.** It turns off the rule for names, so a pass that you don't give is a
   take of its own. So is one with no word, such as sh010_0001 beside sh010_matte_0001, and one with
   two, such as green_screen. Those only join by the rule, so leave out `--pass` for them. Also,
   `--pass éclairage` misses Éclairage, and isn't refused if another name has it in small letters.
   Give both spellings.
6. **An exposure with no word before it isn't found.** It's only seen if it varies among names with
   the same text, so `sh010_1_key_0001` and `sh010_2_fill_0001` need `--exposure 2`. Another number
   can also be taken for it, so `sh010_1_0001_4k` and `sh010_2_0001_4k` need `--exposure 3` once any
   shot has 2k.
7. **Different numbers are taken for the frame in different passes.** In `sh010_0001_light_01` it's
   the long number. But matte marks nothing, so in `sh010_0001_matte_01` it's the short one, if that
   has as many values as the long one, or ten. `--pass` doesn't help, and the cure is `--frame 2`.
8. **Different numbers are taken for exposures in different passes.** Those only join if a name in
   each has all the same numbers. So `sh010_X1_light_4k_0001` beside `sh010_X2_matte_4k_0001` needs
   `--exposure 3`, and `--pass` doesn't help.
9. **`--exposure` is wrong for some take.** It applies to the whole listing, and it isn't refused,
   even if no name has that many numbers. List just the takes that need it.
10. **Exposures are taken for episodes.** If `E01/sh010_0001` and `E02/sh010_0001` are two passes,
    they need `--exposure 3`.
11. **A pass named light has fewer than ten poses, and more takes than that.** It's left out while
    the others move, even with `--pass`. The cure is `--frame 1`.
12. **The listing begins with a byte order mark.** That's part of the first name, so that file stays
    behind. Save the listing without one.
13. **The script is cut short at the end of a line.** It then moves half a pose, and exits with 0.
    renumber exits with 2 if it can't write the whole script, so only run it after a 0 or a 1.
14. **The script can't finish a pose.** KILL or a power cut can leave one pose half moved, with no
    message. So can another program that takes one of the pose's old names just before a move fails.
    The script then overwrites nothing and stops, but that file keeps its new name, and isn't named.
    Look at the pose that was moving, and move its files back by hand.

### How the wrong thing can be renamed
- The rule for names can join too much. It takes `sh010_fox_0001` and `sh010_owl_0001`, or a test
  beside its shot, for passes of one take. Then check calls them incomplete, and renumber only
  closes the gaps that they share. Name the real passes with `--pass`, or give `--exposure 0` if
  there are none.
- `--frame` applies to the whole listing, as `--exposure` does, so `--frame 1` renumbers
  boards/sh010.jpg too. List just the takes that need it.
- Ten lights, as in `sh010_0001_light_01` to `light_10`, are taken for frames if there are fewer
  than ten poses, or the frames have three or six digits. The cure is `--frame 2`.
- Years and times of day can be taken for frames, so keep such names out of the listing. check's
  output and memory then grow as the square of their count: 10,000 names took 1.1 GB of each.
- Sound and movies that are named like a take's pictures, such as sh010_01.wav, are poses of it.
- Poses go by the frame's number alone. An in-between such as 1005a or 0005.5 loses its place, and
  so do the frames after a camera's counter wraps.
- Links aren't updated, so a held frame should be a copy or a hard link.
- A folder for each pose isn't supported.
- A Mac's `._` files are a take of their own.
- A pass isn't left out for its shot or take word if the rest of its take has frames. So
  t1_fill_take_01 moves with t1_key_take_0001, but so does sh010_comp_v001 with sh010_paint_v0001.
- With a shot list, renumber only counts a take's poses, so a spare pose can hide a lost one. That
  includes a pose that only a sidecar has. Run check first.
- A line of a shot list with one frame can rename a size, as the 4 of sh030_0001_4k.jpg.

### If the script stops
It stops if a file has gone, a name has come into use, a move fails, or it gets HUP, INT, QUIT, PIPE
or TERM. The pose in hand is then wholly moved or wholly put back, even if nothing reads the
script's messages, and no later pose moves. If work is left, it prints `stopped: ` and the reason,
and exits with 1. Move back by hand any file that it says it couldn't put back. Then list the files
and renumber again, with the same options, to finish the job. A take with few poses may be read
differently by then, so if its heading has changed or gone, give `--frame`.

Until that second run, a take can be partly moved, even if it's in a shot list. The half-done job is
judged afresh. With sh010_take_01 to 05 and sh020_take_06 to 10, the first move leaves nine values,
so a second run leaves them all out. Poses stay whole, and `--frame 1` finishes the job.

## The commands
Each command reads a file, or standard input if none is named.

- **check** lists the frames that no pass of a take has (missing), those that one pass lacks
  (incomplete), and the files that are padded unlike the rest of their take.
- **renumber** prints a script that numbers each take's poses from 1 (`--start N`), with no gaps and
  one padding (`--width N`).
- **ranges** prints each *sequence* on a line, and then the names with no frame. A sequence is the
  names that differ only in their frame. A range is padded as its first number is. Brackets,
  backslashes and control bytes in a name are escaped with `\`.
- **expand** turns those lines back into names.

Here are the ranges of the files above, and the names of one pass again.

    $ ./frameseq ranges listing
    fox/sh010_X1_[0001-0003].jpg
    fox/sh010_X2_[0001,0003].jpg
    $ ./frameseq ranges listing | grep X2 | ./frameseq expand
    fox/sh010_X2_0001.jpg
    fox/sh010_X2_0003.jpg

check and renumber can also go by a [shot list](#shot-lists).

The exit code is 1 if check finds a problem or renumber has to refuse a take, and 2 for a wrong
option or input that can't be read. check and renumber also print nothing and exit with 2 if the
listing has CR LF line ends, which is when any name ends in a picture's extension and then a
carriage return. `tr -d '\r'` mends that. ranges and expand keep every byte.

### Frames on twos
ranges and check write four or more single frames that rise by the same step as one range, so a lost
frame stands out:

    sh020_t01_X1_[1001-1119x2,1123-1239x2].cr2

`A-BxS` stands for A, A+S and so on, each padded as A is. S is at least 2, and B is the last frame.
A range with no step gives up neither end, so `1-4,6,8,10` stays as it is. Working from the left,
each range is as long as it can be, so `1,3,5,7,10,13,16` is written as `1-7x2,10,13,16`.

### What check can miss
- It exits with 0 if it can't make out any name, as with UTF-16 or `find -print0`. The summary then
  says `in 0 takes`.
- In fox_4k_shot0001.jpg the 4 is taken for the frame, until you give `--frame 1`.
- A missing line is about the take's pictures alone, so its `*` may fit a sidecar or a plate.
- A take with one pose left isn't checked against its shot's line in a shot list, if another take is
  longer.
- If two lines of a shot list fit different files of one take, the first is dropped without a word.
- A shot list whose lines end in CR alone is one line, so it's empty if it begins with a comment.

## Shot lists
Names can't show that a take has lost its last frames, that a pass or a shot has gone, or that a
take is on twos. `--shots FILE` tells check and renumber what was meant to be shot. ranges and
expand ignore it.

    # name      frames         passes
    sh010_t02   1001-1048      X1 X2
    sh020       1-24x2,25-30

Spaces or tabs separate the fields, and lines end in LF or CR LF. Blank lines are skipped, and so
are those whose first field begins with `#`. A line has a name, its frames and any number of passes.
Frames are parts joined by commas: `N`, `A-B`, or `A-BxS` for A, A+S and so on, up to B at most.
Numbers go up to 9999999, and leading zeros mean nothing. A is at most B, S is at least 1, and each
part begins above the N or B before it. A bad line, a list that can't be read, or `--start` beside
`--shots` prints nothing on standard output, and exits with 2.

Takes are found as they are without a list. A take *has* a name or a pass if that text, in exact
case, is in the path of one of its pictures, with no other letter or digit touching it. The frame's
digits count as `#`. So `cr2` can be a pass, and sh010a hasn't `sh010`. A line fits every take that
has its name, but it only fits a take with one pose, such as a plate, if no longer take has the
name. If several lines fit a take, the last counts.

**check** gives a listed take these lines, and then its incomplete and mixed padding lines. It
checks other takes as usual, and ends with `no take: sh020` for each line that fits no take.

    missing: sh010_t02_X*_[1047-1048].jpg    listed frames that no picture has
    extra: sh010_t02_X*_[1000].jpg           frames that a picture has, and that aren't listed
    no pass: X2 in sh010_t02_X*_#.jpg        each listed pass that the take hasn't

**renumber** moves only listed takes. A take's poses go onto its listed frames in order, even if
there's just one. It refuses a take with more or fewer poses than listed frames, and one that lacks
a listed pass, which would be out of step once it's found. It names those on standard error, with
each line that fits no take, and exits with 1. The other takes go ahead.

A name or a pass in a shot list can't have a space in it, and a list doesn't join passes. Those that
are renumbered separately, as in a shot with one pose, each lack the others' names until you give
`--pass`. Passes that `--pass` can't join, such as X1 and matte, need a line each, as in
`sh010_X1 1-24` and `sh010_matte 1-24`. One of them then moves even if the other is refused.

## How names are read
Names that differ only in their numbers and extension are judged together.

**The frame** is the number in the file's own name, not its folder or extension, that takes the most
values. Ten values are as good as more, and the last number wins a tie. A number that follows one of
the words below is the last choice, unless `_`, `-`, `.` or a space comes between and it has ten
values.

- The *shot or take words* are s, sc, scene, seq, sq, sh, shot, t, tk, take, v, ver, version, ep and
  cam.
- The *exposure words* are x, e, ex, exp, exposure, l, light and pass.

Such a word *marks* the number after it.

**A tenth light or take.** If a number after one of those words has at most two digits in all of the
names judged together, it stays the last choice beside a number of the file's own name that follows
no such word and has ten values of four or five digits. So sh010_0024_light_12 is frame 24, while
light_01 to light_10 with no such number are frames. That's a guess. If 0010_light_01 is the first
frame of one of ten shots, the shots are taken for frames until you give `--frame 1`.

**Shot, take and version numbers** aren't frames, even with no other number in the name. check and
renumber leave out sh010.jpg and sh010_v005.psd, and count them in the summary. That's when the
number follows sh, or follows another shot or take word and has at most three digits in all of the
names judged together, so shot0001.jpg is a frame. It's a frame after all if it's set apart and has
ten values, or with `--frame` or a `--pass` for its word, or if another pass of its take has frames.

**The exposure** is each number that follows an exposure word. If none of those goes below 10, it's
also the last number with none of these words that varies and does go below 10. A number that varies
and always repeats an exposure, as a folder's may, counts too, unless a shot or take word marks it.

**Episodes.** The word e counts just as ep does if its number has at least two digits in all of the
names judged together, and comes before the path's first number, other than the frame, that sh or
shot marks. So s01e01_sh010 and s01e02_sh010 are two takes, but e is an exposure in E1/sh010 and in
sh010/e01/sh010. That's a guess. Episodes with one digit, or with no such shot, are one take until
`--exposure` picks the real exposure, or is 0.

**A take** is the files that differ only in frame, exposure, padding and extension, and in the name
of their pass, as below.

Where that's wrong, `--frame N` and `--exposure N` pick the Nth number from the end, and
`--exposure 0` says that there's none. The number that `--exposure` picks is never the frame.

### Kinds of picture
check and renumber leave out a take that has none of these extensions, in capitals or not:

    .3fr .ari .arw .avif .bmp .cin .cr2 .cr3 .crw .dcr .dng .dpx .erf .exr .fff .gif .hdr .heic
    .heif .hif .iff .iiq .j2c .j2k .jp2 .jpe .jpeg .jpg .jxl .kdc .mef .mos .mrw .nef .nrw .orf .pbm
    .pef .pgm .pic .png .pnm .ppm .psb .psd .raf .raw .rw2 .rwl .sgi .sr2 .srf .srw .svg .tga .tif
    .tiff .webp .x3f

## Passes with names
check and renumber see that `sh010_t01_beauty_0001.jpg` and `sh010_t01_matte_0001.jpg` are one pose,
and so are `sh010/raw/0001.cr2` and `sh010/jpg/0001.jpg`. The rule is:

1. Find the first number, other than the frame, that's marked by sh, shot, t, tk, take or an
   exposure word. A word straight after a digit, as in 1920x1080, doesn't count.
2. After that number, in folders too, the text between numbers names the pass, and so does the text
   before the extension, as in sh010_0001_matte.jpg. It may be several words, or none. Takes that
   differ only in that text are one take. Their numbers must still match one for one, apart from
   frame and exposure.
3. Two things there still tell takes apart: a shot or take word from the list above that marks a
   number, as in take_01 and ver_01, and letters that touch a number other than the frame or
   exposure, as in sh010a.
4. A take with one pose, such as a clean plate, joins nothing. Nor does one with no picture, which
   is still left out.

In a heading or a missing line, `*` stands for the words that differ. Any `--pass`, or
`--exposure 0`, turns the rule off.

By this rule or by `--pass`, two takes are one if a name in each differs only in its pass's name,
its frame, padding and extension, whichever of its numbers are taken for exposures. So
`sh010_light_4k_0001.jpg` joins `sh010_matte_4k_0001.jpg`.

### Naming the passes with `--pass`
Names can't always settle which passes belong together. If you use `--pass`, give every pass, as in
`--pass key --pass fill`. Each has to be one word of letters, which counts anywhere before a name's
last extension, even if it's a kind of picture, as in sh010.0001.raw.exr. A to Z match in capitals
or not, but other letters don't. If a `--pass` isn't a whole word of any listed name, check and
renumber name it, print nothing else, and exit with 2.

## What's proved and what's tested
Each proof is of one stage, for every input on which that stage finishes. No proof follows a name
all the way from the listing to the output, so each part below says where its proofs stop.

A *run* is one or more consecutive frames of a sequence. The proofs about renumbering and check
begin with a take. **Which number is the frame, and which files make up a take, are only tested.**
So a pass that's put in another take can still be split from its poses.

### Renumbering
These are **proved** of the moves that are planned for any one take:
- They cover every pose, with all of its files in that take and no others. The exception is a take
  that has just one pose and isn't listed.
- The new numbers keep the poses in their order.
- With no shot list, they run from the start with no gaps, and planning only fails if a sequence has
  a frame twice, as in 7 and 007.
- A listed take either goes onto exactly its line's frames, or is refused. It's always refused if a
  listed pass was found to be absent.
- Each pose moves once, and never onto a number that another pose still has.
- A take's part of the script is just those moves, in that order. It has one command for each pose
  with names to change, and changes only the frame's digits.

It's **only tested** that the right takes are planned and printed, with the options that you gave,
that none is refused without cause, that two sequences never share a name, and that the shell reads
the quoted names back. The choice of padding, and the script's checks as it runs, are only tested
too.

### The round trip
These are **proved**:
- A sequence, or a name with no frame, is written as one line. Expanding that line gives just the
  same names, in order, leading zeros included.
- Given a sequence's runs, and working from the left, four or more single frames that rise by one
  step and are padded alike become one range, as long as it can be. Any other run is written whole,
  with no step.
- Joining runs keeps each frame with its padding, adds none, and gives each once.
- Storing names in the program's table adds just those, and loses none that it had. The runs that
  are read from an entry of the table have just the frames that were stored there.

These are **only tested**: storing the start of a name of 60 bytes or more, turning the table's
entries back into names, merging the cores' tables, and gathering and sorting the sequences. It's
also only tested that runs are in rising order and join consecutive frames, that ranges prints every
sequence and expand reads every line, and how expand reads or refuses a line that ranges wouldn't
print.

### check
These are **proved** for any one take:
- The missing frames are just those that no picture has, between two that some picture has. For a
  listed take, they're just its line's frames that no picture has.
- A listed take's extra frames are just those that a picture has and its line doesn't.
- Given a pass's files, it's incomplete at just the frames that it lacks and another picture has.
- Given a run and a padding, the frames that are found not to fit are just those that the padding
  would spell differently.

These are **only tested**: which files are pictures, which make up a pass, that every take and pass
is checked, the name and padding that a line is printed with, and which files are reported as mixed
padding.

### Shot lists
It's **proved** that a search of a path finds a name or a pass just when it's there with no letter
or digit touching it.

These are **only tested**: reading the list, what counts as a letter or a digit, that the right
paths are searched for every name and pass, which line counts for a take, and the `no pass` and
`no take` lines.

### The vector masks
Names are read in batches, or as a *streak* of neighbors that are alike but for a *counter* of up to
three digits.

These are **proved**:
- A batch is cut into just the lines that a plain scan for line feeds finds. What's kept of each
  line stands for exactly its last 59 bytes.
- A streak takes in just the lines that a comparison of each byte would, reads their counters
  rightly, and ends at the first line that differs.

These are **only tested**: cutting the input into pieces, that every batch and streak reaches the
table, and the text that's stored for a streak.

### The whole program
These are **only tested**, mostly on generated listings:
- Expanding the ranges gives back the names.
- The scanner, the choice of frame, the grouping, the takes, the problems and the script match plain
  versions.
- The listing's order doesn't matter, and nor does how it's cut up or shared between cores.
- check names no listed file as absent, and reports mixed padding just when no one width fits.
- On a model disk, the exposures of a pose stay together, whether numbers or names tell its passes
  apart, and no file is overwritten. The script is also run on real files, with some gone, and with
  names taken before and while it runs.
- A script that's stopped at any move of a small take, by a failure or a signal, leaves whole poses
  or names the files that it couldn't put back, and a second run finishes the job. It leaves the
  same whole poses if nothing reads its messages.
- Passes with the same numbers move together, whichever are taken for exposures, and so does a
  `--pass` that's a kind of picture, with its sidecars.
- An episode's e is read as ep is, and a tenth light or take doesn't displace ten long frames.
- With a shot list, the fitting of lines, the problems and the script match plain versions. On a
  model disk, a take ends up on just its listed frames, even if it takes two runs, or is refused.
- The rule for passes with names only joins whole takes. It brings in no name that was left out,
  but for a pass whose frames look like a shot's number. What it keeps apart, and where `*` goes,
  are tested on examples.
- Shot, take and version numbers are left out, and no pass is left behind because of that.
- A `--pass` is refused just when no name has its word, and a listing just when it has CR LF.
- The kinds of picture are just those above, and each moves with its pose.
- What's printed reaches standard output, and the summaries and exit codes are right.
- The examples on this page that begin with `$` print what they show.

Indexes, arithmetic, and that a stored frame fits its number of digits are **checked at run time**.

Claims are at the top of their functions, and the lemmas behind them are in src/proofs.

## Speed
These are for a studio's archive, in which each of some 500 frames of a pass is a .cr2 and a .jpg.
They were measured on four cores of a shared AMD EPYC, where times varied by a factor of two, with
the listing in the page cache and the output thrown away.

| Listing | ranges | check | renumber | Memory |
|-|-|-|-|-|
| 5.8 million names (300 MB), sorted or as find lists them | 15 ms | 17 ms | 24 ms | 13 MB |
| The same, shuffled | 26 ms | 28 ms | 35 ms | 20 MB |
| 48 million names (2.5 GB), sorted or as find lists them | 0.1 s | 0.2 s | 0.3 s | 60 MB |
| The same, shuffled | 0.3 s | 0.3 s | 0.4 s | 125 MB |
| A million random names, none alike | 1 s | 2 s | 2 s | 550 MB |

With a shot list of 2,200 lines that puts 6.4 million names on twos, check takes 25 ms and renumber
0.3 s. Once the names are on twos, each frame is a run of its own, so both take 0.2 s and 300 MB.
expand then takes 0.15 s.

expand prints the 5.8 million names in 7 ms, with 2.4 MB. A pipe is slower than any of the commands:
300 MB took 60 to 80 ms to come through one. Saving that much output in a file adds about 30 ms.

Memory goes by the number of sequences and gaps, and not of names, with three exceptions:
- Frames above 9999 that come in no order.
- Names whose frame begins 59 bytes or more from their end. Three million took 0.6 to 1.4 GB.
- Listings that go pose by pose, with dozens of lights after the frame. Three million names, 48 to a
  pose, took 0.25 s and 65 MB.

A file is shared between up to 8 cores, and if it's shuffled, each of them keeps all the sequences.
`STET_CORES=1` halves the memory then.

## The code
A listing goes through these steps, each with its files in src.

1. Vector masks find each name's digits, and compare it with its neighbors (listing.stet and
   streaks.stet). Its frame then becomes one bit in a table (tally.stet).
2. inventory.stet groups the names into sequences, and inference.stet picks the frame.
3. takes.stet gathers the sequences into takes. marking.stet says what marks a number, and
   families.stet what each number means. joining.stet joins the passes that given_passes.stet or
   named_passes.stet links, and headings.stet spells the take's name.
4. fitting.stet matches the takes with a shot list. problems.stet checks a take, renumbering.stet
   plans its moves, and refusals.stet decides what's refused.
5. Output is spelled once for many frames, and copied with the last digits filled in (printer.stet).

A module's tests are beside it, and those that run whole commands are in src/main.tests and
src/commands. The plain versions in the tests check the code, so keep them apart from it, however
alike they look. test/archive.sh runs every command on a studio's archive, and slow/archive.sh on
one of the full size. Before a change lands, run `stet prove --thorough` and
`stet test --thorough --scripts`.
