#!/bin/sh
# Runs each command on two million names, and on one enormous name.
set -eu
export LC_ALL=C

# 500 shots of 1,000 frames in 4 passes. Each lacks frame 500, and its third pass lacks frame 7.
awk 'BEGIN {
  for (shot = 1; shot <= 500; shot++) for (pass = 1; pass <= 4; pass++)
    for (frame = 1; frame <= 1000; frame++)
      if (frame != 500 && !(pass == 3 && frame == 7))
        printf "sh%03d/X%d/sh%03d_t01_X%d_%04d.jpg\n", shot, pass, shot, pass, frame
}' > names

"$PROGRAM" ranges names > ranges
[ "$(wc -l < ranges)" -eq 2000 ]
"$PROGRAM" expand ranges | cmp - names

# Ordered by frame, no name counts on from its neighbor.
sort -s -t _ -k 4 names | "$PROGRAM" ranges | cmp - ranges

# Standard input is read from where it stands, even if it's a file that the cores could share.
{ echo heading; cat names; } > with_heading
{ read -r _; "$PROGRAM" ranges; } < with_heading | cmp - ranges

# Two million frames on twos, of which one is lost.
seq -f 'a_%07.0f.jpg' 1 2 4000000 | grep -v 0001121 > on_twos
[ "$("$PROGRAM" ranges on_twos)" = 'a_[0000001-0001119x2,0001123-3999999x2].jpg' ]
"$PROGRAM" ranges on_twos | "$PROGRAM" expand | cmp - on_twos
[ "$("$PROGRAM" check on_twos)" \
  = 'missing: a_[0000002-0001118x2,0001120-0001122,0001124-3999998x2].jpg' ]

# A range with a step is printed as it goes, however many frames it has.
[ "$(echo '[0-999999999999999998x2]' | "$PROGRAM" expand | head -n 1000000 | tail -n 1)" = 1999998 ]

# 30,000 names that are all unlike, half of them with no frame, and with empty lines between.
awk 'BEGIN { for (n = 0; n < 15000; n++) print n }' | tr 0-9 a-j > words
{ sed 's/$/_1.jpg/' words; cat words; } | sort > unlike
sed G unlike | "$PROGRAM" ranges | "$PROGRAM" expand | sort | cmp - unlike

code=0
"$PROGRAM" check names > problems || code=$?
[ $code -eq 1 ]
[ "$(grep -c '^missing: .*_X\*_\[0500\].jpg$' problems)" -eq 500 ]
[ "$(grep -c '^incomplete: .*_X3_\[0007\].jpg$' problems)" -eq 500 ]
[ "$(wc -l < problems)" -eq 1000 ]

[ "$("$PROGRAM" renumber names | grep -c "^  'sh")" -eq 1000000 ]

# The same, with names in place of the passes' numbers.
sed 's/X1/key/g; s/X2/fill/g; s/X3/green_screen/g; s/X4/matte/g' names > named
code=0
"$PROGRAM" check named > problems || code=$?
[ $code -eq 1 ]
[ "$(grep -c '^missing: sh.../\*/sh..._t01_\*_\[0500\].jpg$' problems)" -eq 500 ]
[ "$(grep -c '^incomplete: .*_green_screen_\[0007\].jpg$' problems)" -eq 500 ]
[ "$(wc -l < problems)" -eq 1000 ]
[ "$("$PROGRAM" renumber named | grep -c "^  'sh")" -eq 1000000 ]

# The same in an episode, where the 4 is the exposure in just one pass.
sed 's/^/e01_/; s/key/light/g; s/_\(....\.jpg\)$/_4k_\1/' named > sized
[ "$("$PROGRAM" renumber sized 2>&1 > /dev/null)" = '1,000,000 files to rename in 500 takes' ]

# Two million names with 99 lights after the frame, and one pose lost from each shot.
awk 'BEGIN {
  for (shot = 1; shot <= 20; shot++) for (frame = 1; frame <= 1000; frame++)
    for (light = 1; light <= 99 && frame != 500; light++)
      printf "sh%03d_%04d_light_%02d.%s.exr\n", shot, frame, light, light % 2 ? "raw" : "graded"
}' > lights
printf 'missing: sh%03d_[0500]_light_*.*.exr\n' $(seq 20) > problems
"$PROGRAM" check --pass raw --pass graded lights | cmp - problems

awk 'BEGIN { for (n = 0; n < 500000; n++) printf "x%d", n % 7; print "_0001.jpg" }' > long
"$PROGRAM" ranges long | "$PROGRAM" expand | cmp - long
"$PROGRAM" check long
"$PROGRAM" renumber long > /dev/null

# Two passes of one take, with enormous names.
for end in key_0001 key_0003 fill_0001 fill_0003; do sed "s/0001.jpg/$end.jpg/" long; done > longer
[ "$("$PROGRAM" renumber longer | grep -c '^# .*_\*_#.jpg$')" -eq 1 ]
echo 'fill 1-5x2 key' > shots
[ "$("$PROGRAM" check --shots shots longer | tail -c 12)" = '_[0005].jpg' ]

# The longest list of frames that a line can give, for each of three takes.
echo 'jpg 0-9999999x2' > shots
printf 'sh%s_0000.jpg\n' 1 2 3 > short
printf 'missing: sh%s_[0002-9999998x2].jpg\n' 1 2 3 > problems
"$PROGRAM" check --shots shots short | cmp - problems
[ "$("$PROGRAM" renumber --shots shots names 2>&1 | grep -c '999 where .* 5000000,')" -eq 500 ]
