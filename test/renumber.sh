#!/bin/sh
# Runs the scripts that renumber prints, on real files. Each file holds its first name.
set -eu

make_files() { for name in "$@"; do printf '%s' "$name" > "./$name"; done; }
holds() { [ "$(cat "./$1")" = "$2" ] || { echo "$1 should hold $2"; exit 1; }; }

# The shell mustn't act on anything in a name.
mkdir odd && cd odd
odd='-it'\''s $(touch oops) "*" \ '
make_files "${odd}X1_2.jpg" "${odd}X1_3.jpg" "${odd}X1_7.jpg" "${odd}X2_2.jpg" "${odd}X2_7.jpg"
ls | "$PROGRAM" renumber --start 3 > ../odd.sh
sh ../odd.sh
holds "${odd}X1_3.jpg" "${odd}X1_2.jpg"
holds "${odd}X2_3.jpg" "${odd}X2_2.jpg"
holds "${odd}X1_4.jpg" "${odd}X1_3.jpg"
holds "${odd}X1_5.jpg" "${odd}X1_7.jpg"
holds "${odd}X2_5.jpg" "${odd}X2_7.jpg"
[ "$(ls | wc -l)" -eq 5 ]

# A second run is refused, and a second plan has nothing to do.
if sh ../odd.sh; then exit 1; fi
holds "${odd}X1_4.jpg" "${odd}X1_3.jpg"
ls | "$PROGRAM" renumber --start 3 2>&1 > /dev/null | grep -q '^0 files to rename'

# A file that came after the listing isn't overwritten, and the pose that it blocks stays whole.
mkdir ../stale && cd ../stale
make_files X1_1.jpg X2_1.jpg X1_3.jpg X2_3.jpg
ls | "$PROGRAM" renumber > ../stale.sh
make_files X2_2.jpg
if sh ../stale.sh 2> ../error; then exit 1; fi
grep -q 'X2_2.jpg is in use' ../error
for name in X1_3.jpg X2_3.jpg X2_2.jpg; do holds $name $name; done

# Nor is a link that leads nowhere, and a file that has gone doesn't split its pose either.
rm X2_2.jpg
ln -s nowhere X2_2.jpg
if sh ../stale.sh 2> ../error; then exit 1; fi
grep -q 'X2_2.jpg is in use' ../error
[ -L X2_2.jpg ]
holds X1_3.jpg X1_3.jpg

rm X2_2.jpg X2_3.jpg
if sh ../stale.sh 2> ../error; then exit 1; fi
grep -q "X2_3.jpg isn't a file" ../error
holds X1_3.jpg X1_3.jpg

# Another program takes a name just after the script has looked. This mv plays that program, and
# says nothing of a move that it skips, as some versions do.
mkdir ../race ../bin && cd ../race
make_files a1.jpg a3.jpg a5.jpg
ls | "$PROGRAM" renumber > ../race.sh
printf '#!/bin/sh\nprintf rival > a2.jpg\n"%s" "$@" || true\n' "$(command -v mv)" > ../bin/mv
chmod +x ../bin/mv
if PATH="$PWD/../bin:$PATH" sh ../race.sh 2> ../error; then exit 1; fi
grep -q 'a2.jpg is in use' ../error
holds a2.jpg rival
for name in a1.jpg a3.jpg a5.jpg; do holds $name $name; done

# Passes in folders of their own move together, though one of them has lost a frame.
mkdir ../named && cd ../named
mkdir -p sh1/beauty 'sh1/green screen'
make_files sh1/beauty/1.jpg sh1/beauty/3.jpg sh1/beauty/4.jpg
make_files 'sh1/green screen/1.jpg' 'sh1/green screen/4.jpg'
find . -type f | "$PROGRAM" renumber > ../named.sh
sh ../named.sh
holds sh1/beauty/2.jpg sh1/beauty/3.jpg
holds sh1/beauty/3.jpg sh1/beauty/4.jpg
holds 'sh1/green screen/3.jpg' 'sh1/green screen/4.jpg'
[ ! -e 'sh1/green screen/2.jpg' ]

# A pose's second file can't be moved, so its first goes back.
mkdir ../failed && cd ../failed
make_files X1_1.jpg X2_1.jpg X1_3.jpg X2_3.jpg
ls | "$PROGRAM" renumber > ../failed.sh
printf '#!/bin/sh\n[ "$3" != X2_3.jpg ] && "%s" "$@"\n' "$(command -v mv)" > ../bin/mv
if PATH="$PWD/../bin:$PATH" sh ../failed.sh 2> ../error; then exit 1; fi
for name in X1_3.jpg X2_3.jpg; do holds $name $name; done
grep -qx "stopped: X2_3.jpg couldn't be moved" ../error

# The script is told to stop as a pose's first file moves, so its second follows, and no other.
make_files X1_5.jpg X2_5.jpg
ls | "$PROGRAM" renumber > ../failed.sh
printf '#!/bin/sh\nkill $PPID\n"%s" "$@"\n' "$(command -v mv)" > ../bin/mv
if PATH="$PWD/../bin:$PATH" sh ../failed.sh 2> ../error; then exit 1; fi
for pass in X1 X2; do
  holds ${pass}_2.jpg ${pass}_3.jpg
  holds ${pass}_5.jpg ${pass}_5.jpg
done
grep -qx 'stopped: interrupted' ../error

# With a shot list, some poses move up and some down, and then check has nothing to say.
mkdir ../listed && cd ../listed
for frame in 02 03 04 09 10; do make_files sh1_key_$frame.jpg sh1_fill_$frame.jpg; done
make_files sh1_plate_07.jpg sh2_05.jpg sh2_06.jpg
printf 'sh1\t1,4-6,12 key fill\r\n' > ../shots
ls | "$PROGRAM" renumber --shots ../shots > ../listed.sh
sh ../listed.sh
for pass in key fill; do
  for move in 02:01 03:04 04:05 09:06 10:12; do
    holds sh1_${pass}_${move#*:}.jpg sh1_${pass}_${move%:*}.jpg
  done
done
for name in sh1_plate_07.jpg sh2_05.jpg sh2_06.jpg; do holds $name $name; done
ls | "$PROGRAM" check --shots ../shots
