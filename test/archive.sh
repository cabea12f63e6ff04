#!/bin/sh
# Runs each command on a studio's archive, with about 10,000 names for each of $SHOTS shots. It's
# listed in three orders, and read from a file and from a pipe, and the answers have to be the same.
set -eu
export LC_ALL=C

# A quarter of the shots name their passes. About 1 pose in 500 is deleted, and 1 file in 2,000 is
# lost. The names come a folder at a time, in no order, as from find. `expected` gets the number of
# takes, and of files that come after a gap and so have to be renamed. `shots` puts each take on
# twos, by a line that overrides its shot's, and `expected` also gets how many files that moves.
awk -v shots="${SHOTS:-100}" 'BEGIN {
  srand(1)
  split("beauty matte key fill rim green_screen", words)
  for (shot = 10; shot <= shots * 10; shot += 10) {
    is_named = rand() < 0.25
    printf "sh%04d 1-9999999x2\n", shot > "shots"
    for (take = 1 + int(rand() * 4); take > 0; take--) {
      takes++
      poses = 0
      last = 100 + int(rand() * 801)
      for (frame = 1; frame <= last; frame++) if (rand() >= 1 / 500) frames[++poses] = frame
      line = sprintf("sh%04d_t%02d 1-%dx2 cr2 jpg", shot, take, 2 * poses)
      for (pass = 2 + int(rand() * 5); pass > 0; pass--) {
        word = is_named ? words[pass] : "X" pass
        stem = sprintf("./fox/sh%04d/take%02d/%s/", shot, take, word)
        stem = stem sprintf("fox_sh%04d_t%02d_%s", shot, take, word)
        line = line " " word
        count = 0
        for (file = 2; file < 2 * poses + 2; file++) {
          pose = int(file / 2)
          if (file % 2 && rand() < 1 / 1000) continue
          if (frames[pose] != pose) renamed++
          if (frames[pose] != 2 * pose - 1) spread++
          count++
          other = 1 + int(rand() * count)
          folder[count] = folder[other]
          folder[other] = sprintf("%s_%04d.%s", stem, frames[pose], file % 2 ? "jpg" : "cr2")
        }

        for (file = 1; file <= count; file++) print folder[file]
      }

      print line > "shots"
    }
  }

  print takes, renamed, spread > "expected"
}' > found
read -r takes renamed spread < expected
sort found > sorted
shuf --random-source=found found > shuffled

# Prints a checksum of all that a command prints, and its exit code.
answer() { { "$PROGRAM" "$@" || echo "exit $?"; } 2>&1 | cksum; }

for command in ranges check renumber 'check --shots shots' 'renumber --shots shots'; do
  wanted=$(answer $command sorted)
  for listing in found shuffled; do
    [ "$(answer $command $listing)" = "$wanted" ]
    [ "$(answer $command < $listing)" = "$wanted" ]
    [ "$(cat $listing | answer $command)" = "$wanted" ]
  done
done

"$PROGRAM" ranges shuffled | "$PROGRAM" expand | sort | cmp - sorted
"$PROGRAM" renumber shuffled 2> summary | grep -c "^  '" > moves
[ "$(cat moves)" -eq "$renamed" ]
[ "$(tr -d , < summary)" = "$renamed files to rename in $takes takes" ]

# Once the takes are on twos, only their lost files are left to report.
"$PROGRAM" renumber --shots shots shuffled 2> summary > script
[ "$(tr -d , < summary)" = "$spread files to rename in $takes takes" ]
awk -F "'" '
  FILENAME == "script" { if (/^  \047/) moved[$2] = $4; next }
  { print $0 in moved ? moved[$0] : $0 }
' script found > on_twos
"$PROGRAM" check --shots shots on_twos 2> /dev/null | cut -d : -f 1 | uniq > kinds
[ "$(cat kinds)" = incomplete ]
