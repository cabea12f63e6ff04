#!/bin/sh
# Stops renumber's script at each of its moves, in each way, and looks at the files that it leaves.
# Each file holds its first name.
set -eu
export LC_ALL=C
ulimit -c 0  # QUIT would leave a core file in the take.

# This mv does $TROUBLE in place of move number $AT, and $THEN in place of each later one.
mkdir bin
cat > bin/mv <<'END'
#!/bin/sh
words=$*
to=${words##* }
move() { "$REAL_MV" $words; }
read -r count < ../count
echo $((count += 1)) > ../count
if [ $count -lt "$AT" ]; then move; exit; fi
if [ $count -eq "$AT" ]; then eval "$TROUBLE"; else eval "$THEN"; fi
END
chmod +x bin/mv
REAL_MV=$(command -v mv)
export REAL_MV

# These are in the order that they move. Numbered from 3, two poses move up, and then one down.
names='X1_02.jpg X2_02.jpg X2_02.xmp X1_01.jpg X2_01.jpg X1_09.jpg X2_09.jpg X2_09.xmp'
move_count=8

fail() { echo "$shell, move $AT, '$TROUBLE', then '$THEN': $1"; cat ../error; contents; exit 1; }

# Prints each file's name and what it holds, apart from those that another program made.
contents() { grep -v rival -- * | sort; }

# Prints the same for the take once that many of its poses have moved.
after_poses() {
  for name in $names; do
    case $1:$name in
      [123]:*02*) frame=04 ;;
      [23]:*01*) frame=03 ;;
      3:*09*) frame=05 ;;
      *) echo "$name:$name"; continue ;;
    esac
    echo "${name%_*}_$frame.${name#*.}:$name"
  done | sort
}

# Runs the script on new files, and sets `pose` to the number of the pose in hand.
run_script() { run_with_messages "$@" 2> ../error; }

# The same, with all of its output going to a pipe that nothing reads, as when tee has gone.
run_unheard() { : > ../error; run_with_messages "$@" >&4 2>&4; }
mkfifo pipe
exec 3<> pipe 4> pipe 3<&-

run_with_messages() {
  export AT="$1" TROUBLE="$2" THEN="$3"
  rm -f -- *
  for name in $names; do echo "$name" > "$name"; done
  echo 0 > ../count
  ls | "$PROGRAM" renumber --start 3 > ../tidy.sh 2> /dev/null
  pose=$((1 + (AT > 3) + (AT > 5)))

  # A shell can't trap a signal that was ignored when it started.
  code=0
  PATH="$PWD/../bin:$PATH" env --default-signal $shell ../tidy.sh || code=$?
}

expect_stopped() {
  [ $code -eq 1 ] || fail "it exited with $code"
  grep -q "^stopped: $1" ../error || fail "it should have said: $1"
}

expect_moved() { [ "$(contents)" = "$(after_poses "$1")" ] || fail "$1 poses should have moved"; }

# Runs the last case again with nothing to read its messages, which should make no difference.
expect_same_unheard() {
  heard="$code $(after_poses "$1")"
  run_unheard "$AT" "$TROUBLE" "$THEN"
  [ "$code $(contents)" = "$heard" ] || fail "with no reader, it exited with $code and left these"
}

expect_second_run_finishes() {
  ls | "$PROGRAM" renumber --start 3 2> /dev/null | $shell
  expect_moved 3
}

mkdir take && cd take
for shell in sh $(command -v bash); do
  at=0
  for moving in $names; do
    at=$((at + 1))

    # The move fails, before or after the file has its new name.
    for trouble in false 'move; false' 'echo no room >&2; false'; do
      run_script $at "$trouble" move
      expect_stopped "$moving couldn't be moved\$"
      expect_moved $((pose - 1))
      expect_second_run_finishes
      expect_same_unheard $((pose - 1))
    done

    for signal in HUP INT QUIT PIPE TERM; do
      # The signal reaches only the script, again and again. After the last pose, no work is left.
      run_script $at "kill -$signal \$PPID; move" "kill -$signal \$PPID; move"
      if [ $pose -lt 3 ]; then expect_stopped interrupted; else [ $code -eq 0 ] || fail "$code"; fi
      expect_moved $pose
      expect_second_run_finishes
      expect_same_unheard $pose

      # It reaches mv too, as Ctrl-C does, and comes again as each file is put back.
      for first in : move; do
        run_script $at "$first; kill -$signal \$PPID \$\$" "kill -$signal \$PPID \$\$; move"
        expect_stopped "$moving couldn't be moved\$"
        expect_moved $((pose - 1))
        expect_second_run_finishes
        expect_same_unheard $((pose - 1))
      done
    done

    # Another program takes the new name just before the move.
    run_script $at 'echo rival > "$to"; move || true' move
    expect_stopped '.* is in use$'
    expect_moved $((pose - 1))
    grep -q rival -- * || fail "the other program's file was overwritten"
    expect_same_unheard $((pose - 1))

    # No move works any more, so each file that's out of place has to be named.
    run_script $at 'move; false' false
    expect_stopped "$moving couldn't be moved, and "
    for file in $(contents | grep -vxF "$(after_poses $((pose - 1)))"); do
      grep -qF "${file%:*} couldn't be put back" ../error || fail "it didn't name ${file%:*}"
    done

    # Another program takes each old name just before its file is put back.
    run_script $at 'move; false' 'echo rival > "$to"; move'
    expect_stopped "$moving couldn't be moved"
    read -r count < ../count
    [ "$(grep -l rival -- * | wc -l)" -eq $((count - at)) ] || fail "its file was overwritten"
    [ "$(contents | wc -l)" -eq $move_count ] || fail "a file was lost"
  done
done
