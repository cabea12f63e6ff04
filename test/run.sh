#!/bin/sh
# Runs the built program, $PROGRAM, in an empty folder.
set -eu

printf 'a08.png\na09.png\na10.png\ncaf\351 [1].png\nIcon\r\n' > names
"$PROGRAM" ranges names | "$PROGRAM" expand | cmp - names

# A pass can be named in the listing's own encoding.
word=$(printf 'cl\351s')
printf '%s\n' key_1.jpg key_2.jpg "${word}_1.jpg" > latin
[ "$("$PROGRAM" check --pass key --pass "$word" latin)" = "incomplete: ${word}_[2].jpg" ]

# The script's opening lines have to stay the same, byte for byte. This copy is kept apart from
# src/preamble.sh, so that a slip there can't change both.
cat > opening <<'END'
#!/bin/sh
set -eu

stop() { printf 'stopped: %s\n' "$1" >&2; exit 1; }

look() {
  while [ $# -gt 0 ]; do
    [ -f "$1" ] || stop "$1 isn't a file"
    if [ -e "$2" ] || [ -L "$2" ]; then stop "$2 is in use"; fi
    shift 2
  done
}

move_each() {
  while [ $# -gt 0 ]; do
    why="$1 couldn't be moved"
    mv -n -- "$1" "$2" || return 1
    why="$2 is in use"
    [ ! -e "$1" ] || return 1
    shift 2
  done
}

put_back() {
  trap '' HUP INT QUIT PIPE TERM
  while [ $# -gt 0 ]; do
    [ -e "$1" ] || mv -n -- "$2" "$1" || why="$why, and $2 couldn't be put back"
    shift 2
  done
}

interrupted=
trap 'interrupted=yes' HUP INT QUIT PIPE TERM

move_pose() {
  [ -z "$interrupted" ] || stop "interrupted"
  look "$@"
  move_each "$@" || { put_back "$@"; stop "$why"; }
}
END
"$PROGRAM" renumber < /dev/null | cmp - opening
