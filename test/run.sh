#!/bin/sh
# Runs the built program, $PROGRAM, in an empty folder.
set -eu

printf 'a08.png\na09.png\na10.png\ncaf\351 [1].png\nIcon\r\n' > names
"$PROGRAM" ranges names | "$PROGRAM" expand | cmp - names

# A pass can be named in the listing's own encoding.
word=$(printf 'cl\351s')
printf '%s\n' key_1.jpg key_2.jpg "${word}_1.jpg" > latin
[ "$("$PROGRAM" check --pass key --pass "$word" latin)" = "incomplete: ${word}_[2].jpg" ]
