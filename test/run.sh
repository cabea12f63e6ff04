#!/bin/sh
# Runs the built program, $PROGRAM, in an empty folder.
set -eu

printf 'a08.png\na09.png\na10.png\ncaf\351 [1].png\nIcon\r\n' > names
"$PROGRAM" ranges names | "$PROGRAM" expand | cmp - names
