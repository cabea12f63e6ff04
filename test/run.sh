#!/bin/sh
# Runs the built program, $PROGRAM, in an empty folder.
set -eu

echo 'a[08-10].png' | "$PROGRAM" expand > names
printf 'a08.png\na09.png\na10.png\n' | cmp - names
