#!/bin/sh
# Runs test/archive.sh on 6 million names. Give it the built program's full path in $PROGRAM.
set -eu

script=$(cd "$(dirname "$0")/../test" && pwd)/archive.sh
folder=$(mktemp -d)
trap 'rm -r "$folder"' EXIT
cd "$folder"
SHOTS=600 sh "$script"
