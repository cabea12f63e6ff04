#!/bin/sh
# Runs README.md's examples in order, on real files, and expects them to print what it shows.
set -eu

# An example is an indented block that begins with a prompt.
awk '/^    \$ / { inside = 1 } !/^    / { inside = 0 } inside { print substr($0, 5) }' \
  "$(dirname "$0")/../README.md" > shown
grep -qx '\$ sh tidy.sh' shown

mkdir work && cd work
ln -s "$PROGRAM" frameseq
sed -n 's/^\$ //p' ../shown | while read -r command; do
  printf '$ %s\n' "$command"

  # check exits with 1 when it finds a problem, and any other failure shows in the output.
  sh -c "$command" < /dev/null 2>&1 || [ $? -eq 1 ]
done > ../printed
diff ../shown ../printed
