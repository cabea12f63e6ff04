#!/bin/sh
set -eu

stop() { printf 'stopped: %s\n' "$1" >&2; exit 1; }

look() {
  while [ $# -gt 0 ]; do
    [ -f "$1" ] || stop "$1 isn't a file"
    if [ -e "$2" ] || [ -L "$2" ]; then stop "$2 is in use"; fi
    shift 2
  done
}

move_pose() {
  look "$@"
  while [ $# -gt 0 ]; do
    mv -n -- "$1" "$2"
    [ ! -e "$1" ] || stop "$2 is in use"
    shift 2
  done
}
