#!/bin/sh
# The built program, $PROGRAM, prints just what README.md shows for its example.
set -eu

# Prints README.md's indented lines from the one that matches $1 to the one that matches $2.
block() {
  sed -n "/^    $1/,/^    $2/s/^    //p" "$(dirname "$0")/../README.md"
}

block 'tmp.main <<' END | sed '1d;$d' | "$PROGRAM" > out
block '> node a' Messages: | diff - out
