#!/bin/sh
# Runs the built program, $PROGRAM, in an empty folder.
set -eu

"$PROGRAM" --help | grep -q usage
echo 'a reads 1 writes 1' | "$PROGRAM" - | grep -q 'done: every node runs a'
