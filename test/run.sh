#!/bin/sh
# Tries the built program, $PROGRAM, where it needs no tracker.
set -eu

"$PROGRAM" --help | grep -q usage

code=0
"$PROGRAM" not-a-project 2> err || code=$?
[ "$code" = 2 ]
grep -q OWNER/NAME err
