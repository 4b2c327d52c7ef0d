#!/bin/sh
# Runs the built program, $PROGRAM, with nowhere to print.
set -eu

code=0
"$PROGRAM" same T R > /dev/full 2> complaint || code=$?
test "$code" = 101
test -s complaint
