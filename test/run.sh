#!/bin/sh
# Tries the built program, $PROGRAM, in an empty folder.
set -eu

key=000102030405060708090a0b0c0d0e0f

{ echo "setup $key 1 5"; sleep 1; } | "$PROGRAM" capture eth0 > lines
head -n 1 lines | grep -q '^ready '
grep -q '^flow 5 ' lines
tail -n 1 lines | grep -q '^until '
