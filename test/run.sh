#!/bin/sh
# Tries the built program, $PROGRAM, on real files. It runs in an empty folder.
set -eu

printf 'fields lid\n1:00 usb lid=open\n' > trace
test "$("$PROGRAM" trace)" = '1 wake'
