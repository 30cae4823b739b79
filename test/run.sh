#!/bin/sh
# Tries the built program, $PROGRAM, on real files. It runs in an empty folder.
set -eu

printf 'true -> any\n' > rules
printf 'fields lid\n1:00 usb lid=open\n' > trace
test "$("$PROGRAM" rules trace)" = 'rules: 1, wakes: 1'
