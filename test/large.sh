#!/bin/sh
# Audits 100,000 wakes, which is years of them, against 102 rules. It runs in an empty folder.
set -eu

# Each charge level has a rule that allows only the alarm. The last rule never matches.
awk 'BEGIN {
  print "true -> any"
  for (charge = 0; charge < 100; charge++) print "lid = \"closed\" and charge = " charge " -> alarm"
  print "power = \"solar\" -> none"
}' > rules

awk 'BEGIN {
  print "fields lid, power, charge"
  for (n = 0; n < 100000; n++) {
    print n, (n < 25000 ? "usb" : "alarm"), "lid=closed power=battery charge=" n % 100
  }
}' > trace

code=0
"$PROGRAM" rules trace > out || code=$?
test "$code" = 1
test "$(grep -c '^  allowed ' out)" = 75000
test "$(grep -c '^  denied ' out)" = 25000
test "$(grep -c '^  trace line ' out)" = 25000
grep -qx 'Rules that never decided a wake: 2' out

# Damage at the very end stops the whole report, even through a pipe.
expect_refused() {
  code=0
  { cat trace; printf "$1"; } | "$PROGRAM" rules - > out 2> err || code=$?
  test "$code" = 2
  test ! -s out
  grep -q "standard input: line 100002: .*$2" err
}

expect_refused '100000 usb lid=clo' 'cut short'
expect_refused '# suspend\000\000100000 usb lid=closed\n' 'U+0000'
