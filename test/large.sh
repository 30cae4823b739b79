#!/bin/sh
# Audits 100,000 wakes, which is years of them, against 102 rules. It runs in an empty folder.
set -eu

# Each charge level has a rule that allows only the alarm. The last rule never matches.
awk 'BEGIN {
  print "true -> any"
  for (charge = 0; charge < 100; charge++) print "lid = \"closed\" and charge = " charge " -> alarm"
  print "power = \"solar\" -> none"
}' > rules

awk 'BEGIN {
  print "fields lid, power, charge"
  for (n = 0; n < 100000; n++) {
    print n, (n < 25000 ? "usb" : "alarm"), "lid=closed power=battery charge=" n % 100
  }
}' > trace

code=0
"$PROGRAM" rules trace > out || code=$?
test "$code" = 1
test "$(grep -c '^  allowed ' out)" = 75000
test "$(grep -c '^  denied ' out)" = 25000
test "$(grep -c '^  trace line ' out)" = 25000
grep -qx 'Rules that never decided a wake: 2' out

# One rule is inserted at the top, which renumbers the others and takes over from the rule for 7.
{ echo 'lid = "closed" and charge = 7 and power = "battery" -> usb'; cat rules; } > edited
code=0
"$PROGRAM" --against rules edited trace > out || code=$?
test "$code" = 1
test "$(grep -c '^  trace line ' out)" = 1000
grep -v -e '^  trace line ' -e '^    before:' -e '^    after:' -e '^      by rule ' -e '^$' out > summary
diff - summary <<'END'
Compared: 100,000 wakes, blocked 25000 before and 25500 after
  alarm: 75,000 wakes, blocked 0 before and 750 after
  usb: 25,000 wakes, blocked 25000 before and 24750 after
Newly blocked: 750
Newly allowed: 250
Rules removed: 0
Rules added: 1
  rule line 1: lid = "closed" and charge = 7 and power = "battery" -> usb
    decided 1,000 wakes, of which 1000 changed verdict
Kept rules that no longer decide a wake: 1
  rule line 10: lid = "closed" and charge = 7 -> alarm
    matched 1,000 wakes, but gave way to more specific rules
END

# Tidying every rule changes nothing.
sed 's/ = /=/g; s/ and /  AND /; s/^true/TRUE/' rules > tidied
"$PROGRAM" --against rules tidied trace > out
test "$(grep -c '^[A-Z].*: 0$' out)" = 5

# Half of these wakes have a time with no seconds, and the rest a serial number in its place.
awk 'BEGIN {
  print "fields at"
  for (n = 0; n < 100000; n++) print n, "usb", (n % 2 ? "at=2027-01-06T23:41Z" : "at=" n + 1 "e1000000000")
}' > stamped
printf 'true -> any\n' > open
printf 'true -> any\n\fat >\v2027-01-06 -> usb\n' > dated
"$PROGRAM" --against open dated stamped > out
grep -qx '    decided 50,000 wakes, of which 0 changed verdict; undecided for 50,000 wakes' out

# Damage at the very end stops the whole report, even through a pipe.
expect_refused() {
  code=0
  { cat trace; printf "$1"; } | "$PROGRAM" rules - > out 2> err || code=$?
  test "$code" = 2
  test ! -s out
  grep -q "standard input: line 100002: .*$2" err
}

expect_refused '100000 usb lid=clo' 'cut short'
expect_refused '# suspend\000\000100000 usb lid=closed\n' 'U+0000'
