fields lid, power, charge, docked
2027-01-06T18:02Z keyboard lid=open power=ac charge=96 docked=false
2027-01-06T23:41Z alarm lid=closed power=battery charge=41 docked=false
2027-01-07T01:17Z usb lid=closed power=battery charge=38
2027-01-07T05:30Z alarm lid=closed power=battery charge=7 docked=false
