Verdicts: 4 wakes
  allowed  trace line 2: 2027-01-06T18:02Z keyboard lid=open power=ac charge=96 docked=false
           by rule line 2: lid = "open" -> any
  allowed  trace line 3: 2027-01-06T23:41Z alarm lid=closed power=battery charge=41 docked=false
           by rule line 4: lid = "closed" and power = "battery" -> power_button, alarm
  denied   trace line 4: 2027-01-07T01:17Z usb lid=closed power=battery charge=38
           by rule line 4: lid = "closed" and power = "battery" -> power_button, alarm
           undecided for rule line 6: the wake lacks docked
  denied   trace line 5: 2027-01-07T05:30Z alarm lid=closed power=battery charge=7 docked=false
           equally specific rules disagree:
             allowed by rule line 4: lid = "closed" and power = "battery" -> power_button, alarm
             denied by rule line 5: lid = "closed" and charge < 10 -> power_button

Wakes that the policy would have blocked: 2
  trace line 4: 2027-01-07T01:17Z usb lid=closed power=battery charge=38
  trace line 5: 2027-01-07T05:30Z alarm lid=closed power=battery charge=7 docked=false

Rules that never decided a wake: 2
  rule line 3: lid = "closed" -> power_button, alarm, usb
    matched 3 wakes, but gave way to more specific rules
  rule line 6: lid = "closed" and docked -> any
    matched 0 wakes; undecided for 1 wake
