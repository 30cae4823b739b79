Compared: 4 wakes, blocked 2 before and 1 after
  alarm: 2 wakes, blocked 1 before and 0 after
  keyboard: 1 wake, blocked 0 before and 0 after
  usb: 1 wake, blocked 1 before and 1 after

Newly blocked: 0

Newly allowed: 1
  trace line 5: 2027-01-07T05:30Z alarm lid=closed power=battery charge=7 docked=false
    before:
      equally specific rules disagree:
        allowed by rule line 4: lid = "closed" and power = "battery" -> power_button, alarm
        denied by rule line 5: lid = "closed" and charge < 10 -> power_button
    after:
      by rule line 4: lid = "closed" and power = "battery" -> power_button, alarm
      by rule line 5: lid = "closed" and charge < 10 -> power_button, alarm

Rules removed: 1
  rule line 5: lid = "closed" and charge < 10 -> power_button
    decided 1 wake, of which 1 changed verdict

Rules added: 1
  rule line 5: lid = "closed" and charge < 10 -> power_button, alarm
    decided 1 wake, of which 1 changed verdict

Kept rules that no longer decide a wake: 0
