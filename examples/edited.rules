# condition -> the wake sources that are allowed under it
lid = "open" -> any
lid = "closed" -> power_button, alarm, usb
lid = "closed" and power = "battery" -> power_button, alarm
lid = "closed" and charge < 10 -> power_button, alarm
lid = "closed" and docked -> any
