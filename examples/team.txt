# The options, and how long it takes to change from one to another.
setting System (60 min): Windows, macOS, Ubuntu
setting Screen reader (15 min): NVDA, JAWS, Narrator, VoiceOver, Orca
setting Browser (5 min): Chrome, Firefox, Edge, Safari
setting Zoom: 100%, 200%, 400%
setting Contrast (2 min): Default, High contrast dark, High contrast light

testing 25 min

# The combinations that can't exist.
forbid Screen reader = NVDA | JAWS | Narrator, System != Windows
forbid Screen reader = VoiceOver, System != macOS
forbid Screen reader = Orca, System != Ubuntu
forbid Browser = Safari, System != macOS

# What most customers use, and a setup from a bug report.
require System = Windows, Screen reader = JAWS, Browser = Chrome, Zoom = 100%, Contrast = Default
require Screen reader = VoiceOver, Browser = Safari, Zoom = 400%

# Only Ann has a JAWS license, and Edge isn't installed on the Mac.
machine Ann / ThinkPad: System = Windows
machine Bo / MacBook: System = macOS, Browser != Edge
machine Bo / Lab PC: System = Windows, Screen reader != JAWS
machine Chidi / Desktop: System = Windows | Ubuntu, Screen reader != JAWS
