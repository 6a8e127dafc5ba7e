# The keys that are the same in every layout.
Space          U+0020
Enter
Tab
Backspace
Escape
Delete
Home
End
PageUp
PageDown
ArrowUp
ArrowDown
ArrowLeft
ArrowRight
F1
F2
F3
F4
F5
F6
F7
F8
F9
F10
F11
F12
