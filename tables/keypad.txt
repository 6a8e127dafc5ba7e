# A numeric keypad. Its digits depend on Num Lock, so they're only reached by position.
NumpadDivide   /
NumpadMultiply *
NumpadSubtract -
NumpadAdd      +
NumpadEnter
NumpadDecimal
Numpad0
Numpad1
Numpad2
Numpad3
Numpad4
Numpad5
Numpad6
Numpad7
Numpad8
Numpad9
