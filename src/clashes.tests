import ../layouts { french, german, keypad, us }
import ../platforms { linux, mac, windows }
import ../tests/helpers { clashes }

test "a layout can put two characters' shortcuts on the same keys" {
  shortcuts = ["Ctrl+/", "Ctrl+7", "Ctrl+Shift+7"]
  expect clashes(us, shortcuts) == []
  expect clashes(german, shortcuts) == ["Ctrl+Shift+7: 0 2"]
}

test "a character can land on another shortcut's position" {
  expect clashes(us, ["Ctrl+Z", "Ctrl+KeyW"]) == []
  expect clashes(french, ["Ctrl+Z", "Ctrl+KeyW"]) == ["Ctrl+Z: 0 1"]
}

test "the primary modifier clashes with the one that it stands for" {
  shortcuts = ["Primary+A", "Ctrl+A", "Meta+A"]
  expect clashes(us, shortcuts) == ["Ctrl+A: 0 1"]
  expect clashes(us, shortcuts, mac()) == ["Command-A: 0 2"]
}

test "AltGr clashes with what the platform takes it for" {
  shortcuts = ["@", "Ctrl+Alt+Q", "Alt+Q"]
  expect clashes(german, shortcuts) == ["AltGr+Q: 0 1"]
  expect clashes(german, shortcuts, mac()) == ["Option-Q: 0 2"]
  expect clashes(german, shortcuts, linux()) == []
}

test "a label clashes with a shortcut that has other keys too" {
  expect clashes(german + keypad, ["Ctrl+/", "Ctrl+NumpadDivide"]) == ["Ctrl+Num Divide: 0 1"]
}

test "each keystroke is reported once, with all that it sets off" {
  expect clashes(us, ["F1", "x", "KeyX", "F1", "X", "F2"], linux()) == ["F1: 0 3", "X: 1 2 4"]
}

test "a Shift that counts twice makes a clash, where otherwise one is unreachable" {
  shortcuts = ["Ctrl+?", "Ctrl+Shift+?"]
  expect clashes(us, shortcuts) == []
  expect clashes(us, shortcuts, Platform { ..windows(), shift_counts_twice: true })
    == ["Ctrl+Shift+/: 0 1"]
}

test "unreachable shortcuts don't clash" { expect clashes(us, ["Ctrl+ö", "Ctrl+ö"]) == [] }

test "a shortcut clashes with every sequence that it begins" {
  expect clashes(us, ["Ctrl+K Ctrl+S", "Ctrl+K", "Ctrl+K Ctrl+C", "Ctrl+S"]) == ["Ctrl+K: 0 1 2"]
}

test "sequences may share their first steps, and a later step may be a shortcut of its own" {
  expect clashes(us, ["Ctrl+K Ctrl+S", "Ctrl+K Ctrl+C", "Ctrl+S"]) == []
}

test "a layout can make one sequence the start of another" {
  shortcuts = ["Ctrl+K Ctrl+/", "Ctrl+K Ctrl+Shift+7 x"]
  expect clashes(german, shortcuts) == ["Ctrl+K then Ctrl+Shift+7: 0 1"]
  expect clashes(us, shortcuts) == []
}

test "a sequence's first keys can set off a shortcut whose label has other keys" {
  expect clashes(us + keypad, ["Ctrl+/", "Ctrl+NumpadDivide x"]) == ["Ctrl+Num Divide: 0 1"]
  expect clashes(us + keypad, ["Ctrl+/ x", "Ctrl+NumpadDivide"]) == ["Ctrl+Num Divide: 0 1"]
}

test "presses that no binding's label starts with don't clash" {
  expect clashes(us + keypad, ["/ NumpadDivide", "NumpadDivide /"]) == []
}

test "one sequence can be in a clash at each of its steps" {
  expect clashes(us, ["a b c", "x", "a b", "x", "a", "a b c"], linux())
    == ["A: 0 2 4 5", "A then B: 0 2 5", "A then B then C: 0 5", "X: 1 3"]
}

test "the same presses are one clash, whichever keys are held for them" {
  expect clashes(german, ["@ x", "Ctrl+Alt+Q x y", "Ctrl+Alt+Q x"]) == ["AltGr+Q then X: 0 1 2"]
}

test "a clash leaves out a sequence that's unreachable at a later step" {
  expect clashes(us, ["g", "g ö", "g i"]) == ["G: 0 2"]
}
