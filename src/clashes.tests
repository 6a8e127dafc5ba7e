import ../layouts { french, german, keypad, us }
import ../platforms { linux, mac, windows }

// Names each shortcut's command by its index, and gives each clash as in "Ctrl+S: 0 2".
fn clashes(table: Str, platform: Platform, shortcuts: [Str]) -> List<Text> {
  bindings = List.filled_by(shortcuts.size, i => Binding.parse("{i}", shortcuts[i]))
  find_clashes(Layout.parse(table), platform, [], bindings).map(clash => {
    "{clash.label.words}: {clash.bindings.map(binding => binding.command).join(" ")}"
  })
}

test "a layout can put two characters' shortcuts on the same keys" {
  shortcuts = ["Ctrl+/", "Ctrl+7", "Ctrl+Shift+7"]
  expect clashes(us, windows(), shortcuts) == []
  expect clashes(german, windows(), shortcuts) == ["Ctrl+Shift+7: 0 2"]
}

test "a character can land on another shortcut's position" {
  expect clashes(us, windows(), ["Ctrl+Z", "Ctrl+KeyW"]) == []
  expect clashes(french, windows(), ["Ctrl+Z", "Ctrl+KeyW"]) == ["Ctrl+Z: 0 1"]
}

test "the primary modifier clashes with the one that it stands for" {
  shortcuts = ["Primary+A", "Ctrl+A", "Meta+A"]
  expect clashes(us, windows(), shortcuts) == ["Ctrl+A: 0 1"]
  expect clashes(us, mac(), shortcuts) == ["Command-A: 0 2"]
}

test "AltGr clashes with what the platform takes it for" {
  shortcuts = ["@", "Ctrl+Alt+Q", "Alt+Q"]
  expect clashes(german, windows(), shortcuts) == ["AltGr+Q: 0 1"]
  expect clashes(german, mac(), shortcuts) == ["Option-Q: 0 2"]
  expect clashes(german, linux(), shortcuts) == []
}

test "a label clashes with a shortcut that has other keys too" {
  expect clashes(german + keypad, windows(), ["Ctrl+/", "Ctrl+NumpadDivide"])
    == ["Ctrl+Num Divide: 0 1"]
}

test "each keystroke is reported once, with all that it sets off" {
  expect clashes(us, linux(), ["F1", "x", "KeyX", "F1", "X", "F2"]) == ["F1: 0 3", "X: 1 2 4"]
}

test "a Shift that counts twice makes a clash, where otherwise one is unreachable" {
  shortcuts = ["Ctrl+?", "Ctrl+Shift+?"]
  expect clashes(us, windows(), shortcuts) == []
  expect clashes(us, Platform { ..windows(), shift_counts_twice: true }, shortcuts)
    == ["Ctrl+Shift+/: 0 1"]
}

test "unreachable shortcuts don't clash" {
  expect clashes(us, windows(), ["Ctrl+ö", "Ctrl+ö"]) == []
}

test "a shortcut clashes with every sequence that it begins" {
  expect clashes(us, windows(), ["Ctrl+K Ctrl+S", "Ctrl+K", "Ctrl+K Ctrl+C", "Ctrl+S"])
    == ["Ctrl+K: 0 1 2"]
}

test "sequences may share their first steps, and a later step may be a shortcut of its own" {
  expect clashes(us, windows(), ["Ctrl+K Ctrl+S", "Ctrl+K Ctrl+C", "Ctrl+S"]) == []
}

test "a layout can make one sequence the start of another" {
  shortcuts = ["Ctrl+K Ctrl+/", "Ctrl+K Ctrl+Shift+7 x"]
  expect clashes(german, windows(), shortcuts) == ["Ctrl+K then Ctrl+Shift+7: 0 1"]
  expect clashes(us, windows(), shortcuts) == []
}

test "a sequence's first keys can set off a shortcut whose label has other keys" {
  expect clashes(us + keypad, windows(), ["Ctrl+/", "Ctrl+NumpadDivide x"])
    == ["Ctrl+Num Divide: 0 1"]
  expect clashes(us + keypad, windows(), ["Ctrl+/ x", "Ctrl+NumpadDivide"])
    == ["Ctrl+Num Divide: 0 1"]
}

test "presses that no binding's label starts with don't clash" {
  expect clashes(us + keypad, windows(), ["/ NumpadDivide", "NumpadDivide /"]) == []
}

test "one sequence can be in a clash at each of its steps" {
  expect clashes(us, linux(), ["a b c", "x", "a b", "x", "a", "a b c"])
    == ["A: 0 2 4 5", "A then B: 0 2 5", "A then B then C: 0 5", "X: 1 3"]
}

test "the same presses are one clash, whichever keys are held for them" {
  expect clashes(german, windows(), ["@ x", "Ctrl+Alt+Q x y", "Ctrl+Alt+Q x"])
    == ["AltGr+Q then X: 0 1 2"]
}

test "a clash leaves out a sequence that's unreachable at a later step" {
  expect clashes(us, windows(), ["g", "g ö", "g i"]) == ["G: 0 2"]
}
