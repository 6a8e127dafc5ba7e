import ../layouts { french, german, keypad, us }
import ../platforms { linux, mac, windows }

// Names each shortcut's command by its index, and gives each clash as in "Ctrl+S: 0 2".
fn clashes(table: Str, platform: Platform, shortcuts: [Str]) -> List<Text> {
  bindings = List.filled_by(shortcuts.size, i => Binding.parse("{i}", shortcuts[i]))
  find_clashes(Layout.parse(table), platform, bindings).map(clash => {
    "{clash.label.words}: {clash.bindings.map(binding => binding.command).join(" ")}"
  })
}

test "a layout can put two characters' shortcuts on the same keys" {
  shortcuts = ["Ctrl+/", "Ctrl+7", "Ctrl+Shift+7"]
  expect clashes(us, windows(), shortcuts) == []
  expect clashes(german, windows(), shortcuts) == ["Ctrl+Shift+7: 0 2"]
}

test "a character can land on another shortcut's position" {
  expect clashes(us, windows(), ["Ctrl+Z", "Ctrl+KeyW"]) == []
  expect clashes(french, windows(), ["Ctrl+Z", "Ctrl+KeyW"]) == ["Ctrl+Z: 0 1"]
}

test "the primary modifier clashes with the one that it stands for" {
  shortcuts = ["Primary+A", "Ctrl+A", "Meta+A"]
  expect clashes(us, windows(), shortcuts) == ["Ctrl+A: 0 1"]
  expect clashes(us, mac(), shortcuts) == ["Command-A: 0 2"]
}

test "AltGr clashes with what the platform takes it for" {
  shortcuts = ["@", "Ctrl+Alt+Q", "Alt+Q"]
  expect clashes(german, windows(), shortcuts) == ["AltGr+Q: 0 1"]
  expect clashes(german, mac(), shortcuts) == ["Option-Q: 0 2"]
  expect clashes(german, linux(), shortcuts) == []
}

test "a label clashes with a shortcut that has other keys too" {
  expect clashes(german + keypad, windows(), ["Ctrl+/", "Ctrl+NumpadDivide"])
    == ["Ctrl+Num Divide: 0 1"]
}

test "each keystroke is reported once, with all that it sets off" {
  expect clashes(us, linux(), ["F1", "x", "KeyX", "F1", "X", "F2"]) == ["F1: 0 3", "X: 1 2 4"]
}

test "a Shift that counts twice makes a clash, where otherwise one is unreachable" {
  shortcuts = ["Ctrl+?", "Ctrl+Shift+?"]
  expect clashes(us, windows(), shortcuts) == []
  expect clashes(us, Platform { ..windows(), shift_counts_twice: true }, shortcuts)
    == ["Ctrl+Shift+/: 0 1"]
}

test "unreachable shortcuts don't clash" {
  expect clashes(us, windows(), ["Ctrl+ö", "Ctrl+ö"]) == []
}
