// Cyrillic and Greek caps that look like the capital of a Latin letter that falls back.

import ../platforms { windows }
import ../shortcuts { Binding, Keyboard, Label, Layout, Platform, Shortcut }

// The letters in its cells are Cyrillic.
const russian = """
  KeyX         ч  Ч
  BracketLeft  х  Х
  KeyV         м  М
  KeyM         ь  Ь
  KeyC         с  С
  KeyK         л  Л

  """

fn keyboard(table: Str, platform: Platform = windows()) -> Keyboard {
  Keyboard(Layout.parse(table), platform)
}

fn label(table: Str, shortcut: Str, platform: Platform = windows()) -> Label {
  keyboard(table, platform).label(Shortcut.parse(shortcut))
}

fn in_every_style(name: Str) -> Label { Label { symbols: name, words: name, spoken: name } }

test "a cap that looks like a letter on another key has its script before it" {
  expect label(russian, "Ctrl+X").symbols == "Ctrl+X"
  expect label(russian, each("Ctrl+BracketLeft", "Ctrl+х"))
    == Label { symbols: "Ctrl+Cyrillic Х", words: "Ctrl+Cyrillic Х", spoken: "Control Cyrillic Х" }
  expect label(russian, "BracketLeft") == in_every_style("Cyrillic Х")
}

test "a sheet's rows and clashes name the script too" {
  bindings = [Binding.parse("Mute", "Ctrl+KeyV"), Binding.parse("Paste", "Ctrl+V")]
  sheet = keyboard(russian).sheet(bindings)
  expect sheet.rows.map(row => row.label?.words) == ["Ctrl+Cyrillic М", "Ctrl+V"]
  expect sheet.clashes.map(clash => clash.label.words) == ["Ctrl+Cyrillic М"]
  expect sheet.clashes[0].bindings == bindings
}

test "a cap stays bare unless a letter that looks like it falls back to another key" {
  expect label(russian, "Ctrl+KeyC").words == "Ctrl+С"
  expect label(russian, "Ctrl+KeyK").words == "Ctrl+Л"
  expect label(russian.replace("KeyM", "# KeyM"), "Ctrl+KeyV").words == "Ctrl+М"
}

test "a platform's own name for a look-alike wins" {
  var platform = windows()
  platform.keys["Х"] = in_every_style("Ха")
  expect label(russian, "Ctrl+BracketLeft", platform).words == "Ctrl+Ха"
}
