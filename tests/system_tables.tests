// Tables as a system gives them, which say more than a person would write.

import ../platforms { mac, windows }
import ../shortcuts { Keyboard, Label, Layout, Platform, Shortcut, Step }

fn keyboard(table: Str, platform: Platform = windows()) -> Keyboard {
  Keyboard(Layout.parse(table), platform)
}

fn label(table: Str, shortcut: Str, platform: Platform = windows()) -> Label {
  keyboard(table, platform).label(Shortcut.parse(shortcut))
}

const editing = """
  Enter      U+000D
  Tab        U+0009
  Escape     U+001B
  Backspace  U+0008  U+0008
  Delete     U+007F
  Space      U+0020

  """

test "a key that types a control character goes by its position" {
  expect label(editing, "Ctrl+Enter").words == "Ctrl+Enter"
  expect label(editing, "Shift+Tab").words == "Shift+Tab"
  expect label(editing, "Escape").words == "Esc"
  expect label(editing, "Space").words == "Space"
  expect label(editing, "Primary+Backspace", mac()).symbols == "⌘⌫"
}

test "a shortcut for a control character still reaches its key" {
  expect keyboard(editing).label(Shortcut { steps: [Step { trigger: :character('\r') }] }).words
    == "Enter"
}
