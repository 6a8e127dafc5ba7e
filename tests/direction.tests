// Labels whose caps are from scripts that are written from right to left.

import ../platforms { mac, windows }
import ../shortcuts { Keyboard, Layout, Platform, Shortcut }
import ./screen { drawn }

// These are given by their codes, so that an editor can't reorder this file.
const samekh = "\u{5e1}"
const lamed = "\u{5dc}"
const dalet = "\u{5d3}"

const hebrew = """
  Digit1  1       !
  Digit2  2       @
  Digit3  3       #
  KeyX    U+05E1  X
  KeyK    U+05DC  K
  KeyS    U+05D3  S

  """

fn keyboard(table: Str, platform: Platform = windows()) -> Keyboard {
  Keyboard(Layout.parse(table), platform)
}

fn menu(table: Str, members: [Str], platform: Platform = windows()) -> Text {
  drawn(keyboard(table, platform).family_label(members.map(text => Shortcut.parse(text))).symbols)
}

test "a menu shows Hebrew steps in the order that they're pressed" {
  expect menu(hebrew, ["Ctrl+KeyX 1"]) == "Ctrl+{samekh} 1"
  expect menu(hebrew, ["Ctrl+1 KeyX"]) == "Ctrl+1 {samekh}"
  expect menu(hebrew, ["Ctrl+KeyK KeyS"]) == "Ctrl+{lamed} {dalet}"
  expect menu(hebrew, ["Ctrl+KeyK 1", "Ctrl+KeyK 2", "Ctrl+KeyK 3"]) == "Ctrl+{lamed} 1–3"
  expect menu(hebrew, ["Primary+KeyK Primary+KeyS"], mac()) == "⌘{lamed} ⌘{dalet}"
}

test "speech has no marks, and nor has a label whose letters fall back" {
  sample = keyboard(hebrew)
  expect sample.label(Shortcut.parse("Ctrl+KeyX 1")).spoken == "Control {samekh} then 1"
  expect sample.label(Shortcut.parse("Ctrl+KeyK KeyS")).spoken == "Control {lamed} then {dalet}"
  expect sample.label(Shortcut.parse("Ctrl+K Ctrl+S")).symbols == "Ctrl+K Ctrl+S"
}
