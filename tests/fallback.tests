// Latin letters on layouts that don't type them.

import ../layouts { french, german, us }
import ../platforms { linux, mac, windows }
import ../shortcuts {
  Binding, Keyboard, Label, Layout, Modifiers, NameError, Platform, Shortcut, Step, Unreachable,
}

// The letters in its cells are Cyrillic.
const russian = """
  Digit1  1  !
  KeyA    ф  Ф
  KeyS    ы  Ы
  KeyK    л  Л
  KeyC    с  С
  KeyV    м  М
  KeyB    и  И

  """

const control = Modifiers { control: true }

fn keyboard(table: Str, platform: Platform = windows()) -> Keyboard {
  Keyboard(Layout.parse(table), platform)
}

fn words(table: Str, shortcut: Str, platform: Platform = windows()) -> Text {
  keyboard(table, platform).label(Shortcut.parse(shortcut)).words
}

fn keys(table: Str, shortcut: Str, platform: Platform = windows()) -> List<(Modifiers, Text)> {
  pressed = keyboard(table, platform).keystrokes(Shortcut.parse(shortcut))
  pressed.map(keystroke => (keystroke.held, keystroke.key.position))
}

// Names each shortcut's command by its index, and gives each clash as in "Ctrl+S: 0 2".
fn clashes(table: Str, shortcuts: [Str]) -> List<Text> {
  bindings = List.filled_by(shortcuts.size, i => Binding.parse("{i}", shortcuts[i]))
  keyboard(table).sheet(bindings).clashes.map(clash => {
    "{clash.label.words}: {clash.bindings.map(binding => binding.command).join(" ")}"
  })
}

test "a letter that no key types is pressed at its US position, with just its own modifiers" {
  expect keys(russian, "Primary+V", each(windows(), linux())) == [(control, "KeyV")]
  expect keys(russian, each("Primary+V", "Meta+V"), mac()) == [(Modifiers { meta: true }, "KeyV")]
  expect keys(russian, "Ctrl+Shift+S") == [(Modifiers { control: true, shift: true }, "KeyS")]
  expect keys(russian, "Alt+A") == [(Modifiers { alt: true }, "KeyA")]
}

test "the layout's own characters and positions keep their labels" {
  expect words(russian, "Ctrl+л") == "Ctrl+Л"
  expect words(russian, "Ctrl+KeyB") == "Ctrl+И"
}

test "nothing else falls back" {
  expect words(russian, each("v", "Shift+V", "Ctrl+Z", "Ctrl+é", "Ctrl+/")) fails Unreachable {
    step: 1,
    obstacle: :no_such_character,
    ..,
  }

  // The last two are next to a and z in Unicode.
  more = russian + "Digit2 ж\nKey2 э\nSlash ю\nKeyE у\nKey@ я\nKey[ ч"
  expect words(more, each("Ctrl+2", "Ctrl+/", "Ctrl+é", "Ctrl+`", "Ctrl+\{")) fails Unreachable {
    obstacle: :no_such_character,
    ..,
  }

  capital = Shortcut { steps: [Step { control: true, trigger: :character('V') }] }
  expect keyboard(russian).label(capital) fails Unreachable { obstacle: :no_such_character, .. }
}

test "each step of a sequence falls back by itself" {
  expect keys(russian, "Ctrl+K Ctrl+S") == [(control, "KeyK"), (control, "KeyS")]
  expect words(russian, "Ctrl+K v") fails Unreachable { step: 2, obstacle: :no_such_character, .. }
}

test "a letter that the layout types doesn't fall back, even if it can't be pressed" {
  table = russian + "KeyX ч Ч v"
  expect words(table, "Ctrl+V", linux()) == "Ctrl+AltGr+Ч"
  expect words(table, "Ctrl+V") fails Unreachable { obstacle: :modifier_in_use(:control), .. }
  expect keys(table, "Ctrl+X", each(windows(), linux())) == [(control, "KeyX")]
}

test "a capital or a dead key doesn't keep a letter from falling back" {
  table = each("KeyV ה V", "KeyV м М dead:v")
  expect keys(table, "Ctrl+V") == [(control, "KeyV")]
  expect keys("KeyV dead:v", "v") fails Unreachable { obstacle: :dead_key, .. }
  expect keys("KeyX dead:v", "Ctrl+V") fails Unreachable { obstacle: :dead_key, .. }
}

test "a French layout's letters stay where it has them" {
  expect words(french, "Ctrl+A") == "Ctrl+A" and keys(french, "Ctrl+A") == [(control, "KeyQ")]
  expect words(french, "Ctrl+M") == "Ctrl+M" and keys(french, "Ctrl+M") == [(control, "Semicolon")]
  expect clashes(french, ["Ctrl+A", "Ctrl+Q", "Ctrl+M", "Ctrl+KeyM"]) == []
}

test "a letter that falls back still needs the platform to have its modifiers" {
  var terminal = linux()
  terminal.modifiers.retain((modifier, _) => modifier != :meta)
  expect words(russian, "Meta+V", terminal) fails Unreachable {
    obstacle: :missing_modifier(:meta),
    ..,
  }
}

test "a letter that falls back clashes with whatever else its keys set off" {
  expect clashes(russian, ["Ctrl+м", "Ctrl+C", "Ctrl+V", "Ctrl+KeyV"]) == ["Ctrl+М: 0 2 3"]
  expect clashes(russian, ["Ctrl+л", "Ctrl+K Ctrl+S", "Ctrl+Shift+K"]) == ["Ctrl+Л: 0 1"]
  expect clashes("KeyV м М @", ["@", "Ctrl+Alt+V"]) == ["AltGr+М: 0 1"]
}

fn letters(table: Str, platform: Platform = windows()) -> Text {
  keyboard(table, platform).letters.join("")
}

test "a keyboard has a capital for each letter that can fall back, unless it's a cap already" {
  platform = each(mac(), windows(), linux())
  expect letters(russian, platform) == "ABCKSV"
  expect letters(russian + "KeyX ч Ч v\nKeyZ я Я cap=Z", platform) == "ABCKSX"
  expect letters(each(us, german, french), platform) == ""
}

test "a capital is left out if it looks or sounds like another key, or like a modifier" {
  expect letters(russian + each("Extra V", "Extra dead:v", "Extra cap=V\u{200b}")) == "ABCKS"
  expect letters("KeyV м М\nKeyB и И cap=v") == "B"

  var emacs = linux()
  emacs.modifiers[:control].symbols = "C"
  expect letters(russian, emacs) == "ABKSV"
}

test "a capital may sound like its own key" {
  expect letters(each("KeyV dead:v", "KeyV м М cap=v")) == "V"
}

test "a capital is left out if it has no name, or would make a label read like a key's name" {
  expect letters(russian + "Extra cap={each("Ctrl+V", "A–V", "K then V", "V or 1")}") == "ABCKS"

  var platform = windows()
  platform.keys["V"] = Label { symbols: "V", words: "V", spoken: "" }
  expect letters(russian, platform) == "ABCKS"
}

test "a keyboard whose own names are at fault is still refused for those" {
  expect keyboard(russian + "Extra cap=Ctrl+V\nOther cap=Ctrl+М") fails NameError.ambiguous_label(
    text
  ) and text == "Ctrl+М"
}
