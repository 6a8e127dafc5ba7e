// Latin letters on layouts that don't type them.

import ../layouts { french, german, us }
import ../platforms { linux, mac, windows }
import ../shortcuts { Binding, Label, Modifiers, NameError, Platform, Shortcut, Step, Unreachable }
import ./helpers { clashes, family, keyboard, words }

// The letters in its cells are Cyrillic.
const russian = """
  Digit1  1  !
  KeyA    ф  Ф
  KeyS    ы  Ы
  KeyK    л  Л
  KeyC    с  С
  KeyV    м  М
  KeyB    и  И

  """

const control = Modifiers { control: true }

fn keys(table: Str, shortcut: Str, platform: Platform = windows()) -> List<(Modifiers, Text)> {
  pressed = keyboard(table, platform).keystrokes(Shortcut.parse(shortcut))
  pressed.map(keystroke => (keystroke.held, keystroke.key.position))
}

test "a letter that no key types is pressed at its US position, with just its own modifiers" {
  expect keys(russian, "Primary+V", each(windows(), linux())) == [(control, "KeyV")]
  expect keys(russian, each("Primary+V", "Meta+V"), mac()) == [(Modifiers { meta: true }, "KeyV")]
  expect keys(russian, "Ctrl+Shift+S") == [(Modifiers { control: true, shift: true }, "KeyS")]
  expect keys(russian, "Alt+A") == [(Modifiers { alt: true }, "KeyA")]
}

test "its label gives the Latin capital, in all three styles" {
  paste = Shortcut.parse("Primary+V")
  expect keyboard(russian).label(paste)
    == Label { symbols: "Ctrl+V", words: "Ctrl+V", spoken: "Control V" }
  expect keyboard(russian, mac()).label(paste)
    == Label { symbols: "⌘V", words: "Command-V", spoken: "Command V" }
  expect words(russian, "Ctrl+Shift+S") == "Ctrl+Shift+S"
  expect words(russian, "Alt+A") == "Alt+A"
}

test "its keystroke has the layout's own key, and the capital beside it" {
  sample = keyboard(russian)
  [keystroke] = sample.keystrokes(Shortcut.parse("Ctrl+V")) else panic("not one step")
  expect sample.layout.keys.has(keystroke.key) and keystroke.key.cap == "М"
  expect keystroke.letter == "V" and keystroke.cap() == "V"
}

test "the layout's own characters and positions keep their labels" {
  expect words(russian, "Ctrl+л") == "Ctrl+Л"
  expect words(russian, "Ctrl+KeyB") == "Ctrl+И"
}

test "nothing else falls back" {
  expect words(russian, each("v", "Shift+V", "Ctrl+Z", "Ctrl+é", "Ctrl+/")) fails Unreachable {
    step: 1,
    obstacle: :no_such_character,
    ..,
  }

  // The last two are next to a and z in Unicode.
  more = russian + "Digit2 ж\nKey2 э\nSlash ю\nKeyE у\nKey@ я\nKey[ ч"
  expect words(more, each("Ctrl+2", "Ctrl+/", "Ctrl+é", "Ctrl+`", "Ctrl+\{")) fails Unreachable {
    obstacle: :no_such_character,
    ..,
  }

  capital = Shortcut { steps: [Step { control: true, trigger: :character('V') }] }
  expect keyboard(russian).label(capital) fails Unreachable { obstacle: :no_such_character, .. }
}

test "each step of a sequence falls back by itself" {
  expect keys(russian, "Ctrl+K Ctrl+S") == [(control, "KeyK"), (control, "KeyS")]
  expect words(russian, "Ctrl+K Ctrl+S") == "Ctrl+K then Ctrl+S"
  expect words(russian, "Ctrl+K Ctrl+ы") == "Ctrl+K then Ctrl+Ы"
  expect words(russian, "Ctrl+K v") fails Unreachable { step: 2, obstacle: :no_such_character, .. }
}

test "a letter that the layout types doesn't fall back, even if it can't be pressed" {
  table = russian + "KeyX ч Ч v"
  expect words(table, "Ctrl+V", linux()) == "Ctrl+AltGr+Ч"
  expect words(table, "Ctrl+V") fails Unreachable { obstacle: :modifier_in_use(:control), .. }
  expect keys(table, "Ctrl+X", each(windows(), linux())) == [(control, "KeyX")]
  expect words(table, "Ctrl+X", each(windows(), linux())) == "Ctrl+X"
}

test "a capital or a dead key doesn't keep a letter from falling back" {
  table = russian.replace("м  М", each("ה V", "м М dead:v", "dead:v", "V"))
  expect keys(table, "Ctrl+V") == [(control, "KeyV")] and words(table, "Ctrl+V") == "Ctrl+V"
  expect keys("KeyV dead:v", "v") fails Unreachable { obstacle: :dead_key, .. }
  expect keys("KeyX dead:v", "Ctrl+V") fails Unreachable { obstacle: :dead_key, .. }
}

test "a French layout's letters stay where it has them" {
  expect words(french, "Ctrl+A") == "Ctrl+A" and keys(french, "Ctrl+A") == [(control, "KeyQ")]
  expect words(french, "Ctrl+M") == "Ctrl+M" and keys(french, "Ctrl+M") == [(control, "Semicolon")]
  expect clashes(french, ["Ctrl+A", "Ctrl+Q", "Ctrl+M", "Ctrl+KeyM"]) == []
}

test "a letter that falls back still needs the platform to have its modifiers" {
  var terminal = linux()
  terminal.modifiers.retain((modifier, _) => modifier != :meta)
  expect words(russian, "Meta+V", terminal) fails Unreachable {
    obstacle: :missing_modifier(:meta),
    ..,
  }
}

test "a letter that falls back clashes with whatever else its keys set off" {
  expect clashes(russian, ["Ctrl+м", "Ctrl+C", "Ctrl+V", "Ctrl+KeyV"]) == ["Ctrl+М: 0 2 3"]
  expect clashes(russian, ["Ctrl+V", "Ctrl+м"]) == ["Ctrl+V: 0 1"]
  expect clashes(russian, ["Ctrl+K Ctrl+ы", "Ctrl+л Ctrl+S"]) == ["Ctrl+K then Ctrl+Ы: 0 1"]
  expect clashes(russian, ["Ctrl+л", "Ctrl+K Ctrl+S", "Ctrl+Shift+K"]) == ["Ctrl+Л: 0 1"]
  expect clashes("KeyV м М @", ["@", "Ctrl+Alt+V"]) == ["AltGr+М: 0 1"]
}

test "a sheet condenses letters that fall back" {
  bindings = ["C", "V", "A", "B"].map(letter => Binding.parse("Pick", "Ctrl+{letter}"))
  sheet = keyboard(russian).sheet(bindings + [Binding.parse("First", "Ctrl+1")])
  expect sheet.rows.map(row => row.label?.words) == ["Ctrl+A–C or Ctrl+V", "Ctrl+1"]
  expect sheet.unreachable == [] and sheet.clashes == []
}

test "a range takes in letters that are typed, but no key that goes by its own cap" {
  expect family("KeyA ф Ф\nKeyQ b B\nKeyC с С", ["Ctrl+A", "Ctrl+B", "Ctrl+C"]).words == "Ctrl+A–C"
  expect family(russian, ["Ctrl+A", "Ctrl+KeyB", "Ctrl+C"]).words == "Ctrl+A or Ctrl+И or Ctrl+C"
  expect family(russian, ["Ctrl+K Ctrl+A", "Ctrl+K Ctrl+B", "Ctrl+K Ctrl+C"]).words
    == "Ctrl+K then Ctrl+A–C"
}

test "a family keeps both names of a key, unless they're the same" {
  expect family(russian, ["Ctrl+V", "Ctrl+м", "Primary+V"]).words == "Ctrl+V or Ctrl+М"
  expect family(russian, ["Ctrl+K 1", "Ctrl+л 1"]).words == "Ctrl+K then 1, or Ctrl+Л then 1"
  expect family("KeyV м М cap=V", ["Ctrl+V", "Ctrl+м"]).words == "Ctrl+V"
}

test "each letter is labeled as on a US layout, if it has that layout's positions" {
  alphabet = "ABCDEFGHIJKLMNOPQRSTUVWXYZ".char_list()
  cyrillic = "фисвуапршолдьтщзйкыегмцчня".char_list()
  table = List.filled_by(26, i => "Key{alphabet[i]} {cyrillic[i]}").join("\n")
  platform = each(mac(), windows(), linux())
  sample = keyboard(table, platform)
  reference = keyboard(us, platform)
  members = alphabet.map(letter => Shortcut.parse("Primary+Shift+{letter}"))
  for member in members { expect sample.label(member) == reference.label(member) }
  expect sample.family_label(members) == reference.family_label(members)
}

test "a letter whose capital names another key still falls back, under its key's own cap" {
  table = russian + "Extra V"
  expect words(table, "Ctrl+Extra") == "Ctrl+V"
  expect words(table, "Ctrl+V") == "Ctrl+М" and keys(table, "Ctrl+V") == [(control, "KeyV")]
  expect words(table, "Ctrl+C") == "Ctrl+C"
  expect clashes(table, ["Ctrl+V", "Ctrl+Extra"]) == []
  expect family(russian + "Extra B", ["Ctrl+A", "Ctrl+B", "Ctrl+C"]).words
    == "Ctrl+A or Ctrl+И or Ctrl+C"
}

fn letters(table: Str, platform: Platform = windows()) -> Text {
  keyboard(table, platform).letters.join("")
}

test "a keyboard has a capital for each letter that can fall back, unless it's a cap already" {
  platform = each(mac(), windows(), linux())
  expect letters(russian, platform) == "ABCKSV"
  expect letters(russian + "KeyX ч Ч v\nKeyZ я Я cap=Z", platform) == "ABCKSX"
  expect letters(each(us, german, french), platform) == ""
}

test "a capital is left out if it looks or sounds like another key, or like a modifier" {
  expect letters(russian + each("Extra V", "Extra dead:v", "Extra cap=V\u{200b}")) == "ABCKS"
  expect letters("KeyV м М\nKeyB и И cap=v") == "B"

  var emacs = linux()
  emacs.modifiers[:control].symbols = "C"
  expect letters(russian, emacs) == "ABKSV"
}

test "a capital may sound like its own key" {
  expect letters(each("KeyV dead:v", "KeyV м М cap=v")) == "V"
}

test "a capital is left out if it has no name, or would make a label read like a key's name" {
  expect letters(russian + "Extra cap={each("Ctrl+V", "A–V", "K then V", "V or 1")}") == "ABCKS"

  var platform = windows()
  platform.keys["V"] = Label { symbols: "V", words: "V", spoken: "" }
  expect letters(russian, platform) == "ABCKS"
}

test "if it takes several capitals to make a second reading, the last gives way" {
  expect letters(russian + "Extra cap={each("A B", "B A")}") == "ACKSV"
}

test "a keyboard whose own names are at fault is still refused for those" {
  expect keyboard(russian + "Extra cap=Ctrl+V\nOther cap=Ctrl+М") fails NameError.ambiguous_label(
    text
  ) and text == "Ctrl+М"
}
