import ../platforms { linux, mac, windows }
import ../tests/helpers { styles }
import ./layout { Key }

fn written(platform: Platform, held: Modifiers, cap: Str) -> Text {
  styles(keystroke_label(platform, Keystroke { held, key: Key { position: "KeyA", cap } }))
}

const control = Modifiers { control: true }

test "each platform has its own names, order and joiner" {
  held = Modifiers { control: true, alt: true, shift: true, meta: true }
  expect written(mac(), held, "Backspace")
    == "⌃⌥⇧⌘⌫ | Control-Option-Shift-Command-Delete | Control Option Shift Command Delete"
  expect written(windows(), held, "PageUp")
    == "⊞+Ctrl+Alt+⇧+PgUp | Win+Ctrl+Alt+Shift+Page Up | Windows Control Alt Shift Page Up"
  expect written(linux(), Modifiers { meta: true, alt_graph: true }, "Q")
    == "Super+AltGr+Q | Super+AltGr+Q | Super Alt Graph Q"
}

test "a key with no modifiers has no joiner" {
  expect written(windows(), Modifiers {}, "F5") == "F5 | F5 | F5"
}

test "punctuation is spelled out where it could be missed" {
  expect written(windows(), control, "+") == "Ctrl++ | Ctrl+Plus | Control plus"
  expect written(windows(), control, "/") == "Ctrl+/ | Ctrl+/ | Control slash"
  expect written(windows(), control, " ") == "Ctrl+Space | Ctrl+Space | Control Space"
}

test "all ASCII punctuation can be spoken" {
  platform = each(mac(), windows(), linux())
  for code in u8(' ')..=u8('~') {
    spoken = cap_label(platform, "{Char(code)}").spoken
    expect spoken.bytes.all(byte => byte.is_letter() or byte.is_digit() or byte == ' ')
    expect not spoken.is_blank()
  }
}

test "a character with no name is never invisible or silent" {
  expect written(linux(), control, "Ö") == "Ctrl+Ö | Ctrl+Ö | Control Ö"
  expect written(linux(), control, "№") == "Ctrl+№ | Ctrl+№ | Control U+2116"
  expect written(linux(), control, "\u{94d}") == "Ctrl+◌\u{94d} | Ctrl+◌\u{94d} | Control U+094D"
  expect written(linux(), control, "\u{200d}") == "Ctrl+U+200D | Ctrl+U+200D | Control U+200D"
  expect written(linux(), control, "\u{a0}") == "Ctrl+U+00A0 | Ctrl+U+00A0 | Control U+00A0"
}

test "each kind of mark gets a circle to sit on" {
  mark = each("\u{301}", "\u{93e}", "\u{20dd}")
  expect cap_label(linux(), mark).words == "◌{mark}"
}

test "a space with no name, or a letter that shows nothing, is written as its code" {
  expect written(Platform { ..linux(), keys: Map() }, control, " ")
    == "Ctrl+U+0020 | Ctrl+U+0020 | Control U+0020"
  expect written(linux(), control, "\u{3164}") == "Ctrl+U+3164 | Ctrl+U+3164 | Control U+3164"
}

test "keys that come in pairs have their names the right way round" {
  platform = each(mac(), windows(), linux())
  expect ["Up", "Down", "Left", "Right"].map(way => styles(cap_label(platform, "Arrow{way}"))) == [
    "↑ | Up Arrow | Up Arrow",
    "↓ | Down Arrow | Down Arrow",
    "← | Left Arrow | Left Arrow",
    "→ | Right Arrow | Right Arrow",
  ]

  expect "()[]\{}<>/\\".char_list().map(cap => cap_label(platform, "{cap}").spoken) == [
    "left parenthesis", "right parenthesis", "left bracket", "right bracket", "left brace",
    "right brace", "less than", "greater than", "slash", "backslash",
  ]
}

test "a Mac's keys have the signs and names of its own menus" {
  caps = ["Enter", "Delete", "Tab", "Escape", "Home", "End", "PageUp", "PageDown"]
  expect caps.map(cap => styles(cap_label(mac(), cap))) == [
    "↩ | Return | Return",
    "⌦ | Forward Delete | Forward Delete",
    "⇥ | Tab | Tab",
    "⎋ | Esc | Escape",
    "↖ | Home | Home",
    "↘ | End | End",
    "⇞ | Page Up | Page Up",
    "⇟ | Page Down | Page Down",
  ]
}

test "a caller can translate a name, and it keeps its place in the order" {
  var platform = windows()
  platform.modifiers[:control] = Label { symbols: "Strg", words: "Strg", spoken: "Steuerung" }
  platform.keys["Delete"] = Label { symbols: "Entf", words: "Entf", spoken: "Entfernen" }
  expect written(platform, Modifiers { alt: true, control: true }, "Delete")
    == "Strg+Alt+Entf | Strg+Alt+Entf | Steuerung Alt Entfernen"
}

// Each cap is pressed with Ctrl, and they have spaces between them.
fn with_control(caps: Str) -> Keystrokes {
  caps.words().map(cap => Keystroke { held: control, key: Key { position: cap, cap } })
}

test "each step gives its own modifiers" {
  expect styles(shortcut_label(windows(), with_control("K S")))
    == "Ctrl+K Ctrl+S | Ctrl+K then Ctrl+S | Control K then Control S"
}

test "a sequence changes the separator for all of a family's parts, except in symbols" {
  expect styles(family_label(mac(), ["A", "Z", "K 1", "K 2", "K 3"].map(with_control)))
    == [
      "⌃A or ⌃Z or ⌃K ⌃1–3",
      "Control-A, or Control-Z, or Control-K then Control-1–3",
      "Control A, or Control Z, or Control K then Control 1 through 3",
    ].join(" | ")
}
