import ../platforms { linux, mac, windows }
import ./layout { Key }

// Gives the three styles, with bars between them.
fn styles(label: Label) -> Text { "{label.symbols} | {label.words} | {label.spoken}" }

fn written(platform: Platform, held: Modifiers, cap: Str) -> Text {
  styles(keystroke_label(platform, Keystroke { held, key: Key { position: "KeyA", cap } }))
}

const control = Modifiers { control: true }

test "each platform has its own names, order and joiner" {
  held = Modifiers { control: true, alt: true, shift: true, meta: true }
  expect written(mac(), held, "Backspace")
    == "⌃⌥⇧⌘⌫ | Control-Option-Shift-Command-Delete | Control Option Shift Command Delete"
  expect written(windows(), held, "PageUp")
    == "⊞+Ctrl+Alt+⇧+PgUp | Win+Ctrl+Alt+Shift+Page Up | Windows Control Alt Shift Page Up"
  expect written(linux(), Modifiers { meta: true, alt_graph: true }, "Q")
    == "Super+AltGr+Q | Super+AltGr+Q | Super Alt Graph Q"
}

test "a key with no modifiers has no joiner" {
  expect written(windows(), Modifiers {}, "F5") == "F5 | F5 | F5"
}

test "punctuation is spelled out where it could be missed" {
  expect written(windows(), control, "+") == "Ctrl++ | Ctrl+Plus | Control plus"
  expect written(windows(), control, "/") == "Ctrl+/ | Ctrl+/ | Control slash"
  expect written(windows(), control, " ") == "Ctrl+Space | Ctrl+Space | Control Space"
}

test "all ASCII punctuation can be spoken" {
  platform = each(mac(), windows(), linux())
  for code in u8(' ')..=u8('~') {
    spoken = cap_label(platform, "{Char(code)}").spoken
    expect spoken.bytes.all(byte => byte.is_letter() or byte.is_digit() or byte == ' ')
    expect not spoken.is_blank()
  }
}

test "a character with no name is never invisible or silent" {
  expect written(linux(), control, "Ö") == "Ctrl+Ö | Ctrl+Ö | Control Ö"
  expect written(linux(), control, "№") == "Ctrl+№ | Ctrl+№ | Control U+2116"
  expect written(linux(), control, "\u{94d}") == "Ctrl+◌\u{94d} | Ctrl+◌\u{94d} | Control U+094D"
  expect written(linux(), control, "\u{200d}") == "Ctrl+U+200D | Ctrl+U+200D | Control U+200D"
  expect written(linux(), control, "\u{a0}") == "Ctrl+U+00A0 | Ctrl+U+00A0 | Control U+00A0"
}

test "a caller can translate a name, and it keeps its place in the order" {
  var platform = windows()
  platform.modifiers[:control] = Label { symbols: "Strg", words: "Strg", spoken: "Steuerung" }
  platform.keys["Delete"] = Label { symbols: "Entf", words: "Entf", spoken: "Entfernen" }
  expect written(platform, Modifiers { alt: true, control: true }, "Delete")
    == "Strg+Alt+Entf | Strg+Alt+Entf | Steuerung Alt Entfernen"
}
