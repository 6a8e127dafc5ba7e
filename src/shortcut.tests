test "one character is a character, and anything longer is a position" {
  expect Shortcut.parse("Primary+/") == Shortcut { primary: true, trigger: :character('/') }
  expect Shortcut.parse("Alt+KeyW") == Shortcut { alt: true, trigger: :position("KeyW") }
  expect Shortcut.parse("F5") == Shortcut { trigger: :position("F5") }
  expect Shortcut.parse("§") == Shortcut { trigger: :character('§') }
}

test "a capital letter doesn't imply Shift" {
  expect Shortcut.parse("Ctrl+S") == Shortcut { control: true, trigger: :character('s') }
  expect Shortcut.parse("Ctrl+Ö") == Shortcut { control: true, trigger: :character('ö') }
}

test "plus is a key too" {
  expect Shortcut.parse("+") == Shortcut { trigger: :character('+') }
  expect Shortcut.parse(each("Ctrl++", "Ctrl + +"))
    == Shortcut { control: true, trigger: :character('+') }
}

test "modifiers go by their usual names, in any case and order" {
  expect "{Shortcut.parse("cmd + SHIFT + Option + control + Mod + x")}"
    == "Primary+Ctrl+Alt+Shift+Meta+x"
  expect Shortcut.parse("{each("Meta", "Command", "Super", "Win")}+x")
    == Shortcut { meta: true, trigger: :character('x') }
}

test "a modifier that's named twice is still held" {
  word = each("Primary", "Ctrl", "Alt", "Shift", "Meta")
  expect "{Shortcut.parse("{word}+{word}+x")}" == "{word}+x"
}

test "a shortcut needs a key" {
  text = each("", " ", "Ctrl+", "Ctrl+Shift", "Alt")
  expect Shortcut.parse(text) fails :missing_key(_)
}

test "slips and sequences are refused" {
  expect Shortcut.parse("Crtl+S") fails :unknown_modifier("Crtl")
  expect Shortcut.parse("Ctrl++S") fails :unknown_modifier("")
  expect Shortcut.parse("Ctrl+K Ctrl+C") fails :unknown_modifier("K Ctrl")
  expect Shortcut.parse("G I") fails :not_one_key("G I")
}

test "an invisible character doesn't turn a key into a position" {
  expect Shortcut.parse("Ctrl+\u{a0}S") fails error
    and "{error}" == "\"<U+00A0>S\" is neither one character nor a position"
  expect Shortcut.parse("\u{feff}F5") fails :not_one_key(_)
}

test "a written definition reads back the same" (drawn: Shortcut) {
  trigger: Trigger = each(:character('+'), :character('é'), :position("Enter"))
  shortcut = Shortcut { ..drawn, trigger }
  expect Shortcut.parse("{shortcut}") == shortcut
}

test "any text is either read or refused" (text: Text) {
  _ = Shortcut.parse(text) catch _ { return }
}
