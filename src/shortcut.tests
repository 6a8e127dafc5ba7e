test "one character is a character, and anything longer is a position" {
  expect Step.parse("Primary+/") == Step { primary: true, trigger: :character('/') }
  expect Step.parse("Alt+KeyW") == Step { alt: true, trigger: :position("KeyW") }
  expect Step.parse("F5") == Step { trigger: :position("F5") }
  expect Step.parse("§") == Step { trigger: :character('§') }
}

test "a capital letter doesn't imply Shift" {
  expect Step.parse("Ctrl+S") == Step { control: true, trigger: :character('s') }
  expect Step.parse("Ctrl+Ö") == Step { control: true, trigger: :character('ö') }
}

test "plus is a key too" {
  expect Step.parse("+") == Step { trigger: :character('+') }
  expect Step.parse(each("Ctrl++", "Ctrl + +")) == Step { control: true, trigger: :character('+') }
}

test "modifiers go by their usual names, in any case and order" {
  expect "{Step.parse("cmd + SHIFT + Option + control + Mod + x")}"
    == "Primary+Ctrl+Alt+Shift+Meta+x"
  expect Step.parse("{each("Meta", "Command", "Super", "Win")}+x")
    == Step { meta: true, trigger: :character('x') }
}

test "a modifier that's named twice is still held" {
  word = each("Primary", "Ctrl", "Alt", "Shift", "Meta")
  expect "{Step.parse("{word}+{word}+x")}" == "{word}+x"
}

test "a shortcut needs a key" {
  text = each("", " ", "Ctrl+", "Ctrl+Shift", "Alt")
  expect Step.parse(text) fails :missing_key(_)
}

test "slips and sequences are refused" {
  expect Step.parse("Crtl+S") fails :unknown_modifier("Crtl")
  expect Step.parse("Ctrl++S") fails :unknown_modifier("")
  expect Step.parse("Ctrl+K Ctrl+C") fails :unknown_modifier("K Ctrl")
  expect Step.parse("G I") fails :not_one_key("G I")
}

test "an invisible character doesn't turn a key into a position" {
  expect Step.parse("Ctrl+\u{a0}S") fails error
    and "{error}" == "\"<U+00A0>S\" is neither one character nor a position"
  expect Step.parse("\u{feff}F5") fails :not_one_key(_)
}

test "a written definition reads back the same" (drawn: Step) {
  trigger: Trigger = each(:character('+'), :character('é'), :position("Enter"))
  step = Step { ..drawn, trigger }
  expect Step.parse("{step}") == step
}

test "any text is either read or refused" (text: Text) {
  _ = Step.parse(text) catch _ { return }
}
