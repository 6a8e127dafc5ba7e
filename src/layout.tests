fn cap_of(plain: Char, shift: Char) -> Text {
  Key.new("KeyQ", :character(plain), :character(shift)).cap
}

test "a letter's key shows its capital" {
  expect cap_of('q', 'Q') == "Q" and cap_of('ö', 'Ö') == "Ö" and cap_of('й', 'Й') == "Й"
}

test "the two Turkish i keys are told apart" {
  expect cap_of('i', 'İ') == "İ" and cap_of('ı', 'I') == "I"
}

test "any other key shows what it types by itself" {
  expect cap_of('/', '?') == "/" and cap_of('ß', '?') == "ß" and cap_of('ù', '%') == "ù"
  expect cap_of('1', '2') == "1"
  expect Key.new("Equal", :dead('´'), :dead('`')).cap == "´"
}

test "a key with a digit above it goes by the digit" {
  expect cap_of('&', '1') == "1" and cap_of('é', '2') == "2"
}

test "a dead key with a digit above it goes by the digit" {
  expect Key.new("Digit6", :dead('^'), :character('6')).cap == "6"
}

test "keypad keys, and keys that type nothing, go by their position" {
  expect Key.new("NumpadAdd", :character('+')).cap == "NumpadAdd"
  expect Key.new("Enter").cap == "Enter"
}

test "two keys can't be in one place" {
  keys = [Key.new("KeyA", :character('a')), Key.new("Tab"), Key.new("KeyA", :character('b'))]
  expect Layout.new(keys) fails :repeated_position("KeyA")
}

test "two keys that look alike are refused until one has a cap of its own" {
  upper = Key.new("Backslash", :character('\\'))
  lower = Key.new("IntlBackslash", :character('\\'))
  expect Layout.new([upper, lower]) fails :repeated_cap(CapInUse {
    cap: "\\",
    first_position: "Backslash",
    second_position: "IntlBackslash",
  })

  expect Layout.new([upper, Key { ..lower, cap: "Left Backslash" }]).keys.size == 2
}

test "a table gives each key's levels in order" {
  layout = Layout.parse("# German\r\n\r\n  Digit7\t7 / \{\nEqual dead:´ none none U+00B8\nEnter")
  expect layout.keys == [
    Key.new("Digit7", :character('7'), :character('/'), :character('{')),
    Key.new("Equal", :dead('´'), shift_alt_graph: :character('¸')),
    Key.new("Enter"),
  ]
}

test "characters of the table's own syntax can be typed too" {
  expect Layout.parse("Backslash # = U dead::").keys
    == [Key.new("Backslash", :character('#'), :character('='), :character('U'), :dead(':'))]
}

test "a cap is the rest of its line" {
  expect Layout.parse("IntlBackslash < > cap=Left  Angle ").keys[0].cap == "Left Angle"
  expect Layout.parse("Backslash cap==").keys == [Key { position: "Backslash", cap: "=" }]
}

test "a bad cell is reported with its line" {
  text = each("ab", "dead:", "dead:ab", "U+", "U+D800", "U+110000", "U+100000041", "cap=")
  expect Layout.parse("# A comment\nKeyA a {text}") fails :bad_cell(cell)
    and cell == Cell { line_number: 2, text }
}

test "a table that starts with a byte order mark can be joined to another" {
  table = "Enter\n" + each("\u{feff}Insert", "\u{feff}# More keys\nInsert")
  expect Layout.parse(table).keys == [Key.new("Enter"), Key.new("Insert")]
}

test "a no-break space between cells isn't taken for a position or a character" {
  expect Layout.parse("KeyA\u{a0}a\u{a0}A") fails :bad_cell(_)
  expect Layout.parse("KeyA \u{a0} a A") fails error
    and "{error}" == "line 1 of the layout: can't read \"<U+00A0>\""
}

test "a key can type an invisible character by its code, and a private-use one as it is" {
  expect Layout.parse("KeyK U+200C \u{f8ff}").keys
    == [Key.new("KeyK", :character('\u{200c}'), :character('\u{f8ff}'))]
}

test "a key has four levels" {
  expect Layout.parse("KeyA a b c d e") fails :extra_cell(Cell { line_number: 1, text: "e" })
}

test "a table is checked like any other layout" {
  expect Layout.parse("KeyA a\nKeyA b") fails :repeated_position("KeyA")
}

test "any table is either read or refused" (text: Text) {
  _ = Layout.parse(text) catch _ { return }
}

test "only a position that starts with Numpad is on the keypad" {
  expect Key.new(each("Numpad0", "NumpadEnter")).is_on_keypad()
  expect not Key.new(each("NumLock", "Digit0", "Enter")).is_on_keypad()
}
