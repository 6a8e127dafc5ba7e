test "two keys can't be in one place" {
  keys = [Key.new("KeyA", :character('a')), Key.new("Tab"), Key.new("KeyA", :character('b'))]
  expect Layout.new(keys) fails :repeated_position("KeyA")
}

test "a table gives each key's levels in order" {
  layout = Layout.parse("# German\r\n\r\n  Digit7\t7 / \{\nEqual dead:´ none none U+00B8\nEnter")
  expect layout.keys == [
    Key.new("Digit7", :character('7'), :character('/'), :character('{')),
    Key.new("Equal", :dead('´'), shift_alt_graph: :character('¸')),
    Key.new("Enter"),
  ]
}

test "characters of the table's own syntax can be typed too" {
  expect Layout.parse("Backslash # = U dead::").keys
    == [Key.new("Backslash", :character('#'), :character('='), :character('U'), :dead(':'))]
}

test "a cap is the rest of its line" {
  expect Layout.parse("IntlBackslash < > cap=Left  Angle ").keys[0].cap == "Left Angle"
  expect Layout.parse("Backslash cap==").keys == [Key { position: "Backslash", cap: "=" }]
}

test "a bad cell is reported with its line" {
  text = each("ab", "dead:", "dead:ab", "U+", "U+D800", "U+110000", "U+100000041", "cap=")
  expect Layout.parse("# A comment\nKeyA a {text}") fails :bad_cell(cell)
    and cell == Cell { line_number: 2, text }
}

test "a table that starts with a byte order mark can be joined to another" {
  table = "Enter\n" + each("\u{feff}Insert", "\u{feff}# More keys\nInsert")
  expect Layout.parse(table).keys == [Key.new("Enter"), Key.new("Insert")]
}

test "a no-break space between cells isn't taken for a position or a character" {
  expect Layout.parse("KeyA\u{a0}a\u{a0}A") fails :bad_cell(_)
  expect Layout.parse("KeyA \u{a0} a A") fails error
    and "{error}" == "line 1 of the layout: can't read \"<U+00A0>\""
}

test "a key can type an invisible character by its code, and a private-use one as it is" {
  expect Layout.parse("KeyK U+200C \u{f8ff}").keys
    == [Key.new("KeyK", :character('\u{200c}'), :character('\u{f8ff}'))]
}

test "a key has four levels" {
  expect Layout.parse("KeyA a b c d e") fails :extra_cell(Cell { line_number: 1, text: "e" })
}

test "a table is checked like any other layout" {
  expect Layout.parse("KeyA a\nKeyA b") fails :repeated_position("KeyA")
}

test "a refused table's message says what's wrong with it" {
  expect Layout.parse("KeyA a\nKeyA b") fails error
    and "{error}" == "the layout has two keys at KeyA"
  expect Layout.parse("KeyZ ж Ж\nBackslash ж Ж") fails error
    and "{error}" == "KeyZ and Backslash both show \"Ж\", so one needs a cap of its own"
  expect Layout.parse("Enter\nKeyA a b c d e") fails error
    and "{error}" == "line 2 of the layout: \"e\" is a fifth level"
}

test "any table is either read or refused" (text: Text) {
  _ = Layout.parse(text) catch _ { return }
}

test "only a position that starts with Numpad is on the keypad" {
  expect Key.new(each("Numpad0", "NumpadEnter")).is_on_keypad()
  expect not Key.new(each("NumLock", "Digit0", "Enter")).is_on_keypad()
}
