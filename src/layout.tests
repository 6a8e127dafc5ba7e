fn cap_of(plain: Char, shift: Char) -> Text {
  Key.new("KeyQ", :character(plain), :character(shift)).cap
}

test "a letter's key shows its capital" {
  expect cap_of('q', 'Q') == "Q" and cap_of('ö', 'Ö') == "Ö" and cap_of('й', 'Й') == "Й"
}

test "the two Turkish i keys are told apart" {
  expect cap_of('i', 'İ') == "İ" and cap_of('ı', 'I') == "I"
}

test "any other key shows what it types by itself" {
  expect cap_of('/', '?') == "/" and cap_of('ß', '?') == "ß" and cap_of('ù', '%') == "ù"
  expect cap_of('1', '2') == "1"
  expect Key.new("Equal", :dead('´'), :dead('`')).cap == "´"
}

test "a key with a digit above it goes by the digit" {
  expect cap_of('&', '1') == "1" and cap_of('é', '2') == "2"
}

test "keypad keys, and keys that type nothing, go by their position" {
  expect Key.new("NumpadAdd", :character('+')).cap == "NumpadAdd"
  expect Key.new("Enter").cap == "Enter"
}

test "two keys can't be in one place" {
  keys = [Key.new("KeyA", :character('a')), Key.new("Tab"), Key.new("KeyA", :character('b'))]
  expect Layout.new(keys) fails :repeated_position("KeyA")
}

test "two keys that look alike are refused until one has a cap of its own" {
  upper = Key.new("Backslash", :character('\\'))
  lower = Key.new("IntlBackslash", :character('\\'))
  expect Layout.new([upper, lower]) fails :repeated_cap(CapInUse {
    cap: "\\",
    first_position: "Backslash",
    second_position: "IntlBackslash",
  })

  expect Layout.new([upper, Key { ..lower, cap: "Left Backslash" }]).keys.size == 2
}
