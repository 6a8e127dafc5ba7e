// How a key's cap follows from what it types. The keypad's comma and period are in keypad.tests.

import unicode
import ../platforms { mac }
import ../shortcuts { CapInUse, Key, Layout, LayoutError, Shortcut, Step }
import ./helpers { keyboard, label, styles, words }

fn cap_of(plain: Char, shift: Char) -> Text {
  Key.new("KeyQ", :character(plain), :character(shift)).cap
}

test "a letter's key shows its capital" {
  expect cap_of('q', 'Q') == "Q" and cap_of('ö', 'Ö') == "Ö" and cap_of('й', 'Й') == "Й"
}

test "a letter's cap is small unless Shift types its capital" {
  expect words("KeyE e none €", "Ctrl+E") == "Ctrl+e"
}

test "the two Turkish i keys are told apart" {
  expect cap_of('i', 'İ') == "İ" and cap_of('ı', 'I') == "I"
}

test "any other key shows what it types by itself" {
  expect cap_of('/', '?') == "/" and cap_of('ß', '?') == "ß" and cap_of('ù', '%') == "ù"
  expect cap_of('1', '2') == "1"
  expect Key.new("Equal", :dead('´'), :dead('`')).cap == "´"
}

test "a key with a digit above it goes by the digit" {
  expect cap_of('&', '1') == "1" and cap_of('é', '2') == "2"
}

test "a dead key with a digit above it goes by the digit" {
  expect Key.new("Digit6", :dead('^'), :character('6')).cap == "6"
}

test "keypad keys, and keys that type nothing, go by their position" {
  expect Key.new("NumpadAdd", :character('+')).cap == "NumpadAdd"
  expect Key.new("Enter").cap == "Enter"
}

test "a key that the platform doesn't name is written as its cap" {
  expect styles(label("Pause", "Pause")) == "Pause | Pause | Pause"
}

// These keys are as a system's table gives them, which says more than a person would write.
const editing = """
  Enter      U+000D
  Tab        U+0009
  Escape     U+001B
  Backspace  U+0008  U+0008
  Delete     U+007F
  Space      U+0020

  """

test "a key that types a control character goes by its position" {
  expect label(editing, "Ctrl+Enter").words == "Ctrl+Enter"
  expect label(editing, "Shift+Tab").words == "Shift+Tab"
  expect label(editing, "Escape").words == "Esc"
  expect label(editing, "Space").words == "Space"
  expect label(editing, "Primary+Backspace", mac()).symbols == "⌘⌫"
}

test "a shortcut for a control character still reaches its key" {
  expect keyboard(editing).label(Shortcut { steps: [Step { trigger: :character('\r') }] }).words
    == "Enter"
}

test "two keys may type the same control character, but can't have one name" {
  expect label("Backspace U+007F\nDelete U+007F", "Delete").words == "Delete"
  expect keyboard(editing + "Extra cap=Enter") fails LayoutError.repeated_cap(_)
}

test "no control character changes what its key is called, whatever Shift types" {
  position = each("Enter", "KeyA", "NumpadEnter")
  shift = each("none", "1", "A", "U+000A")
  expected = label("{position} none {shift}", position)
  for code in 0..0xa0 {
    if 0x20 <= code < 0x7f { continue }
    expect label("{position} U+{code.hex(4)} {shift}", position) == expected
  }
}

test "a control character doesn't hide a key's own cap, or what it types alone" {
  expect label("Enter U+000D cap=Return", "Enter").words == "Return"
  expect label("KeyA a U+0001", "KeyA").words == "a"
  expect label("KeyK U+200C", "KeyK").words == "U+200C"
}

// The letters in its cells are Greek.
const greek = """
  KeyW  ς  Σ
  KeyS  σ  Σ
  KeyR  ρ  Ρ
  KeyP  π  Π

  """

test "the two Greek sigmas have a cap each" {
  shortcuts = ["Ctrl+KeyW", "Ctrl+KeyS", "Ctrl+W", "Ctrl+P", "Ctrl+KeyR"]
  expect shortcuts.map(shortcut => label(greek, shortcut).words)
    == ["Ctrl+ς", "Ctrl+Σ", "Ctrl+W", "Ctrl+P", "Ctrl+Greek Ρ"]
}

test "a final sigma is its key's cap whatever Shift types, unless the caller gives another" {
  expect label("KeyW ς {each("Σ", "2", "none", "dead:΅")}", "KeyW").words == "ς"
  expect label("KeyW ς Σ cap=Σ", "KeyW").words == "Σ"
}

test "a keypad key that types a final sigma still goes by its position" {
  expect words("Numpad1 ς", "ς") == "Num 1"
}

test "two keys that look alike are refused until one has a cap of its own" {
  upper = Key.new("Backslash", :character('\\'))
  lower = Key.new("IntlBackslash", :character('\\'))
  expect Layout.new([upper, lower]) fails LayoutError.repeated_cap(CapInUse {
    cap: "\\",
    first_position: "Backslash",
    second_position: "IntlBackslash",
  })

  expect Layout.new([upper, Key { ..lower, cap: "Left Backslash" }]).keys.size == 2
}

test "two keys that really have one cap are refused" {
  table = each("KeyZ ж Ж\nBackslash ж Ж", "KeyW ς Σ\nKeyQ ς Σ", "KeyW ς Σ cap=Σ\nKeyS σ Σ")
  expect keyboard(table) fails LayoutError.repeated_cap(_)
}

// The small letters of Greek, Russian and Serbian, Armenian, and some Latin languages.
const alphabets: List<Text> = [
  "αβγδεζηθικλμνξοπρςστυφχψω",
  "абвгдеёжзийклмнопрстуфхцчшщъыьэюяђјљњћџ",
  "աբգդեզէըթժիլխծկհձղճմյնշոչպջռսվտրցւփքօֆ",
  "abcdefghijklmnopqrstuvwxyzäöüßåæøçñþð",
]

test "a layout can have a whole alphabet below its capitals, and each key shows one of its own" {
  letters = alphabets[each(0..alphabets.size)].char_list()
  lines = letters.map(small => "Extra{Int(small)} {small} {unicode.upper_char(small)}")
  sample = keyboard(lines.join("\n"))
  for small in letters {
    capital = unicode.upper_char(small)

    // A capital stands for the one small letter that it would be read back as.
    shown = if unicode.lower_char(capital) == small { capital } else { small }
    expect sample.label(Shortcut.parse("{small}")).words == "{shown}"
  }
}
