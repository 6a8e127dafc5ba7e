// The keypad's two keys that may type a comma or a period.

import ../layouts { keypad }
import ../platforms { linux, mac, windows }
import ../shortcuts { Key, Keyboard, Layout, Output, Platform, Shortcut }

fn keyboard(table: Str, platform: Platform = windows()) -> Keyboard {
  Keyboard(Layout.parse(table), platform)
}

// Gives the three styles, with bars between them.
fn styles(table: Str, shortcut: Str, platform: Platform = windows()) -> Text {
  label = keyboard(table, platform).label(Shortcut.parse(shortcut))
  "{label.symbols} | {label.words} | {label.spoken}"
}

const brazilian = "NumpadDecimal ,\nNumpadComma .\n"

test "a Brazilian keypad's keys are named for what they type" {
  expect styles(brazilian, "Ctrl+NumpadDecimal")
    == "Ctrl+Num , | Ctrl+Num Comma | Control keypad comma"
  expect styles(brazilian, "Ctrl+NumpadComma")
    == "Ctrl+Num . | Ctrl+Num Period | Control keypad period"
}

test "a comma that's reached on the keypad is labeled as a comma" {
  expect styles("Slash . ,\nNumpadDecimal ,", "Ctrl+Shift+,").starts_with("Ctrl+⇧+Num , |")
}

test "NumpadComma goes by its position if both keys would have one name" {
  typed = each(".", ",")
  table = "NumpadDecimal {typed}\nNumpadComma {typed}"
  expect styles(table, "NumpadDecimal").starts_with("Num {typed} |")
  expect styles(table, "NumpadComma") == "NumpadComma | NumpadComma | NumpadComma"
}

test "the sample keypad has a decimal key" {
  expect styles(keypad, "NumpadDecimal", each(mac(), windows(), linux()))
    == "Num . | Num Decimal | keypad decimal"
}

// What a key may give, or none if the keypad doesn't have it.
const outputs: List<Output?> = [
  none,
  Output.nothing,
  Output.character(','),
  Output.character('.'),
  Output.dead(','),
]

test "a keypad's label shows the sign that its key types, and never the other" {
  var keys = List<Key>()
  for position in ["NumpadDecimal", "NumpadComma"] {
    plain = outputs[each(0..outputs.size)] else continue
    keys.push(Key.new(position, plain, shift: outputs[each(1..4)] else :nothing))
  }

  sample = Keyboard(Layout(keys), each(mac(), windows()))
  names = keys.map(key => sample.label(Shortcut.parse(key.position)).symbols)
  for i, key in keys {
    :character(sign) = key.plain else continue

    // The sign leads to this key, unless the decimal key has it.
    expect names[i] == "Num {sign}" or (names[i] == "NumpadComma" and names[0] == "Num {sign}")
  }

  for i, key in keys {
    if key.plain is not :character(_) {
      expect names[i] == if key.position == "NumpadDecimal" { "Num ." } else { "NumpadComma" }
    }
  }
}
