// The keypad's two keys that may type a comma or a period.

import ../layouts { keypad }
import ../platforms { linux, mac, windows }
import ../shortcuts { Key, Keyboard, Label, Layout, NameError, Output, Platform, Shortcut }
import ./helpers { keyboard, label, styles }

const brazilian = "NumpadDecimal ,\nNumpadComma .\n"

test "a Brazilian keypad's keys are named for what they type" {
  expect styles(label(brazilian, "Ctrl+NumpadDecimal"))
    == "Ctrl+Num , | Ctrl+Num Comma | Control keypad comma"
  expect styles(label(brazilian, "Ctrl+NumpadComma"))
    == "Ctrl+Num . | Ctrl+Num Period | Control keypad period"
}

test "a comma that's reached on the keypad is labeled as a comma" {
  expect styles(label("Slash . ,\nNumpadDecimal ,", "Ctrl+Shift+,")).starts_with("Ctrl+⇧+Num , |")
}

test "a keypad can have a comma key beside a decimal key that types a period" {
  table = "NumpadComma ,\nNumpadDecimal ."
  expect styles(label(table, ",")) == "Num , | Num Comma | keypad comma"
  expect styles(label(table, "NumpadDecimal")) == "Num . | Num Decimal | keypad decimal"
}

test "NumpadComma goes by its position if both keys would have one name" {
  typed = each(".", ",")
  table = "NumpadDecimal {typed}\nNumpadComma {typed}"
  expect styles(label(table, "NumpadDecimal")).starts_with("Num {typed} |")
  expect styles(label(table, "NumpadComma")) == "NumpadComma | NumpadComma | NumpadComma"
}

test "the sample keypad has a decimal key" {
  expect styles(label(keypad, "NumpadDecimal", each(mac(), windows(), linux())))
    == "Num . | Num Decimal | keypad decimal"
}

test "NumpadComma gives way to any name of the decimal key, in any style" {
  cap = each("Num .", "Num\u{a0}Period", "Keypad Period")
  expect styles(label("NumpadComma .\nNumpadDecimal , cap={cap}", "NumpadComma"))
    == "NumpadComma | NumpadComma | NumpadComma"

  var platform = windows()
  platform.keys["NumpadComma"] = Label { symbols: "Sep", words: "Separator", spoken: "separator" }
  expect styles(label(keypad + "\nNumpadComma .", "NumpadComma", platform))
    == "Sep | Separator | separator"
}

test "NumpadComma has its sign if the decimal key is called something else" {
  var platform = windows()
  platform.keys["NumpadDecimal"].symbols = "Num Dec"
  period = "Num . | Num Period | keypad period"
  expect styles(label("NumpadDecimal .\nNumpadComma .", "NumpadComma", platform)) == period
  expect styles(label("NumpadDecimal . cap=Point\nNumpadComma .", "NumpadComma")) == period
}

test "a cap that the caller gives wins, even if it's the key's position" {
  expect styles(label("NumpadDecimal , cap=Komma", "NumpadDecimal")) == "Komma | Komma | Komma"
  expect styles(label("NumpadDecimal , cap=NumpadDecimal", "NumpadDecimal"))
    == "Num . | Num Decimal | keypad decimal"
  expect styles(label("NumpadComma . cap=NumpadComma", "NumpadComma"))
    == "NumpadComma | NumpadComma | NumpadComma"
}

test "a platform can translate a sign's names, and otherwise gets the English ones" {
  var platform = Platform { ..windows(), keys: Map() }
  platform.keys["NumpadDecimal ,"] = Label { symbols: "Num ,", words: "Komma", spoken: "Komma" }
  expect styles(label(brazilian, "NumpadDecimal", platform)) == "Num , | Komma | Komma"
  expect styles(label(brazilian, "NumpadComma", platform)) == "Num . | Num Period | keypad period"
}

test "another key can't have a sign's name" {
  table = each(
    brazilian + "Extra cap=Num Comma",
    brazilian + "Extra cap=Num Period",
    "NumpadDecimal ,\nNumpadComma cap=Num ,",
  )

  expect keyboard(table) fails NameError.repeated_name(_)
}

// What a key may give, or none if the keypad doesn't have it.
const outputs: List<Output?> = [
  none,
  Output.nothing,
  Output.character(','),
  Output.character('.'),
  Output.dead(','),
]

test "a keypad's label shows the sign that its key types, and never the other" {
  var keys = List<Key>()
  for position in ["NumpadDecimal", "NumpadComma"] {
    plain = outputs[each(0..outputs.size)] else continue
    keys.push(Key.new(position, plain, shift: outputs[each(1..4)] else :nothing))
  }

  sample = Keyboard(Layout(keys), each(mac(), windows()))
  names = keys.map(key => sample.label(Shortcut.parse(key.position)).symbols)
  for i, key in keys {
    :character(sign) = key.plain else continue

    // The sign leads to this key, unless the decimal key has it.
    expect names[i] == "Num {sign}" or (names[i] == "NumpadComma" and names[0] == "Num {sign}")
  }

  for i, key in keys {
    if key.plain is not :character(_) {
      expect names[i] == if key.position == "NumpadDecimal" { "Num ." } else { "NumpadComma" }
    }
  }
}
