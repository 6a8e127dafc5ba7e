// Cyrillic and Greek caps that look like the capital of a Latin letter that falls back.

import unicode
import ../platforms { mac, windows }
import ../shortcuts { Binding, Key, Keyboard, Label, Layout, NameError, Shortcut }
import ./helpers { family, keyboard, label }
import ./person { glanced, look_alikes }

// Some of a Russian layout's keys. Х and М look like letters that fall back to other keys, and С
// like the one that falls back to its own.
const look_alike_keys = """
  KeyX         ч  Ч
  BracketLeft  х  Х
  KeyV         м  М
  KeyM         ь  Ь
  KeyC         с  С
  KeyK         л  Л

  """

fn in_every_style(name: Str) -> Label { Label { symbols: name, words: name, spoken: name } }

test "a cap that looks like a letter on another key has its script before it" {
  expect label(look_alike_keys, "Ctrl+X").symbols == "Ctrl+X"
  expect label(look_alike_keys, each("Ctrl+BracketLeft", "Ctrl+х"))
    == Label { symbols: "Ctrl+Cyrillic Х", words: "Ctrl+Cyrillic Х", spoken: "Control Cyrillic Х" }
  expect label(look_alike_keys, "BracketLeft") == in_every_style("Cyrillic Х")
}

test "a sheet's rows and clashes name the script too" {
  bindings = [Binding.parse("Mute", "Ctrl+KeyV"), Binding.parse("Paste", "Ctrl+V")]
  sheet = keyboard(look_alike_keys).sheet(bindings)
  expect sheet.rows.map(row => row.label?.words) == ["Ctrl+Cyrillic М", "Ctrl+V"]
  expect sheet.clashes.map(clash => clash.label.words) == ["Ctrl+Cyrillic М"]
  expect sheet.clashes[0].bindings == bindings
}

test "a sequence or a family can have both a look-alike and its twin" {
  // The letters in its cells are Cyrillic, as is U+0410.
  table = "KeyA ф Ф\nKeyB и И\nKeyC с С\nKeyF а А"
  expect label(table, "Primary+KeyF Primary+A", mac()) == Label {
    symbols: "⌘Cyrillic \u{410} ⌘A",
    words: "Command-Cyrillic \u{410} then Command-A",
    spoken: "Command Cyrillic \u{410} then Command A",
  }

  expect family(table, ["Ctrl+A", "Ctrl+KeyF", "Ctrl+B", "Ctrl+C"]).words
    == "Ctrl+A–C or Ctrl+Cyrillic \u{410}"
}

test "a cap stays bare unless a letter that looks like it falls back to another key" {
  expect label(look_alike_keys, "Ctrl+KeyC").words == "Ctrl+С"
  expect label(look_alike_keys, "Ctrl+KeyK").words == "Ctrl+Л"
  expect label(look_alike_keys.replace("KeyM", "# KeyM"), "Ctrl+KeyV").words == "Ctrl+М"
}

test "a platform's own name for a look-alike wins" {
  var platform = windows()
  platform.keys["Х"] = in_every_style("Ха")
  expect label(look_alike_keys, "Ctrl+BracketLeft", platform).words == "Ctrl+Ха"
}

test "a cap stays bare if the layout types its twin" {
  expect label(look_alike_keys + "KeyQ й Й x", "BracketLeft").words == "Х"
}

test "a cap that the caller gives has its script too, however it's written" {
  cap = each("Х", "Х\u{200b}")
  expect label("KeyX ч Ч\nExtra cap={cap}", "Extra") == in_every_style("Cyrillic {cap}")
}

test "a look-alike has its script even if its twin's capital gives way" {
  table = look_alike_keys + "Extra cap=X"
  expect label(table, "Ctrl+X").words == "Ctrl+Ч"
  expect label(table, "Ctrl+BracketLeft").words == "Ctrl+Cyrillic Х"
}

test "a name with a script still means just one key" {
  expect keyboard(look_alike_keys + "Extra cap=Cyrillic Х") fails NameError.repeated_name(
    "Cyrillic Х"
  )
  expect keyboard(look_alike_keys + "Extra cap=Х\u{200b}") fails NameError.repeated_name(_)
  expect keyboard(look_alike_keys + "Extra cap=Ctrl+Cyrillic Х") fails NameError.ambiguous_label(_)
}

test "a keyboard keeps the platform and the caps that it was given" {
  sample = keyboard(look_alike_keys)
  expect sample.platform == windows() and sample.layout.keys == Layout.parse(look_alike_keys).keys
  expect sample.naming.keys["Х"] == in_every_style("Cyrillic Х")
}

test "each listed look-alike has its script, and no other capital does" {
  every_letter = "ABCDEFGHIJKLMNOPQRSTUVWXYZ".char_list().map(letter => "Key{letter}\n").join("")
  for code in 0x370..0x530 {
    cap = "{Char.of(u32(code)) else panic("not a character")}"
    if not unicode.is_upper(cap.char_list()[0]) { continue }

    script = look_alikes.first_where(((_, capitals, _)) => capitals.contains(cap))
    name = if script is some((word, _, _)) { "{word} {cap}" } else { cap }
    expect label(every_letter + "Extra {cap}", "Extra") == in_every_style(name)
  }
}

// A key for a Latin letter's US position, or for some other.
data RandomKey { is_there: Bool, cap: u8 }

test "labels that look alike mean one key, and a script is named only where they wouldn't" (
  random_keys: [RandomKey; 4],
  pick: u8,
) {
  (script, capitals, twins) = look_alikes[each(0, 1)]
  first = Int(pick) % (twins.size - 1)
  letters = twins.char_list()[first..first + 2].map(letter => "{letter}")
  caps = capitals.char_list()[first..first + 2].map(cap => "{cap}") + ["Ж", "Ω", "Ю", "Δ"]
  positions = letters.map(letter => "Key{letter}") + ["Comma", "Period"]
  var keys = List<Key>()
  for i, key in random_keys {
    cap = caps[Int(key.cap) % caps.size]
    if not key.is_there or keys.any(other => other.cap == cap) { continue }
    keys.push(Key { position: positions[i], cap })
  }

  sample = Keyboard(Layout(keys), windows())
  var meanings = Map<Text, Text>()
  for trigger in letters + positions {
    shortcut = Shortcut.parse("Ctrl+{trigger}")
    pressed = sample.keystrokes(shortcut) catch _ { continue }
    key = pressed[0].key
    words = sample.label(shortcut).words
    expect meanings.get_or_insert(glanced(words), key.position) == key.position
    if words != "Ctrl+{pressed[0].cap()}" {
      expect words == "Ctrl+{script} {key.cap}"
      expect meanings["Ctrl+{glanced(key.cap)}"] != key.position
    }
  }
}
