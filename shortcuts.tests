import unicode
import ./layouts { french, german, keypad, us }
import ./platforms { linux, mac, windows }
import ./tests/helpers { family, keyboard, label, styles, words }

test "one shortcut has a different label on each keyboard" {
  comment = Shortcut.parse("Primary+/")
  expect keyboard(us, mac()).label(comment).symbols == "⌘/"
  expect keyboard(german, mac()).label(comment).symbols == "⇧⌘7"
  expect keyboard(german, windows()).label(comment).words == "Ctrl+Shift+7"
  expect keyboard(french, linux()).label(comment).spoken == "Control Shift colon"
}

test "a position is labeled with the cap that the layout has there" {
  forward = Shortcut.parse("KeyW")
  expect keyboard(us, windows()).label(forward).words == "W"
  expect keyboard(french, windows()).label(forward).words == "Z"
}

test "Windows says AltGr for typing, and Ctrl+Alt for a shortcut's own modifiers" {
  expect keyboard(german, windows()).label(Shortcut.parse("@")).words == "AltGr+Q"
  expect keyboard(german, windows()).label(Shortcut.parse("Alt+Ctrl+Q")).words == "Ctrl+Alt+Q"
  expect keyboard(us, windows()).label(Shortcut.parse("Alt+Ctrl+Shift+Q")).words
    == "Ctrl+Alt+Shift+Q"
  expect keyboard("KeyQ q Q @ ¿", windows()).label(Shortcut.parse("¿")).words == "AltGr+Shift+Q"
}

test "an unreachable shortcut has a reason and no label" {
  expect keyboard(german, windows()).label(Shortcut.parse("Primary+`")) fails error
    and "{error}" == "Primary+` can't be pressed: that character is only on a dead key"
}

test "a key that the samples leave out is unreachable until it's added" {
  expect label(us, "Shift+Insert") fails Unreachable { obstacle: :no_such_position, .. }
  expect styles(label(us + "Insert", "Shift+Insert")) == "⇧+Ins | Shift+Insert | Shift Insert"
}

test "the keypad loses even if it would save a modifier" {
  expect words(us + keypad, "Ctrl++") == "Ctrl+Shift+="
}

test "a capital in text means its small letter, even if the layout types only the capital" {
  expect label("KeyQ q Q \u{3a9}", "\u{3a9}") fails Unreachable { obstacle: :no_such_character, .. }
}

test "an accented letter is one character, even if its accent is encoded apart" {
  expect keyboard(german, windows()).label(Shortcut.parse("Ctrl+O\u{308}")).words == "Ctrl+Ö"

  letter = each("é", "Å", "й", "ệ", "ά")
  expect Shortcut.parse(unicode.nfd(letter)) == Shortcut.parse(letter)
  expect Layout.parse(unicode.nfd("KeyA {letter}")).keys == Layout.parse("KeyA {letter}").keys
}

test "a sequence's steps are joined by a space in symbols, and otherwise by then" {
  keys = Shortcut.parse("Primary+K Primary+S")
  expect keyboard(us, windows()).label(keys) == Label {
    symbols: "Ctrl+K Ctrl+S",
    words: "Ctrl+K then Ctrl+S",
    spoken: "Control K then Control S",
  }

  expect keyboard(us, mac()).label(keys) == Label {
    symbols: "⌘K ⌘S",
    words: "Command-K then Command-S",
    spoken: "Command K then Command S",
  }
}

test "each step gets its own simplest keystroke" {
  expect words(german, "Primary+K Primary+/") == "Ctrl+K then Ctrl+Shift+7"
  expect words(us, each("g i", "g  i")) == "G then I"
  expect words(us, "Ctrl++ Ctrl+,") == "Ctrl+Shift+= then Ctrl+Comma"
  expect words(us, "Ctrl + S") == "Ctrl+S"
}

test "a sequence can be built without text, and its keys are given as data" {
  steps: List<Step> = [
    Step { primary: true, trigger: :character('k') },
    Step { trigger: :character('/') },
  ]
  pressed = keyboard(german, windows()).keystrokes(Shortcut { steps })
  expect pressed.map(keystroke => (keystroke.held, keystroke.key.position))
    == [(Modifiers { control: true }, "KeyK"), (Modifiers { shift: true }, "Digit7")]
}

test "a sequence is unreachable at its first step that is" {
  expect words(us, "Ctrl+Page Up") fails Unreachable { step: 1, obstacle: :no_such_position, .. }
  expect words(us, "ö") fails Unreachable { step: 1, obstacle: :no_such_character, .. }
  expect words(german, "Ctrl+K Ctrl+` Ctrl+ж") fails error
    and "{error}"
      == "Ctrl+k Ctrl+` Ctrl+ж can't be pressed at step 2: that character is only on a dead key"
}

// Labels a family in words. Each of the keys, which have spaces between them, follows the prefix.
fn condensed(table: Str, prefix: Str, keys: Str) -> Text {
  members = keys.words().map(key => "{prefix}{key}")
  family(table, members.map(member => member[..])).words
}

test "the digits one through nine become a range" {
  tabs = "123456789".char_list().map(digit => Shortcut.parse("Primary+{digit}"))
  expect keyboard(us, mac()).family_label(tabs)
    == Label { symbols: "⌘1–9", words: "Command-1–9", spoken: "Command 1 through 9" }
  expect keyboard(french, windows()).family_label(tabs).words == "Ctrl+Shift+1–9"
}

test "a range stops at a gap, and needs three keys" {
  expect condensed(us, "Ctrl+", "1 2 3 4 6 7 8") == "Ctrl+1–4 or Ctrl+6–8"
  expect condensed(us, "Ctrl+", "1 2 4") == "Ctrl+1 or Ctrl+2 or Ctrl+4"
}

test "zero comes before one, whatever its place on the keyboard" {
  expect condensed(us, "", "1 2 3 4 5 6 7 8 9 0") == "0–9"
  expect condensed(us, "", "8 9 0") == "8 or 9 or 0"
}

test "members can come in any order, and twice" {
  expect condensed(us, "", "F5 3 1 Digit2 2 3 F5") == "F5 or 1–3"
  expect condensed(us, "", "") == ""
}

test "a range never mixes modifiers" {
  expect condensed(us, "", "1 Alt+2 3 4 5") == "1 or Alt+2 or 3–5"
  expect condensed("Digit1 1\nDigit2 2\nDigit3 é 3\nDigit4 4", "Ctrl+", "1 2 3 4")
    == "Ctrl+1 or Ctrl+2 or Ctrl+Shift+3 or Ctrl+4"
}

test "a range goes by the caps, and not by the definitions" {
  expect condensed(us, "", "! @ # $") == "Shift+1–4"
  expect condensed(us, "", "KeyA KeyB KeyC") == "A–C"
  expect condensed(french, "", "KeyA KeyB KeyC") == "Q or B or C"
}

test "a range of letters is English on any layout" {
  expect family("KeyM m M\nKeyN n N\nSemicolon ñ Ñ\nKeyO o O", ["m", "n", "ñ", "o"]).words
    == "M–O or Ñ"
}

test "function keys and keypad digits have ranges of their own" {
  expect condensed(us, "", "F8 F9 F10 F11") == "F8–F11"
  expect condensed(us + keypad, "", "1 Numpad2 Numpad3 Numpad4 5") == "1 or Num 2–Num 4 or 5"
}

test "each series runs from its first key to its last" {
  letters = "A B C D E F G H I J K L M N O P Q R S T U V W X Y Z"
  expect condensed(each(us, german, french), "", letters) == "A–Z"

  digits = List.filled_by(10, digit => "{digit}").join(" ")
  expect condensed(keypad, "Numpad", digits) == "Num 0–Num 9"

  function_keys = List.filled_by(25, i => "F{i + 1}")
  expect condensed(function_keys.join("\n"), "", function_keys.join(" ")) == "F1–F24 or F25"
}

test "the arrows are a group only if all four are there" {
  expect condensed(us, "Alt+", "ArrowLeft ArrowRight ArrowUp ArrowDown") == "Alt+Arrow Keys"
  expect condensed(us, "", "ArrowLeft ArrowRight ArrowUp Alt+ArrowDown")
    == "Left Arrow or Right Arrow or Up Arrow or Alt+Down Arrow"
}

test "a family isn't labeled as if an unreachable member weren't there" {
  expect condensed(us, "", "1 2 3 ö") fails Unreachable { obstacle: :no_such_character, .. }
}

test "sequences are condensed in their last step, and each part starts from its first" {
  parts = family(us, ["Ctrl+K Ctrl+2", "Ctrl+4", "Ctrl+K Ctrl+1", "Ctrl+K Ctrl+5", "Ctrl+K Ctrl+3"])
  expect parts.words == "Ctrl+K then Ctrl+1–3, or Ctrl+4, or Ctrl+K then Ctrl+5"
  expect parts.symbols == "Ctrl+K Ctrl+1–3 or Ctrl+4 or Ctrl+K Ctrl+5"
  expect family(us, ["Alt+1 x", "Alt+2 x", "Alt+3 x"]).words
    == "Alt+1 then X, or Alt+2 then X, or Alt+3 then X"
}

test "sequences are condensed only if all their earlier keystrokes are the same" {
  arrows = ["Ctrl+W ArrowUp", "Ctrl+W ArrowDown", "Ctrl+W ArrowLeft", "Ctrl+KeyW ArrowRight"]
  expect family(us, arrows).words == "Ctrl+W then Arrow Keys"
  expect family(us, ["a x 1", "b x 2", "a x 3", "x 2", "a x 1"]).symbols
    == "A X 1 or B X 2 or A X 3 or X 2"
  expect family(german, ["@ 1", "Ctrl+Alt+Q 2", "@ 3"]).symbols
    == "AltGr+Q 1 or Ctrl+Alt+Q 2 or AltGr+Q 3"
}

test "a caller can translate the joiner of steps and the separator of sequences" {
  var platform = windows()
  platform.step_joiner.words = " dann "
  platform.sequence_separator.words = ", oder "
  translated = keyboard(us, platform)
  expect translated.label(Shortcut.parse("g i")).words == "G dann I"
  expect translated.family_label([Shortcut.parse("g i"), Shortcut.parse("h")]).words
    == "G dann I, oder H"
}

test "a sheet has a row for each command, and lists what's unreachable and what clashes" {
  indent = Binding.parse("Indent", "Primary+]")
  comment = Binding.parse("Comment", "Primary+/")
  list = Binding.parse("List", "Primary+Shift+7")
  console = Binding.parse("Console", "Primary+`")
  bindings = [indent, comment, console, list, Binding.parse("Indent", "Tab")]
  sheet = keyboard(german, windows()).sheet(bindings)

  expect sheet.rows.map(row => "{row.command}: {row.label?.words else "none"}")
    == ["Indent: Tab", "Comment: Ctrl+Shift+7", "Console: none", "List: Ctrl+Shift+7"]
  expect sheet.unreachable == [
    UnreachableBinding { binding: indent, step: 1, obstacle: :modifier_in_use(:control) },
    UnreachableBinding { binding: console, step: 1, obstacle: :dead_key },
  ]

  expect sheet.clashes.map(clash => clash.bindings) == [[comment, list]]
}

test "a row's range leaves out a member that's unreachable" {
  bindings = "1234567".char_list().map(digit => Binding.parse("Tab", "{digit}"))
  sheet = keyboard("A 1\nB 2\nC 3\nE 5\nF 6\nG 7", linux()).sheet(bindings)
  expect sheet.rows.map(row => row.label?.words) == ["1–3 or 5–7"]
  expect sheet.unreachable.map(entry => entry.binding) == [bindings[3]]
}

test "two members of one family can clash" {
  bindings = [Binding.parse("Zoom", "Ctrl++"), Binding.parse("Zoom", "Ctrl+Shift+=")]
  sheet = keyboard(us, linux()).sheet(bindings)
  expect sheet.rows.map(row => row.label?.words) == ["Ctrl+Shift+="]
  expect sheet.clashes.map(clash => clash.bindings) == [bindings]
}

test "an unreachable sequence is in no row's label and no clash" {
  console = Binding.parse("Console", "Ctrl+K Ctrl+` Ctrl+ж")
  bindings = [Binding.parse("Kill", "Ctrl+K"), console, Binding.parse("Console", "F12")]
  sheet = keyboard(german, windows()).sheet(bindings)

  expect sheet.rows.map(row => row.label?.words) == ["Ctrl+K", "F12"]
  expect sheet.unreachable
    == [UnreachableBinding { binding: console, step: 2, obstacle: :dead_key }]
  expect "{sheet.unreachable[0]}"
    == "Ctrl+k Ctrl+` Ctrl+ж can't be pressed at step 2: that character is only on a dead key"
  expect sheet.clashes == []
}

test "a row and a clash give a sequence's keys as data" {
  sample = keyboard(us, windows())
  bindings = ["g i x", "h", "g i"].map(shortcut => Binding.parse("Go", shortcut))
  sheet = sample.sheet(bindings)
  pressed = bindings.map(binding => sample.keystrokes(binding.shortcut))

  expect sheet.rows.map(row => row.label?.words) == ["G then I then X, or H, or G then I"]
  expect sheet.rows[0].keystrokes == pressed
  expect sheet.clashes.map(clash => clash.keystrokes) == [pressed[2]]
}

test "no bindings make an empty sheet" {
  expect keyboard(us, mac()).sheet([]) == Sheet { rows: [], unreachable: [], clashes: [] }
}

test "a keymap that binds every keystroke twice has a clash on each" {
  full = keyboard(german + keypad, linux())
  var bindings = List<Binding>()
  for key in full.layout.keys {
    for bits in 0..16 {
      step = Step {
        trigger: :position(key.position),
        control: (bits & 1) != 0,
        alt: (bits & 2) != 0,
        shift: (bits & 4) != 0,
        meta: (bits & 8) != 0,
      }

      shortcut = Shortcut { steps: [step] }
      bindings.push(Binding { command: "first", shortcut })
      bindings.push(Binding { command: "second", shortcut })
    }
  }

  sheet = full.sheet(bindings)
  expect sheet.unreachable == [] and sheet.rows[0].label == sheet.rows[1].label
  expect sheet.clashes.map(clash => clash.bindings) == bindings.chunks(2).map(pair => pair.list())
}

test "ten thousand sequences that share a few first steps have just the clashes that are put in" {
  full = keyboard(german + keypad, linux())
  positions = full.layout.keys.map(key => key.position)
  var bindings = List<Binding>()
  for i in 0..10_000 {
    first = ["Ctrl+K", "Ctrl+W", "Ctrl+X", "Ctrl+C"][i % 4]
    second = positions[i / 4 % positions.size]
    third = positions[i / 4 / positions.size]
    bindings.push(Binding.parse("Command {i % 5_000}", "{first} Alt+{second} {third}"))
  }

  expect full.sheet(bindings).clashes == []

  sheet = full.sheet(bindings + [Binding.parse("Kill", "Ctrl+KeyK"), bindings[9_999]])
  expect sheet.rows.size == 5_001 and sheet.unreachable == []
  expect sheet.clashes.map(clash => (clash.keystrokes.size, clash.bindings.size))
    == [(1, 2_501), (3, 2)]
}

test "a sequence can have any number of steps" {
  bindings = [
    Binding.parse("Long", "g ".repeat(20_001)),
    Binding.parse("Short", "g ".repeat(20_000)),
  ]
  [clash] = keyboard(us, mac()).sheet(bindings).clashes else panic("not one clash")
  expect clash.label.symbols == "G ".repeat(20_000).trim() and clash.bindings == bindings
}
