import unicode
import ./layouts { french, german, keypad, us }
import ./platforms { linux, mac, windows }
import ./tests/helpers { family, keyboard, words }

test "one shortcut has a different label on each keyboard" {
  comment = Shortcut.parse("Primary+/")
  expect keyboard(us, mac()).label(comment).symbols == "⌘/"
  expect keyboard(german, mac()).label(comment).symbols == "⇧⌘7"
  expect keyboard(german, windows()).label(comment).words == "Ctrl+Shift+7"
  expect keyboard(french, linux()).label(comment).spoken == "Control Shift colon"
}

test "a position is labeled with the cap that the layout has there" {
  forward = Shortcut.parse("KeyW")
  expect keyboard(us, windows()).label(forward).words == "W"
  expect keyboard(french, windows()).label(forward).words == "Z"
}

test "Windows says AltGr for typing, and Ctrl+Alt for a shortcut's own modifiers" {
  expect keyboard(german, windows()).label(Shortcut.parse("@")).words == "AltGr+Q"
  expect keyboard(german, windows()).label(Shortcut.parse("Alt+Ctrl+Q")).words == "Ctrl+Alt+Q"
  expect keyboard(us, windows()).label(Shortcut.parse("Alt+Ctrl+Shift+Q")).words
    == "Ctrl+Alt+Shift+Q"
  expect keyboard("KeyQ q Q @ ¿", windows()).label(Shortcut.parse("¿")).words == "AltGr+Shift+Q"
}

test "an unreachable shortcut has a reason and no label" {
  expect keyboard(german, windows()).label(Shortcut.parse("Primary+`")) fails error
    and "{error}" == "Primary+` can't be pressed: that character is only on a dead key"
}

test "an accented letter is one character, even if its accent is encoded apart" {
  expect keyboard(german, windows()).label(Shortcut.parse("Ctrl+O\u{308}")).words == "Ctrl+Ö"

  letter = each("é", "Å", "й", "ệ", "ά")
  expect Shortcut.parse(unicode.nfd(letter)) == Shortcut.parse(letter)
  expect Layout.parse(unicode.nfd("KeyA {letter}")).keys == Layout.parse("KeyA {letter}").keys
}

test "a sequence's steps are joined by a space in symbols, and otherwise by then" {
  keys = Shortcut.parse("Primary+K Primary+S")
  expect keyboard(us, windows()).label(keys) == Label {
    symbols: "Ctrl+K Ctrl+S",
    words: "Ctrl+K then Ctrl+S",
    spoken: "Control K then Control S",
  }

  expect keyboard(us, mac()).label(keys) == Label {
    symbols: "⌘K ⌘S",
    words: "Command-K then Command-S",
    spoken: "Command K then Command S",
  }
}

test "each step gets its own simplest keystroke" {
  expect words(german, "Primary+K Primary+/") == "Ctrl+K then Ctrl+Shift+7"
  expect words(us, each("g i", "g  i")) == "G then I"
  expect words(us, "Ctrl++ Ctrl+,") == "Ctrl+Shift+= then Ctrl+Comma"
  expect words(us, "Ctrl + S") == "Ctrl+S"
}

test "a sequence can be built without text, and its keys are given as data" {
  steps: List<Step> = [
    Step { primary: true, trigger: :character('k') },
    Step { trigger: :character('/') },
  ]
  pressed = keyboard(german, windows()).keystrokes(Shortcut { steps })
  expect pressed.map(keystroke => (keystroke.held, keystroke.key.position))
    == [(Modifiers { control: true }, "KeyK"), (Modifiers { shift: true }, "Digit7")]
}

test "a sequence is unreachable at its first step that is" {
  expect words(us, "Ctrl+Page Up") fails Unreachable { step: 1, obstacle: :no_such_position, .. }
  expect words(us, "ö") fails Unreachable { step: 1, obstacle: :no_such_character, .. }
  expect words(german, "Ctrl+K Ctrl+` Ctrl+ж") fails error
    and "{error}"
      == "Ctrl+k Ctrl+` Ctrl+ж can't be pressed at step 2: that character is only on a dead key"
}

test "the samples can be used on every platform" {
  _ = keyboard(each(us, german, french) + keypad, each(mac(), windows(), linux()))
}

test "a name that could mean two keys is refused, in any style" {
  var platform = windows()
  name = each("F1", "Alt")
  platform.keys["Tab"] = each(
    Label { symbols: name, words: "Tab", spoken: "Tab" },
    Label { symbols: "Tab", words: name, spoken: "Tab" },
    Label { symbols: "Tab", words: "Tab", spoken: name },
  )

  expect keyboard(us, platform) fails NameError.repeated_name(repeated) and repeated == name

  // It does no harm on a layout that doesn't have the key.
  _ = keyboard("F1", platform)
}

test "a blank name is refused, in any style" {
  var platform = windows()
  platform.modifiers[:shift] = each(
    Label { symbols: "", words: "Shift", spoken: "Shift" },
    Label { symbols: "⇧", words: " ", spoken: "Shift" },
    Label { symbols: "⇧", words: "Shift", spoken: "" },
  )

  expect keyboard(us, platform) fails NameError.blank_name(_)
}

// Returns the text for which the keyboard is refused.
fn ambiguous_label(table: Str, platform: Platform) -> Text? {
  _ = keyboard(table, platform) catch NameError.ambiguous_label(text) { return text }
  none
}

test "a key can't have a name that other keys spell" {
  cap = each("Ctrl+A", "1–3", "A or B", "Ctrl+Alt+F1–F4 or Tab", "Control A", "1 through 3")
  expect ambiguous_label(us + "Extra cap={cap}", windows()) == cap
}

test "a name can't run together with its neighbors into another label" {
  // Alt with this key would be spoken like AltGr with Q.
  expect ambiguous_label(us + "Extra cap=Graph Q", windows()) == "Alt Graph Q"
  expect ambiguous_label(us + "Extra cap=⌘A", mac()) == "⌘A"
  expect ambiguous_label(us + "Extra cap=Shift+Arrow Keys", linux()) == "Shift+Arrow Keys"
  expect ambiguous_label("One cap=A or\nTwo cap=or B\nKeyA a A\nKeyB b B", mac()) == "A or or B"
}

test "a key can't have a name that a sequence spells" {
  cap = each("A then B", "A B", "Ctrl+K 1–3", "Control K then S", "A, or G then I", "1–3 then X")
  expect ambiguous_label(us + "Extra cap={cap}", windows()) == cap
}

test "a name can't pass for what stands between steps or parts" {
  // In symbols, "A or B" would also be three steps.
  expect ambiguous_label("KeyA a A\nExtra cap=or", windows()) == "↑↓←→ or"
  expect ambiguous_label(us + "Extra cap={each("or", "or B")}", windows()) is not none

  // In words, "A, or B then C" might start with this key.
  expect ambiguous_label(us + "Extra cap=A,", windows()) == "A,"
}

test "a joiner of steps or a separator of sequences can't make two labels alike" {
  var platform = windows()
  match each(0..6) {
    0 => platform.step_joiner.symbols = ""  // F12 would also be F1 and then 2.
    1 => platform.step_joiner.words = " or "
    2 => platform.step_joiner.spoken = " THROUGH "
    3 => platform.sequence_separator.words = "\u{a0}then "
    4 => platform.separator.symbols = " "
    else => platform.separator.symbols = " / "  // A or B would also be A, slash and B.
  }

  expect keyboard(us, platform) fails NameError.ambiguous_label(_)
}

test "a caller can choose other usual joiners for sequences" {
  joiner = each(", ", " ▸ ", " then ")
  separator = each(" or ", " OR ", "\u{a0}or ", ", or ", "; ")
  platform = Platform {
    ..each(mac(), windows()),
    step_joiner: Label { symbols: joiner, words: joiner, spoken: joiner },
    sequence_separator: Label { symbols: separator, words: separator, spoken: separator },
  }

  expect ambiguous_label(german + keypad, platform) is none
}

// Each pick starts three keys in a row, so that ranges are common.
data DrawnFamily { picks: [(u8, Bool, Bool); 4], count: u8, earlier: [u8?; 2] }

fn DrawnFamily.label_on(self, sample: Keyboard) -> Label {
  keys = sample.layout.keys
  earlier = @earlier.filter_map(pick => {
    Step { trigger: :position(keys[Int(try pick) % keys.size].position) }
  })

  members = @picks.flat_map(((start, primary, shift)) => List.filled_by(3, i => {
    trigger: Trigger = :position(keys[(Int(start) + i) % keys.size].position)
    Shortcut { steps: earlier.first_items(Int(start) % 3) + [Step { primary, shift, trigger }] }
  }))

  sample.family_label(members.first_items(1 + Int(@count) % members.size))
}

// Adds a key that has this name in one style.
fn with_extra_key(sample: Keyboard, style: Style, text: Str) -> Keyboard {
  var name = Label { symbols: "Extra", words: "Extra", spoken: "Extra" }
  match style {
    :symbols => name.symbols = text
    :words => name.words = text
    :spoken => name.spoken = text
  }

  var platform = sample.platform
  platform.keys["Extra"] = name
  Keyboard(Layout(sample.layout.keys + [Key.new("Extra")]), platform)
}

test "no label can be given to one more key as its name" (drawn: DrawnFamily, style: Style) {
  sample = keyboard(each(us, german) + keypad, each(mac(), windows()))
  taken = drawn.label_on(sample)
  expect with_extra_key(sample, style, taken.in_style(style)) fails NameError.ambiguous_label(_)
    | NameError.repeated_name(_)
}

// Ways to write a text differently that leave it looking, or sounding, as it did.
type Disguise = hidden_character(u8, u8) | other_spaces(u8) | padded(u8) | accents_apart | capitals

const hidden: List<Text> = ["\u{1}", "\u{ad}", "\u{200b}", "\u{200e}", "\u{fe0f}", "\u{feff}"]
const spaces: List<Text> = ["  ", "\t", "\u{a0}", " \u{2009}", "\u{3000}"]

fn Disguise.put_on(self, text: Str, style: Style) -> Text {
  match self {
    :hidden_character(place, pick) => {
      var characters = text.char_list().map(character => "{character}")
      characters.insert(Int(place) % (characters.size + 1), hidden[Int(pick) % hidden.size])
      characters.join("")
    }
    :other_spaces(pick) => text.replace(" ", spaces[Int(pick) % spaces.size])
    :padded(pick) => spaces[Int(pick) % spaces.size] + text + spaces[Int(pick) % spaces.size]
    :accents_apart => unicode.nfd(text)
    :capitals => if style == :spoken { text.upper_ascii() } else { text }
  }
}

test "no name can look or sound like a label, however it's written" (
  drawn: DrawnFamily,
  disguises: [Disguise; 3],
  style: Style,
) {
  sample = keyboard(each(german, french) + keypad, each(mac(), windows()))
  var name: Text = drawn.label_on(sample).in_style(style)
  for disguise in disguises { name = disguise.put_on(name, style) }
  expect with_extra_key(sample, style, name) fails NameError.ambiguous_label(_)
    | NameError.repeated_name(_)
}

test "no name can show nothing, however it's written" (disguises: List<Disguise>, style: Style) {
  var name = ""
  for disguise in disguises.first_items(4) { name = disguise.put_on(name, style) }
  expect with_extra_key(keyboard("", linux()), style, name) fails NameError.blank_name(_)
}

test "two keys can't have names that differ only in ways that nobody can hear or see" {
  // These would be spoken like the backslash key, or shown like the keys A, ù and Page Up.
  cap = each("Backslash", "A\u{200b}", "u\u{300}", "Page\u{a0}Up")
  table = if cap == "Backslash" { us } else { french }
  expect keyboard(table + "Extra cap={cap}", windows()) fails NameError.repeated_name(name)
    and name == cap
}

test "a key can't have a name that sounds like other keys together" {
  expect ambiguous_label(us + "Extra cap=control A", windows()) == "control a"
}

test "a name that shows nothing is blank" {
  expect keyboard("Extra cap=\u{ad}\u{200e}", windows()) fails NameError.blank_name(_)
}

test "what stands between names can't make two labels alike" {
  nothing = Label { symbols: "", words: "", spoken: "" }

  // F12 would also be F1 or 2, and 1 or 3 would also be 1, 2 or 3.
  platform = each(
    Platform { ..windows(), separator: nothing },
    Platform { ..windows(), through: windows().separator },
  )

  expect keyboard(us, platform) fails NameError.ambiguous_label(_)
}

test "a name may hold a joiner or another name, if it can still be read in just one way" {
  cap = each("Shift Lock", "Left Control", "Ctrl+Break", "Kana–Eisu", "On or Off", "–")
  accepted = keyboard(us + keypad + "Extra cap={cap}", each(mac(), windows(), linux()))
  expect accepted.label(Shortcut.parse("Extra")).words == cap
}

test "keys that a person can tell apart are accepted" {
  table = each(
    "KeyI ı I\nQuote i İ",
    "KeyW ς dead:΅\nKeyS σ Σ",
    "Digit2 2\nBackquote ²",
    "KeyE e E\nSlash é É",
    "One cap=\u{f8ff} Key\nTwo cap=\u{e000} Key",
  )

  _ = keyboard(table, each(mac(), windows(), linux()))
}

test "a caller can choose other usual joiners" {
  between = each(", ", "/", " / ", " ")
  to = each("-", "…", "..", " to ")
  var platform = Platform {
    ..each(mac(), windows()),
    separator: Label { symbols: between, words: between, spoken: " or " },
    through: Label { symbols: to, words: to, spoken: " to " },
  }

  // One space can't part both a family's members and a sequence's steps.
  if between == " " { platform.step_joiner.symbols = "▸" }
  expect ambiguous_label(german + keypad, platform) is none
}

test "a refusal says which names are at fault" {
  expect keyboard("KeyA cap=Alt", windows()) fails error
    and "{error}" == "two keys are both called \"Alt\""
  expect keyboard("KeyA a A\nExtra cap=Ctrl+A", windows()) fails error
    and "{error}" == "the label \"Ctrl+A\" could be read in two ways"

  silent = Platform { ..windows(), arrows: Label { symbols: "✥", words: "Arrows", spoken: "" } }
  expect keyboard(us, silent) fails error
    and "{error}" == "a key needs three names, and has \"✥\", \"Arrows\" and \"\""
}

// Labels a family in words. Each of the keys, which have spaces between them, follows the prefix.
fn condensed(table: Str, prefix: Str, keys: Str) -> Text {
  members = keys.words().map(key => "{prefix}{key}")
  family(table, members.map(member => member[..])).words
}

test "the digits one through nine become a range" {
  tabs = "123456789".char_list().map(digit => Shortcut.parse("Primary+{digit}"))
  expect keyboard(us, mac()).family_label(tabs)
    == Label { symbols: "⌘1–9", words: "Command-1–9", spoken: "Command 1 through 9" }
  expect keyboard(french, windows()).family_label(tabs).words == "Ctrl+Shift+1–9"
}

test "a range stops at a gap, and needs three keys" {
  expect condensed(us, "Ctrl+", "1 2 3 4 6 7 8") == "Ctrl+1–4 or Ctrl+6–8"
  expect condensed(us, "Ctrl+", "1 2 4") == "Ctrl+1 or Ctrl+2 or Ctrl+4"
}

test "zero comes before one, whatever its place on the keyboard" {
  expect condensed(us, "", "1 2 3 4 5 6 7 8 9 0") == "0–9"
  expect condensed(us, "", "8 9 0") == "8 or 9 or 0"
}

test "members can come in any order, and twice" {
  expect condensed(us, "", "F5 3 1 Digit2 2 3 F5") == "F5 or 1–3"
  expect condensed(us, "", "") == ""
}

test "a range never mixes modifiers" {
  expect condensed(us, "", "1 Alt+2 3 4 5") == "1 or Alt+2 or 3–5"
  expect condensed("Digit1 1\nDigit2 2\nDigit3 é 3\nDigit4 4", "Ctrl+", "1 2 3 4")
    == "Ctrl+1 or Ctrl+2 or Ctrl+Shift+3 or Ctrl+4"
}

test "a range goes by the caps, and not by the definitions" {
  expect condensed(us, "", "! @ # $") == "Shift+1–4"
  expect condensed(us, "", "KeyA KeyB KeyC") == "A–C"
  expect condensed(french, "", "KeyA KeyB KeyC") == "Q or B or C"
}

test "function keys and keypad digits have ranges of their own" {
  expect condensed(us, "", "F8 F9 F10 F11") == "F8–F11"
  expect condensed(us + keypad, "", "1 Numpad2 Numpad3 Numpad4 5") == "1 or Num 2–Num 4 or 5"
}

test "each series runs from its first key to its last" {
  letters = "A B C D E F G H I J K L M N O P Q R S T U V W X Y Z"
  expect condensed(each(us, german, french), "", letters) == "A–Z"

  digits = List.filled_by(10, digit => "{digit}").join(" ")
  expect condensed(keypad, "Numpad", digits) == "Num 0–Num 9"

  function_keys = List.filled_by(25, i => "F{i + 1}")
  expect condensed(function_keys.join("\n"), "", function_keys.join(" ")) == "F1–F24 or F25"
}

test "the arrows are a group only if all four are there" {
  expect condensed(us, "Alt+", "ArrowLeft ArrowRight ArrowUp ArrowDown") == "Alt+Arrow Keys"
  expect condensed(us, "", "ArrowLeft ArrowRight ArrowUp Alt+ArrowDown")
    == "Left Arrow or Right Arrow or Up Arrow or Alt+Down Arrow"
}

test "a family isn't labeled as if an unreachable member weren't there" {
  expect condensed(us, "", "1 2 3 ö") fails Unreachable { obstacle: :no_such_character, .. }
}

test "sequences are condensed in their last step, and each part starts from its first" {
  label = family(us, ["Ctrl+K Ctrl+2", "Ctrl+4", "Ctrl+K Ctrl+1", "Ctrl+K Ctrl+5", "Ctrl+K Ctrl+3"])
  expect label.words == "Ctrl+K then Ctrl+1–3, or Ctrl+4, or Ctrl+K then Ctrl+5"
  expect label.symbols == "Ctrl+K Ctrl+1–3 or Ctrl+4 or Ctrl+K Ctrl+5"
  expect family(us, ["Alt+1 x", "Alt+2 x", "Alt+3 x"]).words
    == "Alt+1 then X, or Alt+2 then X, or Alt+3 then X"
}

test "sequences are condensed only if all their earlier keystrokes are the same" {
  arrows = ["Ctrl+W ArrowUp", "Ctrl+W ArrowDown", "Ctrl+W ArrowLeft", "Ctrl+KeyW ArrowRight"]
  expect family(us, arrows).words == "Ctrl+W then Arrow Keys"
  expect family(us, ["a x 1", "b x 2", "a x 3", "x 2", "a x 1"]).symbols
    == "A X 1 or B X 2 or A X 3 or X 2"
  expect family(german, ["@ 1", "Ctrl+Alt+Q 2", "@ 3"]).symbols
    == "AltGr+Q 1 or Ctrl+Alt+Q 2 or AltGr+Q 3"
}

test "a caller can translate the joiner of steps and the separator of sequences" {
  var platform = windows()
  platform.step_joiner.words = " dann "
  platform.sequence_separator.words = ", oder "
  translated = keyboard(us, platform)
  expect translated.label(Shortcut.parse("g i")).words == "G dann I"
  expect translated.family_label([Shortcut.parse("g i"), Shortcut.parse("h")]).words
    == "G dann I, oder H"
}

test "a sheet has a row for each command, and lists what's unreachable and what clashes" {
  indent = Binding.parse("Indent", "Primary+]")
  comment = Binding.parse("Comment", "Primary+/")
  list = Binding.parse("List", "Primary+Shift+7")
  console = Binding.parse("Console", "Primary+`")
  bindings = [indent, comment, console, list, Binding.parse("Indent", "Tab")]
  sheet = keyboard(german, windows()).sheet(bindings)

  expect sheet.rows.map(row => "{row.command}: {row.label?.words else "none"}")
    == ["Indent: Tab", "Comment: Ctrl+Shift+7", "Console: none", "List: Ctrl+Shift+7"]
  expect sheet.unreachable == [
    UnreachableBinding { binding: indent, step: 1, obstacle: :modifier_in_use(:control) },
    UnreachableBinding { binding: console, step: 1, obstacle: :dead_key },
  ]

  expect sheet.clashes.map(clash => clash.bindings) == [[comment, list]]
}

test "a row's range leaves out a member that's unreachable" {
  bindings = "1234567".char_list().map(digit => Binding.parse("Tab", "{digit}"))
  sheet = keyboard("A 1\nB 2\nC 3\nE 5\nF 6\nG 7", linux()).sheet(bindings)
  expect sheet.rows.map(row => row.label?.words) == ["1–3 or 5–7"]
  expect sheet.unreachable.map(entry => entry.binding) == [bindings[3]]
}

test "two members of one family can clash" {
  bindings = [Binding.parse("Zoom", "Ctrl++"), Binding.parse("Zoom", "Ctrl+Shift+=")]
  sheet = keyboard(us, linux()).sheet(bindings)
  expect sheet.rows.map(row => row.label?.words) == ["Ctrl+Shift+="]
  expect sheet.clashes.map(clash => clash.bindings) == [bindings]
}

test "an unreachable sequence is in no row's label and no clash" {
  console = Binding.parse("Console", "Ctrl+K Ctrl+` Ctrl+ж")
  bindings = [Binding.parse("Kill", "Ctrl+K"), console, Binding.parse("Console", "F12")]
  sheet = keyboard(german, windows()).sheet(bindings)

  expect sheet.rows.map(row => row.label?.words) == ["Ctrl+K", "F12"]
  expect sheet.unreachable
    == [UnreachableBinding { binding: console, step: 2, obstacle: :dead_key }]
  expect "{sheet.unreachable[0]}"
    == "Ctrl+k Ctrl+` Ctrl+ж can't be pressed at step 2: that character is only on a dead key"
  expect sheet.clashes == []
}

test "a row and a clash give a sequence's keys as data" {
  sample = keyboard(us, windows())
  bindings = ["g i x", "h", "g i"].map(shortcut => Binding.parse("Go", shortcut))
  sheet = sample.sheet(bindings)
  pressed = bindings.map(binding => sample.keystrokes(binding.shortcut))

  expect sheet.rows.map(row => row.label?.words) == ["G then I then X, or H, or G then I"]
  expect sheet.rows[0].keystrokes == pressed
  expect sheet.clashes.map(clash => clash.keystrokes) == [pressed[2]]
}

test "no bindings make an empty sheet" {
  expect keyboard(us, mac()).sheet([]) == Sheet { rows: [], unreachable: [], clashes: [] }
}

test "a keymap that binds every keystroke twice has a clash on each" {
  full = keyboard(german + keypad, linux())
  var bindings = List<Binding>()
  for key in full.layout.keys {
    for bits in 0..16 {
      step = Step {
        trigger: :position(key.position),
        control: (bits & 1) != 0,
        alt: (bits & 2) != 0,
        shift: (bits & 4) != 0,
        meta: (bits & 8) != 0,
      }

      shortcut = Shortcut { steps: [step] }
      bindings.push(Binding { command: "first", shortcut })
      bindings.push(Binding { command: "second", shortcut })
    }
  }

  sheet = full.sheet(bindings)
  expect sheet.unreachable == [] and sheet.rows[0].label == sheet.rows[1].label
  expect sheet.clashes.map(clash => clash.bindings) == bindings.chunks(2).map(pair => pair.list())
}

test "ten thousand sequences that share a few first steps have just the clashes that are put in" {
  full = keyboard(german + keypad, linux())
  positions = full.layout.keys.map(key => key.position)
  var bindings = List<Binding>()
  for i in 0..10_000 {
    first = ["Ctrl+K", "Ctrl+W", "Ctrl+X", "Ctrl+C"][i % 4]
    second = positions[i / 4 % positions.size]
    third = positions[i / 4 / positions.size]
    bindings.push(Binding.parse("Command {i % 5_000}", "{first} Alt+{second} {third}"))
  }

  expect full.sheet(bindings).clashes == []

  sheet = full.sheet(bindings + [Binding.parse("Kill", "Ctrl+KeyK"), bindings[9_999]])
  expect sheet.rows.size == 5_001 and sheet.unreachable == []
  expect sheet.clashes.map(clash => (clash.keystrokes.size, clash.bindings.size))
    == [(1, 2_501), (3, 2)]
}

test "a sequence can have any number of steps" {
  bindings = [
    Binding.parse("Long", "g ".repeat(20_001)),
    Binding.parse("Short", "g ".repeat(20_000)),
  ]
  [clash] = keyboard(us, mac()).sheet(bindings).clashes else panic("not one clash")
  expect clash.label.symbols == "G ".repeat(20_000).trim() and clash.bindings == bindings
}
