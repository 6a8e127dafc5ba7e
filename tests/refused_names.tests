// Which names and joiners get a keyboard refused, and which don't.

import unicode
import ../layouts { french, german, keypad, us }
import ../platforms { linux, mac, windows }
import ../shortcuts {
  Key, Keyboard, Label, Layout, NameError, Platform, Shortcut, Step, Style, Trigger,
}
import ./helpers { keyboard }

test "the samples can be used on every platform" {
  _ = keyboard(each(us, german, french) + keypad, each(mac(), windows(), linux()))
}

test "a name that could mean two keys is refused, in any style" {
  var platform = windows()
  name = each("F1", "Alt")
  platform.keys["Tab"] = each(
    Label { symbols: name, words: "Tab", spoken: "Tab" },
    Label { symbols: "Tab", words: name, spoken: "Tab" },
    Label { symbols: "Tab", words: "Tab", spoken: name },
  )

  expect keyboard(us, platform) fails NameError.repeated_name(repeated) and repeated == name

  // It does no harm on a layout that doesn't have the key.
  _ = keyboard("F1", platform)
}

test "a blank name is refused, in any style" {
  var platform = windows()
  platform.modifiers[:shift] = each(
    Label { symbols: "", words: "Shift", spoken: "Shift" },
    Label { symbols: "⇧", words: " ", spoken: "Shift" },
    Label { symbols: "⇧", words: "Shift", spoken: "" },
  )

  expect keyboard(us, platform) fails NameError.blank_name(_)
}

// Returns the text for which the keyboard is refused.
fn ambiguous_label(table: Str, platform: Platform) -> Text? {
  _ = keyboard(table, platform) catch NameError.ambiguous_label(text) { return text }
  none
}

test "a key can't have a name that other keys spell" {
  cap = each("Ctrl+A", "1–3", "A or B", "Ctrl+Alt+F1–F4 or Tab", "Control A", "1 through 3")
  expect ambiguous_label(us + "Extra cap={cap}", windows()) == cap
}

test "a name can't run together with its neighbors into another label" {
  // Alt with this key would be spoken like AltGr with Q.
  expect ambiguous_label(us + "Extra cap=Graph Q", windows()) == "Alt Graph Q"
  expect ambiguous_label(us + "Extra cap=⌘A", mac()) == "⌘A"
  expect ambiguous_label(us + "Extra cap=Shift+Arrow Keys", linux()) == "Shift+Arrow Keys"
  expect ambiguous_label("One cap=A or\nTwo cap=or B\nKeyA a A\nKeyB b B", mac()) == "A or or B"
}

test "a key can't have a name that a sequence spells" {
  cap = each("A then B", "A B", "Ctrl+K 1–3", "Control K then S", "A, or G then I", "1–3 then X")
  expect ambiguous_label(us + "Extra cap={cap}", windows()) == cap
}

test "a name can't pass for what stands between steps or parts" {
  // In symbols, "A or B" would also be three steps.
  expect ambiguous_label("KeyA a A\nExtra cap=or", windows()) == "↑↓←→ or"
  expect ambiguous_label(us + "Extra cap={each("or", "or B")}", windows()) is not none

  // In words, "A, or B then C" might start with this key.
  expect ambiguous_label(us + "Extra cap=A,", windows()) == "A,"
}

test "a joiner of steps or a separator of sequences can't make two labels alike" {
  var platform = windows()
  match each(0..6) {
    0 => platform.step_joiner.symbols = ""  // F12 would also be F1 and then 2.
    1 => platform.step_joiner.words = " or "
    2 => platform.step_joiner.spoken = " THROUGH "
    3 => platform.sequence_separator.words = "\u{a0}then "
    4 => platform.separator.symbols = " "
    else => platform.separator.symbols = " / "  // A or B would also be A, slash and B.
  }

  expect keyboard(us, platform) fails NameError.ambiguous_label(_)
}

test "a caller can choose other usual joiners for sequences" {
  joiner = each(", ", " ▸ ", " then ")
  separator = each(" or ", " OR ", "\u{a0}or ", ", or ", "; ")
  platform = Platform {
    ..each(mac(), windows()),
    step_joiner: Label { symbols: joiner, words: joiner, spoken: joiner },
    sequence_separator: Label { symbols: separator, words: separator, spoken: separator },
  }

  expect ambiguous_label(german + keypad, platform) is none
}

// Each pick starts three keys in a row, so that ranges are common.
data RandomFamily { picks: [(u8, Bool, Bool); 4], count: u8, earlier: [u8?; 2] }

fn RandomFamily.label_on(self, sample: Keyboard) -> Label {
  keys = sample.layout.keys
  earlier = @earlier.filter_map(pick => {
    Step { trigger: :position(keys[Int(try pick) % keys.size].position) }
  })

  members = @picks.flat_map(((start, primary, shift)) => List.filled_by(3, i => {
    trigger: Trigger = :position(keys[(Int(start) + i) % keys.size].position)
    Shortcut { steps: earlier.first_items(Int(start) % 3) + [Step { primary, shift, trigger }] }
  }))

  sample.family_label(members.first_items(1 + Int(@count) % members.size))
}

// Adds a key that has this name in one style.
fn with_extra_key(sample: Keyboard, style: Style, text: Str) -> Keyboard {
  var name = Label { symbols: "Extra", words: "Extra", spoken: "Extra" }
  match style {
    :symbols => name.symbols = text
    :words => name.words = text
    :spoken => name.spoken = text
  }

  var platform = sample.platform
  platform.keys["Extra"] = name
  Keyboard(Layout(sample.layout.keys + [Key.new("Extra")]), platform)
}

test "no label can be given to one more key as its name" (
  random_family: RandomFamily,
  style: Style,
) {
  sample = keyboard(each(us, german) + keypad, each(mac(), windows()))
  taken = random_family.label_on(sample)
  expect with_extra_key(sample, style, taken.in_style(style)) fails NameError.ambiguous_label(_)
    | NameError.repeated_name(_)
}

// Ways to write a text differently that leave it looking, or sounding, as it did.
type Disguise = hidden_character(u8, u8) | other_spaces(u8) | padded(u8) | accents_apart | capitals

const hidden: List<Text> = ["\u{1}", "\u{ad}", "\u{200b}", "\u{200e}", "\u{fe0f}", "\u{feff}"]
const spaces: List<Text> = ["  ", "\t", "\u{a0}", " \u{2009}", "\u{3000}"]

fn Disguise.put_on(self, text: Str, style: Style) -> Text {
  match self {
    :hidden_character(place, pick) => {
      var characters = text.char_list().map(character => "{character}")
      characters.insert(Int(place) % (characters.size + 1), hidden[Int(pick) % hidden.size])
      characters.join("")
    }
    :other_spaces(pick) => text.replace(" ", spaces[Int(pick) % spaces.size])
    :padded(pick) => spaces[Int(pick) % spaces.size] + text + spaces[Int(pick) % spaces.size]
    :accents_apart => unicode.nfd(text)
    :capitals => if style == :spoken { text.upper_ascii() } else { text }
  }
}

test "no name can look or sound like a label, however it's written" (
  random_family: RandomFamily,
  disguises: [Disguise; 3],
  style: Style,
) {
  sample = keyboard(each(german, french) + keypad, each(mac(), windows()))
  var name: Text = random_family.label_on(sample).in_style(style)
  for disguise in disguises { name = disguise.put_on(name, style) }
  expect with_extra_key(sample, style, name) fails NameError.ambiguous_label(_)
    | NameError.repeated_name(_)
}

test "no name can show nothing, however it's written" (disguises: List<Disguise>, style: Style) {
  var name = ""
  for disguise in disguises.first_items(4) { name = disguise.put_on(name, style) }
  expect with_extra_key(keyboard("", linux()), style, name) fails NameError.blank_name(_)
}

test "two keys can't have names that differ only in ways that nobody can hear or see" {
  // These would be spoken like the backslash key, or shown like the keys A, ù and Page Up.
  cap = each("Backslash", "A\u{200b}", "u\u{300}", "Page\u{a0}Up")
  table = if cap == "Backslash" { us } else { french }
  expect keyboard(table + "Extra cap={cap}", windows()) fails NameError.repeated_name(name)
    and name == cap
}

test "a key can't have a name that sounds like other keys together" {
  expect ambiguous_label(us + "Extra cap=control A", windows()) == "control a"
}

test "a name that shows nothing is blank" {
  expect keyboard("Extra cap=\u{ad}\u{200e}", windows()) fails NameError.blank_name(_)
}

test "what stands between names can't make two labels alike" {
  nothing = Label { symbols: "", words: "", spoken: "" }

  // F12 would also be F1 or 2, and 1 or 3 would also be 1, 2 or 3.
  platform = each(
    Platform { ..windows(), separator: nothing },
    Platform { ..windows(), through: windows().separator },
  )

  expect keyboard(us, platform) fails NameError.ambiguous_label(_)
}

test "a name may hold a joiner or another name, if it can still be read in just one way" {
  cap = each("Shift Lock", "Left Control", "Ctrl+Break", "Kana–Eisu", "On or Off", "–")
  accepted = keyboard(us + keypad + "Extra cap={cap}", each(mac(), windows(), linux()))
  expect accepted.label(Shortcut.parse("Extra")).words == cap
}

test "keys that a person can tell apart are accepted" {
  table = each(
    "KeyI ı I\nQuote i İ",
    "KeyW ς dead:΅\nKeyS σ Σ",
    "Digit2 2\nBackquote ²",
    "KeyE e E\nSlash é É",
    "One cap=\u{f8ff} Key\nTwo cap=\u{e000} Key",
  )

  _ = keyboard(table, each(mac(), windows(), linux()))
}

test "a caller can choose other usual joiners" {
  between = each(", ", "/", " / ", " ")
  to = each("-", "…", "..", " to ")
  var platform = Platform {
    ..each(mac(), windows()),
    separator: Label { symbols: between, words: between, spoken: " or " },
    through: Label { symbols: to, words: to, spoken: " to " },
  }

  // One space can't part both a family's members and a sequence's steps.
  if between == " " { platform.step_joiner.symbols = "▸" }
  expect ambiguous_label(german + keypad, platform) is none
}

test "a refusal says which names are at fault" {
  expect keyboard("KeyA cap=Alt", windows()) fails error
    and "{error}" == "two keys are both called \"Alt\""
  expect keyboard("KeyA a A\nExtra cap=Ctrl+A", windows()) fails error
    and "{error}" == "the label \"Ctrl+A\" could be read in two ways"

  silent = Platform { ..windows(), arrows: Label { symbols: "✥", words: "Arrows", spoken: "" } }
  expect keyboard(us, silent) fails error
    and "{error}" == "a key needs three names, and has \"✥\", \"Arrows\" and \"\""
}
