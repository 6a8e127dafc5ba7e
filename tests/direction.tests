// Labels whose caps are from scripts that are written from right to left.

import ../platforms { mac, windows }
import ../shortcuts {
  Binding, Key, Keyboard, Label, Layout, NameError, Platform, Shortcut, Step, Style,
}
import ../src/characters { shows_nothing }
import ./helpers { family, keyboard, label }
import ./screen { drawn }

// These are given by their codes, so that an editor can't reorder this file.
const samekh = "\u{5e1}"
const lamed = "\u{5dc}"
const dalet = "\u{5d3}"

const hebrew = """
  Digit1  1       !
  Digit2  2       @
  Digit3  3       #
  KeyX    U+05E1  X
  KeyK    U+05DC  K
  KeyS    U+05D3  S

  """

fn menu(table: Str, members: [Str], platform: Platform = windows()) -> Text {
  drawn(family(table, members, platform).symbols)
}

test "a menu shows Hebrew steps in the order that they're pressed" {
  expect menu(hebrew, ["Ctrl+KeyX 1"]) == "Ctrl+{samekh} 1"
  expect menu(hebrew, ["Ctrl+1 KeyX"]) == "Ctrl+1 {samekh}"
  expect menu(hebrew, ["Ctrl+KeyK KeyS"]) == "Ctrl+{lamed} {dalet}"
  expect menu(hebrew, ["Ctrl+KeyK 1", "Ctrl+KeyK 2", "Ctrl+KeyK 3"]) == "Ctrl+{lamed} 1–3"
  expect menu(hebrew, ["Primary+KeyK Primary+KeyS"], mac()) == "⌘{lamed} ⌘{dalet}"
}

// A Hebrew letter, an Arabic digit and a Persian digit.
const three_scripts = "KeyX U+05E1 X\nDigit1 U+0661\nDigit2 U+06F2"

test "a Hebrew letter or an Arabic digit has a mark on each side, and a Persian digit has none" {
  style = each(Style.symbols, Style.words)
  expect label(three_scripts, "Ctrl+KeyX").in_style(style) == "Ctrl+\u{200e}{samekh}\u{200e}"
  expect label(three_scripts, "Digit1").in_style(style) == "\u{200e}\u{661}\u{200e}"
  expect label(three_scripts, "Digit2").in_style(style) == "\u{6f2}"
}

test "a clash's label has its marks too" {
  bindings = [Binding.parse("Mute", "Ctrl+KeyX"), Binding.parse("Cut", "Ctrl+X")]
  expect keyboard(three_scripts).sheet(bindings).clashes.map(clash => clash.label.words)
    == ["Ctrl+\u{200e}{samekh}\u{200e}"]
}

test "speech has no marks, and nor has a label whose letters fall back" {
  sample = keyboard(hebrew)
  expect sample.label(Shortcut.parse("Ctrl+KeyX 1")).spoken == "Control {samekh} then 1"
  expect sample.label(Shortcut.parse("Ctrl+KeyK KeyS")).spoken == "Control {lamed} then {dalet}"
  expect sample.label(Shortcut.parse("Ctrl+K Ctrl+S")).symbols == "Ctrl+K Ctrl+S"
}

test "a platform's own name for a Hebrew cap stays as it's given" {
  var platform = windows()
  platform.keys[samekh] = Label { symbols: samekh, words: "{samekh}{lamed}", spoken: "samekh" }
  expect keyboard(hebrew, platform).label(Shortcut.parse("KeyX")) == platform.keys[samekh]
}

test "the marks don't make a name of their own" {
  var platform = windows()
  platform.keys["1"] = Label { symbols: samekh, words: "1", spoken: "1" }
  expect keyboard(hebrew, platform) fails NameError.repeated_name(name) and name == samekh
  expect keyboard(hebrew + "Extra cap={samekh} 1") fails NameError.ambiguous_label(text)
    and text == "{samekh} 1"
}

test "a cap's own direction controls can't turn the steps after it round" {
  control = each("\u{200f}", "\u{61c}", "\u{202b}", "\u{202e}", "\u{2067}")
  expect menu(hebrew + "Extra cap=Fn{control}", ["Extra 1", "Extra 2", "Extra 3"]) == "Fn 1–3"
}

// Even a left-to-right one, if it's left open, puts the rest of the label before the cap's letter.
test "a right-to-left cap can't open or close an embedding of either direction" {
  control =
    "\u{202a}\u{202b}\u{202c}\u{202d}\u{202e}\u{2066}\u{2067}\u{2068}\u{2069}".char_list()[each(
      0..9
    )]
  expect menu(hebrew + "Extra cap=\u{5d0}{control}", ["Extra 1"]) == "\u{5d0} 1"
}

// Letters, punctuation and digits that can turn their neighbors round, from several scripts.
const turning = "\u{5d0}\u{5be}\u{fb2a}\u{633}\u{61f}\u{640}\u{fefb}\u{661}\u{780}\u{7ca}\u{1e900}"

// The last four are written with Hebrew or Arabic, but turn nothing round.
const harmless = "Qq7Ж!+,\u{5b4}\u{64e}\u{60c}\u{6f1}"

// Both kinds of right-to-left mark, and what opens an embedding, an override or an isolate.
const controls = "\u{200f}\u{61c}\u{202b}\u{202e}\u{2067}"

// A character that shows, and then up to two of any kind.
data RandomCap { first: u8, rest: [u8?; 2] }

fn RandomCap.build(self) -> Text {
  shown = (turning + harmless).char_list()
  all = shown + controls.char_list()
  "{shown[Int(@first) % shown.size]}"
    + @rest.filter_map(pick => "{all[Int(try pick) % all.size]}").join("")
}

fn step_at(position: Str, primary: Bool) -> Step { Step { primary, trigger: :position(position) } }

test "a label is drawn as its keys are by themselves, in order, whatever the caps are" (
  caps: [RandomCap; 3],
  picks: [(u8, Bool); 4],
) {
  keys = List.filled_by(3, i => Key { position: "Extra{i}", cap: caps[i].build() })
    + Layout.parse("Digit1 1\nDigit2 2\nDigit3 3").keys

  // The caps may be the same.
  sample = Keyboard(Layout(keys), each(mac(), windows())) catch _ { return }
  platform = sample.platform
  [a, b, c, d] = picks.map(((pick, primary)) => step_at(keys[Int(pick) % 6].position, primary))
    else panic("not four steps")
  members = ["Digit1", "Digit2", "Digit3"]
    .map(digit => Shortcut { steps: [a, b, step_at(digit, false)] })
    .list()
  whole = sample.family_label(members + [Shortcut { steps: [c, d] }])

  for style in [Style.symbols, Style.words] {
    primary = platform.modifiers[if platform.primary == :meta { :meta } else { :control }]
    steps = [a, b, c, d].map(step => {
      alone = sample.label(Shortcut { steps: [Step { trigger: step.trigger }] })
      held = if step.primary {
        primary.in_style(style) + platform.joiner.in_style(style)
      } else {
        ""
      }

      held + drawn(alone.in_style(style))
    })

    then = platform.step_joiner.in_style(style)
    expect drawn(whole.in_style(style))
      == (steps[..2] + ["1–3"]).join(then)
        + platform.sequence_separator.in_style(style)
        + steps[2..].join(then)
  }
}

test "a cap is shown whole, and gets marks only if it's from right to left" (
  random_cap: RandomCap,
) {
  cap = random_cap.build()

  // A lone character may be written by its name or its code, or with a dotted circle.
  if cap.char_count() == 1 { return }

  name = label("Extra cap={cap}", "Extra")
  seen = cap.char_list().filter(character => not controls.char_list().has(character))
  expect name.spoken == cap and name.words == name.symbols
  expect name.words.char_list().filter(character => not shows_nothing(character)) == seen
  if not seen.any(character => turning.char_list().has(character)) {
    expect name.words.char_list().all(character => cap.char_list().has(character))
  }
}
