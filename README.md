# shortcuts
Writes abstract shortcuts as the keys that a person must really press on their platform and keyboard layout, in symbols, words or speakable text. A shortcut may be a sequence, such as Ctrl+K and then Ctrl+S. The package also condenses families such as Ctrl+1–9, and lists the shortcuts that are unreachable or that clash.

Add it to a Stet program with `stet add DIR local/shortcuts`, where DIR is this folder. It needs no permissions.

```stet
import local/shortcuts { Binding, Keyboard, Layout, Shortcut }
import local/shortcuts/layouts
import local/shortcuts/platforms

fn main() {
  keyboard = Keyboard(Layout.parse(layouts.german), platforms.windows())

  // A German keyboard has its slash above the 7.
  label = keyboard.label(Shortcut.parse("Primary+/"))
  Console.print("{label.symbols}, {label.words}, {label.spoken}")

  var bindings: List<Binding> = [
    Binding.parse("Comment", "Primary+/"),
    Binding.parse("List", "Primary+Shift+7"),
    Binding.parse("Console", "Primary+`"),
  ]

  for digit in 1..=9 { bindings.push(Binding.parse("Go to tab", "Alt+{digit}")) }

  sheet = keyboard.sheet(bindings)
  for row in sheet.rows { Console.print("{row.command}: {row.label?.words else "no keys"}") }
  for entry in sheet.unreachable { Console.print("{entry.binding.shortcut}: {entry.obstacle}") }
  for clash in sheet.clashes {
    Console.print("{clash.label.words} clashes: {clash.bindings.map(b => b.command).join(", ")}")
  }
}
```
```text
Ctrl+⇧+7, Ctrl+Shift+7, Control Shift 7
Comment: Ctrl+Shift+7
List: Ctrl+Shift+7
Console: no keys
Go to tab: Alt+1–9
Primary+`: that character is only on a dead key
Ctrl+Shift+7 clashes: Comment, List
```
demo/main.stet is a longer program, which prints an editor's shortcuts for three keyboards.

| Call | What it returns |
|-|-|
| `keyboard.label(shortcut)` | A label with `symbols` for a menu, `words` for a help page and `spoken` for a screen reader |
| `keyboard.keystrokes(shortcut)` | The key and the modifiers to hold for each step, as data |
| `keyboard.family_label(shortcuts)` | One condensed label for several shortcuts |
| `keyboard.sheet(bindings)` | A condensed label for each command, the unreachable bindings and the clashes |

The first three fail with `Unreachable` if a shortcut can't be pressed. That, like a sheet's unreachable binding, has the first `step` at fault, counting from 1, and its `obstacle`, and prints as a message. `sheet` never fails. Give it the bindings that are active together, since any two of them can clash.

## What you supply
**Shortcuts** are modifiers and then one key, joined by `+`. The modifiers are `Ctrl`, `Alt`, `Shift`, `Meta` and `Primary`, which is Command on a Mac and Ctrl elsewhere. A single character, as in `Ctrl+Z`, means whichever key types it. Anything longer, as in `Ctrl+KeyZ` or `F5`, is a physical position, named by its W3C code.

**A sequence** is a shortcut of several such steps, with plain spaces between them and none inside them, as in `Primary+K Primary+S` or `g i`. Text that reads as one step, such as `Ctrl + S`, is one step. You can also build any shortcut from records, as in `Shortcut { steps: [Step { trigger: :character('g') }, Step { trigger: :position("F1") }] }`. Its type needs at least one step, so building it from an empty list panics.

| Shortcuts | In symbols | In words |
|-|-|-|
| `Ctrl+K Ctrl+S` | Ctrl+K Ctrl+S | Ctrl+K then Ctrl+S |
| The family `g 1`, `g 2`, `g 3` and `h` | G 1–3 or H | G then 1–3, or H |

Sequences may share their first steps, and a later step may be a shortcut of its own. But keys that complete one binding clash with any other that they complete or begin, so a plain `Ctrl+K` clashes with every sequence that starts with it.

**A layout** is a table with a line for each key: its position, and then what it types alone, with Shift, with AltGr (Option on a Mac) and with both.
```text
# A comment
Digit7         7       /       {
Equal          dead:´  dead:`
KeyE           e       none    €
Space          U+0020
IntlBackslash  \       |       cap=Left Backslash
Enter
```
An invisible character, such as a no-break space, has to be given by its code. A key's cap, which is what labels call it, follows from what it types unless `cap=` gives one. A key that types a control character alone, as in `Enter U+000D`, goes by its position, and a shortcut for that character still reaches it. `layouts` has samples: `us`, `german`, `french`, and a `keypad` to add to any of them. They're PC tables, so supply your own for a Mac's Option characters. They leave out keys that many keyboards lack, such as Insert, which you can add as in `layouts.us + "Insert"`. To skip the text, pass `Key` records to `Layout.new`.

A keypad key goes by its position, except for these. If NumpadComma would then share a name with NumpadDecimal in any style, it goes by its position after all.

| Key | Types alone | Cap | Symbols | Words | Speech |
|-|-|-|-|-|-|
| NumpadDecimal | A comma | `NumpadDecimal ,` | Num , | Num Comma | keypad comma |
| NumpadComma | A comma | `NumpadComma ,` | Num , | Num Comma | keypad comma |
| NumpadComma | A period | `NumpadComma .` | Num . | Num Period | keypad period |

To translate one, name its cap in the platform's `keys`.

**A platform** is a record of modifiers in their order, names for keys, joiners, and what AltGr counts as. Start from `platforms.mac()`, `windows()` or `linux()`, and change what you like:
```stet
var platform = platforms.windows()
platform.modifiers[:control] = shortcuts.Label { symbols: "Strg", words: "Strg", spoken: "Steuerung" }
platform.step_joiner.words = " dann "
platform.sequence_separator.words = ", oder "
```

**A keyboard** is a layout and a platform together. Making one fails with `NameError` if a name is blank or repeated, or if names could run together into a label with two readings. On Windows, a key with `cap=Ctrl+A` is refused beside an A key, `cap=1–3` beside the digits, and `cap=A B` or `cap=A then B` beside the letters, but `cap=Shift Lock` is fine. Names are compared as a person would get them, so invisible characters, the kind of space and the encoding of an accent make no difference, and nor does case in speech. `cap=Backslash` is refused beside a `\` key, which is spoken as "backslash".

## When a letter falls back
A Russian, Greek or Hebrew layout types no Latin letters, so for Ctrl+V the system takes the key where a US keyboard has its V. On every platform, a step for a small letter from a to z falls back to its US position, KeyA to KeyZ, when all of these are so:
- No key types that small letter, at any level. A dead key or a capital doesn't count.
- The step has Ctrl, Alt, Meta or Primary. It may have Shift as well.
- The layout has a key at that position.

Its keystroke is that key, with just the step's own modifiers. It's labeled and condensed by its Latin capital, as on a US layout. Each step of a sequence is judged by itself, and nothing else falls back.

| On a Russian layout | In words |
|-|-|
| `Ctrl+V` | Ctrl+V |
| `Ctrl+м` or `Ctrl+KeyV` | Ctrl+Cyrillic М, which is the same keys, and so clashes with `Ctrl+V` |
| The family `Ctrl+A`, `Ctrl+B` and `Ctrl+C` | Ctrl+A–C |
| `v` or `Shift+V` | Unreachable, as no key types that character |

As data, such a keystroke has the layout's own `key`, and the capital as its `letter`. `keystroke.cap()` gives the cap that the label goes by.

A name still means just one key. If the capital would give a label a second reading, as when another key has the cap V, the letter falls back but is labeled with its key's own cap. `keyboard.letters` lists the capitals that labels have besides the layout's own caps.

### Caps that look like a Latin letter
On Russian, a bare Ctrl+Х would be taken for Ctrl+X, which is another key. So where a Latin letter falls back, any other key whose cap looks like its capital has "Cyrillic " or "Greek " before that cap, in all three styles, with or without modifiers. Ctrl+С stays as it is, since C falls back to that same key. Just these count:
- Cyrillic А В Е І Ј К М Н О Р С Ѕ Т У Х, for A B E I J K M H O P C S T Y X.
- Greek Α Β Ε Ζ Η Ι Κ Μ Ν Ο Ρ Τ Υ Χ, for A B E Z H I K M N O P T Y X.

A platform's own name for the cap wins, so `platform.keys["Х"]` translates it. `keyboard.naming` is the platform with the names that were added for this layout. They're checked like any others, so `cap=Cyrillic Х` is refused on Russian.

## Right-to-left caps
Drawn in a left-to-right line, a label in symbols or words shows its steps, modifiers and keys in the order of its text, whatever the caps are. For that, a cap with right-to-left characters, such as a Hebrew letter or an Arabic digit, has an invisible left-to-right mark (U+200E) on each side. No other cap gets marks, and speech never does.

A platform's own names stay as you give them. If those are written from right to left, or you draw a label in a right-to-left line, keeping it in order is your concern.

## What's proved
These hold of what `keystrokes`, `label`, `family_label` and `sheet` return, for every keyboard and shortcut. The claims are in shortcuts.stet and proved.stet.

**Keys**
- There's one keystroke for each step, in order. Its key is on the layout, and pressing it sets off that step.
- A character is pressed on a key that types it, unless it's a letter that falls back as described above. So a letter that the layout types is never taken from its US position instead, and nothing falls back on a layout that types all of a to z.
- A letter that falls back has its capital as the keystroke's `letter`, if that capital is in `keyboard.letters`. No other keystroke has a `letter`. Which capitals are in that list is only tested.
- No other way to press a step takes fewer modifiers, except on the keypad, which is used only if nothing else works. On Windows, AltGr counts as two: Ctrl and Alt.
- A keystroke has no modifier that could be let go. It has AltGr only on a key that types the character with AltGr.
- A shortcut is called unreachable only if it has a step that no key sets off, with any modifiers. The report gives the first such step, and a reason that's true of the layout and the platform. It blames a modifier only if that step asks for it or its character is typed with it.

**Labels,** in all three styles
- A shortcut's label is its keystrokes, with the joiner of steps between them. Each is the names of its modifiers, in the platform's order, and then the name of its `letter`, if it has one, or else of its key.
- Each part of a family's label is written in the same way, except that its last step may be a range or the group of arrows. The parts cover all of the members' keystrokes and no others. Between them is the platform's `sequence_separator` if any part has several steps, and otherwise its `separator`.
- A look-alike whose twin falls back to another key is named by its script and then its cap, unless the platform names that cap. Telling which caps are look-alikes, and of which letter and script, is only tested. Apart from those and the keypad's comma and period, `keyboard.naming` has just the platform's names.
- If two labels from one keyboard have the same text in any style, they stand for the same keystrokes, in the same steps. This is checked whenever a keyboard is made, and the check is proved to miss nothing.

**Sheets**
- Each command has one row. Each binding either has its keystrokes in that row or is listed as unreachable, and each list of keystrokes in a row is the simplest for one of that command's shortcuts.
- A row's label is a family's label for just that row's keystrokes, and is none only if it has no keystrokes.
- No clash is missed on the keys that a label gives, or on their first few steps. If those presses complete one reachable binding, and complete or begin another, they're reported once. So if one binding's keys are another's, or the start of another's, a clash names both.
- Nothing else is reported as a clash. Each one has the label of its presses, and lists exactly the reachable bindings that they complete or begin, in the caller's order.

None of the four calls can panic or run for ever, and nor can making a keyboard. `Layout.new` accepts a list of keys just when no two share a position or a cap.

## Where the proofs stop
- They take src/pressing.stet as the definition of what a key press does. There, a dead key types nothing, and a modifier that types a character doesn't also count toward the shortcut, so Ctrl+[ is unreachable on German Windows. A platform's `shift_counts_twice` lets Shift do both.
- They don't know about shortcuts that the system keeps for itself, or whether a table matches the real keyboard.
- They're about a label's text, byte for byte, as src/reading.stet defines it, and not how it looks, is drawn or sounds. Apart from the listed look-alikes, nothing catches different letters or words that look or sound alike, such as 2 and Two.
- They assume that memory doesn't run out, and don't say how long a call takes. Making a keyboard takes time that grows with the square of the number of keys, and about 30 times as long if its names have to be checked with one capital at a time, as with `cap=Ctrl+V` on a Russian layout. A name of many thousand characters that repeats other names can take much time and memory. A sheet's time grows with the number of bindings that start alike, times the number of different keystrokes that come next. By hand, 10,000 sequences with four first steps took about 0.06 s.

## What's only tested or checked
- **A key's own name.** It's proved to be the one in `keyboard.naming`, if that has one for its cap, and otherwise to be the cap, as it's written for drawing, or its character's code. Choosing the cap, the names of the keypad's comma and period, when a code or a dotted circle is used, and how the code is written are only tested.
- **That a label is drawn in order,** and which direction marks a cap gains or loses. Labels with made-up caps are drawn by a model of Unicode's rules.
- **That a keyboard is refused only for a good reason.** The search for a text with two readings is compared with trying every reading, on small cases. The samples, and some unusual names and joiners, are tested to be accepted.
- **That a letter which falls back gets its capital,** unless that would have a second reading, and that no keyboard is refused because of such a capital.
- Which keys make up each series, such as F1–F24, which keys are on the keypad, which modifiers each of a key's four levels takes, and the accessors `Modifiers.has`, `Key.output`, `Keystroke.cap` and `Label.in_style`. The proofs take these as given.
- Reading shortcuts and tables, the sample tables and names, breaking ties, which reason is given if several are true, the text of messages, the order of rows, of clashes and of a family's parts, and condensing itself: that ranges are made, are as long as they can be and name no key twice by the same name.
- A model of a person reads labels in all three styles, presses their keys in order, and compares whole sheets of shortcuts and sequences with what it finds by trying every key, also on layouts that type only some Latin letters. That tests the two definitions as well.
- That no key, modifier or group of arrows has a blank name, or another's, is checked whenever a keyboard is made. So is the rule that two labels can't differ only in invisible characters, the kind or width of a space between words, the encoding of accents or spoken case.
