# shortcuts
This package tells people which keys to press for your program's shortcuts. A menu that says Ctrl+/ is wrong on a German keyboard, where the slash is above the 7. You give the package a keyboard layout, a platform and your shortcuts, and it writes the real keys for a menu, a help page or a screen reader. It also finds the shortcuts that can't be pressed, and those that need the same keys.

## Getting started
Add it to a Stet program with `stet add DIR local/shortcuts`, where DIR is this folder. It needs no permissions. This program labels one shortcut, and then makes a sheet of several.

```stet
import local/shortcuts { Binding, Keyboard, Layout, Shortcut }
import local/shortcuts/layouts
import local/shortcuts/platforms

fn main() {
  keyboard = Keyboard(Layout.parse(layouts.german), platforms.windows())

  // A label comes in three styles: for a menu, for a help page and for a screen reader.
  label = keyboard.label(Shortcut.parse("Primary+/"))
  Console.print("{label.symbols}, {label.words}, {label.spoken}")

  // A binding gives a command a shortcut, and a command may have several.
  var bindings: List<Binding> = [
    Binding.parse("Comment", "Primary+/"),
    Binding.parse("List", "Primary+Shift+7"),
    Binding.parse("Console", "Primary+`"),
    Binding.parse("Save all", "Primary+K S"),
  ]

  for digit in 1..=9 { bindings.push(Binding.parse("Go to tab", "Alt+{digit}")) }

  sheet = keyboard.sheet(bindings)
  for row in sheet.rows { Console.print("{row.command}: {row.label?.words else "no keys"}") }
  for entry in sheet.unreachable { Console.print("{entry}") }
  for clash in sheet.clashes {
    Console.print("{clash.label.words} clashes: {clash.bindings.map(b => b.command).join(", ")}")
  }
}
```
```text
Ctrl+⇧+7, Ctrl+Shift+7, Control Shift 7
Comment: Ctrl+Shift+7
List: Ctrl+Shift+7
Console: no keys
Save all: Ctrl+K then S
Go to tab: Alt+1–9
Primary+` can't be pressed: that character is only on a dead key
Ctrl+Shift+7 clashes: Comment, List
```
There's a longer program in demo/main.stet. A keyboard has four calls:
- `label(shortcut)` returns one shortcut's label.
- `keystrokes(shortcut)` returns the key and the modifiers for each step, as data.
- `family_label(shortcuts)` returns one condensed label for several shortcuts, such as "Alt+1–9" or "G then 1–3, or H".
- `sheet(bindings)` returns such a label for each command, and lists the bindings that are unreachable or that clash.

The first three fail with `Unreachable` if a shortcut can't be pressed, and `sheet` never fails. Either way you get the first `step` at fault, counting from 1, and its `obstacle`.

Give `sheet` the bindings that are active together, since any two of them can clash. Keys clash if they complete one binding, and also complete or begin another. So a plain `Ctrl+K` clashes with `Ctrl+K Ctrl+S`, but sequences may share their first steps, and a later step may be a shortcut of its own.

## Shortcuts
A step is some modifiers and then one key, joined by `+`. The modifiers are `Ctrl`, `Alt`, `Shift`, `Meta` and `Primary`, which is Command on a Mac and Ctrl elsewhere. A single character, as in `Ctrl+Z`, means whichever key types it. Anything longer, as in `Ctrl+KeyZ` or `F5`, is a physical position, named by its W3C code.

A sequence is several steps with plain spaces between them and none inside them, as in `Primary+K Primary+S`. Text that reads as one step, such as `Ctrl + S`, is one step. You can also build a shortcut from records, as in `Shortcut { steps: [Step { trigger: :character('g') }] }`, which panics if there are no steps.

## Layouts
`layouts` has the samples `us`, `german` and `french`, and a `keypad` to add to any of them. They're PC tables, so supply your own for a Mac's Option characters. They leave out keys that many keyboards lack, such as Insert, Caps Lock and Print Screen, which you can add as in `layouts.us + "Insert"`.

A table has a line for each key. It gives the key's position, and then what it types alone, with Shift, with AltGr (Option on a Mac) and with both. Write `none` for a level that types nothing, and give an invisible character by its code.
```text
# A comment needs a line of its own.
Digit7         7       /       {
KeyE           e       E       €
Equal          dead:´  dead:`
Space          U+0020
IntlBackslash  \       |       cap=Left Backslash
Enter
```
Labels call a key by its cap, which follows from what the key types unless `cap=` gives one. To skip the text, pass `Key` records to `Layout.new`.

## Platforms
A platform gives the modifiers in their order, the names of keys, what joins them and what AltGr counts as. Start from `platforms.mac()`, `windows()` or `linux()`, and change what you like:
```stet
var platform = platforms.windows()
platform.modifiers[:control] = shortcuts.Label { symbols: "Strg", words: "Strg", spoken: "Steuerung" }
platform.step_joiner.words = " dann "
```
Making a keyboard fails with `NameError` if a name is blank or repeated, or if a label could be read in two ways. So on Windows, `cap=Ctrl+A` is refused beside an A key, but `cap=Shift Lock` is fine. Names are compared as a person would get them, so invisible characters, the kind or number of spaces, the encoding of an accent and case in speech make no difference.

## What's proved
These hold for every keyboard and shortcut. The claims are in shortcuts.stet and proved.stet, except those on a key's own name, which are in src/cap_labels.stet.
- **The keys work.** Each step gets one key of the layout, and pressing it with its modifiers sets off that step. A character that the layout types is always pressed on a key that types it.
- **They're the simplest.** No other way takes fewer modifiers, except on the keypad, which is used only if nothing else works. On Windows, AltGr counts as two. No modifier could be let go, and AltGr is held only to type the character.
- **An unreachable shortcut really can't be pressed.** The report gives its first such step, and a reason that's true.
- **A label says just those keys,** step by step, with the modifiers in the platform's order. A condensed label covers all of its members and nothing else.
- **A key goes by its name, or else by its cap.** A cap with no right-to-left character or direction control is written exactly as it is, except that a lone character may get a dotted circle or be given by its code.
- **A label has one meaning.** If two labels from one keyboard have the same text in any style, they stand for the same keys. This is checked whenever a keyboard is made, and the check is proved to miss nothing.
- **A sheet loses nothing.** Each command has one row, whose label gives only that command's keys. Each binding is either in its row or listed as unreachable.
- **Clashes are exact.** Every clash on a label's keys, or on their first few steps, is reported once, and nothing else is. It has the label of those keys, and lists just the reachable bindings that they complete or begin, in your order.
- **Letters fall back just as described below,** and are labeled by their capital if it's in `keyboard.letters`. A cap that was found to be a look-alike gets its script as described. Apart from those and the keypad's comma and period, the platform's names are unchanged.
- **Nothing panics or runs for ever** in the four calls, or in making a keyboard. `Layout.new` refuses keys just when two share a position or a cap.

## What's only tested
- Reading shortcuts and tables is only tested, as are the samples, the names of keys and the text of messages.
- So is choosing a key's cap, when it gets a code or a dotted circle, and how the code is written.
- So is condensing as far as possible, with no key named twice. The same goes for breaking ties, choosing among true reasons, and the order of rows, clashes and a family's parts.
- Only tests show that a keyboard is refused for a good reason, and that a letter which falls back gets its capital wherever it can.
- Finding look-alikes is only tested. So is which characters of the right-to-left scripts get marks, and that a label is drawn in order.
- Names that are blank or repeated, and labels that differ only in ways that nobody sees or hears, are checked for whenever a keyboard is made. Those checks are only tested, and the second can miss a case that has both odd names and changed joiners.

A model of a person also reads labels and presses their keys, and compares whole sheets with what it finds by trying every key.

## Limits
- The proofs take src/pressing.stet as what a key press does. There, a dead key types nothing, and a modifier that types a character doesn't also count toward the shortcut. So Ctrl+[ is unreachable on German Windows. A platform's `shift_counts_twice` lets Shift do both.
- They also take as given which keys make up a range such as F1–F24, which are on the keypad, which modifiers each level takes, and four accessors: `Modifiers.has`, `Key.output`, `Keystroke.cap` and `Label.in_style`.
- They're about a label's text, byte for byte, as src/reading.stet defines it. Apart from the look-alikes below, nothing catches different letters or words that look or sound alike, such as 2 and Two.
- The package doesn't know which shortcuts the system keeps for itself, or whether a table matches the real keyboard.
- The proofs assume that memory doesn't run out, and say nothing of speed. The time to make a keyboard grows with the square of its number of keys. It's about 30 times as long if a name is in the way of a Latin capital, as with `cap=Ctrl+V` on Russian. A name of many thousand characters that repeats other names can take much time and memory.
- A sheet's time grows with the number of bindings that start alike, times the number of different keystrokes that come next. By hand, 10,000 sequences with four first steps took about 0.06 s.

## Less common keyboards
### Layouts without Latin letters
A Russian, Greek or Hebrew layout types no V, so for Ctrl+V the system takes the key where a US keyboard has it. A step for a small letter from a to z falls back in that way, on every platform, when all of these are so:
- No key types that small letter, at any level. A dead key or a capital doesn't count.
- The step has Ctrl, Alt, Meta or Primary, with or without Shift.
- The layout has a key at that position.

The key is pressed with just the step's own modifiers, and is labeled and condensed by its Latin capital. So on Russian, `Ctrl+V` is "Ctrl+V", and clashes with `Ctrl+м`. Nothing else falls back.

If the capital would give a label a second reading, as when another key has the cap V, the letter is labeled with its key's own cap instead. `keyboard.letters` lists the capitals that labels have besides the layout's own caps. Such a keystroke has the layout's own `key` and the capital as its `letter`, and `keystroke.cap()` gives the cap that its label goes by.

### Caps that look like a Latin letter
On Russian, a bare Ctrl+Х would be taken for Ctrl+X, which is another key. So where a Latin letter falls back, any other key whose cap looks like its capital is named with its script in all three styles, as in "Ctrl+Cyrillic Х". Just these count:
- Cyrillic А В Е І Ј К М Н О Р С Ѕ Т У Х look like A B E I J K M H O P C S T Y X.
- Greek Α Β Ε Ζ Η Ι Κ Μ Ν Ο Ρ Τ Υ Χ look like A B E Z H I K M N O P T Y X.

A platform's own name for the cap wins, so `platform.keys["Х"]` translates it. `keyboard.naming` is the platform with the names that were added for this layout, which are checked like any others.

### Right-to-left caps
In symbols and words, a cap with right-to-left characters, such as a Hebrew letter or an Arabic digit, has an invisible mark (U+200E) on each side. That keeps a label's steps in order in a left-to-right line. No other cap gets marks, and speech never does. A platform's own names stay as you give them, so if those run from right to left, or your whole line does, you have to keep the label in order yourself.

### The keypad's comma and period
A keypad key goes by its position, except for these. To translate one, name its cap in the platform's `keys`. If NumpadComma would share a name with NumpadDecimal in any style, it goes by its position after all.

| Key | Types alone | Cap | Symbols | Words | Speech |
|-|-|-|-|-|-|
| NumpadDecimal | A comma | `NumpadDecimal ,` | Num , | Num Comma | keypad comma |
| NumpadComma | A comma | `NumpadComma ,` | Num , | Num Comma | keypad comma |
| NumpadComma | A period | `NumpadComma .` | Num . | Num Period | keypad period |
