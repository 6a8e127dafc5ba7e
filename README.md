# shortcuts
Writes abstract shortcuts as the keys that a person must really press on their platform and keyboard layout, in symbols, words or speakable text. It also condenses families such as Ctrl+1–9, and lists the shortcuts that are unreachable or that clash.

Add it to a Stet program with `stet add DIR local/shortcuts`, where DIR is this folder. It needs no permissions.

```stet
import local/shortcuts { Binding, Keyboard, Layout, Shortcut }
import local/shortcuts/layouts
import local/shortcuts/platforms

fn main() {
  keyboard = Keyboard(Layout.parse(layouts.german), platforms.windows())

  // A German keyboard has its slash above the 7.
  label = keyboard.label(Shortcut.parse("Primary+/"))
  Console.print("{label.symbols}, {label.words}, {label.spoken}")

  var bindings: List<Binding> = [
    Binding.parse("Comment", "Primary+/"),
    Binding.parse("List", "Primary+Shift+7"),
    Binding.parse("Console", "Primary+`"),
  ]

  for digit in 1..=9 { bindings.push(Binding.parse("Go to tab", "Alt+{digit}")) }

  sheet = keyboard.sheet(bindings)
  for row in sheet.rows { Console.print("{row.command}: {row.label?.words else "no keys"}") }
  for entry in sheet.unreachable { Console.print("{entry.binding.shortcut}: {entry.obstacle}") }
  for clash in sheet.clashes {
    Console.print("{clash.label.words} clashes: {clash.bindings.map(b => b.command).join(", ")}")
  }
}
```
```text
Ctrl+⇧+7, Ctrl+Shift+7, Control Shift 7
Comment: Ctrl+Shift+7
List: Ctrl+Shift+7
Console: no keys
Go to tab: Alt+1–9
Primary+`: that character is only on a dead key
Ctrl+Shift+7 clashes: Comment, List
```
demo/main.stet is a longer program, which prints an editor's shortcuts for three keyboards.

| Call | What it returns |
|-|-|
| `keyboard.label(shortcut)` | A label with `symbols` for a menu, `words` for a help page and `spoken` for a screen reader |
| `keyboard.keystroke(shortcut)` | The key and the modifiers to hold, as data |
| `keyboard.family_label(shortcuts)` | One condensed label for several shortcuts |
| `keyboard.sheet(bindings)` | A condensed label for each command, the unreachable bindings and the clashes |

The first three fail with `Unreachable` if a shortcut can't be pressed. `sheet` never fails. Give it the bindings that are active together, since any two of them can clash.

## What you supply
**Shortcuts** are modifiers and then one key, joined by `+`. The modifiers are `Ctrl`, `Alt`, `Shift`, `Meta` and `Primary`, which is Command on a Mac and Ctrl elsewhere. A single character, as in `Ctrl+Z`, means whichever key types it. Anything longer, as in `Ctrl+KeyZ` or `F5`, is a physical position, named by its W3C code. You can also build a `Shortcut` as a record.

**A layout** is a table with a line for each key: its position, and then what it types alone, with Shift, with AltGr (Option on a Mac) and with both.
```text
# A comment
Digit7         7       /       {
Equal          dead:´  dead:`
KeyE           e       none    €
Space          U+0020
IntlBackslash  \       |       cap=Left Backslash
Enter
```
A key's cap, which is what labels call it, follows from what it types unless `cap=` gives one. `layouts` has samples: `us`, `german`, `french`, and a `keypad` to add to any of them. They're PC tables, so supply your own for a Mac's Option characters. To skip the text, pass `Key` records to `Layout.new`.

**A platform** is a record of modifiers in their order, names for keys, joiners, and what AltGr counts as. Start from `platforms.mac()`, `windows()` or `linux()`, and change what you like:
```stet
var platform = platforms.windows()
platform.modifiers[:control] = shortcuts.Label { symbols: "Strg", words: "Strg", spoken: "Steuerung" }
```

## What's proved
These hold for every layout, platform and shortcut. What a key press does is defined in src/pressing.stet. The package doesn't know about shortcuts that the system keeps for itself.
- The keystroke that's found is on the layout, and produces the shortcut.
- A shortcut is called unreachable only if no key, with any modifiers, produces it.
- No keystroke for it has fewer modifiers, counting AltGr as those that it stands for. The exception is the keypad, which is used only if nothing else works.
- Each binding is either among its command's keystrokes or listed as unreachable, and each keystroke in a row runs that row's command.
- Two bindings that are given the same keystroke are named in one clash, as is any other that the keystroke sets off. Each clash has at least two bindings, and they're exactly those that its keystroke sets off.
- The ranges and groups that a family is condensed into cover all of its keystrokes and no others.
- The held modifiers are listed in the platform's order, with none that it has left out.

## What's only tested or checked
- **Turning those keystrokes, ranges and modifier lists into text is only tested.** A model of a person reads labels in all three styles, presses their keys, and compares whole sheets with what it finds by trying every key.
- Reading shortcuts and tables, choosing caps, breaking ties, the reason given for an unreachable shortcut, and making ranges as long as they can be are only tested.
- That no two keys share a position or a cap is checked whenever a layout is made. That no two share a name, and none has a blank one, is checked whenever a keyboard is made.
