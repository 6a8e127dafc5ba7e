# Notes
## Open questions about the spec
There are none.

## Rules that must always hold
1. If I press the keys in a label, in order, on my platform and layout, I get the shortcut that it stands for.
2. I'm never told to press more than I have to, except to keep off the keypad, and never told that a shortcut is unreachable when I could press it.
3. No shortcut goes missing: it's either in a label or listed as unreachable.
4. If a label's keys would set off two shortcuts, or set off another on the way, or are the start of a longer one, that's reported as a clash, and nothing else is.
5. A condensed label, such as Ctrl+1–9, covers all of its members and nothing more.
6. Modifiers always come in my platform's order.
7. A name in a label means just one key, and a whole label can be read in just one way.
8. A letter that my layout types is never taken from its US position instead.
9. Falling back to a US position changes no answer on a layout that types all of a to z.
10. In a left-to-right line, I see a label's steps in the order that I press them.
11. A label never shows one of README.md's look-alikes bare while its Latin twin falls back to another key, unless my platform names it so.

## Other rules that a user would notice
### Reading shortcuts and tables
- In a shortcut's text, a capital letter means its small letter, so Ctrl+S has no Shift, and "Ω" is unreachable on a layout that types only the capital. A `Step` record's character is exact, so `:character('S')` takes Shift, though it's printed as text that would be read back as the small letter.
- Modifier words ignore case, and Control, Option, Cmd, Command, Super, Win and Mod are accepted too. Primary+Ctrl is just Ctrl where Ctrl is the primary modifier.
- Positions are exact, so a misspelled one is unreachable, and "Ctrl+Page Up" is two steps. One with an invisible character in it is refused, in a shortcut or a table.
- One malformed step refuses a whole sequence. Whitespace around the text is ignored. A step may be an invisible character, so a stray zero-width one between spaces is a step of its own, but in a sequence's text it can't be a space of any kind.
- A step's character, or a table's cell, is one Unicode character, or a letter and accents that compose into one. So the Arabic لا key is written as `none` with a cap of its own, and is reached only by position. A byte order mark at the start of any line is ignored.

### Choosing keys
- Among equally simple keystrokes, Shift beats AltGr, and then the table's earlier key wins. A keypad key is one whose position starts with Numpad. Caps Lock and Num Lock are taken to change nothing.
- A letter that falls back is unreachable only if the platform lacks one of its modifiers, and that's the reason given.
- An unreachable sequence is in no label and no clash. A message names the step only if there are several.

### Clashes
- Clashes go by what the system senses, and not by labels. Windows takes AltGr for Ctrl and Alt, so Ctrl+Alt+Q clashes with a shortcut for the character on AltGr+Q, though typing that character is no clash. Ctrl+/ clashes with a shortcut on the keypad's slash, although it has other keys too.
- Two bindings clash even if they're for the same command, or are the same binding given twice. A clash doesn't change either one's label.
- A clash has the label of the first binding with those presses. Clashes come in the order of those bindings, and then the shorter comes first.

### Families
- A range is three or more keys in a row from 0–9, keypad 0–9, F1–F24 or A–Z, with the same modifiers. It's English on any layout, so M–O doesn't include a Spanish Ñ. All four arrows make a group.
- Only the last step is condensed, among members whose earlier steps have the same keystrokes. Keystrokes that are labeled differently count as different in any step, even if they're one press, as AltGr+Q and Ctrl+Alt+Q are on Windows, or Ctrl+V and Ctrl+м on Russian.
- The parts come in the order of their first members. Each is written out from its first step, with all of its modifiers, so "Ctrl+1 or 2" means a plain 2. If any part has several steps, the platform's `sequence_separator` stands between all of them.

### Caps and names
- A key that types nothing alone, or a control character, goes by its position, and a shortcut for that character still reaches it. Off the keypad, a key that types ς alone has the cap ς. Any other cap is the digit if only Shift gives one (as on French), the letter's capital if Shift types that, or else what the key types alone. So `KeyE e none €` has the cap e.
- A character that the platform doesn't name is written as its code, such as U+2116, where it would be invisible or a screen reader might skip it.
- A cap's own direction controls are left out of symbols and words where they could turn round what follows it. Persian digits, and accents or signs that have no direction of their own, get no marks.
- The sign that a keypad's comma or period key types outranks a platform's name for its position, which can't say which sign this layout has there. So a translated platform gets the English "Num Comma" on a German keypad until it names the cap `NumpadDecimal ,` too.
- A look-alike gets its script even if the caller gave the cap, if the cap has invisible characters too, or if its twin is labeled with its key's own cap. One inside a longer cap doesn't.
- A letter's capital also gives way to its key's own cap if the platform leaves it blank, or writes it exactly like that cap in some style. The keyboard is still accepted, and its other letters keep their capitals. If it takes several capitals to make a second reading, as with `cap=A B`, the last in the alphabet gives way.
- A second reading gets a keyboard refused even if it's never written, as 9–1, Shift+Ctrl+A, "1–3 then X" and "A, or B" aren't, and even if the caller labels no sequence or family. It has to be made of this keyboard's names, so `cap=Ctrl+Break` is accepted if no key is called Break.
- A platform that gives no joiner of steps or separator for sequences gets the English ones. Those join steps by a space in symbols, so a key called "or" is refused, and so is a separator of one space.
