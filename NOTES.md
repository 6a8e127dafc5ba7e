# Notes
## Open questions about the spec
There are none.

## Rules that must always hold
1. If I press the keys in a label, in order, on my platform and layout, I get the shortcut that it stands for.
2. I'm never told to press more than I have to, except to keep off the keypad, and never told that a shortcut is unreachable when I could press it.
3. No shortcut goes missing: it's either in a label or listed as unreachable.
4. If a label's keys would set off two shortcuts, or set off another on the way, or are the start of a longer one, that's reported as a clash, and nothing else is.
5. A condensed label, such as Ctrl+1–9, covers all of its members and nothing more.
6. Modifiers always come in my platform's order.
7. A name in a label means just one key, and a whole label can be read in just one way.
8. A letter that my layout types is never taken from its US position instead.
9. Falling back to a US position changes no answer on a layout that types all of a to z.
10. In a left-to-right line, I see a label's steps in the order that I press them.
11. A label never shows one of README.md's look-alikes bare while its Latin twin falls back to another key, unless my platform names it so.

## Other rules that a user would notice
- A shortcut is one or more steps, and a sequence is one with several. In text, steps are parted by plain spaces and have no space inside them, and one malformed step refuses the whole. Text that reads as one step, such as "Ctrl + S", is one step. Whitespace around the whole text is ignored.
- A step may be an invisible character, as a layout can type one, but in a sequence's text it can't be a space of any kind, such as a tab or a no-break space. A stray zero-width character between spaces is thus a step of its own, and is listed as unreachable.
- Each step gets its own simplest keystroke, and gives all of its own modifiers.
- A sequence is unreachable if any step is, and is then in no label and no clash. The report gives the first such step, counting from 1, and its reason. Its message names the step only if there are several.
- A character that's only on a dead key is unreachable, though a dead key and then Space would type it.
- A family is condensed only in its last step, among members whose earlier steps have the same keystrokes. Each part is written out from its first step. If any part has several steps, all are separated by the platform's separator for sequences.
- AltGr+Q and Ctrl+Alt+Q are different earlier steps of a family on Windows, so what follows them isn't condensed together. They're the same press in a clash.
- A reachable binding's keystrokes, or its first few, clash if they complete one binding, and complete or begin another. The clash lists all that they complete or begin, in the caller's order. Sequences may share their first steps, and a later step may be a shortcut of its own.
- The same presses make one clash. Clashes come in the order of the first bindings that have their presses, and then the shorter comes first.
- In text, a capital letter means its small letter, so Ctrl+S has no Shift, and "Ω" is unreachable on a layout that types only the capital. A `Step` record's character is exact, so `:character('S')` takes Shift, though it's printed as text that would be read back as the small letter.
- Modifier words in text ignore case. Control, Option, Cmd, Command, Super, Win and Mod are accepted too. Positions are exact, and a misspelled one is unreachable. One with an invisible character in it is refused, in a shortcut or a table. A plain space ends it, so "Ctrl+Page Up" is two steps.
- Primary+Ctrl is just Ctrl where Ctrl is the primary modifier.
- Among equally simple keystrokes, Shift beats AltGr, and then the table's earlier key wins. A keypad key is one whose position starts with Numpad.
- The keypad loses even if it would save a modifier, so Ctrl++ is Ctrl+Shift+= on a US layout that has a keypad's plus.
- One modifier can't both type a character and count toward the shortcut, so Ctrl+Shift+/ is unreachable on a German layout. A platform can allow it for Shift, and it then clashes with Ctrl+/.
- Two shortcuts clash even if only one of them needs the keys, as Ctrl+/ does with a shortcut on the keypad's slash.
- A shortcut isn't reported because its keys also type a character, as Ctrl+Alt+Q types @ on German Windows.
- Windows takes AltGr for Ctrl and Alt. So Ctrl with an AltGr character is unreachable there, and Ctrl+Alt+Q clashes with a shortcut for the character on AltGr+Q.
- A step for a small letter from a to z falls back to its US position if no key types that letter at any level, the step has Ctrl, Alt, Meta or Primary, and the layout has a key there. It's pressed with just its own modifiers, and is labeled and condensed by its Latin capital. Nothing else falls back.
- A letter that falls back is labeled with its key's own cap if its capital would have a second reading, as when another key has the cap V. The same goes for a capital that the platform leaves blank, or writes exactly like the key's own cap in some style. The keyboard is still accepted, and its other letters keep their capitals. If it takes several capitals to make the second reading, as with `cap=A B`, the last in the alphabet gives way.
- Ctrl+V and Ctrl+м are two members of a family on a Russian layout, and each keeps its label. As earlier steps, what follows them isn't condensed together. They're the same press in a clash.
- A letter that falls back is unreachable only if the platform lacks one of its modifiers, and that's the reason given.
- A letter that falls back clashes with whatever else its keys set off, as Ctrl+V does with Ctrl+м and Ctrl+KeyV. That's one clash, with the label of the first binding that has those presses.
- A letter's cap is its capital only where Shift types that capital, so `KeyE e none €` has the cap e. A key off the keypad that types ς alone has the cap ς, whatever Shift gives. Any other cap is the digit if Shift gives one (as on a French keyboard), or else what the key types alone. A key that types nothing alone, or a control character, goes by its position. So do keypad keys, except for README.md's comma and period.
- The sign that a keypad's comma or period key types outranks a platform's name for its position, which can't say which sign this layout has there. So a translated platform gets the English "Num Comma" on a German keypad until it names the cap `NumpadDecimal ,` too.
- A keyboard is also refused if a second reading is one that's never written but that a reader could take for a label, such as 9–1, Shift+Ctrl+A, "1–3 then X" or "A, or B". The same goes for a joiner of steps, a separator or a range's dash that makes two labels alike, even if the caller never labels a sequence or a family.
- Steps are joined by a space in symbols, so a key called "or" is refused, and so is a separator of one space unless the steps get another joiner. A platform that gives no joiner of steps or separator for sequences gets the English ones.
- A key's name may look like a label that the keyboard can't have, so `cap=Ctrl+Break` is accepted if no key is called Break.
- Different letters or words that look or sound alike, such as a Latin and a Cyrillic A, or 2 and Two, are different names.
- A look-alike gets its script even if the caller gave the cap, if the cap has invisible characters too, or if its twin is labeled with its key's own cap. One inside a longer cap doesn't.
- A step's character, or a table's cell, is one Unicode character, or a letter and accents that compose into one. So the Arabic لا key is written as `none` with a cap of its own, and is reached only by position. A byte order mark at the start of any line is ignored. Caps Lock and Num Lock are taken to change nothing.
- A character that the platform doesn't name is written as its code, such as U+2116, where it would be invisible or a screen reader might skip it.
- A cap's own direction controls are left out of symbols and words where they could turn round what follows it. Persian digits, and accents or signs that have no direction of their own, get no marks.
- A range is three or more keys in a row from 0–9, keypad 0–9, F1–F24 or the English A–Z, with the same modifiers. All four arrows make a group. A family's parts come in the order of their first members.
- A range of letters is English on any layout, so M–O doesn't include a Spanish Ñ.
- Each part of a family gives its own modifiers, so "Ctrl+1 or 2" means a plain 2.
- The samples leave out Insert, Caps Lock, Print Screen and others, so Shift+Insert is unreachable on them.
- Two bindings clash even if they're for the same command, or are the same binding given twice. A clash doesn't change either label.
