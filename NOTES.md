# Notes
## Open questions about the spec
- **Can one modifier both type a character and count toward the shortcut?** On a German keyboard the slash takes Shift, so Ctrl+Shift+/ would be the very keys of Ctrl+/. Toolkits disagree. The safer answer is the default: such a shortcut is unreachable. A platform can allow it for Shift, and the two shortcuts then clash.
- **Is a shortcut ever a sequence,** as in Ctrl+K and then Ctrl+C, or a dead key and then Space? Taken as no: a shortcut is one key with modifiers held, and a character that only a dead key gives is unreachable.
- **Do two shortcuts clash if only one of them needs the keys?** Ctrl+/ also answers to the keypad's slash, which may be another shortcut's label. Taken as yes, since that label would set off both.
- **May a key's name look like a label that the keyboard can't have?** Taken as yes: `cap=Ctrl+Break` is accepted if no key is called Break, since it has only one reading.
- **Should different letters or words that look or sound alike be refused,** such as a Latin and a Cyrillic A, or 2 and Two? They're accepted, since that depends on the font and the voice. Refusing them would take a table of look-alikes.
- **Is the keypad simpler if it saves a modifier?** Taken as no, since many keyboards have none: Ctrl++ is labeled Ctrl+Shift+= even if the layout has a keypad's plus. The alternative is to trust the layout, and say Ctrl+Num Plus.
- **Should a shortcut be reported if its keys also type a character?** Taken as no: Ctrl+Alt+Q gets a plain label on German Windows, where it types @. It could be listed as a new kind of clash.
- **Whose alphabet is a range in?** Taken as English. On a Spanish layout M, N and O become M–O, which a reader may take to include Ñ. The alternative is no letter ranges on a layout that has other letters.
- **Can "Ctrl+1 or 2" be misread?** It's the label for Ctrl+1 and a plain 2, as each part gives its own modifiers, but a reader may carry the Ctrl over. Putting the parts with no modifiers first would prevent that, but lose the caller's order.
- **Should a key be able to type several characters?** Taken as no, so the Arabic لا key has to be written as `none` with a cap of its own, and is reached only by position.
- **Should the samples have every key of a PC keyboard?** They leave out Insert, Caps Lock, Print Screen and others, so Shift+Insert is unreachable on them. Adding those would give a Mac keys that it lacks, and break callers who add them already.
- **Should a capital in a shortcut's text fall back to itself?** Taken as no: "Ω" means ω, which is unreachable on a layout that types only Ω. A record can ask for the capital, though it's then printed as text that would be read back as the small letter.

## Rules that must always hold
1. If I press the keys in a label, on my platform and layout, I get the shortcut that it stands for.
2. I'm never told to press more than I have to, except to keep off the keypad, and never told that a shortcut is unreachable when I could press it.
3. No shortcut goes missing: it's either in a label or listed as unreachable.
4. If a label's keys would set off two shortcuts, that's reported as a clash, and nothing else is.
5. A condensed label, such as Ctrl+1–9, covers all of its members and nothing more.
6. Modifiers always come in my platform's order.
7. A name in a label means just one key, and a whole label can be read in just one way.

## Other rules that a user would notice
- In text, a capital letter means its small letter, so Ctrl+S has no Shift. A `Shortcut` record's character is exact, so `:character('S')` takes Shift.
- Modifier words in text ignore case. Control, Option, Cmd, Command, Super, Win and Mod are accepted too. Positions are exact, and a misspelled one is unreachable. One with a space or an invisible character in it is refused, in a shortcut or a table.
- Primary+Ctrl is just Ctrl where Ctrl is the primary modifier.
- Among equally simple keystrokes, Shift beats AltGr, and then the table's earlier key wins. A keypad key is one whose position starts with Numpad.
- Windows takes AltGr for Ctrl and Alt. So Ctrl with an AltGr character is unreachable there, and Ctrl+Alt+Q clashes with a shortcut for the character on AltGr+Q.
- A Latin letter that the layout doesn't type, as on a Russian one, is unreachable. Nothing falls back to a US position.
- A cap is the letter's capital, or the digit if Shift gives one (as on a French keyboard), or else what the key types alone. Keypad keys, and keys that type nothing alone, go by their position.
- A keyboard is also refused if a second reading is one that's never written but that a reader could take for a label, such as 9–1 or Shift+Ctrl+A. The same goes for a separator or a range's dash that makes two labels alike, even if the caller never labels a family.
- A shortcut's character, or a table's cell, is one Unicode character, or a letter and accents that compose into one. A byte order mark at the start of any line is ignored. Caps Lock and Num Lock are taken to change nothing.
- A character that the platform doesn't name is written as its code, such as U+2116, where it would be invisible or a screen reader might skip it.
- A range is three or more keys in a row from 0–9, keypad 0–9, F1–F24 or the English A–Z, with the same modifiers. All four arrows make a group. A family's parts come in the order of their first members.
- Two bindings clash even if they're for the same command, or are the same binding given twice. A clash doesn't change either label.
