# Reviews
## 2027-01-09, at a81a2b4
One bug found. Everything was tried from a separate program that added the package as README.md says.

### What was tried
- All 577 of X11's layouts, written as tables, with Primary+A to Z on the three platforms.
- 4,159 random sheets of 80 shortcuts and sequences on those layouts, half of them with keys removed, against a model written for this review. Keystrokes, unreachable steps, clashes and their order all agreed, and no label's text stood for two keystrokes.
- Odd shortcut text (plus signs, spaces, misspellings), odd tables, caps that conflict with a Latin capital, and translated joiners.
- Sheets of 100,000 bindings, as separate commands, as one family and all the same, and a sequence of 100,000 steps. None took over 6 s.
- Drawing labels with Pango, to see them as a menu would show them.

### Bug: on a Hebrew layout, a menu shows a sequence's steps in the wrong order
**Input.** This table on `platforms.windows()`, and the `symbols` label of each shortcut below. The three letters are Hebrew samekh, lamed and dalet, which are written by name below so that this page can't reorder them.
```text
Digit1  1       !
Digit2  2       @
Digit3  3       #
KeyX    U+05E1  X
KeyK    U+05DC  K
KeyS    U+05D3  S
```

**Right answer.** A label that shows its steps in the order that they're pressed, with each modifier beside its own key, and that looks unlike any other label. NOTES.md's rules 1 and 7 say so, and the ticket names Hebrew layouts.

**What it did.** The text is in the right order, but a renderer that follows Unicode's rules for right-to-left letters turns it round:

| Shortcut | Its text | Drawn, from left to right |
|-|-|-|
| `Ctrl+KeyX 1` | Ctrl+samekh 1 | Ctrl+1 samekh |
| `Ctrl+1 KeyX` | Ctrl+1 samekh | Ctrl+1 samekh |
| `Ctrl+KeyK KeyS` | Ctrl+lamed dalet | Ctrl+dalet lamed |
| The family `Ctrl+KeyK 1`, `Ctrl+KeyK 2` and `Ctrl+KeyK 3` | Ctrl+lamed 1–3 | Ctrl+3–1 lamed |

The first two are the same picture, pixel for pixel. The keyboard is accepted and the sheet has no clash, so someone who follows the first label runs the second command. On a Mac, in a left-to-right line, `Primary+KeyK Primary+KeyS` is drawn as "⌘dalet⌘ lamed". It takes a sequence with a step that's labeled by a right-to-left cap, so letters that fall back aren't affected.

### For the owner to decide
Each of these was seen, and is deliberate or a known gap.
1. **Look-alikes now meet in ordinary menus.** On Russian, `Ctrl+X` is "Ctrl+X", and `Ctrl+BracketLeft` is "Ctrl+Х", with a Cyrillic letter. So someone who wants the second may cut their text. `Ctrl+M` and `Ctrl+KeyV` look the same too, as do `Ctrl+P` and `Ctrl+KeyR` on Greek. Nothing reports it. Before letters fell back, only one of each pair could appear.
2. **Linux's Greek layout is refused as it stands.** `KeyW ς Σ` and `KeyS σ Σ` both get the cap Σ. The message is clear, and `cap=ς` mends it. In all, 59 of the 577 layouts are refused for a repeated cap or name, including the default Serbian one.
3. **A capital that gives way sends people to the wrong key.** On Russian with `cap=V` on KeyB, `Ctrl+V` is labeled "Ctrl+М", which the ticket warns against. This is NOTES.md's first open question. None of X11's layouts led to it.
4. **A letter's cap is small unless Shift types its capital,** though NOTES.md says that a cap is the letter's capital. README.md's own line `KeyE e none €` gives "Ctrl+e". A table with no Shift column gives "Ctrl+a or Ctrl+b or Ctrl+c", and no range.
5. **A comment can't follow a key, and isn't always refused there.** `Enter cap=Return # big key` names the key "Return # big key", and `KeyA a A #` says that AltGr+A types #.
6. **Rules in NOTES.md that can still hurt.** On German Windows, `Ctrl+Alt+Q` takes away @ with no report. "Ctrl+1 or 2" means a plain 2, and is easily read as Ctrl+2. On Spanish, "Alt+M–O" leaves out Ñ.

## 2027-01-09, at c126498
One more bug found, a small one. This review looked where the last didn't, from a separate program that added the package. Nothing above has been fixed since.

### What was tried
- Keypads that aren't American, and keys that type control characters, with what xkbcommon says they type.
- 45,000 shortcuts on 3,000 made-up platforms and layouts, against a model written for this review. The platforms had modifiers shuffled or missing, each Primary, each meaning of AltGr, and `shift_counts_twice` on and off. Keys, reachability and labels in words all agreed.
- 600 random sheets on the samples, at this commit and at b9874f3, before letters fell back. Their labels, unreachable bindings and clashes were the same, as the ticket asks.
- About 37,000 Unicode characters, each as a key and as a shortcut. None panicked, and only ⇧ and ⊞, which name modifiers, were refused.
- 12,000 keyboards with random names and joiners, looking for two labels that a person would take for one (item 4 below).
- README.md's programs, keys and steps built from records, Turkish i, joined tables, and chords written as other programs write them.
- One family of 80,000 bindings, spread over 768 keystrokes in one step or two. It took about 2 s at most.

### Bug: on a Brazilian keypad, a menu names the wrong key
**Input.** This table on `platforms.windows()`, and the `symbols` label of `Ctrl+NumpadDecimal`. A Brazilian (ABNT2) keypad has both a comma key and a period key, and these are the characters that xkbcommon gives them for the `br` layout.
```text
NumpadDecimal  ,
NumpadComma    .
```

**Right answer.** A label that leads to the keypad's comma key, such as "Ctrl+Num ,", or at least one that doesn't show the other key's character. SPEC.md says that pressing the labeled keys on the supplied layout produces the shortcut, and so does NOTES.md's rule 1. NOTES.md lets a keypad key go by its position, but a reader takes "Num ." for the keypad's period, just as with "Num +" and "Num /".

**What it did.** The label is "Ctrl+Num .", and the key that really types the period is labeled "Ctrl+NumpadComma". So each label points to the other key. The keyboard is accepted, and a sheet that binds both has no clash, so someone who follows one label runs the other command. A Mac and Linux do the same. In words and speech, the first label says "decimal", which is right, and the second is still "NumpadComma".

German and Russian keypads have just the comma key, so there "Num ." names a period that the keypad doesn't have. With the table `Slash . ,` and `NumpadDecimal ,`, as on Russian, the character shortcut `Ctrl+Shift+,` is "Ctrl+⇧+Num .". A caller who notices can give the keys caps of their own.

### For the owner to decide
Each of these was seen, and follows from a rule in README.md or NOTES.md, except the last part of 3 and all of 4.
1. **A table taken from the system loses the names of Enter, Tab, Escape, Backspace and Delete.** xkbcommon says that they type control characters. With `Enter U+000D`, `Ctrl+Enter` is "Ctrl+U+000D" in symbols and words, and "Control U+000D" in speech. Nothing warns of it, and `cap=Enter` mends it.
2. **A spaced plus after anything but a modifier is a step of its own.** `Insert+F7` is refused, but `Insert + F7` is accepted as "Insert then Shift+= then F7". Likewise `Ctrl+K + Ctrl+S` has three steps. Both are reachable, so a sheet reports nothing.
3. **Some slips in a table change its meaning with no error.** An empty cell between tabs is dropped, so KeyE, e, an empty cell and € puts € on Shift, and labels it "Shift+e". `layouts.us + "Insert" + "Pause"` makes one key, InsertPause. A table whose lines end in CR alone, and which starts with a comment, is accepted with no keys.
4. **The check on labels that look or sound alike has small holes,** though README.md gives it no exceptions. With an empty `separator`, and a no-break space after `cap=B`, the sequence `KeyB 1` and the family of `KeyB` and `1` both show as "B 1". Every case found took odd names together with changed joiners or modifiers, so I don't count it as a bug.
5. **A layout that types only capitals can't be reached from text.** With the Cherokee key `KeyA Ꭰ`, `Ctrl+Ꭰ` is unreachable with "no key types that character", since it's read as the small letter. That's NOTES.md's rule for Ω, but here it takes in a whole script.
