# Reviews
## 2027-01-09, at a81a2b4
One bug found. Everything was tried from a separate program that added the package as README.md says.

### What was tried
- All 577 of X11's layouts, written as tables, with Primary+A to Z on the three platforms.
- 4,159 random sheets of 80 shortcuts and sequences on those layouts, half of them with keys removed, against a model written for this review. Keystrokes, unreachable steps, clashes and their order all agreed, and no label's text stood for two keystrokes.
- Odd shortcut text (plus signs, spaces, misspellings), odd tables, caps that conflict with a Latin capital, and translated joiners.
- Sheets of 100,000 bindings, as separate commands, as one family and all the same, and a sequence of 100,000 steps. None took over 6 s.
- Drawing labels with Pango, to see them as a menu would show them.

### Bug: on a Hebrew layout, a menu shows a sequence's steps in the wrong order
**Input.** This table on `platforms.windows()`, and the `symbols` label of each shortcut below. The three letters are Hebrew samekh, lamed and dalet, which are written by name below so that this page can't reorder them.
```text
Digit1  1       !
Digit2  2       @
Digit3  3       #
KeyX    U+05E1  X
KeyK    U+05DC  K
KeyS    U+05D3  S
```

**Right answer.** A label that shows its steps in the order that they're pressed, with each modifier beside its own key, and that looks unlike any other label. NOTES.md's rules 1 and 7 say so, and the ticket names Hebrew layouts.

**What it did.** The text is in the right order, but a renderer that follows Unicode's rules for right-to-left letters turns it round:

| Shortcut | Its text | Drawn, from left to right |
|-|-|-|
| `Ctrl+KeyX 1` | Ctrl+samekh 1 | Ctrl+1 samekh |
| `Ctrl+1 KeyX` | Ctrl+1 samekh | Ctrl+1 samekh |
| `Ctrl+KeyK KeyS` | Ctrl+lamed dalet | Ctrl+dalet lamed |
| The family `Ctrl+KeyK 1`, `Ctrl+KeyK 2` and `Ctrl+KeyK 3` | Ctrl+lamed 1–3 | Ctrl+3–1 lamed |

The first two are the same picture, pixel for pixel. The keyboard is accepted and the sheet has no clash, so someone who follows the first label runs the second command. On a Mac, in a left-to-right line, `Primary+KeyK Primary+KeyS` is drawn as "⌘dalet⌘ lamed". It takes a sequence with a step that's labeled by a right-to-left cap, so letters that fall back aren't affected.

### For the owner to decide
Each of these was seen, and is deliberate or a known gap.
1. **Look-alikes now meet in ordinary menus.** On Russian, `Ctrl+X` is "Ctrl+X", and `Ctrl+BracketLeft` is "Ctrl+Х", with a Cyrillic letter. So someone who wants the second may cut their text. `Ctrl+M` and `Ctrl+KeyV` look the same too, as do `Ctrl+P` and `Ctrl+KeyR` on Greek. Nothing reports it. Before letters fell back, only one of each pair could appear.
2. **Linux's Greek layout is refused as it stands.** `KeyW ς Σ` and `KeyS σ Σ` both get the cap Σ. The message is clear, and `cap=ς` mends it. In all, 59 of the 577 layouts are refused for a repeated cap or name, including the default Serbian one.
3. **A capital that gives way sends people to the wrong key.** On Russian with `cap=V` on KeyB, `Ctrl+V` is labeled "Ctrl+М", which the ticket warns against. This is NOTES.md's first open question. None of X11's layouts led to it.
4. **A letter's cap is small unless Shift types its capital,** though NOTES.md says that a cap is the letter's capital. README.md's own line `KeyE e none €` gives "Ctrl+e". A table with no Shift column gives "Ctrl+a or Ctrl+b or Ctrl+c", and no range.
5. **A comment can't follow a key, and isn't always refused there.** `Enter cap=Return # big key` names the key "Return # big key", and `KeyA a A #` says that AltGr+A types #.
6. **Rules in NOTES.md that can still hurt.** On German Windows, `Ctrl+Alt+Q` takes away @ with no report. "Ctrl+1 or 2" means a plain 2, and is easily read as Ctrl+2. On Spanish, "Alt+M–O" leaves out Ñ.
