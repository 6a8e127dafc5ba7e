# Notes
## Open questions about the spec
- **Can one modifier both type a character and count toward the shortcut?** On a German keyboard the slash takes Shift, so Ctrl+Shift+/ would be the very keys of Ctrl+/. Toolkits disagree. The safer answer is the default: such a shortcut is unreachable. A platform can allow it for Shift, and the two shortcuts then clash.
- **Is a shortcut ever a sequence,** as in Ctrl+K and then Ctrl+C, or a dead key and then Space? Taken as no: a shortcut is one key with modifiers held, and a character that only a dead key gives is unreachable.
- **Do two shortcuts clash if only one of them needs the keys?** Ctrl+/ also answers to the keypad's slash, which may be another shortcut's label. Taken as yes, since that label would set off both.

## Rules that must always hold
1. If I press the keys in a label, on my platform and layout, I get the shortcut that it stands for.
2. I'm never told to press more than I have to, and never told that a shortcut is unreachable when I could press it.
3. No shortcut goes missing: it's either in a label or listed as unreachable.
4. If a label's keys would set off two shortcuts, that's reported as a clash, and nothing else is.
5. A condensed label, such as Ctrl+1–9, covers all of its members and nothing more.
6. Modifiers always come in my platform's order.
7. A name in a label means just one key.
