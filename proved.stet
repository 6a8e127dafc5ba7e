// Rules that compare two labels. Nothing calls these, and `stet prove` proves them.

import ./shortcuts { Keyboard, Keystroke, Label, Shortcut, Style }
import ./src/families { Span }
import ./src/names { are_on }
import ./src/pressing { can_hold }
import ./src/reading { covers_exactly, is_family_label, is_keystroke_label, spans_text }

// If two shortcuts' labels read the same in any style, they have the same keystroke.
pub proof fn shortcuts_read_apart(keyboard: Keyboard, a: Shortcut, b: Shortcut, style: Style) {
  claim if keyboard.label(a) returns first
      and keyboard.label(b) returns second
      and first.in_style(style) == second.in_style(style) {
    keyboard.keystroke(a) == keyboard.keystroke(b)
  }

  if keyboard.label(a) returns first and keyboard.label(b) returns second {
    is_a_family_of_one(keyboard, first, keyboard.keystroke(a))
    is_a_family_of_one(keyboard, second, keyboard.keystroke(b))  // Now the general rule applies.
    labels_read_apart(
      keyboard,
      first,
      [keyboard.keystroke(a)],
      second,
      [keyboard.keystroke(b)],
      style,
    )
  }
}

// A family's label reads like one shortcut's only if every member has that shortcut's keystroke.
pub proof fn a_family_reads_apart(
  keyboard: Keyboard,
  members: [Shortcut],
  other: Shortcut,
  style: Style,
) {
  claim if keyboard.family_label(members) returns first
      and keyboard.label(other) returns second
      and first.in_style(style) == second.in_style(style) {
    every member in members { keyboard.keystroke(member) == keyboard.keystroke(other) }
  }

  if keyboard.family_label(members) returns first and keyboard.label(other) returns second {
    is_a_family_of_one(keyboard, second, keyboard.keystroke(other))
    labels_read_apart(
      keyboard,
      first,
      members.map(member => keyboard.keystroke(member)),
      second,
      [keyboard.keystroke(other)],
      style,
    )
  }
}

// The same for any two labels, including those of a sheet's rows: if they read the same, then the
// second has each keystroke of the first.
pub proof fn labels_read_apart(
  keyboard: Keyboard,
  first: Label,
  a: [Keystroke],
  second: Label,
  b: [Keystroke],
  style: Style,
) {
  require is_family_label(keyboard.platform, first, a), can_press(keyboard, a)
  require is_family_label(keyboard.platform, second, b), can_press(keyboard, b)
  claim if first.in_style(style) == second.in_style(style) {
    every keystroke in a { b.has(keystroke) }
  }

  prove every x: List<Span> {
    every y: List<Span> {
      if covers_exactly(x, a)
          and covers_exactly(y, b)
          and spans_text(keyboard.platform, x, style) == spans_text(keyboard.platform, y, style) {
        every keystroke in a { b.has(keystroke) }
      }
    }
  } by {
    spans_are_on(keyboard, x, a)
    spans_are_on(keyboard, y, b)
    prove x == y
  }
}

spec fn can_press(keyboard: Keyboard, keystrokes: [Keystroke]) -> Bool {
  every keystroke in keystrokes {
    keyboard.layout.keys.has(keystroke.key) and can_hold(keyboard.platform, keystroke.held)
  }
}

proof fn spans_are_on(keyboard: Keyboard, spans: [Span], members: [Keystroke]) {
  require covers_exactly(spans, members), can_press(keyboard, members)
  claim are_on(keyboard.layout, keyboard.platform, spans)

  prove every span in spans {
    match span.keys {
      :one(cap) => span.covers(span.held, cap)
      :range(range) => span.covers(span.held, range.series.caps()[range.first])
        and span.covers(span.held, range.series.caps()[range.last])
      :arrows => span.covers(span.held, "ArrowUp")
    }
  }
}

proof fn is_a_family_of_one(keyboard: Keyboard, label: Label, keystroke: Keystroke) {
  require is_keystroke_label(keyboard.platform, label, keystroke)
  claim is_family_label(keyboard.platform, label, [keystroke])

  spans: List<Span> = [Span { held: keystroke.held, keys: :one(keystroke.key.cap) }]
  prove covers_exactly(spans, [keystroke])
}
