// Rules that compare two labels. Nothing calls these, and `stet prove` proves them.

import ./shortcuts { Key, Keyboard, Keystrokes, Label, Layout, Shortcut, Step, Style }
import ./src/clarity { are_on, has_key }
import ./src/families { Part, Span }
import ./src/pressing { can_hold, gives, is_fallback }
import ./src/reading {
  covers_exactly, is_family_label, is_shortcut_label, join_ends_each, keystroke_text, part_text,
  parts_text,
}

// If two shortcuts' labels read the same in any style, they have the same keystrokes.
pub proof fn shortcuts_read_apart(keyboard: Keyboard, a: Shortcut, b: Shortcut, style: Style) {
  claim if keyboard.label(a) returns first
      and keyboard.label(b) returns second
      and first.in_style(style) == second.in_style(style) {
    keyboard.keystrokes(a) == keyboard.keystrokes(b)
  }

  if keyboard.label(a) returns first and keyboard.label(b) returns second {
    is_a_family_of_one(keyboard, first, keyboard.keystrokes(a))

    // Now the general rule applies.
    is_a_family_of_one(keyboard, second, keyboard.keystrokes(b))
    labels_read_apart(
      keyboard,
      first,
      [keyboard.keystrokes(a)],
      second,
      [keyboard.keystrokes(b)],
      style,
    )
  }
}

// A family's label reads like one shortcut's only if every member has that shortcut's keystrokes.
pub proof fn a_family_reads_apart(
  keyboard: Keyboard,
  members: [Shortcut],
  other: Shortcut,
  style: Style,
) {
  claim if keyboard.family_label(members) returns first
      and keyboard.label(other) returns second
      and first.in_style(style) == second.in_style(style) {
    every member in members { keyboard.keystrokes(member) == keyboard.keystrokes(other) }
  }

  if keyboard.family_label(members) returns first and keyboard.label(other) returns second {
    is_a_family_of_one(keyboard, second, keyboard.keystrokes(other))
    labels_read_apart(
      keyboard,
      first,
      members.map(member => keyboard.keystrokes(member)),
      second,
      [keyboard.keystrokes(other)],
      style,
    )
  }
}

// The same for any two labels, including those of a sheet's rows: if they read the same, then the
// second has each member of the first.
pub proof fn labels_read_apart(
  keyboard: Keyboard,
  first: Label,
  a: [Keystrokes],
  second: Label,
  b: [Keystrokes],
  style: Style,
) {
  require is_family_label(keyboard.naming, first, a), can_press(keyboard, a)
  require is_family_label(keyboard.naming, second, b), can_press(keyboard, b)
  claim if first.in_style(style) == second.in_style(style) {
    every member in a { b.has(member) }
  }

  prove every x: List<Part> {
    every y: List<Part> {
      if covers_exactly(x, a)
          and covers_exactly(y, b)
          and parts_text(keyboard.naming, x, style) == parts_text(keyboard.naming, y, style) {
        every member in a { b.has(member) }
      }
    }
  } by {
    parts_are_on(keyboard, x, a)
    parts_are_on(keyboard, y, b)
    prove x == y
  }
}

spec fn can_press(keyboard: Keyboard, members: [Keystrokes]) -> Bool {
  every member in members {
    every keystroke in member {
      has_key(keyboard.layout, keyboard.letters, keystroke)
        and can_hold(keyboard.platform, keystroke.held)
    }
  }
}

proof fn parts_are_on(keyboard: Keyboard, parts: [Part], members: [Keystrokes]) {
  require covers_exactly(parts, members), can_press(keyboard, members)
  claim are_on(keyboard.layout, keyboard.naming, keyboard.letters, parts)

  prove every part in parts {
    span = part.last
    match span.keys {
      :one(cap) => span.covers(span.held, cap)
      :range(range) => span.covers(span.held, range.series.caps()[range.first])
        and span.covers(span.held, range.series.caps()[range.last])
      :arrows => span.covers(span.held, "ArrowUp")
    }
  }
}

proof fn is_a_family_of_one(keyboard: Keyboard, label: Label, keystrokes: Keystrokes) {
  require is_shortcut_label(keyboard.naming, label, keystrokes)
  claim is_family_label(keyboard.naming, label, [keystrokes])

  last = keystrokes[keystrokes.size - 1]
  span = Span { held: last.held, keys: :one(last.cap()) }
  parts: List<Part> = [Part { earlier: keystrokes[..keystrokes.size - 1], last: span }]
  prove every style: Style {
    label.in_style(style) == parts_text(keyboard.naming, parts, style)
  } by {
    naming = keyboard.naming
    joiner = naming.step_joiner.in_style(style).bytes
    texts = parts[0].earlier.map(keystroke => keystroke_text(naming, keystroke, style))
    join_ends_each(texts, keystroke_text(naming, last, style), joiner)
    flat_map_same(
      texts,
      text => text + joiner,
      parts[0].earlier,
      keystroke => keystroke_text(naming, keystroke, style) + naming.step_joiner.in_style(style),
    )
  }
}

// Where a layout types all of a to z, nothing falls back: no key is taken for any step's letter.
pub proof fn a_latin_layout_has_no_fallback(layout: Layout, key: Key, step: Step) {
  require every letter: Char {
    if 'a' <= letter <= 'z' { gives(layout, :character(letter)) }
  }

  claim not is_fallback(layout, key, step)
}
