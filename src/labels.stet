// Writes keystrokes as text.

import unicode
import ./families { Keys, condense }
import ./keystrokes { Keystroke }
import ./modifiers { Modifiers }
import ./platform { Label, Platform }

pub fn keystroke_label(platform: Platform, keystroke: Keystroke) -> Label {
  with_modifiers(platform, keystroke.held, cap_label(platform, keystroke.key.cap))
}

pub fn family_label(platform: Platform, members: [Keystroke]) -> Label {
  parts = condense(members)
    .map(span => with_modifiers(platform, span.held, keys_label(platform, span.keys)))

  join(parts, platform.separator)
}

fn keys_label(platform: Platform, keys: Keys) -> Label {
  match keys {
    :one(cap) => cap_label(platform, cap)
    :arrows => platform.arrows
    :range(range) => {
      caps = range.series.caps()
      ends = [cap_label(platform, caps[range.first]), cap_label(platform, caps[range.last])]
      join(ends, platform.through)
    }
  }
}

fn with_modifiers(platform: Platform, held: Modifiers, keys: Label) -> Label {
  names = platform.in_order(held).map(modifier => platform.modifiers[modifier])
  join(names + [keys], platform.joiner)
}

fn join(parts: [Label], between: Label) -> Label {
  Label {
    symbols: parts.map(part => part.symbols).join(between.symbols),
    words: parts.map(part => part.words).join(between.words),
    spoken: parts.map(part => part.spoken).join(between.spoken),
  }
}

pub fn cap_label(platform: Platform, cap: Str) -> Label {
  if platform.keys.get(cap) is some(label) { return label }
  [character] = cap.char_list() else return Label { symbols: cap, words: cap, spoken: cap }

  // The platform has no name for this character. Its code stands in wherever the character itself
  // wouldn't be seen or heard, which would leave a label with no key.
  code = "U+{Int(character).hex(4).upper_ascii()}"
  if is_invisible(character) { return Label { symbols: code, words: code, spoken: code } }

  written = if is_combining(character) { "◌{cap}" } else { "{cap}" }
  is_read_aloud = unicode.is_letter(character) or unicode.is_digit(character)
  Label { symbols: written, words: written, spoken: if is_read_aloud { cap } else { code } }
}

fn is_invisible(character: Char) -> Bool {
  character == ' ' or not unicode.is_printable(character) or unicode.is_default_ignorable(character)
}

// Such a character would attach itself to the joiner before it.
fn is_combining(character: Char) -> Bool {
  unicode.category(character) is :nonspacing_mark | :spacing_mark | :enclosing_mark
}
