// Writes one key's cap in the three styles.

import unicode
import ./characters { code_of, may_show_nothing }
import ./direction { has_no_direction, kept_in_order }
import ./platform { Label, Platform, Style }

pub fn cap_label(naming: Platform, cap: Str) -> Label {
  claim never panics
  claim terminates
  claim if naming.keys.get(cap) is some(name) { result == name }

  // Any other key is written as its cap, if that has nothing in it that bears on direction.
  claim if not naming.keys.has(cap) and has_no_direction(cap) {
    every style: Style {
      result.in_style(style) == cap or stands_in(result.in_style(style), cap)
    }
  }

  // Whatever is in it, the cap only changes to keep the line in order, and never in speech.
  claim if not naming.keys.has(cap) {
    every style: Style {
      text = result.in_style(style)
      (if style == :spoken { text == cap } else { text == kept_in_order(cap) })
        or stands_in(text, cap)
    }
  }

  if naming.keys.get(cap) is some(name) { return name }
  written = written_cap(cap)
  Label { symbols: written, words: written, spoken: spoken_cap(cap) }
}

// A lone character that might not be seen would leave a label with no key, so its code stands in.
fn written_cap(cap: Str) -> Text {
  match cap.char_list() {
    [only] if may_show_nothing(only) => code_of(only)
    [only] if is_combining(only) => "◌{only}"
    else => kept_in_order(cap)
  }
}

// So does the code of one that might not be heard.
fn spoken_cap(cap: Str) -> Text {
  if cap.char_list() is [only] and not is_read_aloud(only) { code_of(only) } else { cap }
}

// Such a character would attach itself to the joiner before it.
fn is_combining(character: Char) -> Bool {
  unicode.category(character) is :nonspacing_mark | :spacing_mark | :enclosing_mark
}

// A screen reader may skip anything else.
fn is_read_aloud(character: Char) -> Bool {
  (unicode.is_letter(character) or unicode.is_digit(character)) and not may_show_nothing(character)
}

// The cap is one character, and the text is its code, or is that character on a dotted circle.
spec fn stands_in(text: Str, cap: Str) -> Bool {
  cap.char_list() is [only] and (text == "◌{only}" or text == code_of(only))
}
