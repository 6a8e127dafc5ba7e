// What a person can tell of a text by seeing or hearing it, which is less than its bytes say.

import unicode
import ./platform { Label, Style }

// It's blank in any font, so it can't tell one name from another.
pub fn shows_nothing(character: Char) -> Bool {
  character.is_space()
    or unicode.is_default_ignorable(character)
    or unicode.category(character) == :control
}

// This also takes in what only some fonts have a picture for, such as a private-use or unassigned
// character. Such a one can tell two names apart, but can't be trusted to be a key's whole name.
pub fn may_show_nothing(character: Char) -> Bool {
  shows_nothing(character) or not unicode.is_printable(character)
}

pub fn shows_every_character(text: Str) -> Bool { not text.char_list().any(shows_nothing) }

// Returns the text's only character, even if it's encoded as a letter and then its accents. A lone
// one is kept as it is, since normalizing would turn a Greek question mark into a semicolon.
pub fn only_character(text: Str) -> Char? {
  if text.char_list() is [character] { return character }
  if unicode.nfc(text).char_list() is [composed] { composed } else { none }
}

pub fn code_of(character: Char) -> Text { "U+{Int(character).hex(4).upper_ascii()}" }

// Writes text for an error message, in which an invisible character may be the fault.
pub fn revealed(text: Str) -> Text {
  text.char_list()
    .map(character => {
      if character != ' ' and shows_nothing(character) {
        "<{code_of(character)}>"
      } else {
        "{character}"
      }
    })
    .join("")
}

// Gives one spelling to texts that differ only in invisible characters, in the kind or number of
// spaces, in how accents are encoded or, when they're spoken, in case.
pub fn perceived(text: Str, style: Style) -> Text {
  claim if text.is_empty() { result.is_empty() }

  var shown = ""
  for character in text.chars {
    if not shows_nothing(character) {
      shown.push_char(character)
    } else if character.is_space() and not shown.ends_with(" ") {
      shown.push(' ')
    }
  }

  // Folding the case would merge Greek ς and Σ, and lowering each character by itself would merge
  // Turkish İ and I. Each of those has a key of its own.
  unicode.nfc(if style == :spoken { unicode.lower(shown) } else { shown })
}

// The same for a name, at whose ends nobody sees a space.
pub fn perceived_name(name: Label, style: Style) -> Text {
  perceived(name.in_style(style), style).trim()
}
