// Keeps a cap from turning its neighbors round, as Unicode's rules for drawing right-to-left text
// otherwise would.

import unicode

// It's invisible, and counts as a left-to-right letter.
const mark = "\u{200e}"

// Writes a cap so that what's around it in a left-to-right line is drawn in the order of its text.
// Marks are used because more programs can draw them than can draw isolates.
pub fn kept_in_order(cap: Str) -> Text {
  claim if has_no_direction(cap) { result == cap }

  if cap.is_ascii() { return cap }

  // The cap's own controls are left out where they could reach past its end.
  is_marked = cap.char_list().any(is_right_to_left)
  var shown = ""
  for character in cap.chars {
    invariant if has_no_direction(cap) {
      shown.bytes + _rest.bytes == cap.bytes and has_no_direction(_rest)
    }

    reaches_past = match character {
      '\u{202b}' | '\u{202e}' | '\u{2067}' => true  // These open a right-to-left stretch.
      // Any other stretch would be turned round together with a right-to-left letter beside it.
      '\u{202a}'..='\u{202e}' | '\u{2066}'..='\u{2069}' => is_marked
      '\u{61c}' | '\u{200f}' => not is_marked  // These count as right-to-left letters.
      else => false
    }

    if not reaches_past { shown.push_char(character) }
  }

  if is_marked { "{mark}{shown}{mark}" } else { shown }
}

// The cap has no right-to-left character and no direction control.
pub spec fn has_no_direction(cap: Str) -> Bool {
  every character in cap.char_list() {
    not is_right_to_left(character) and not is_direction_control(character)
  }
}

// Unicode's Bidi_Control characters, apart from the left-to-right mark, which a cap always keeps.
spec fn is_direction_control(character: Char) -> Bool {
  character is '\u{61c}' | '\u{200f}' | '\u{202a}'..='\u{202e}' | '\u{2066}'..='\u{2069}'
}

// Gives a name without the marks around it, for an error that isn't about a label.
pub fn unmarked(name: Str) -> Str { name.strip_prefix(mark)?.strip_suffix(mark) else name }

// Whether its bidirectional class is R, AL or AN, as for a Hebrew letter or an Arabic digit. This
// agrees with DerivedBidiClass.txt in Unicode 15.0, except that the marks of direction U+061C and
// U+200F don't count. A character that's newer goes by its block, unless it's an accent.
fn is_right_to_left(character: Char) -> Bool {
  // `has_no_direction` relies on this function, so a slip here mustn't let other scripts off.
  claim if result {
    code = Int(character)
    0x590 <= code <= 0x8ff
      or 0xfb1d <= code <= 0xfdff
      or 0xfe70 <= code <= 0xfefe
      or 0x10800 <= code <= 0x10fff
      or 0x1e800 <= code <= 0x1efff
  }

  is_in_right_to_left_block(character)
    and not goes_another_way(character)
    and unicode.category(character) != :nonspacing_mark
}

// Unicode keeps these blocks for right-to-left scripts.
fn is_in_right_to_left_block(character: Char) -> Bool {
  match Int(character) {
    0x590..=0x8ff => true  // Hebrew, Arabic, Syriac, Thaana, NKo, Samaritan and Mandaic
    0xfb1d..=0xfdff | 0xfe70..=0xfefe => true  // Hebrew and Arabic presentation forms
    0x10800..=0x10fff => true  // Phoenician, Avestan and other scripts, mostly ancient
    0x1e800..=0x1efff => true  // Mende Kikakui, Adlam, Siyaq numbers and Arabic mathematics
    else => false
  }
}

// What those blocks have that isn't right-to-left, besides accents. Each row gives its class.
fn goes_another_way(character: Char) -> Bool {
  match Int(character) {
    0x61c => true  // AL, but it's only a mark of direction
    0x6f0..=0x6f9 => true  // EN: Persian digits
    0x60c => true  // CS: the Arabic comma
    0xfb29 => true  // ES: the Hebrew plus sign
    0x609 | 0x60a | 0x66a => true  // ET: Arabic signs for per mille, per ten thousand and percent
    0x606 | 0x607 | 0x1eef0 | 0x1eef1 => true  // ON: Arabic roots and mathematical operators
    0x60e | 0x60f | 0x6de | 0x6e9 => true  // ON: Arabic signs for poetry and the Koran
    0x7f6..=0x7f9 => true  // ON: NKo symbols and punctuation
    0xfd3e..=0xfd4f | 0xfdcf | 0xfdfd..=0xfdff => true  // ON: Arabic brackets and word ligatures
    0x1091f | 0x10b39..=0x10b3f => true  // ON: Phoenician and Avestan punctuation
    0xfdd0..=0xfdef => true  // BN: noncharacters
    else => false
  }
}
