// Keeps a cap from turning its neighbors round, as Unicode's rules for drawing right-to-left text
// otherwise would.

import unicode

// It's invisible, and counts as a left-to-right letter.
const mark = "\u{200e}"

// Writes a cap so that what's around it in a left-to-right line is drawn in the order of its text.
// Marks are used because more programs can draw them than can draw isolates.
pub fn kept_in_order(cap: Str) -> Text {
  if cap.is_ascii() { return cap }

  // The cap's own controls are left out where they could reach past its end.
  is_marked = cap.char_list().any(is_right_to_left)
  var shown = ""
  for character in cap.chars {
    reaches_past = match character {
      '\u{202b}' | '\u{202e}' | '\u{2067}' => true  // These open a right-to-left stretch.
      // Any other stretch would be turned round together with a right-to-left letter beside it.
      '\u{202a}'..='\u{202e}' | '\u{2066}'..='\u{2069}' => is_marked
      '\u{61c}' | '\u{200f}' => not is_marked  // These count as right-to-left letters.
      else => false
    }

    if not reaches_past { shown.push_char(character) }
  }

  if is_marked { "{mark}{shown}{mark}" } else { shown }
}

// Gives a name without the marks around it, for an error that isn't about a label.
pub fn unmarked(name: Str) -> Str { name.strip_prefix(mark)?.strip_suffix(mark) else name }

// Whether its bidirectional class is R, AL or AN, as for a Hebrew letter or an Arabic digit, and it
// isn't just a mark of direction. Unicode keeps these blocks for right-to-left scripts.
fn is_right_to_left(character: Char) -> Bool {
  match Int(character) {
    // The blocks also have Persian digits, and some signs that go the way of their neighbors.
    0x606 | 0x607 | 0x609 | 0x60a | 0x60c | 0x60e | 0x60f | 0x61c | 0x66a | 0x6de | 0x6e9 => false
    0x6f0..=0x6f9 | 0x7f6..=0x7f9 | 0xfb29 | 0xfd3e..=0xfd4f | 0xfdcf..=0xfdef => false
    0xfdfd..=0xfdff | 0x1091f | 0x10b39..=0x10b3f | 0x1eef0 | 0x1eef1 => false
    0x590..=0x8ff | 0xfb1d..=0xfdff | 0xfe70..=0xfefe | 0x10800..=0x10fff | 0x1e800..=0x1efff =>
      unicode.category(character) != :nonspacing_mark
    else => false
  }
}
