// Chooses the Latin capitals that a keyboard's labels have for letters that fall back.

import ./clarity { has_clear_labels }
import ./fallback { Capital, fallback_capitals }
import ./layout { Layout }
import ./platform { Platform }
import ./refusals { check_names }

// The capital of each letter that can fall back, unless it's a key's cap already.
pub fn wanted_letters(layout: Layout) -> List<Capital> {
  claim every letter in result { layout.keys.all(key => key.cap != letter) }

  fallback_capitals(layout).filter(letter => layout.keys.all(key => key.cap != letter))
}

// Whether the keyboard's labels are clear with these capitals among their names.
pub fn letters_fit(layout: Layout, naming: Platform, letters: [Capital]) -> Bool {
  claim if result { has_clear_labels(layout, naming, letters) }

  check_names(layout, naming, letters) catch _ { return false }
  true
}

// Takes the capitals in order, and leaves out each one that would give a label a second reading.
pub fn letters_that_fit(layout: Layout, naming: Platform, wanted: [Capital]) -> List<Capital> {
  proved require has_clear_labels(layout, naming, [])
  claim has_clear_labels(layout, naming, result)
  claim every letter in result { wanted.has(letter) }

  var letters = List<Capital>()
  for letter in wanted {
    letters.push(letter)
    if not letters_fit(layout, naming, letters) { _ = letters.pop() }
  }

  letters
}
