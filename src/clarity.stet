// What it means for a keyboard's labels to be clear. The claim that a label has one reading rests
// on these definitions, so they're written apart from the code that checks a keyboard.

import ./fallback { Capital }
import ./families { Part, Span }
import ./keystrokes { Keystroke }
import ./layout { Layout }
import ./modifiers { Modifier, Modifiers }
import ./platform { Platform, Style }
import ./reading { parts_text }

// In no style do two different lists of this keyboard's parts have the same text.
pub spec fn has_clear_labels(layout: Layout, naming: Platform, letters: [Capital]) -> Bool {
  every style: Style { is_clear(layout, naming, letters, style) }
}

pub spec fn is_clear(layout: Layout, naming: Platform, letters: [Capital], style: Style) -> Bool {
  opaque
  every a: List<Part> {
    every b: List<Part> {
      if are_on(layout, naming, letters, a)
          and are_on(layout, naming, letters, b)
          and parts_text(naming, a, style) == parts_text(naming, b, style) {
        a == b
      }
    }
  }
}

// The keyboard has each modifier and each key that the parts name.
pub spec fn are_on(layout: Layout, naming: Platform, letters: [Capital], parts: [Part]) -> Bool {
  every part in parts {
    can_name(layout, naming, letters, part.earlier) and is_on(layout, naming, letters, part.last)
  }
}

pub spec fn can_name(
  layout: Layout,
  naming: Platform,
  letters: [Capital],
  keystrokes: [Keystroke],
) -> Bool {
  every keystroke in keystrokes {
    has_modifiers(naming, keystroke.held) and has_key(layout, letters, keystroke)
  }
}

// The layout has the key, and a letter that stands in for its cap is that key's alone.
pub spec fn has_key(layout: Layout, letters: [Capital], keystroke: Keystroke) -> Bool {
  layout.keys.has(keystroke.key)
    and if keystroke.letter is some(letter) {
      letters.has(letter)
        and keystroke.key.position == "Key" + letter
        and layout.keys.all(key => key.cap != letter)
    }
}

pub spec fn is_on(layout: Layout, naming: Platform, letters: [Capital], span: Span) -> Bool {
  has_modifiers(naming, span.held) and match span.keys {
    :one(cap) => has_cap(layout, letters, cap)
    :range(range) => has_cap(layout, letters, range.series.caps()[range.first])
      and has_cap(layout, letters, range.series.caps()[range.last])
    :arrows => true
  }
}

pub spec fn has_modifiers(naming: Platform, held: Modifiers) -> Bool {
  Modifier.all.all(modifier => naming.modifiers.has(modifier) or not held.has(modifier))
}

pub spec fn has_cap(layout: Layout, letters: [Capital], cap: Text) -> Bool {
  layout.keys.any(key => key.cap == cap) or letters.any(letter => letter == cap)
}
