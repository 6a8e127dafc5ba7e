// A platform's conventions: which modifiers it has, how they work and what it calls things.

import ./modifiers { Modifier, Modifiers }

// One thing, written for a menu, for a help page and for a screen reader.
pub data Label { symbols: Text, words: Text, spoken: Text }

pub type Style = symbols | words | spoken

pub fn Label.in_style(self, style: Style) -> Str {
  match style {
    :symbols => @symbols
    :words => @words
    :spoken => @spoken
  }
}

pub type Primary = control | alt | meta

// What the system senses when a layout's AltGr level is typed.
pub table AltGraph | sensed: Modifiers {
  own_modifier     | Modifiers { alt_graph: true }
  alt              | Modifiers { alt: true }
  control_alt      | Modifiers { control: true, alt: true }
}

pub data Platform {
  // The modifiers that it has, in the order in which labels give them.
  modifiers: Map<Modifier, Label>,
  primary: Primary,
  alt_graph: AltGraph,
  // Whether a Shift that's held to type a character also counts toward the shortcut, as in a
  // browser. If so, Ctrl+Shift+? can be pressed on a US keyboard, with the same keys as Ctrl+?.
  shift_counts_twice: Bool = false,
  // Names for keys, by their caps, such as "Enter" or "/". A key that has none here is mostly
  // written as its cap. But a keyboard adds names for look-alikes and for the keypad's comma and
  // period, and a cap may get direction marks or a dotted circle, or be given by its character's
  // code.
  keys: Map<Text, Label>,
  // What comes after each modifier, such as the plus in Ctrl+S.
  joiner: Label,
  // What stands between the ends of a range, and between the parts of a family's label.
  through: Label,
  separator: Label,
  // The four arrow keys together.
  arrows: Label,
  // What stands between the steps of a sequence.
  step_joiner: Label = Label { symbols: " ", words: " then ", spoken: " then " },
  // The separator for a family that has a sequence in it, since "G then I or H" would mislead.
  sequence_separator: Label = Label { symbols: " or ", words: ", or ", spoken: ", or " },
}

// What the system senses when these keys are held. Windows can't tell AltGr from Ctrl and Alt.
pub fn Platform.sensed(self, held: Modifiers) -> Modifiers {
  if not held.alt_graph { return held }
  Modifiers { ..held, alt_graph: false }.union(@alt_graph.sensed)
}

// The keys to hold for a layout's AltGr level: AltGr if there's such a key, and otherwise what it
// stands for, such as Option on a Mac.
pub fn Platform.alt_graph_keys(self) -> Modifiers {
  if @modifiers.has(:alt_graph) { Modifiers { alt_graph: true } } else { @alt_graph.sensed }
}

// Returns a modifier that the platform would need, and lacks, for these keys to be held.
pub fn Platform.missing_modifier(self, held: Modifiers) -> Modifier? {
  needed = held.union(@sensed(held))
  Modifier.all.first_where(modifier => needed.has(modifier) and not @modifiers.has(modifier))
}

// Lists the held modifiers as a label has to give them.
pub fn Platform.in_order(self, held: Modifiers) -> List<Modifier> {
  claim every modifier: Modifier {
    result.has(modifier) == (held.has(modifier) and @modifiers.has(modifier))
  }

  claim every later in 0..result.size {
    every earlier in 0..later { @comes_before(result[earlier], result[later]) }
  }

  @modifiers.keys().filter(modifier => held.has(modifier))
}

pub spec fn Platform.comes_before(self, first: Modifier, second: Modifier) -> Bool {
  @modifiers.position(first) is some(i) and @modifiers.position(second) is some(j) and i < j
}
