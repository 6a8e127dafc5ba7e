// Keyboard layouts: which keys there are, what each one types and what it's called.

part layout_table

import unicode
import ./characters { only_character, revealed, shows_every_character }
import ./keypad_signs { KeypadSign }

// What a key gives at one level. A dead key types nothing until the next key is pressed.
pub type Output = nothing | character(Char) | dead(Char)

// The ways to type with one key, from the simplest.
pub table Level   | takes_shift: Bool | takes_alt_graph: Bool {
  plain           | false             | false
  shift           | true              | false
  alt_graph       | false             | true
  shift_alt_graph | true              | true
}

pub data Key {
  // Where the key is, by its W3C code, such as "KeyW", "Enter" or "NumpadAdd".
  position: Text,
  // What a person sees on the key: one character, or a name that a platform may translate.
  cap: Text,
  plain: Output = :nothing,
  shift: Output = :nothing,
  alt_graph: Output = :nothing,
  shift_alt_graph: Output = :nothing,
}

// Makes a key whose cap follows from what it types.
pub fn Key.new(
  position: Str,
  plain: Output = :nothing,
  shift: Output = :nothing,
  alt_graph: Output = :nothing,
  shift_alt_graph: Output = :nothing,
) -> Key {
  var key = Key { position, cap: position, plain, shift, alt_graph, shift_alt_graph }

  // A keypad key keeps its position's name, or it would be taken for its twin in the main block.
  // Its comma and period have caps of their own.
  if key.is_on_keypad() {
    if KeypadSign.typed_by(key) is some(sign) { key.cap = sign.cap }
  } else if printed_character(plain, shift) is some(character) {
    key.cap = "{character}"
  }

  key
}

fn printed_character(plain: Output, shift: Output) -> Char? {
  match (plain, shift) {
    (:nothing, _) => none

    // A system's table says that Enter types U+000D, but no key shows that.
    (:character(character), _) if unicode.category(character) == :control => none

    // The Greek final sigma has the same capital as σ, which is on another key.
    (:character('ς'), _) => 'ς'

    // The top row of a French or Czech keyboard is known by its digits, although they take Shift.
    (:character(other), :character(digit)) if digit.is_digit() and not other.is_digit() => digit
    (:dead(_), :character(digit)) if digit.is_digit() => digit

    // The table's own capital comes first, since a Turkish i has İ for its capital.
    (:character(small), :character(capital)) if is_capital_of(capital, small) => capital
    (:character(character), _) | (:dead(character), _) => character
  }
}

fn is_capital_of(capital: Char, small: Char) -> Bool {
  unicode.upper_char(small) == capital or unicode.lower_char(capital) == small
}

pub fn Key.output(self, level: Level) -> Output {
  match level {
    :plain => @plain
    :shift => @shift
    :alt_graph => @alt_graph
    :shift_alt_graph => @shift_alt_graph
  }
}

pub fn Key.is_on_keypad(self) -> Bool { @position.starts_with("Numpad") }

pub type Layout { pub readonly keys: List<Key> }
  // A position or a cap is enough to pick out one key.
  claim are_distinct(@keys)

spec fn are_distinct(keys: [Key]) -> Bool {
  every i, key in keys {
    every other in keys[..i] { other.position != key.position and other.cap != key.cap }
  }
}

pub type LayoutError = repeated_position(Text) | repeated_cap(CapInUse)
pub data CapInUse { cap: Text, first_position: Text, second_position: Text }

LayoutError is Shown {
  fn text(self) -> Text {
    match self {
      :repeated_position(position) => "the layout has two keys at {position}"
      :repeated_cap(CapInUse { cap, first_position, second_position }) =>
        "{first_position} and {second_position} both show \"{cap}\", so one needs a cap of its own"
    }
  }
}

// Two keys with the same cap are refused, since a label couldn't say which of them to press.
pub fn Layout.new(take keys: List<Key>) -> Layout fails LayoutError {
  claim succeeds == are_distinct(old keys)
  claim if succeeds { result.keys == old keys }

  for i, key in keys {
    if keys[..i].any(other => other.position == key.position) {
      fail :repeated_position(key.position)
    }

    if keys[..i].first_where(other => other.cap == key.cap) is some(other) {
      fail :repeated_cap(CapInUse {
        cap: key.cap,
        first_position: other.position,
        second_position: key.position,
      })
    }
  }

  Layout { keys }
}
