// Says when a Latin letter is taken from where a US keyboard has it, as the system does for Ctrl+V
// on a Russian layout.

import ./layout { Key, Layout, Level }
import ./pressing { is_capital, is_fallback }
import ./shortcut { Step }

// A letter from a to z.
pub type Letter = Char where 'a' <= it <= 'z'

// One of A to Z, as a cap.
pub type Capital = Text where it.size == 1

pub const capitals: List<Capital> =
  "ABCDEFGHIJKLMNOPQRSTUVWXYZ".char_list().map(capital => "{capital}")

// The key at a letter's US position, and the capital that a US keyboard shows there.
pub data Fallback { key: read Key, capital: read Capital }

// Returns where the step falls back to, if it does.
pub fn fall_back(layout: Layout, step: Step) -> Fallback? {
  claim match result {
    some(found) => layout.keys.has(found.key)
      and is_fallback(layout, found.key, step)
      and is_capital(found.capital, step)
    none => layout.keys.all(key => not is_fallback(layout, key, step))
  }

  letter = try command_letter(step)
  Fallback { key: try us_key(layout, letter), capital: capital_of(letter) }
}

// Whether the step falls back to this key. The layout is only searched if the position is right.
pub fn falls_back_to(layout: Layout, step: Step, key: Key) -> Bool {
  command_letter(step) is some(letter)
    and is_at_us_position(key, capital_of(letter))
    and not types(layout, letter)
}

// The capital of each letter that can fall back, in the alphabet's order.
pub fn fallback_capitals(layout: Layout) -> List<Capital> {
  var found = List<Capital>()
  for code in u8('a')..=u8('z') {
    if us_key(layout, Char(code)) is not none { found.push(capital_of(Char(code))) }
  }

  found
}

// A letter that's alone, or has only Shift, is typing and not a command.
fn command_letter(step: Step) -> Letter? {
  :character(character) = step.trigger else return none
  if step.control or step.alt or step.meta or step.primary { Letter.of(character) } else { none }
}

// Returns the key at the letter's US position, unless the layout types that letter.
pub fn us_key(layout: Layout, letter: Letter) -> read Key? {
  if types(layout, letter) { return none }
  capital = capital_of(letter)
  layout.keys.first_where(key => is_at_us_position(key, capital))
}

fn types(layout: Layout, letter: Letter) -> Bool {
  layout.keys.any(key => Level.all.any(level => key.output(level) == :character(letter)))
}

// Whether a US keyboard has the capital where this key is, as it has V at KeyV.
pub fn is_at_us_position(key: Key, capital: Capital) -> Bool {
  key.position.size == 4 and key.position[3] == capital[0] and key.position.starts_with("Key")
}

fn capital_of(letter: Letter) -> read Capital {
  claim Int(result[0]) - Int('A') == Int(letter) - Int('a')

  capitals[Int(letter) - Int('a')]
}
