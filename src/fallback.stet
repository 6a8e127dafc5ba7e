// Says when a Latin letter is taken from where a US keyboard has it, as the system does for Ctrl+V
// on a Russian layout.

import ./layout { Key, Layout, Level }
import ./shortcut { Step }

// The key at a letter's US position, and the capital that a US keyboard shows there.
pub data Fallback { key: read Key, capital: Str }

// Returns where the step falls back to, if it does.
pub fn fall_back(layout: Layout, step: Step) -> Fallback? {
  letter = try command_letter(step)
  Fallback { key: try us_key(layout, letter), capital: capital(letter) }
}

// Whether the step falls back to this key. The layout is only searched if the position is right.
pub fn falls_back_to(layout: Layout, step: Step, key: Key) -> Bool {
  command_letter(step) is some(letter)
    and is_at_us_position(key, letter)
    and not types(layout, letter)
}

// One of A to Z, as a cap.
pub type Capital = Text where it.size == 1

// The capital of each letter that can fall back, in the alphabet's order.
pub fn fallback_capitals(layout: Layout) -> List<Capital> {
  var found = List<Capital>()
  for code in u8('a')..=u8('z') {
    if us_key(layout, Char(code)) is not none { found.push(capital(Char(code))) }
  }

  found
}

// A letter from a to z.
pub type Letter = Char where 'a' <= it <= 'z'

// A letter that's alone, or has only Shift, is typing and not a command.
fn command_letter(step: Step) -> Letter? {
  :character(character) = step.trigger else return none
  if step.control or step.alt or step.meta or step.primary { Letter.of(character) } else { none }
}

// Returns the key at the letter's US position, unless the layout types that letter.
pub fn us_key(layout: Layout, letter: Letter) -> read Key? {
  if types(layout, letter) { return none }
  layout.keys.first_where(key => is_at_us_position(key, letter))
}

fn types(layout: Layout, letter: Letter) -> Bool {
  layout.keys.any(key => Level.all.any(level => key.output(level) == :character(letter)))
}

fn is_at_us_position(key: Key, letter: Letter) -> Bool {
  key.position.size == 4
    and key.position[3] == u8(Int(letter)).upper_ascii()
    and key.position.starts_with("Key")
}

const capitals = "ABCDEFGHIJKLMNOPQRSTUVWXYZ"

fn capital(letter: Letter) -> Str {
  at = Int(letter) - Int('a')
  capitals[at..at + 1]
}
