// Cyrillic and Greek caps that a person would take for a Latin capital.

import unicode
import ./characters { perceived }
import ./fallback { Letter }

// The cap's script, as a label says it, and the Latin letter whose capital it looks like.
pub data LookAlike { script: Text, twin: Letter }

// An invisible character or a space beside the capital doesn't change how the cap looks.
pub fn look_alike(cap: Str) -> LookAlike? {
  [capital] = perceived(cap, :symbols).trim().char_list() else return none
  twin = try latin_twin(capital)
  LookAlike { script: if unicode.script(capital) == :greek { "Greek" } else { "Cyrillic" }, twin }
}

// Where a row has two capitals, the first is Cyrillic and the second is Greek.
table latin_twin(capital: Char) -> Letter? {
  'А' or 'Α' => 'a'
  'В' or 'Β' => 'b'
  'С'        => 'c'
  'Е' or 'Ε' => 'e'
  'Н' or 'Η' => 'h'
  'І' or 'Ι' => 'i'
  'Ј'        => 'j'
  'К' or 'Κ' => 'k'
  'М' or 'Μ' => 'm'
  'Ν'        => 'n'
  'О' or 'Ο' => 'o'
  'Р' or 'Ρ' => 'p'
  'Ѕ'        => 's'
  'Т' or 'Τ' => 't'
  'Х' or 'Χ' => 'x'
  'У' or 'Υ' => 'y'
  'Ζ'        => 'z'
  else       => none
}
