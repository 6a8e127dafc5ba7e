// English names and joiners, which the ready-made platforms share.

import ./platform { Label }

pub fn name(symbols: Str, words: Str, spoken: Str) -> Label { Label { symbols, words, spoken } }

pub const arrows = name("↑↓←→", "Arrow Keys", "arrow keys")
pub const through = name("–", "–", " through ")

// A comma would be read as a sequence, which is written "Ctrl+K, Ctrl+C".
pub const separator = name(" or ", " or ", " or ")

pub fn common_keys() -> Map<Text, Label> {
  var keys = Map<Text, Label>.of_pairs([
    (" ", name("Space", "Space", "Space")),
    ("Escape", name("Esc", "Esc", "Escape")),
    ("Delete", name("Del", "Delete", "Delete")),
    ("Insert", name("Ins", "Insert", "Insert")),
    ("PageUp", name("PgUp", "Page Up", "Page Up")),
    ("PageDown", name("PgDn", "Page Down", "Page Down")),
    ("CapsLock", name("⇪", "Caps Lock", "Caps Lock")),
    ("PrintScreen", name("PrtSc", "Print Screen", "Print Screen")),
    ("ContextMenu", name("Menu", "Menu", "Menu")),
    ("ArrowUp", name("↑", "Up Arrow", "Up Arrow")),
    ("ArrowDown", name("↓", "Down Arrow", "Down Arrow")),
    ("ArrowLeft", name("←", "Left Arrow", "Left Arrow")),
    ("ArrowRight", name("→", "Right Arrow", "Right Arrow")),
    ("NumpadAdd", name("Num +", "Num Plus", "keypad plus")),
    ("NumpadSubtract", name("Num -", "Num Minus", "keypad minus")),
    ("NumpadMultiply", name("Num *", "Num Multiply", "keypad multiply")),
    ("NumpadDivide", name("Num /", "Num Divide", "keypad divide")),
    ("NumpadDecimal", name("Num .", "Num Decimal", "keypad decimal")),
    ("NumpadEnter", name("Num Enter", "Num Enter", "keypad Enter")),

    // In running text, these would be taken for a joiner or for the sentence's own punctuation.
    ("+", name("+", "Plus", "plus")),
    ("-", name("-", "Minus", "minus")),
    (",", name(",", "Comma", "comma")),
    (".", name(".", "Period", "period")),
  ])

  for digit in 0..=9 {
    keys["Numpad{digit}"] = name("Num {digit}", "Num {digit}", "keypad {digit}")
  }

  for (cap, spoken) in spoken_punctuation { keys[cap] = name(cap, cap, spoken) }
  keys
}

// Screen readers skip most punctuation, so it's spelled out for them.
const spoken_punctuation: List<(Text, Text)> = [
  ("!", "exclamation mark"),
  ("\"", "quotation mark"),
  ("#", "number sign"),
  ("$", "dollar sign"),
  ("%", "percent sign"),
  ("&", "ampersand"),
  ("'", "apostrophe"),
  ("(", "left parenthesis"),
  (")", "right parenthesis"),
  ("*", "asterisk"),
  ("/", "slash"),
  (":", "colon"),
  (";", "semicolon"),
  ("<", "less than"),
  ("=", "equals"),
  (">", "greater than"),
  ("?", "question mark"),
  ("@", "at sign"),
  ("[", "left bracket"),
  ("\\", "backslash"),
  ("]", "right bracket"),
  ("^", "caret"),
  ("_", "underscore"),
  ("`", "grave accent"),
  ("\{", "left brace"),
  ("|", "vertical bar"),
  ("}", "right brace"),
  ("~", "tilde"),
  ("´", "acute accent"),
  ("¨", "diaeresis"),
  ("¸", "cedilla"),
  ("§", "section sign"),
  ("°", "degree sign"),
  ("²", "superscript two"),
  ("½", "one half"),
  ("£", "pound sign"),
  ("¥", "yen sign"),
  ("€", "euro sign"),
  ("¡", "inverted exclamation mark"),
  ("¿", "inverted question mark"),
]
