// Shortcuts as a program defines them, before any platform or layout is known.

import unicode
import ./characters { only_character, revealed, shows_every_character }

pub type Trigger =
  // Whichever key types exactly this character. So 'S' takes Shift, and 's' doesn't.
  | character(Char)
  // The key in this place, such as "KeyW" or "Enter", whatever it types.
  | position(Text)

// One key with its modifiers, which are held on top of any that it takes to type its character.
pub data Step {
  trigger: Trigger,
  // The platform's usual modifier for commands, such as Command on a Mac.
  primary: Bool = false,
  control: Bool = false,
  alt: Bool = false,
  shift: Bool = false,
  meta: Bool = false,
}

// Steps to take in order. One that has several, such as Ctrl+K and then Ctrl+S, is a sequence.
pub data Shortcut { steps: List<Step> } where steps.size > 0

// A shortcut for a command. A command that has several, such as "Go to tab", is a family.
pub data Binding { command: Text, shortcut: Shortcut }

pub fn Binding.parse(command: Str, shortcut: Str) -> Binding fails ShortcutError {
  Binding { command, shortcut: Shortcut.parse(shortcut) }
}

pub type ShortcutError = missing_key(Text) | unknown_modifier(Text) | not_one_key(Text)

ShortcutError is Shown {
  fn text(self) -> Text {
    match self {
      :missing_key(shortcut) => "the shortcut \"{shortcut}\" doesn't end with a key"
      :unknown_modifier(word) => "\"{revealed(word)}\" isn't a modifier"
      :not_one_key(key) => "\"{revealed(key)}\" is neither one character nor a position"
    }
  }
}

type ModifierWord = primary | control | alt | shift | meta

table modifier_word(lowercase: Str) -> ModifierWord? {
  "primary" or "mod"  => :primary
  "ctrl" or "control" => :control
  "alt" or "option"   => :alt
  "shift"             => :shift
  "meta" or "cmd" or "command" or "super" or "win" => :meta
  else                => none
}

// Reads one step, or several with plain spaces between them, as in "Primary+K Primary+S". Only a
// step that stands alone may have spaces inside it, as in "Ctrl + S".
pub fn Shortcut.parse(text: Str) -> Shortcut fails ShortcutError {
  only = Step.parse(text) catch error {
    return parse_sequence(text) catch step_error {
      // The fault in "Ctrl + Shfit + S" is the misspelling, and not that "Ctrl" is no step.
      is_spaced_out = text.split('+').all(word => not word.trim().has(' '))
      fail if is_spaced_out { error } else { step_error }
    }
  }

  Shortcut { steps: [only] }
}

fn parse_sequence(text: Str) -> Shortcut fails ShortcutError {
  var steps = List<Step>()
  for word in text.trim().split(' ') {
    if word.is_empty() { continue }

    // A tab or a no-break space would pass for the plain spaces that part the steps.
    if word.char_list().any(character => character.is_space()) { fail :not_one_key(word) }
    steps.push(Step.parse(word))
  }

  if steps.is_empty() { fail :missing_key(text) }
  Shortcut { steps }
}

// Reads text such as "Primary+/", "Ctrl++" or "Alt+Shift+KeyW". It ends with one character or with
// a position. "Ctrl+S" means the small letter, as it does in a menu.
pub fn Step.parse(text: Str) -> Step fails ShortcutError {
  var words = text.split('+').map(word => word.trim())

  // The plus key leaves an empty word on each side of it.
  if words.ends_with(["", ""]) { words.replace_range(words.size - 2, words.size, ["+"]) }
  key = words.pop() else panic("splitting gives at least one word")
  if key.is_empty() or modifier_word(key.lower_ascii()) is not none { fail :missing_key(text) }

  var step = Step { trigger: parse_trigger(key) }
  for word in words {
    match modifier_word(word.lower_ascii()) else fail :unknown_modifier(word) {
      :primary => step.primary = true
      :control => step.control = true
      :alt => step.alt = true
      :shift => step.shift = true
      :meta => step.meta = true
    }
  }

  step
}

fn parse_trigger(key: Str) -> Trigger fails ShortcutError {
  if only_character(key) is some(character) { return :character(unicode.lower_char(character)) }

  // A layout's table can't have such a position, so this is a slip, or isn't one step.
  if not shows_every_character(key) { fail :not_one_key(key) }
  :position(key)
}

// Writes the definition, for a developer. What a user should press depends on the keyboard.
pub Shortcut is Shown {
  fn text(self) -> Text { @steps.map(step => "{step}").join(" ") }
}

pub Step is Shown {
  fn text(self) -> Text {
    var text = ""
    if @primary { text.add("Primary+") }
    if @control { text.add("Ctrl+") }
    if @alt { text.add("Alt+") }
    if @shift { text.add("Shift+") }
    if @meta { text.add("Meta+") }
    match @trigger {
      :character(character) => text.push_char(character)
      :position(position) => text.add(position)
    }

    text
  }
}
