// What pressing keys does. The claims about keystrokes and clashes rest on these definitions, so
// they're written apart from the code that searches for keystrokes, and call none of it.

import ./fallback { Capital }
import ./keystrokes { Keystroke, Obstacle }
import ./layout { Key, Layout, Level, Output }
import ./modifiers { Modifier, Modifiers }
import ./platform { Platform }
import ./shortcut { Shortcut, Step }

// Whether pressing the key, with these modifiers held, sets off the step.
pub spec fn produces(
  layout: Layout,
  platform: Platform,
  held: Modifiers,
  key: Key,
  step: Step,
) -> Bool {
  can_hold(platform, held) and match step.trigger {
    :position(position) => key.position == position and adds_up(platform, held, :plain, step)
    :character(character) => Level.all.any(level => {
      key.output(level) == :character(character) and adds_up(platform, held, level, step)
    }) or (is_fallback(layout, key, step) and adds_up(platform, held, :plain, step))
  }
}

// The system takes this key for the step's letter, since the step is a command, no key types that
// letter, and a US keyboard has it here.
pub spec fn is_fallback(layout: Layout, key: Key, step: Step) -> Bool {
  step.trigger is :character(character)
    and 'a' <= character <= 'z'
    and (step.control or step.alt or step.meta or step.primary)
    and not gives(layout, :character(character))
    and key.position.size == 4
    and key.position.starts_with("Key")
    and Int(key.position[3]) - Int('A') == Int(character) - Int('a')
}

// Pressed in order, the keystrokes complete the shortcut or begin it: each sets off its step.
pub spec fn leads_to(
  layout: Layout,
  platform: Platform,
  keystrokes: [Keystroke],
  shortcut: Shortcut,
) -> Bool {
  keystrokes.size <= shortcut.steps.size and every i, keystroke in keystrokes {
    produces(layout, platform, keystroke.held, keystroke.key, shortcut.steps[i])
  }
}

pub spec fn can_hold(platform: Platform, held: Modifiers) -> Bool {
  Modifier.all.all(modifier => {
    platform.modifiers.has(modifier) or not (held.has(modifier) or senses(platform, held, modifier))
  })
}

// The system senses just the step's modifiers and the level's, and none has to do both jobs.
pub spec fn adds_up(platform: Platform, held: Modifiers, level: Level, step: Step) -> Bool {
  Modifier.all.all(modifier => {
    is_asked = asks_for(platform, step, modifier)
    is_typing = types_with(platform, level, modifier)
    may_do_both = modifier == :shift and platform.shift_counts_twice
    senses(platform, held, modifier) == (is_asked or is_typing)
      and (may_do_both or not (is_asked and is_typing))
  })
}

spec fn types_with(platform: Platform, level: Level, modifier: Modifier) -> Bool {
  level_keys = Modifiers { shift: level.takes_shift, alt_graph: level.takes_alt_graph }
  senses(platform, level_keys, modifier)
}

spec fn asks_for(platform: Platform, step: Step, modifier: Modifier) -> Bool {
  match modifier {
    :control => step.control or (step.primary and platform.primary == :control)
    :alt => step.alt or (step.primary and platform.primary == :alt)
    :meta => step.meta or (step.primary and platform.primary == :meta)
    :shift => step.shift
    :alt_graph => false
  }
}

spec fn senses(platform: Platform, held: Modifiers, modifier: Modifier) -> Bool {
  match modifier {
    :control => held.control or (held.alt_graph and platform.alt_graph == :control_alt)
    :alt => held.alt or (held.alt_graph and platform.alt_graph != :own_modifier)
    :meta => held.meta
    :shift => held.shift
    :alt_graph => held.alt_graph and platform.alt_graph == :own_modifier
  }
}

// The system can't tell the two apart, as with AltGr+Q and Ctrl+Alt+Q on Windows.
pub spec fn is_same_press(platform: Platform, a: Keystroke, b: Keystroke) -> Bool {
  a.key == b.key
    and Modifier.all.all(
      modifier => senses(platform, a.held, modifier) == senses(platform, b.held, modifier)
    )
}

pub spec fn are_same_presses(platform: Platform, a: [Keystroke], b: [Keystroke]) -> Bool {
  a.size == b.size and every i in 0..a.size { is_same_press(platform, a[i], b[i]) }
}

// How many modifiers the system senses.
spec fn modifier_count(platform: Platform, held: Modifiers) -> Int {
  Modifier.all.count(modifier => senses(platform, held, modifier))
}

// The keystroke works, and no other takes fewer modifiers. The keypad is only for when nothing else
// works.
pub spec fn is_simplest(layout: Layout, platform: Platform, found: Keystroke, step: Step) -> Bool {
  layout.keys.has(found.key)
    and produces(layout, platform, found.held, found.key, step)
    and holds_nothing_spare(layout, platform, found, step)
    and every key in layout.keys {
      every held: Modifiers {
        if produces(layout, platform, held, key, step) {
          if found.key.is_on_keypad() == key.is_on_keypad() {
            modifier_count(platform, found.held) <= modifier_count(platform, held)
          } else {
            key.is_on_keypad()
          }
        }
      }
    }
}

// Counting what's sensed isn't enough, since Windows senses the same for AltGr, Ctrl+Alt and
// Ctrl+Alt+AltGr. No modifier could be let go, and AltGr is held only on a key that types the
// character with it, as a US keyboard has no such key.
spec fn holds_nothing_spare(
  layout: Layout,
  platform: Platform,
  found: Keystroke,
  step: Step,
) -> Bool {
  types_with_alt_graph = step.trigger is :character(character) and Level.all.any(level => {
    level.takes_alt_graph and found.key.output(level) == :character(character)
  })

  (types_with_alt_graph or not found.held.alt_graph) and every held: Modifiers {
    if held != found.held
        and Modifier.all.all(modifier => found.held.has(modifier) or not held.has(modifier)) {
      not produces(layout, platform, held, found.key, step)
    }
  }
}

pub spec fn is_unreachable(layout: Layout, platform: Platform, step: Step) -> Bool {
  every key in layout.keys {
    every held: Modifiers { not produces(layout, platform, held, key, step) }
  }
}

// There's one keystroke for each step, which is that step's simplest.
pub spec fn are_simplest(
  layout: Layout,
  platform: Platform,
  found: [Keystroke],
  shortcut: Shortcut,
) -> Bool {
  found.size == shortcut.steps.size
    and every i in 0..found.size { is_simplest(layout, platform, found[i], shortcut.steps[i]) }
}

// A keystroke has its step's capital just if the step fell back, and that's one of these letters.
pub spec fn are_lettered(
  layout: Layout,
  letters: [Capital],
  found: [Keystroke],
  shortcut: Shortcut,
) -> Bool {
  found.size == shortcut.steps.size
    and every i in 0..found.size { is_lettered(layout, letters, found[i], shortcut.steps[i]) }
}

pub spec fn is_lettered(layout: Layout, letters: [Capital], found: Keystroke, step: Step) -> Bool {
  match found.letter {
    some(letter) =>
      letters.has(letter) and is_fallback(layout, found.key, step) and is_capital(letter, step)
    none => not is_fallback(layout, found.key, step)
      or not letters.any(letter => is_capital(letter, step))
  }
}

pub spec fn is_capital(letter: Capital, step: Step) -> Bool {
  step.trigger is :character(character) and Int(letter[0]) - Int('A') == Int(character) - Int('a')
}

pub spec fn is_reachable(layout: Layout, platform: Platform, steps: [Step]) -> Bool {
  every step in steps { not is_unreachable(layout, platform, step) }
}

// The step with this number is the first that no keys set off, and the reason that's given is true.
pub spec fn is_blocked(
  layout: Layout,
  platform: Platform,
  shortcut: Shortcut,
  number: Int,
  obstacle: Obstacle,
) -> Bool {
  1 <= number <= shortcut.steps.size
    and is_reachable(layout, platform, shortcut.steps[..number - 1])
    and is_unreachable(layout, platform, shortcut.steps[number - 1])
    and is_real(layout, platform, obstacle, shortcut.steps[number - 1])
}

// What the obstacle says about the layout or the platform is so, and it bears on this step.
pub spec fn is_real(layout: Layout, platform: Platform, obstacle: Obstacle, step: Step) -> Bool {
  falls_back = layout.keys.any(key => is_fallback(layout, key, step))
  match (obstacle, step.trigger) {
    (:no_such_position, :position(position)) => layout.keys.all(key => key.position != position)
    (:no_such_character, :character(character)) => not gives(layout, :character(character))
      and not gives(layout, :dead(character))
      and not falls_back
    (:dead_key, :character(character)) => not gives(layout, :character(character))
      and gives(layout, :dead(character))
      and not falls_back
    (:missing_modifier(modifier), :position(_)) =>
      not platform.modifiers.has(modifier) and asks_for(platform, step, modifier)
    (:missing_modifier(modifier), :character(character)) => not platform.modifiers.has(modifier)
      and (asks_for(platform, step, modifier)
        or is_typed_with(layout, platform, character, modifier))
    (:modifier_in_use(modifier), :character(character)) =>
      asks_for(platform, step, modifier) and is_typed_with(layout, platform, character, modifier)
    else => false
  }
}

spec fn is_typed_with(
  layout: Layout,
  platform: Platform,
  character: Char,
  modifier: Modifier,
) -> Bool {
  layout.keys.any(key => Level.all.any(level => {
    key.output(level) == :character(character) and types_with(platform, level, modifier)
  }))
}

pub spec fn gives(layout: Layout, output: Output) -> Bool {
  layout.keys.any(key => Level.all.any(level => key.output(level) == output))
}
