// What pressing keys does. The claims about keystrokes and clashes rest on these definitions, so
// they're written apart from the code that searches for keystrokes, and call none of it.

import ./layout { Key, Level }
import ./modifiers { Modifier, Modifiers }
import ./platform { Platform }
import ./shortcut { Shortcut }

// Whether pressing the key, with these modifiers held, sets off the shortcut.
pub spec fn produces(platform: Platform, held: Modifiers, key: Key, shortcut: Shortcut) -> Bool {
  can_hold(platform, held) and match shortcut.trigger {
    :position(position) => key.position == position and adds_up(platform, held, :plain, shortcut)
    :character(character) => Level.all.any(level => {
      key.output(level) == :character(character) and adds_up(platform, held, level, shortcut)
    })
  }
}

pub spec fn can_hold(platform: Platform, held: Modifiers) -> Bool {
  Modifier.all.all(modifier => {
    platform.modifiers.has(modifier) or not (held.has(modifier) or senses(platform, held, modifier))
  })
}

// The system senses just the shortcut's modifiers and the level's, and none has to do both jobs.
spec fn adds_up(platform: Platform, held: Modifiers, level: Level, shortcut: Shortcut) -> Bool {
  level_keys = Modifiers { shift: level.takes_shift, alt_graph: level.takes_alt_graph }
  Modifier.all.all(modifier => {
    is_asked = asks_for(platform, shortcut, modifier)
    is_typing = senses(platform, level_keys, modifier)
    may_do_both = modifier == :shift and platform.shift_counts_twice
    senses(platform, held, modifier) == (is_asked or is_typing)
      and (may_do_both or not (is_asked and is_typing))
  })
}

spec fn asks_for(platform: Platform, shortcut: Shortcut, modifier: Modifier) -> Bool {
  match modifier {
    :control => shortcut.control or (shortcut.primary and platform.primary == :control)
    :alt => shortcut.alt or (shortcut.primary and platform.primary == :alt)
    :meta => shortcut.meta or (shortcut.primary and platform.primary == :meta)
    :shift => shortcut.shift
    :alt_graph => false
  }
}

spec fn senses(platform: Platform, held: Modifiers, modifier: Modifier) -> Bool {
  match modifier {
    :control => held.control or (held.alt_graph and platform.alt_graph == :control_alt)
    :alt => held.alt or (held.alt_graph and platform.alt_graph != :own_modifier)
    :meta => held.meta
    :shift => held.shift
    :alt_graph => held.alt_graph and platform.alt_graph == :own_modifier
  }
}

// How many modifiers the system senses.
pub spec fn modifier_count(platform: Platform, held: Modifiers) -> Int {
  Modifier.all.count(modifier => senses(platform, held, modifier))
}
