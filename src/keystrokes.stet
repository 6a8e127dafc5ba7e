// Finds the simplest keystrokes for a shortcut, or says why there are none.

import ./fallback { Capital, Fallback, fall_back, falls_back_to }
import ./layout { Key, Layout, Level }
import ./modifiers { Modifier, Modifiers }
import ./platform { Platform }
import ./pressing {
  adds_up, are_lettered, are_simplest, can_hold, is_blocked, is_lettered, is_reachable, is_real,
  is_simplest, is_unreachable, produces,
}
import ./shortcut { Shortcut, Step }

// One key, and the modifier keys to hold while it's pressed.
pub data Keystroke {
  held: Modifiers,
  key: Key,
  // The Latin capital that stands in for the key's cap, if the step fell back to this key.
  letter: Capital? = none,
}

// What a label calls the key.
pub fn Keystroke.cap(self) -> read Text {
  if @letter is some(letter) { letter } else { @key.cap }
}

// What to press for a shortcut: one keystroke for each of its steps.
pub type Keystrokes = List<Keystroke> where it.size > 0

pub type Obstacle =
  | no_such_position
  | no_such_character
  // The layout has the character only as a dead key.
  | dead_key
  // The platform doesn't have this modifier.
  | missing_modifier(Modifier)
  // The shortcut asks for this modifier, but typing its character takes it already.
  | modifier_in_use(Modifier)

pub Obstacle is Shown {
  fn text(self) -> Text {
    match self {
      :no_such_position => "the layout has no key at that position"
      :no_such_character => "no key types that character"
      :dead_key => "that character is only on a dead key"
      :missing_modifier(modifier) => "the platform has no {modifier.name} modifier"
      :modifier_in_use(modifier) => "{modifier.name} is already needed to type that character"
    }
  }
}

// The shortcut's first step that can't be pressed, counting from 1, and why.
pub data Unreachable { shortcut: Shortcut, step: Int, obstacle: Obstacle }

pub Unreachable is Shown {
  fn text(self) -> Text {
    place = if @shortcut.steps.size > 1 { " at step {@step}" } else { "" }
    "{@shortcut} can't be pressed{place}: {@obstacle}"
  }
}

// Returns each step's simplest keystroke, or none if any step has none.
pub fn keystrokes_for(
  layout: Layout,
  platform: Platform,
  letters: [Capital],
  shortcut: Shortcut,
) -> Keystrokes? {
  claim match result {
    some(found) => are_simplest(layout, platform, found, shortcut)
      and are_lettered(layout, letters, found, shortcut)
    none => not is_reachable(layout, platform, shortcut.steps)
  }

  var found = List<Keystroke>()
  found.reserve_exact(shortcut.steps.size)
  for step in shortcut.steps { found.push(try simplest(layout, platform, letters, step)) }

  found
}

pub fn can_press(layout: Layout, platform: Platform, shortcut: Shortcut) -> Bool {
  claim result == is_reachable(layout, platform, shortcut.steps)

  shortcut.steps.all(step => can_press_step(layout, platform, step))
}

// The letters only say what a key is called, so they make no difference here.
fn can_press_step(layout: Layout, platform: Platform, step: Step) -> Bool {
  simplest(layout, platform, [], step) is not none
}

pub fn why_unreachable(layout: Layout, platform: Platform, shortcut: Shortcut) -> Unreachable {
  proved require not is_reachable(layout, platform, shortcut.steps)
  claim never panics
  claim result.shortcut == shortcut
  claim is_blocked(layout, platform, shortcut, result.step, result.obstacle)

  at = shortcut.steps.find_where(step => not can_press_step(layout, platform, step))
    else panic("every step can be pressed")

  Unreachable { shortcut, step: at + 1, obstacle: obstacle(layout, platform, shortcut.steps[at]) }
}

// Returns the keystroke with the fewest modifiers. The keypad is a last resort, since many
// keyboards have none. In a tie, Shift beats AltGr, and then the layout's earlier key wins. A
// letter that falls back goes by its key's own cap unless its capital is one of `letters`.
pub fn simplest(layout: Layout, platform: Platform, letters: [Capital], step: Step) -> Keystroke? {
  claim match result {
    some(found) => is_simplest(layout, platform, found, step)
    none => is_unreachable(layout, platform, step)
  }

  claim if result is some(found) { is_lettered(layout, letters, found, step) }

  for on_keypad in [false, true] {
    for level in Level.all {
      if obstacle_at(platform, step, level) is not none { continue }
      key = layout.keys.first_where(key => {
        has_trigger(key, level, step) and key.is_on_keypad() == on_keypad
      }) else continue

      return Keystroke { held: keys_to_hold(platform, step, level), key }
    }
  }

  Fallback { key, capital } = try fall_back(layout, step)
  if obstacle_at(platform, step, :plain) is not none { return none }
  letter: Capital? = if letters.has(capital) { capital } else { none }
  Keystroke { held: step_keys(platform, step), key, letter }
}

// Says why a step has no keystroke. If the layout has its character more than once, that's
// what stands in the way of the simplest.
pub fn obstacle(layout: Layout, platform: Platform, step: Step) -> Obstacle {
  proved require is_unreachable(layout, platform, step)
  claim never panics
  claim is_real(layout, platform, result, step)

  for level in Level.all {
    if layout.keys.any(key => has_trigger(key, level, step)) {
      return obstacle_at(platform, step, level) else panic("the step can be pressed")
    }
  }

  if fall_back(layout, step) is not none {
    return obstacle_at(platform, step, :plain) else panic("the step can be pressed")
  }

  :character(character) = step.trigger else return :no_such_position
  is_dead = layout.keys.any(key => Level.all.any(level => key.output(level) == :dead(character)))
  if is_dead { :dead_key } else { :no_such_character }
}

// Whether a keystroke sets off a step, even if it isn't that step's simplest.
pub fn sets_off(layout: Layout, platform: Platform, keystroke: Keystroke, step: Step) -> Bool {
  claim result == produces(layout, platform, keystroke.held, keystroke.key, step)

  key = keystroke.key
  Level.all.any(
    level => has_trigger(key, level, step) and holds_right(platform, keystroke.held, step, level)
  ) or (falls_back_to(layout, step, key) and holds_right(platform, keystroke.held, step, :plain))
}

// Whether these modifiers set off the step, on a key that has its trigger at this level.
fn holds_right(platform: Platform, held: Modifiers, step: Step, level: Level) -> Bool {
  claim result == (can_hold(platform, held) and adds_up(platform, held, level, step))

  platform.sensed(held) == platform.sensed(keys_to_hold(platform, step, level))
    and obstacle_at(platform, step, level) is none
    and platform.missing_modifier(held) is none
}

// A position takes no modifiers of its own, so it counts as being on the plain level.
fn has_trigger(key: Key, level: Level, step: Step) -> Bool {
  match step.trigger {
    :position(position) => level == :plain and key.position == position
    :character(character) => key.output(level) == :character(character)
  }
}

// What keeps a step from being pressed on any key that has its trigger at this level.
fn obstacle_at(platform: Platform, step: Step, level: Level) -> Obstacle? {
  if platform.missing_modifier(keys_to_hold(platform, step, level)) is some(modifier) {
    return :missing_modifier(modifier)
  }

  var in_use = platform.sensed(level_keys(platform, level))
  if platform.shift_counts_twice { in_use.shift = false }
  :modifier_in_use(try in_use.shared_with(step_keys(platform, step)))
}

fn keys_to_hold(platform: Platform, step: Step, level: Level) -> Modifiers {
  step_keys(platform, step).union(level_keys(platform, level))
}

fn step_keys(platform: Platform, step: Step) -> Modifiers {
  Step { control, alt, shift, meta, .. } = step
  var keys = Modifiers { control, alt, shift, meta }
  if step.primary {
    match platform.primary {
      :control => keys.control = true
      :alt => keys.alt = true
      :meta => keys.meta = true
    }
  }

  keys
}

fn level_keys(platform: Platform, level: Level) -> Modifiers {
  shift = Modifiers { shift: level.takes_shift }
  if level.takes_alt_graph { shift.union(platform.alt_graph_keys()) } else { shift }
}
