// Writes abstract shortcuts as the keys that a person must really press on their platform and
// keyboard layout.

pub module

must only panic explicitly

import ./src/clarity { has_clear_labels }
import ./src/clashes {
  has_its_label, has_no_repeats, is_accounted_for, is_real_clash, reachable_among,
}
import ./src/fallback
import ./src/keystrokes
import ./src/labels
import ./src/layout
import ./src/letters { letters_fit, letters_that_fit, wanted_letters }
import ./src/modifiers
import ./src/naming { keeps_other_names, names_look_alikes, naming_for }
import ./src/platform
import ./src/pressing { are_lettered, are_simplest, gives, is_blocked, is_reachable }
import ./src/reading { is_family_label, is_shortcut_label }
import ./src/refusals
import ./src/sheets { has_row_for_each_command, is_labeled, runs_its_command }
import ./src/shortcut

pub type Shortcut = shortcut.Shortcut
pub type Step = shortcut.Step
pub type Binding = shortcut.Binding
pub type Trigger = shortcut.Trigger
pub type ShortcutError = shortcut.ShortcutError

pub type Layout = layout.Layout
pub type Key = layout.Key
pub type Level = layout.Level
pub type Output = layout.Output
pub type LayoutError = layout.LayoutError
pub type CapInUse = layout.CapInUse
pub type TableError = layout.TableError
pub type Cell = layout.Cell

pub type Platform = platform.Platform
pub type Primary = platform.Primary
pub type AltGraph = platform.AltGraph
pub type Label = platform.Label
pub type Style = platform.Style
pub type NameError = refusals.NameError
pub type Modifier = modifiers.Modifier
pub type Modifiers = modifiers.Modifiers

pub type Keystroke = keystrokes.Keystroke
pub type Capital = fallback.Capital
pub type Keystrokes = keystrokes.Keystrokes
pub type Obstacle = keystrokes.Obstacle
pub type Unreachable = keystrokes.Unreachable

pub type Sheet = sheets.Sheet
pub type Row = sheets.Row
pub type UnreachableBinding = sheets.UnreachableBinding
pub type Clash = clashes.Clash

// One layout on one platform.
pub type Keyboard {
  pub readonly layout: Layout,
  // The platform as it was given. Whatever is about pressing keys takes this one.
  pub readonly platform: Platform,
  // The same, but with the names that this layout calls for, such as "Cyrillic Х". Whatever is
  // about a label's text takes this one.
  pub readonly naming: Platform,
  // The Latin capitals that labels have besides the layout's own caps, for letters that fall back.
  pub readonly letters: List<Capital>,
}
  claim identical(@naming, Platform { ..@platform, keys: @naming.keys })
  claim names_look_alikes(@layout, @platform, @naming)
  claim keeps_other_names(@layout, @platform, @naming)
  // A label can be read in just one way.
  claim has_clear_labels(@layout, @naming, @letters)
  claim every letter in @letters { @layout.keys.all(key => key.cap != letter) }

// Fails if the platform's names would leave a person unsure which keys a label means.
pub fn Keyboard.new(take layout: Layout, take platform: Platform) -> Keyboard fails NameError {
  claim never panics
  claim terminates
  claim if succeeds {
    identical(result.layout, old layout) and identical(result.platform, old platform)
  }

  naming = naming_for(layout, platform)
  wanted = wanted_letters(layout)

  // Checking is slow, and if all of the capitals fit, the keyboard's own names are clear too.
  if not wanted.is_empty() and letters_fit(layout, naming, wanted) {
    return Keyboard { layout, platform, naming, letters: wanted }
  }

  // Only its own names can get a keyboard refused. A capital that doesn't fit is just left out.
  refusals.check_names(layout, naming, letters: [])
  letters = letters_that_fit(layout, naming, wanted)
  Keyboard { layout, platform, naming, letters }
}

// Returns the simplest keys that set off each of the shortcut's steps.
pub fn Keyboard.keystrokes(self, shortcut: Shortcut) -> Keystrokes fails Unreachable {
  claim never panics
  claim terminates
  claim if succeeds { are_simplest(@layout, @platform, result, shortcut) }
  claim if succeeds { are_lettered(@layout, @letters, result, shortcut) }

  // A character that the layout types is never taken from another key, or given another name.
  claim if succeeds {
    every i, step in shortcut.steps {
      if step.trigger is :character(character) and gives(@layout, :character(character)) {
        result[i].letter is none
          and Level.all.any(level => result[i].key.output(level) == :character(character))
      }
    }
  }

  claim if fails Unreachable(error) {
    error.shortcut == shortcut
      and is_blocked(@layout, @platform, error.shortcut, error.step, error.obstacle)
  }

  keystrokes.keystrokes_for(@layout, @platform, @letters, shortcut)
    else fail keystrokes.why_unreachable(@layout, @platform, shortcut)
}

pub fn Keyboard.label(self, shortcut: Shortcut) -> Label fails Unreachable {
  claim never panics
  claim terminates
  claim if succeeds { is_shortcut_label(@naming, result, @keystrokes(shortcut)) }
  claim if fails Unreachable(error) {
    error.shortcut == shortcut
      and is_blocked(@layout, @platform, error.shortcut, error.step, error.obstacle)
  }

  labels.shortcut_label(@naming, @keystrokes(shortcut))
}

// Returns one label for several shortcuts, such as "Ctrl+1–9", and blank text for none. It fails if
// any of them is unreachable.
pub fn Keyboard.family_label(self, members: [Shortcut]) -> Label fails Unreachable {
  claim never panics
  claim terminates
  claim if succeeds {
    is_family_label(@naming, result, members.map(member => @keystrokes(member)))
  }

  claim if fails Unreachable(error) {
    members.has(error.shortcut)
      and is_blocked(@layout, @platform, error.shortcut, error.step, error.obstacle)
  }

  labels.family_label(@naming, members.map(member => @keystrokes(member)))
}

// Labels each command, and lists the bindings that are unreachable or that clash. Pass the bindings
// that are active together, since any two of them can clash.
pub fn Keyboard.sheet(self, bindings: [Binding]) -> Sheet {
  spec reachable = reachable_among(@layout, @platform, bindings)

  claim never panics
  claim terminates

  // No shortcut goes missing, and the sheet gives it the same keys as `keystrokes` does.
  claim every binding in bindings {
    if @keystrokes(binding.shortcut) returns pressed {
      result.rows.any(row => row.command == binding.command and row.keystrokes.has(pressed))
    }
  }

  claim result.unreachable.map(entry => entry.binding)
    == bindings.filter(binding => not is_reachable(@layout, @platform, binding.shortcut.steps))
  claim every entry in result.unreachable {
    is_blocked(@layout, @platform, entry.binding.shortcut, entry.step, entry.obstacle)
  }

  // A row's label says just its keystrokes, and never gives keys that don't run its command.
  claim has_row_for_each_command(result.rows, bindings)
  claim every row in result.rows {
    is_labeled(@naming, row) and runs_its_command(@layout, @platform, @letters, row, bindings)
  }

  // Each clash is real, and its label says keys that some row gives or starts with.
  claim every clash in result.clashes {
    is_real_clash(@layout, @platform, clash, reachable)
      and has_its_label(@naming, clash)
      and any row in result.rows {
        any pressed in row.keystrokes { clash.keystrokes.is_prefix_of(pressed) }
      }
  }

  // None is missed, or reported twice.
  claim every row in result.rows {
    every pressed in row.keystrokes {
      every count in 1..pressed.size + 1 {
        is_accounted_for(@layout, @platform, pressed[..count], reachable, result.clashes)
      }
    }
  }

  claim has_no_repeats(@platform, result.clashes)

  // Nobody is given keys for one binding that are another's, or the start of another's, without a
  // clash that names both.
  claim every i in 0..bindings.size {
    every j in 0..bindings.size {
      if i != j
          and @keystrokes(bindings[i].shortcut) returns shorter
          and @keystrokes(bindings[j].shortcut) returns longer
          and shorter.is_prefix_of(longer) {
        any clash in result.clashes {
          clash.bindings.has(bindings[i]) and clash.bindings.has(bindings[j])
        }
      }
    }
  }

  sheets.make_sheet(@layout, @platform, @naming, @letters, bindings)
}
