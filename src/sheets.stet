// Labels a whole set of bindings, and says what's wrong with it on this keyboard.

import ./clashes { Clash, both_are_named, find_clashes }
import ./fallback { Capital }
import ./keystrokes {
  Keystrokes, Obstacle, Unreachable, can_press, keystrokes_for, why_unreachable,
}
import ./labels { family_label }
import ./layout { Layout }
import ./platform { Label, Platform }
import ./pressing { are_lettered, are_simplest, is_blocked, is_reachable }
import ./reading { is_family_label }
import ./shortcut { Binding }

pub data Sheet {
  // One for each command, in the order of their first bindings.
  rows: List<Row>,
  unreachable: List<UnreachableBinding>,
  clashes: List<Clash>,
}

// The keystrokes for each of the command's reachable shortcuts, and a label that covers them, which
// is none if there aren't any.
pub data Row { command: Text, keystrokes: List<Keystrokes>, label: Label? }

// The binding's first step that can't be pressed, counting from 1, and why.
pub data UnreachableBinding { binding: Binding, step: Int, obstacle: Obstacle }

pub UnreachableBinding is Shown {
  fn text(self) -> Text {
    "{Unreachable { shortcut: @binding.shortcut, step: @step, obstacle: @obstacle }}"
  }
}

// The rest of its claims are on Keyboard.sheet.
pub fn make_sheet(
  layout: Layout,
  platform: Platform,
  naming: Platform,
  letters: [Capital],
  bindings: [Binding],
) -> Sheet {
  claim every i in 0..bindings.size {
    every j in 0..bindings.size {
      if i != j
          and keystrokes_for(layout, platform, letters, bindings[i].shortcut) is some(shorter)
          and keystrokes_for(layout, platform, letters, bindings[j].shortcut) is some(longer)
          and shorter.is_prefix_of(longer) {
        any clash in result.clashes {
          clash.bindings.has(bindings[i]) and clash.bindings.has(bindings[j])
        }
      }
    }
  } by {
    if keystrokes_for(layout, platform, letters, bindings[i].shortcut) is some(shorter)
        and keystrokes_for(layout, platform, letters, bindings[j].shortcut) is some(longer) {
      both_are_named(layout, platform, bindings, i, j, shorter, longer, result.clashes)
    }
  }

  Sheet {
    rows: make_rows(layout, platform, naming, letters, bindings),
    unreachable: find_unreachable(layout, platform, bindings),
    clashes: find_clashes(layout, platform, naming, letters, bindings),
  }
}

fn make_rows(
  layout: Layout,
  platform: Platform,
  naming: Platform,
  letters: [Capital],
  bindings: [Binding],
) -> List<Row> {
  claim every binding in bindings {
    if keystrokes_for(layout, platform, letters, binding.shortcut) is some(pressed) {
      result.any(row => row.command == binding.command and row.keystrokes.has(pressed))
    }
  }

  claim every row in result {
    every pressed in row.keystrokes {
      any binding in bindings {
        binding.command == row.command
          and keystrokes_for(layout, platform, letters, binding.shortcut) == pressed
      }
    }
  }

  claim every row in result { is_labeled(naming, row) }
  claim has_row_for_each_command(result, bindings)

  bindings
    .group_by(binding => binding.command)
    .map((command, members) => make_row(layout, platform, naming, letters, command, members))
}

fn make_row(
  layout: Layout,
  platform: Platform,
  naming: Platform,
  letters: [Capital],
  command: Text,
  members: [Binding],
) -> Row {
  claim result.command == command and is_labeled(naming, result)
  claim every pressed in result.keystrokes {
    any member in members {
      keystrokes_for(layout, platform, letters, member.shortcut) == pressed
    }
  }

  keystrokes =
    members.filter_map(member => keystrokes_for(layout, platform, letters, member.shortcut))
  label: Label? = if keystrokes.is_empty() { none } else { family_label(naming, keystrokes) }

  Row { command, keystrokes, label }
}

fn find_unreachable(
  layout: Layout,
  platform: Platform,
  bindings: [Binding],
) -> List<UnreachableBinding> {
  claim result.map(entry => entry.binding)
    == bindings.filter(binding => not is_reachable(layout, platform, binding.shortcut.steps))
  claim every entry in result {
    is_blocked(layout, platform, entry.binding.shortcut, entry.step, entry.obstacle)
  }

  bindings.filter(binding => not can_press(layout, platform, binding.shortcut)).map(binding => {
    why = why_unreachable(layout, platform, binding.shortcut)
    UnreachableBinding { binding, step: why.step, obstacle: why.obstacle }
  })
}

// Each list of the row's keystrokes is the simplest for one of its command's shortcuts.
pub spec fn runs_its_command(
  layout: Layout,
  platform: Platform,
  letters: [Capital],
  row: Row,
  bindings: [Binding],
) -> Bool {
  every pressed in row.keystrokes {
    any binding in bindings {
      binding.command == row.command
        and are_simplest(layout, platform, pressed, binding.shortcut)
        and are_lettered(layout, letters, pressed, binding.shortcut)
    }
  }
}

pub spec fn is_labeled(naming: Platform, row: Row) -> Bool {
  match row.label {
    some(label) => not row.keystrokes.is_empty() and is_family_label(naming, label, row.keystrokes)
    none => row.keystrokes.is_empty()
  }
}

pub spec fn has_row_for_each_command(rows: [Row], bindings: [Binding]) -> Bool {
  bindings.all(binding => rows.any(row => row.command == binding.command))
    and rows.all(row => bindings.any(binding => binding.command == row.command))
    and every i, row in rows {
      every other in rows[..i] { other.command != row.command }
    }
}
