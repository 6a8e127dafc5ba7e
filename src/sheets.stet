// Labels a whole set of bindings, and says what's wrong with it on this keyboard.

import ./clashes { Clash, find_clashes }
import ./keystrokes { Keystroke, Obstacle, obstacle, simplest }
import ./labels { family_label }
import ./layout { Layout }
import ./platform { Label, Platform }
import ./pressing { produces }
import ./shortcut { Binding }

pub data Sheet {
  // One for each command, in the order of their first bindings.
  rows: List<Row>,
  unreachable: List<UnreachableBinding>,
  clashes: List<Clash>,
}

// The label covers the command's reachable shortcuts, and is none if there aren't any.
pub data Row { command: Text, keystrokes: List<Keystroke>, label: Label? }

pub data UnreachableBinding { binding: Binding, obstacle: Obstacle }

pub fn make_sheet(layout: Layout, platform: Platform, bindings: [Binding]) -> Sheet {
  // No shortcut goes missing.
  claim every binding in bindings {
    if simplest(layout, platform, binding.shortcut) is some(keystroke) {
      result.rows.any(row => row.command == binding.command and row.keystrokes.has(keystroke))
    } else {
      result.unreachable.any(entry => entry.binding == binding)
    }
  }

  claim every entry in result.unreachable {
    bindings.has(entry.binding) and simplest(layout, platform, entry.binding.shortcut) is none
  }

  // A row never gives keys that don't run its command.
  claim every row in result.rows { runs_its_command(platform, row, bindings) }

  // Nobody is given the same keys for two bindings without a clash that names both.
  claim every later in 0..bindings.size {
    every earlier in 0..later {
      if simplest(layout, platform, bindings[earlier].shortcut) is some(keystroke)
          and simplest(layout, platform, bindings[later].shortcut) == keystroke {
        any clash in result.clashes {
          clash.bindings.has(bindings[earlier]) and clash.bindings.has(bindings[later])
        }
      }
    }
  }

  claim result.clashes == find_clashes(layout, platform, bindings)

  Sheet {
    rows: make_rows(layout, platform, bindings),
    unreachable: find_unreachable(layout, platform, bindings),
    clashes: find_clashes(layout, platform, bindings),
  }
}

fn make_rows(layout: Layout, platform: Platform, bindings: [Binding]) -> List<Row> {
  claim every binding in bindings {
    if simplest(layout, platform, binding.shortcut) is some(keystroke) {
      result.any(row => row.command == binding.command and row.keystrokes.has(keystroke))
    }
  }

  claim every row in result { runs_its_command(platform, row, bindings) }

  bindings
    .group_by(binding => binding.command)
    .map((command, members) => make_row(layout, platform, command, members))
}

fn make_row(layout: Layout, platform: Platform, command: Text, members: [Binding]) -> Row {
  keystrokes = members.filter_map(member => simplest(layout, platform, member.shortcut))
  label: Label? = if keystrokes.is_empty() { none } else { family_label(platform, keystrokes) }
  Row { command, keystrokes, label }
}

fn find_unreachable(
  layout: Layout,
  platform: Platform,
  bindings: [Binding],
) -> List<UnreachableBinding> {
  claim result.map(entry => entry.binding)
    == bindings.filter(binding => simplest(layout, platform, binding.shortcut) is none)

  bindings
    .filter(binding => simplest(layout, platform, binding.shortcut) is none)
    .map(binding => UnreachableBinding {
      binding,
      obstacle: obstacle(layout, platform, binding.shortcut),
    })
}

pub spec fn runs_its_command(platform: Platform, row: Row, bindings: [Binding]) -> Bool {
  every keystroke in row.keystrokes {
    any binding in bindings {
      binding.command == row.command
        and produces(platform, keystroke.held, keystroke.key, binding.shortcut)
    }
  }
}
