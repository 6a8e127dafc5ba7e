// Labels a whole set of bindings, and says what's wrong with it on this keyboard.

import ./clashes { Clash, find_clashes, is_accounted_for }
import ./keystrokes { Keystroke, Obstacle, alone, obstacle, simplest }
import ./labels { family_label }
import ./layout { Layout }
import ./platform { Label, Platform }
import ./pressing { is_real, is_simplest }
import ./reading { is_family_label }
import ./shortcut { Binding }

pub data Sheet {
  // One for each command, in the order of their first bindings.
  rows: List<Row>,
  unreachable: List<UnreachableBinding>,
  clashes: List<Clash>,
}

// The label covers the command's reachable shortcuts, and is none if there aren't any.
pub data Row { command: Text, keystrokes: List<Keystroke>, label: Label? }

pub data UnreachableBinding { binding: Binding, obstacle: Obstacle }

// The rest of its claims are on Keyboard.sheet.
pub fn make_sheet(layout: Layout, platform: Platform, bindings: [Binding]) -> Sheet {
  claim every row in result.rows {
    every keystroke in row.keystrokes {
      is_accounted_for(platform, keystroke, bindings, result.clashes)
    }
  }

  claim every later in 0..bindings.size {
    every earlier in 0..later {
      if simplest(layout, platform, bindings[earlier].shortcut) is some(keystroke)
          and simplest(layout, platform, bindings[later].shortcut) == keystroke {
        any clash in result.clashes {
          clash.bindings.has(bindings[earlier]) and clash.bindings.has(bindings[later])
        }
      }
    }
  }

  Sheet {
    rows: make_rows(layout, platform, bindings),
    unreachable: find_unreachable(layout, platform, bindings),
    clashes: find_clashes(layout, platform, bindings),
  }
}

fn make_rows(layout: Layout, platform: Platform, bindings: [Binding]) -> List<Row> {
  claim every binding in bindings {
    if simplest(layout, platform, binding.shortcut) is some(keystroke) {
      result.any(row => row.command == binding.command and row.keystrokes.has(keystroke))
    }
  }

  claim every row in result {
    every keystroke in row.keystrokes {
      any binding in bindings {
        binding.command == row.command and simplest(layout, platform, binding.shortcut) == keystroke
      }
    }
  }

  claim every row in result { is_labeled(platform, row) }
  claim has_row_for_each_command(result, bindings)

  bindings
    .group_by(binding => binding.command)
    .map((command, members) => make_row(layout, platform, command, members))
}

fn make_row(layout: Layout, platform: Platform, command: Text, members: [Binding]) -> Row {
  claim result.command == command and is_labeled(platform, result)
  claim every keystroke in result.keystrokes {
    any member in members { simplest(layout, platform, member.shortcut) == keystroke }
  }

  keystrokes = members.filter_map(member => simplest(layout, platform, member.shortcut))
  label: Label? = if keystrokes.is_empty() {
    none
  } else {
    family_label(platform, keystrokes.map(alone))
  }

  Row { command, keystrokes, label }
}

fn find_unreachable(
  layout: Layout,
  platform: Platform,
  bindings: [Binding],
) -> List<UnreachableBinding> {
  claim result.map(entry => entry.binding)
    == bindings.filter(binding => simplest(layout, platform, binding.shortcut) is none)
  claim every entry in result {
    is_real(layout, platform, entry.obstacle, entry.binding.shortcut)
  }

  bindings
    .filter(binding => simplest(layout, platform, binding.shortcut) is none)
    .map(binding => UnreachableBinding {
      binding,
      obstacle: obstacle(layout, platform, binding.shortcut),
    })
}

// Each of the row's keystrokes is the simplest for one of its command's shortcuts.
pub spec fn runs_its_command(
  layout: Layout,
  platform: Platform,
  row: Row,
  bindings: [Binding],
) -> Bool {
  every keystroke in row.keystrokes {
    any binding in bindings {
      binding.command == row.command and is_simplest(layout, platform, keystroke, binding.shortcut)
    }
  }
}

pub spec fn is_labeled(platform: Platform, row: Row) -> Bool {
  match row.label {
    some(label) =>
      not row.keystrokes.is_empty() and is_family_label(platform, label, row.keystrokes.map(alone))
    none => row.keystrokes.is_empty()
  }
}

pub spec fn has_row_for_each_command(rows: [Row], bindings: [Binding]) -> Bool {
  bindings.all(binding => rows.any(row => row.command == binding.command))
    and rows.all(row => bindings.any(binding => binding.command == row.command))
    and every i, row in rows {
      every other in rows[..i] { other.command != row.command }
    }
}
