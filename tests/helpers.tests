// Short ways for a test to get from a table and a shortcut's text to the package's answer. They're
// on Windows unless they're given a platform.

import ../platforms { windows }
import ../shortcuts { Binding, Keyboard, Label, Layout, Platform, Shortcut }

pub fn keyboard(table: Str, platform: Platform = windows()) -> Keyboard {
  Keyboard(Layout.parse(table), platform)
}

pub fn label(table: Str, shortcut: Str, platform: Platform = windows()) -> Label {
  keyboard(table, platform).label(Shortcut.parse(shortcut))
}

pub fn words(table: Str, shortcut: Str, platform: Platform = windows()) -> Text {
  label(table, shortcut, platform).words
}

pub fn family(table: Str, members: [Str], platform: Platform = windows()) -> Label {
  keyboard(table, platform).family_label(members.map(member => Shortcut.parse(member)))
}

// Names each shortcut's command by its index, and gives each clash as in "Ctrl+S: 0 2".
pub fn clashes(table: Str, shortcuts: [Str], platform: Platform = windows()) -> List<Text> {
  bindings = List.filled_by(shortcuts.size, i => Binding.parse("{i}", shortcuts[i]))
  keyboard(table, platform).sheet(bindings).clashes.map(clash => {
    "{clash.label.words}: {clash.bindings.map(binding => binding.command).join(" ")}"
  })
}

// Gives the three styles, with bars between them.
pub fn styles(written: Label) -> Text { "{written.symbols} | {written.words} | {written.spoken}" }
