// Writes abstract shortcuts as the keys that a person must really press on their platform and
// keyboard layout.

pub module

must only panic explicitly

import ./src/shortcut

pub type Shortcut = shortcut.Shortcut
pub type Trigger = shortcut.Trigger
pub type ShortcutError = shortcut.ShortcutError
