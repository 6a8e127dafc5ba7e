// Writes abstract shortcuts as the keys that a person must really press on their platform and
// keyboard layout.

pub module

must only panic explicitly

import ./src/keystrokes
import ./src/layout
import ./src/modifiers
import ./src/platform
import ./src/shortcut

pub type Shortcut = shortcut.Shortcut
pub type Trigger = shortcut.Trigger
pub type ShortcutError = shortcut.ShortcutError

pub type Layout = layout.Layout
pub type Key = layout.Key
pub type Level = layout.Level
pub type Output = layout.Output
pub type LayoutError = layout.LayoutError
pub type CapInUse = layout.CapInUse
pub type TableError = layout.TableError
pub type Cell = layout.Cell

pub type Platform = platform.Platform
pub type Primary = platform.Primary
pub type AltGraph = platform.AltGraph
pub type Label = platform.Label
pub type Modifier = modifiers.Modifier
pub type Modifiers = modifiers.Modifiers

pub type Keystroke = keystrokes.Keystroke
pub type Obstacle = keystrokes.Obstacle
