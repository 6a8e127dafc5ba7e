// Conventions for the usual desktop platforms, in English. Each is a plain value, so a caller can
// start from one and change its names or its order.

pub module

import ./shortcuts { Label, Modifier, Platform }
import ./src/english { arrows, common_keys, name, separator, through }

pub fn mac() -> Platform {
  var keys = common_keys()
  keys["Enter"] = name("↩", "Return", "Return")
  keys["Backspace"] = name("⌫", "Delete", "Delete")
  keys["Delete"] = name("⌦", "Forward Delete", "Forward Delete")
  keys["Tab"] = name("⇥", "Tab", "Tab")
  keys["Escape"] = name("⎋", "Esc", "Escape")
  keys["Home"] = name("↖", "Home", "Home")
  keys["End"] = name("↘", "End", "End")
  keys["PageUp"] = name("⇞", "Page Up", "Page Up")
  keys["PageDown"] = name("⇟", "Page Down", "Page Down")

  Platform {
    modifiers: Map<Modifier, Label>.of_pairs([
      (:control, name("⌃", "Control", "Control")),
      (:alt, name("⌥", "Option", "Option")),
      (:shift, name("⇧", "Shift", "Shift")),
      (:meta, name("⌘", "Command", "Command")),
    ]),
    primary: :meta,
    alt_graph: :alt,
    keys,
    joiner: name("", "-", " "),
    through,
    separator,
    arrows,
  }
}

pub fn windows() -> Platform {
  Platform {
    modifiers: Map<Modifier, Label>.of_pairs([
      (:meta, name("⊞", "Win", "Windows")),
      (:control, name("Ctrl", "Ctrl", "Control")),
      (:alt, name("Alt", "Alt", "Alt")),
      (:alt_graph, name("AltGr", "AltGr", "Alt Graph")),
      (:shift, name("⇧", "Shift", "Shift")),
    ]),
    primary: :control,
    alt_graph: :control_alt,
    keys: common_keys(),
    joiner: name("+", "+", " "),
    through,
    separator,
    arrows,
  }
}

pub fn linux() -> Platform {
  var platform = Platform { ..windows(), alt_graph: :own_modifier }
  platform.modifiers[:meta] = name("Super", "Super", "Super")
  platform
}
