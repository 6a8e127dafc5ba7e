// Conventions for the usual desktop platforms, in English. Each is a plain value, so a caller can
// start from one and change its names or its order.

pub module

import ./shortcuts { Label, Modifier, Platform }

pub fn mac() -> Platform {
  Platform {
    modifiers: Map<Modifier, Label>.of_pairs([
      (:control, name("⌃", "Control", "Control")),
      (:alt, name("⌥", "Option", "Option")),
      (:shift, name("⇧", "Shift", "Shift")),
      (:meta, name("⌘", "Command", "Command")),
    ]),
    primary: :meta,
    alt_graph: :alt,
  }
}

pub fn windows() -> Platform {
  Platform {
    modifiers: Map<Modifier, Label>.of_pairs([
      (:meta, name("⊞", "Win", "Windows")),
      (:control, name("Ctrl", "Ctrl", "Control")),
      (:alt, name("Alt", "Alt", "Alt")),
      (:alt_graph, name("AltGr", "AltGr", "Alt Graph")),
      (:shift, name("⇧", "Shift", "Shift")),
    ]),
    primary: :control,
    alt_graph: :control_alt,
  }
}

pub fn linux() -> Platform {
  var platform = Platform { ..windows(), alt_graph: :own_modifier }
  platform.modifiers[:meta] = name("Super", "Super", "Super")
  platform
}

fn name(symbols: Str, words: Str, spoken: Str) -> Label { Label { symbols, words, spoken } }
