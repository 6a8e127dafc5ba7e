// Gives some keys names that a platform can't, since they depend on the layout.

import ./cap_labels { cap_label }
import ./fallback { us_key }
import ./keypad_signs { KeypadSign, with_keypad_signs }
import ./layout { Key, Layout }
import ./look_alikes { look_alike }
import ./platform { Label, Platform, Style }
import ./pressing { is_fallback }
import ./shortcut { Step }

// Returns the platform with names for those keys added.
pub fn naming_for(layout: Layout, platform: Platform) -> Platform {
  claim identical(result, Platform { ..platform, keys: result.keys })
  claim names_look_alikes(layout, platform, result) and keeps_other_names(layout, platform, result)

  var naming = with_keypad_signs(layout, platform)
  for at, key in layout.keys {
    invariant every done in layout.keys[..at] { has_its_script(layout, platform, naming, done) }

    if platform.keys.has(key.cap) { continue }
    if name_with_script(layout, platform, key) is some(name) { naming.keys[key.cap] = name }
  }

  naming
}

// A bare Cyrillic Х would be taken for the Latin X, if that falls back to another key.
fn name_with_script(layout: Layout, platform: Platform, key: Key) -> Label? {
  claim (result is not none) == passes_for_another(layout, key)
  claim if result is some(name) { is_script_and_cap(platform, name, key) }

  found = try look_alike(key.cap)
  twin_key = try us_key(layout, found.twin)
  if twin_key.position == key.position { return none }

  bare = cap_label(platform, key.cap)
  Label {
    symbols: "{found.script} {bare.symbols}",
    words: "{found.script} {bare.words}",
    spoken: "{found.script} {bare.spoken}",
  }
}

// Each cap that would be taken for another key's letter has its script, unless the platform names
// it.
pub spec fn names_look_alikes(layout: Layout, platform: Platform, naming: Platform) -> Bool {
  every key in layout.keys { has_its_script(layout, platform, naming, key) }
}

// Apart from those and the keypad's signs, a cap has just the name that the platform gives it.
pub spec fn keeps_other_names(layout: Layout, platform: Platform, naming: Platform) -> Bool {
  every cap: Text {
    naming.keys.get(cap) == platform.keys.get(cap)
      or KeypadSign.with_cap(cap) is not none
      or any key in layout.keys { key.cap == cap and needs_script(layout, platform, key) }
  }
}

spec fn has_its_script(layout: Layout, platform: Platform, naming: Platform, key: Key) -> Bool {
  not needs_script(layout, platform, key)
    or (naming.keys.get(key.cap) is some(name) and is_script_and_cap(platform, name, key))
}

spec fn needs_script(layout: Layout, platform: Platform, key: Key) -> Bool {
  not platform.keys.has(key.cap) and passes_for_another(layout, key)
}

// The letter that the key's cap looks like falls back to another key.
spec fn passes_for_another(layout: Layout, key: Key) -> Bool {
  look_alike(key.cap) is some(found) and any other in layout.keys {
    other.position != key.position
      and is_fallback(layout, other, Step { primary: true, trigger: :character(found.twin) })
  }
}

spec fn is_script_and_cap(platform: Platform, name: Label, key: Key) -> Bool {
  look_alike(key.cap) is some(found) and every style: Style {
    name.in_style(style) == found.script.bytes + " " + cap_label(platform, key.cap).in_style(style)
  }
}
