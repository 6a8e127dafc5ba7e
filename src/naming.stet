// Names the keys whose names depend on the rest of their keyboard.

import ./fallback { us_key }
import ./labels { cap_label }
import ./layout { Key, Layout }
import ./look_alikes { look_alike }
import ./platform { Label, Platform }

// Returns the platform with names for those keys added.
pub fn naming_for(layout: Layout, platform: Platform) -> Platform {
  var naming = platform
  for key in layout.keys {
    if name_with_script(layout, platform, key) is some(name) { naming.keys[key.cap] = name }
  }

  naming
}

// A bare Cyrillic Х would be taken for the Latin X, if that falls back to another key.
fn name_with_script(layout: Layout, platform: Platform, key: Key) -> Label? {
  if platform.keys.has(key.cap) { return none }

  found = try look_alike(key.cap)
  twin_key = try us_key(layout, found.twin)
  if twin_key.position == key.position { return none }

  bare = cap_label(platform, key.cap)
  Label {
    symbols: "{found.script} {bare.symbols}",
    words: "{found.script} {bare.words}",
    spoken: "{found.script} {bare.spoken}",
  }
}
