// Gives some keys names that a platform can't, since they depend on the layout.

import ./fallback { us_key }
import ./key_names { keypad_sign_name }
import ./labels { cap_label }
import ./layout { Key, Layout }
import ./look_alikes { look_alike }
import ./names { perceived_name }
import ./platform { Label, Platform, Style }

// Returns the platform with names for those keys added.
pub fn naming_for(layout: Layout, platform: Platform) -> Platform {
  var naming = platform
  for key in layout.keys {
    if platform.keys.has(key.cap) { continue }
    naming.keys[key.cap] =
      keypad_sign_name(key.cap) else name_with_script(layout, platform, key) else continue
  }

  // Both of the keypad's keys may type the same sign, and a name has to mean just one.
  if key_at(layout, "NumpadComma") is some(comma)
      and keypad_sign_name(comma.cap) is not none
      and key_at(layout, "NumpadDecimal") is some(decimal)
      and share_a_name(cap_label(naming, comma.cap), cap_label(naming, decimal.cap)) {
    naming.keys[comma.cap] = cap_label(platform, comma.position)
  }

  naming
}

// A bare Cyrillic Х would be taken for the Latin X, if that falls back to another key.
fn name_with_script(layout: Layout, platform: Platform, key: Key) -> Label? {
  found = try look_alike(key.cap)
  twin_key = try us_key(layout, found.twin)
  if twin_key.position == key.position { return none }

  bare = cap_label(platform, key.cap)
  Label {
    symbols: "{found.script} {bare.symbols}",
    words: "{found.script} {bare.words}",
    spoken: "{found.script} {bare.spoken}",
  }
}

fn key_at(layout: Layout, position: Str) -> read Key? {
  layout.keys.first_where(key => key.position == position)
}

fn share_a_name(a: Label, b: Label) -> Bool {
  Style.all.any(style => perceived_name(a).in_style(style) == perceived_name(b).in_style(style))
}
