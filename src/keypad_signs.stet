// The keypad's comma and period. Keypads differ in which key types which, so a position alone would
// mislead. Such a key gets a cap that says its sign, and every platform gets a name for that cap.

import ./cap_labels { cap_label }
import ./characters { perceived_name }
import ./layout { Key, Layout }
import ./platform { Label, Platform, Style }

const comma_name = Label { symbols: "Num ,", words: "Num Comma", spoken: "keypad comma" }
const period_name = Label { symbols: "Num .", words: "Num Period", spoken: "keypad period" }

// A period at NumpadDecimal isn't here, since that's what the position's own name means.
pub table KeypadSign | position: Str   | character: Char | cap: Str          | label: Label {
  decimal_key_comma  | "NumpadDecimal" | ','             | "NumpadDecimal ," | comma_name
  comma_key_comma    | "NumpadComma"   | ','             | "NumpadComma ,"   | comma_name
  comma_key_period   | "NumpadComma"   | '.'             | "NumpadComma ."   | period_name
}

pub fn KeypadSign.typed_by(key: Key) -> KeypadSign? {
  KeypadSign.all.first_where(sign => {
    key.plain == :character(sign.character) and key.position == sign.position
  })
}

pub fn KeypadSign.with_cap(cap: Str) -> KeypadSign? {
  KeypadSign.all.first_where(sign => sign.cap == cap)
}

// Returns the platform with a name for each of the layout's signs, unless it has its own.
pub fn with_keypad_signs(layout: Layout, platform: Platform) -> Platform {
  claim identical(result, Platform { ..platform, keys: result.keys })
  claim every cap: Text {
    result.keys.get(cap) == platform.keys.get(cap) or KeypadSign.with_cap(cap) is not none
  }

  var naming = platform
  for key in layout.keys {
    if KeypadSign.with_cap(key.cap) is some(sign) {
      _ = naming.keys.get_or_insert(key.cap, sign.label)
    }
  }

  // Both of the keypad's keys may type the same sign, and a name has to mean just one.
  if key_at(layout, "NumpadComma") is some(comma)
      and KeypadSign.with_cap(comma.cap) is not none
      and key_at(layout, "NumpadDecimal") is some(decimal)
      and share_a_name(cap_label(naming, comma.cap), cap_label(naming, decimal.cap)) {
    naming.keys[comma.cap] = cap_label(platform, comma.position)
  }

  naming
}

fn key_at(layout: Layout, position: Str) -> read Key? {
  layout.keys.first_where(key => key.position == position)
}

fn share_a_name(a: Label, b: Label) -> Bool {
  Style.all.any(style => perceived_name(a, style) == perceived_name(b, style))
}
